// Draws the state of play as lines of text.
import ./game { Game, Supply, is_in_sight }
import ./people { Friend, Player, uncle }
import ./powder { carrier, is_wet, wet_turns }
import ./prose { banner, labeled, labeled_items, labeled_steps, listing }
import ./seats { Seats }
import ./shirt { Shirt }
import ./timetable { Scene, Time, Timetable, clock, noon }
import ./town { Place }

const cell_width = 16  // This leaves room for a place with everyone in it.

pub fn overview(game: Game, seats: Seats) -> List<Text> {
  var lines: List<Text> = [banner("{clock(game.now)}, turn {game.now + 1} of {noon}")]
  lines += town_map(game.scene()) + [""]
  lines += walks(game.timetable, game.now) + [""]
  lines += standings(game, seats)
    + wet_friends(game)
    + watched_friends(game.scene())
    + busy_friends(game)
  lines
}

// Draws the streets, with the first letter of each person beside their place.
fn town_map(scene: Scene) -> List<Text> {
  var lines = List<Text>()
  for row in Place.all.chunks_by(place => place.row) {
    if not lines.is_empty() { lines.push(map_line(row.map(_ => "|"), ' ')) }
    lines.push(map_line(row.map(place => map_cell(scene, place)), '-'))
  }

  lines
}

fn map_cell(scene: Scene, place: Place) -> Text {
  var letters = scene.friends_at(place).map(friend => friend.title.first_bytes(1)).join("")
  if scene.uncle == place { letters.add("U") }
  if letters.is_empty() { "{place.title} " } else { "{place.title}:{letters} " }
}

// Starts each cell in its own column of the map, with `fill` between them.
fn map_line(cells: [Text], fill: u8) -> Text {
  var line = "  "
  for column, cell in cells {
    line.add(if column == cells.size - 1 { cell } else { cell.pad_end(cell_width - 1, fill) + " " })
  }

  line.trim_end()
}

// Draws a row for each person's walk, from `now` until noon.
fn walks(timetable: Timetable, now: Time) -> List<Text> {
  ahead = timetable.scenes[now..]
  var times = List<Text>()
  for time in now..=noon { times.push(clock(time)) }

  var lines: List<Text> = [walk_line("", times)]
  for friend in Friend.all {
    lines.push(
      walk_line(friend.title, ahead.map(scene => walk_cell(scene, scene.place_of(friend))))
    )
  }

  lines.push(walk_line(uncle, ahead.map(scene => walk_cell(scene, scene.uncle))))
  lines
}

fn walk_line(name: Str, cells: [Text]) -> Text {
  "  {name.pad_end(9)}{cells.map(cell => cell.pad_end(6)).join("")}".trim_end()
}

// Names a place, with ! if a friend embraces the uncle there, or * if friends meet without him.
fn walk_cell(scene: Scene, place: Place) -> Text {
  friends = scene.friends_at(place).size
  sign = if place == scene.uncle and friends > 0 { "!" } else if friends > 1 { "*" } else { "" }
  "{place.title}{sign}"
}

fn standings(game: Game, seats: Seats) -> List<Text> {
  // A long name takes its room from the gap before the scores, so that the rows still fit.
  names = Player.all.map(player => "{seats.name(player)} ({player.color}) ")
  (name_width, gap) = if names.any(name => name.size > 15) { (17, "  ") } else { (15, "    ") }

  shirt = Shirt.at(game, game.now)
  forecast = Shirt.at(game, noon)
  Player.all.map(player => {
    name = names[Int(player)].pad_end(name_width)
    supplies = Supply.all.map(supply => "{supply.name} {game.left(player, supply)}").join("  ")
    "  {name}{supplies}{gap}score {shirt.score(player)}, heading for {forecast.score(player)}"
  })
}

// Lists who can still pass each color on, and the last time that they can.
fn wet_friends(game: Game) -> List<Text> {
  Player.all.flat_map(player => {
    links = game.throws_until(game.now)
      .filter(throw => throw.player == player)
      .flat_map(throw => game.trail_until(throw, game.now).chains.map(chain => carrier(chain)))
      .filter(link => is_wet(link, game.now + 1))
    wet = Friend.all.filter_map(friend => {
      latest = try links.filter(link => link.friend == friend).max_by(link => link.time)
      "{friend.title} until {clock(min(latest.time + wet_turns, noon))}"
    })

    if wet.is_empty() { [] } else { labeled_items("  Wet with {player.color}: ", wet) }
  })
}

fn watched_friends(scene: Scene) -> List<Text> {
  watched = Friend.all.filter(friend => is_in_sight(scene, friend)).map(friend => "{friend.title}")
  if watched.is_empty() {
    []
  } else {
    labeled("  Too near {uncle} to approach: ", listing(watched))
  }
}

fn busy_friends(game: Game) -> List<Text> {
  busy = Friend.all.filter(friend => game.is_busy(friend)).map(friend => "{friend.title}")
  if busy.is_empty() { [] } else { labeled("  Already approached this turn: ", listing(busy)) }
}

// Lists the meetings to come, with a row for each time.
pub fn meetings(game: Game) -> List<Text> {
  var lines = List<Text>()
  for time in game.now + 1..=noon {
    groups = Place.all.filter_map(place => meeting(game.timetable.scenes[time], place))
    if not groups.is_empty() {
      lines += labeled_steps("  {clock(time).pad_start(5)}  ", groups)
    }
  }

  if lines.is_empty() { ["Nobody else will meet, unless a walk changes."] } else { lines }
}

fn meeting(scene: Scene, place: Place) -> Text? {
  var names = scene.friends_at(place).map(friend => "{friend.title}")
  if scene.uncle == place { names.push(uncle.upper_ascii()) }
  if names.size > 1 { "[{place.title}: {names.join(", ")}]" } else { none }
}
