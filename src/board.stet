// Draws the town and its walks as lines of text.
import ./people { Friend, uncle }
import ./timetable { Scene, Time, Timetable, clock, noon }
import ./town { Place }

const cell_width = 16  // This leaves room for a place with everyone in it.

// Draws the streets, with the first letter of each person beside their place.
pub fn town_map(scene: Scene) -> List<Text> {
  var lines = List<Text>()
  for row in Place.all.chunks_by(place => place.row) {
    if not lines.is_empty() { lines.push(map_line(row.map(_ => "|"), ' ')) }
    lines.push(map_line(row.map(place => map_cell(scene, place)), '-'))
  }

  lines
}

fn map_cell(scene: Scene, place: Place) -> Text {
  var letters = scene.friends_at(place).map(friend => friend.title.first_bytes(1)).join("")
  if scene.uncle == place { letters.add("U") }
  if letters.is_empty() { "{place.title} " } else { "{place.title}:{letters} " }
}

// Starts each cell in its own column of the map, with `fill` between them.
fn map_line(cells: [Text], fill: u8) -> Text {
  var line = "  "
  for column, cell in cells {
    line.add(if column == cells.size - 1 { cell } else { cell.pad_end(cell_width - 1, fill) + " " })
  }

  line.trim_end()
}

// Draws a row for each person's walk, from `now` until noon.
pub fn walks(timetable: Timetable, now: Time) -> List<Text> {
  ahead = timetable.scenes[now..]
  var times = List<Text>()
  for time in now..=noon { times.push(clock(time)) }

  var lines: List<Text> = [walk_line("", times)]
  for friend in Friend.all {
    lines.push(walk_line(friend.title, ahead.map(scene => stop(scene, scene.place_of(friend)))))
  }

  lines.push(walk_line(uncle, ahead.map(scene => stop(scene, scene.uncle))))
  lines
}

fn walk_line(name: Str, cells: [Text]) -> Text {
  "  {name.pad_end(9)}{cells.map(cell => cell.pad_end(6)).join("")}".trim_end()
}

// Names a place, with ! if a friend embraces the uncle there, or * if friends meet without him.
fn stop(scene: Scene, place: Place) -> Text {
  friends = scene.friends_at(place).size
  sign = if place == scene.uncle and friends > 0 { "!" } else if friends > 1 { "*" } else { "" }
  "{place.title}{sign}"
}
