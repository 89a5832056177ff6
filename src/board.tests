import random
import ./expected
import ./samples

test "the map shows who is where" {
  expect town_map(samples.relay().scenes[2]) == [
    "  Gate ---------- Well ---------- Mill ---------- Park:AB ------- Fort",
    "  |               |               |               |               |",
    "  Farm ---------- Neem:DU ------- Chai ---------- Hall ---------- Pond",
    "  |               |               |               |               |",
    "  Kiln:EFGH ----- Bank ---------- Mela ---------- Dome ---------- Ghat:C",
  ]
}

test "the map keeps its columns when everyone is in one place" {
  lines = town_map(Scene { friends: [:gate; 8], uncle: :gate })
  expect lines[0].find_bytes("Well") == lines[2].find_bytes("Neem")
}

test "the walks start at the present, and point out the meetings" {
  expect walks(samples.relay(), 6) == [
    "           11:00 11:15 11:30 11:45 12:00",
    "  Asha     Fort  Fort* Fort  Fort  Fort",
    "  Bilal    Pond  Fort* Park  Mill  Well",
    "  Chitra   Dome  Dome! Mela  Chai  Neem",
    "  Dev      Bank  Bank  Bank  Bank  Bank",
    "  Esha     Kiln* Kiln* Kiln* Kiln* Kiln*",
    "  Farid    Kiln* Kiln* Kiln* Kiln* Kiln*",
    "  Gita     Kiln* Kiln* Kiln* Kiln* Kiln*",
    "  Hari     Kiln* Kiln* Kiln* Kiln* Kiln*",
    "  Uncle Om Mela  Dome! Hall  Pond  Ghat",
  ]
}

test "the overview ends with the scores, and who is wet or out of reach" {
  var game = samples.relay_after([:throw(:asha), :throw(:dev), :sweets(:hari)])
  samples.wait_until(edit game, 2)
  expect overview(game, Seats()).last_items(6) == [
    "  You (pink)     powder 2  sweets 2  invitations 2    score 0, heading for 9",
    "  Meera (green)  powder 2  sweets 2  invitations 2    score 5, heading for 5",
    "  Kabir (blue)   powder 3  sweets 1  invitations 2    score 0, heading for 0",
    "  Wet with pink: Asha until 10:15, Bilal until 10:45",
    "  Wet with green: Dev until 10:15",
    "  Too near Uncle Om to approach: Dev",
  ]

  samples.wait_until(edit game, 3)
  expect overview(game, Seats()).last() == "  Wet with pink: Bilal until 10:45"
}

test "a long name keeps the standings in their columns, with room for three-digit scores" {
  lines = standings(samples.relay_after([]), Seats("jo", "gauranga"))
  expect lines == [
    "  Jo (pink)        powder 3  sweets 2  invitations 2  score 0, heading for 0",
    "  Gauranga (green) powder 3  sweets 2  invitations 2  score 0, heading for 0",
    "  Kabir (blue)     powder 3  sweets 2  invitations 2  score 0, heading for 0",
  ]
  expect lines[1].replace("0", "100").size == 80
}

test "the meetings to come are listed by time" {
  var game = samples.relay_after([])
  samples.wait_until(edit game, 6)
  expect meetings(game).first_items(3) == [
    "  11:15  [Fort: Asha, Bilal] [Kiln: Esha, Farid, Gita, Hari]",
    "         [Dome: Chitra, UNCLE OM]",
    "  11:30  [Kiln: Esha, Farid, Gita, Hari]",
  ]
}

// Draws a legal game, and checks it before each move.
fn at_each_move(seed: Int, check: fn(Game, Seats)) {
  var rng = random.new(seed), game = samples.draw_game(edit rng, 0)
  seats = samples.draw_seats(edit rng)
  while not game.is_over() {
    check(game, seats)
    game.play(samples.draw_move(edit rng, game))
  }
}

// Lists who is at the place, with the uncle last.
fn names_at(scene: Scene, place: Place) -> List<Text> {
  var names = List<Text>()
  for friend in Friend.all {
    if scene.friends[Int(friend)] == place { names.push(friend.title) }
  }

  if scene.uncle == place { names.push("UNCLE OM") }
  names
}

// Where an overview's parts are. After its banner come the map's five rows, a blank line, the
// walks' times, a walk for each of the nine people, another blank line, and then the standings.
const map_row = 1
const map_height = 5
const first_walk_row = 8
const standings_row = 18

test "the overview's map and walks show where everyone is and will be" (seed: Int) {
  at_each_move(seed, (game, seats) => {
    lines = overview(game, seats)
    expect lines[0].starts_with("== {clock(game.now)}, turn {game.now + 1} of 10 =")

    cells = lines[map_row..map_row + map_height].join(" ").replace("-", "").replace("|", "")
    expect expected.unwrapped([cells])
      == Place.all
        .map(place => {
          letters = names_at(game.scene(), place).map(name => name.first_bytes(1)).join("")
          if letters.is_empty() { "{place.title}" } else { "{place.title}:{letters}" }
        })
        .join(" ")

    for row in 0..=Friend.all.size {
      var wanted: Text = Friend.all.get(row)?.title else "Uncle Om"
      for scene in game.timetable.scenes[game.now..] {
        place = if row < Friend.all.size { scene.friends[row] } else { scene.uncle }
        wanted.add(" {place.title}")
        if names_at(scene, place).size > 1 {
          wanted.add(if place == scene.uncle { "!" } else { "*" })
        }
      }

      expect expected.unwrapped([lines[first_walk_row + row]]) == wanted
    }
  })
}

// Finds the last time that the friend can pass the player's color on, if that's still to come.
fn wet_until(game: Game, player: Player, friend: Friend) -> Int? {
  var until = 0
  for throw in game.throws_until(noon).filter(throw => throw.player == player) {
    for chain in powder.trace(game.timetable.scenes, throw).chains {
      link = chain[chain.size - 1]
      if link.friend == friend and link.time <= game.now { until = max(until, link.time + 3) }
    }
  }

  if until > game.now { min(until, noon) } else { none }
}

test "the overview gives the supplies, the scores, and who is wet or out of reach" (seed: Int) {
  at_each_move(seed, (game, seats) => {
    var wanted = List<Text>()
    for player in Player.all {
      moves = game.history.filter(played => played.player == player).map(played => played.move)
      wanted.push("{seats.name(player)} ({player.color})")
      wanted.push("powder {3 - moves.count(move => move is :throw(_))}")
      wanted.push("sweets {2 - moves.count(move => move is :sweets(_))}")
      wanted.push("invitations {2 - moves.count(move => move is :invite(_, _))}")
      wanted.push("score {Shirt.at(game, game.now).score(player)},")
      wanted.push("heading for {Shirt.at(game, noon).score(player)}")
    }

    for player in Player.all {
      wet = Friend.all.filter_map(
        friend => "{friend.title} until {clock(try wet_until(game, player, friend))}"
      )
      if not wet.is_empty() { wanted.push("Wet with {player.color}: {wet.join(", ")}") }
    }

    scene = game.scene()
    near = Friend.all
      .filter(friend => town.distance(scene.place_of(friend), scene.uncle) < 2)
      .map(friend => "{friend.title}")
    if not near.is_empty() {
      wanted.push("Too near Uncle Om to approach: {listing(near)}")
    }

    approached = game.history[3 * game.now..].filter_map(played => played.move.friend()?.title)
    if not approached.is_empty() {
      wanted.push("Already approached this turn: {approached.sorted().join(" and ")}")
    }

    expect expected.unwrapped(overview(game, seats)[standings_row..]) == expected.unwrapped(wanted)
  })
}

test "every meeting to come is listed, and no other" (seed: Int) {
  at_each_move(seed, (game, _) => {
    var wanted = List<Text>()
    for time, scene in game.timetable.scenes {
      places = Place.all.filter(place => names_at(scene, place).size > 1)
      if time <= game.now or places.is_empty() { continue }
      wanted.push(clock(time))
      wanted += places.map(place => "[{place.title}: {names_at(scene, place).join(", ")}]")
    }

    if wanted.is_empty() { wanted.push("Nobody else will meet, unless a walk changes.") }
    expect expected.unwrapped(meetings(game)) == wanted.join(" ")
  })
}

// Finds a place on the drawn map, where a street is two lines down or sixteen columns across.
fn drawn_at(place: Place) -> (Int, Int) {
  for row, line in town_map(Scene { friends: [:ghat; 8], uncle: :ghat }) {
    if line.find_bytes(place.title) is some(column) { return (row / 2, column / 16) }
  }

  panic("every place is drawn")
}

test "places are as many streets apart as the map shows" {
  (from, to) = (each(Place.all), each(Place.all))
  (start, end) = (drawn_at(from), drawn_at(to))
  expect town.distance(from, to) == (start.0 - end.0).abs() + (start.1 - end.1).abs()
}
