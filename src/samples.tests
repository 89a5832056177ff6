// A hand-made morning for the tests, and ways to play drawn games.
import random { Rng }
import ./game { Game, Move, Supply }
import ./people { Friend, Player, friend_count }
import ./seats { Seats }
import ./setup
import ./timetable { Scene, Scenes, Timetable, noon }
import ./town { Place }

pub fn places(names: Str) -> List<Place> {
  names.words().map(name => Place.from_name(name) else panic("no place is called {name}"))
}

// Asha meets Bilal at 10:00, Bilal meets Chitra at 10:30, and Chitra embraces the uncle at 11:15.
// Dev embraces him at 10:00. The others stand together at the Kiln, which nobody visits.
pub fn relay() -> Timetable {
  uncle = places("gate farm neem well mill chai mela dome hall pond ghat")
  walks = [
    places("pond fort park fort fort fort fort fort fort fort fort"),
    places("mill mill park hall pond pond pond fort park mill well"),
    places("ghat ghat ghat ghat pond ghat dome dome mela chai neem"),
    places("bank bank neem bank bank bank bank bank bank bank bank"),
  ]

  var scenes: Scenes = [Scene { friends: [:kiln; friend_count], uncle: :gate }; noon + 1]
  for time in 0..=noon {
    scenes[time].uncle = uncle[time]
    for friend, walk in walks { scenes[time].friends[friend] = walk[time] }
  }

  Timetable(scenes)
}

// Starts a game on the relay, and makes the moves for each player in turn.
pub fn relay_after(moves: [Move]) -> Game {
  var game = Game(relay())
  for move in moves { game.play(move) }
  game
}

// Has everyone wait until that time.
pub fn wait_until(edit game: Game, time: Int) {
  while game.now < time { game.play(:wait) }
}

// Plays until noon. The next player makes these moves, one in each turn, and every other move is to
// wait. It fails at an illegal move, or else returns where everyone stood as each time came.
pub fn play_alone(edit game: Game, moves: [Move]) -> List<Scene> {
  (player, start) = (game.turn, game.now)
  var seen = copy game.timetable.scenes[..start + 1]
  while not game.is_over() {
    game.play(if game.turn == player { moves.get(game.now - start) else :wait } else { :wait })
    if game.now == seen.size { seen.push(game.scene()) }
  }

  seen
}

pub fn every_move() -> List<Move> {
  var moves: List<Move> = [:wait]
  for friend in Friend.all {
    moves.push(:throw(friend))
    moves.push(:sweets(friend))
    for place in Place.all { moves.push(:invite(friend, place)) }
  }

  moves
}

// Draws a legal move. It draws the kind first, or most moves would be invitations.
pub fn draw_move(edit rng: Rng, game: Game) -> Move {
  supplies: List<Supply?> = [none, :powder, :powder, :sweets, :invitations]
  supply = supplies[rng.below(supplies.size)]
  legal = every_move().filter(move => move.supply() == supply and game.refusal(move) is none)
  rng.choice(legal) else :wait
}

// Draws a legal move for each of the next player's turns, and plays it while the others wait.
pub fn draw_plan(edit rng: Rng, edit game: Game, turns: Int) -> List<Move> {
  var plan = List<Move>()
  for _ in 0..turns {
    move = draw_move(edit rng, game)
    plan.push(move)
    game.play(move)
    for _ in 0..2 {
      if not game.is_over() { game.play(:wait) }
    }
  }

  plan
}

// Draws a morning, an order, and a legal move for each player in its first turns.
pub fn draw_game(edit rng: Rng, turns: Int) -> Game {
  timetable = setup.morning(rng.below(9999))
  var game = Game(timetable, Player.all[rng.below(3)])
  while game.now < turns { game.play(draw_move(edit rng, game)) }
  game
}

// Draws a person or a computer for each color. Some names are as long as they may be.
pub fn draw_seats(edit rng: Rng) -> Seats {
  pinks: List<Text?> = [none, "sharp", "gentle", "priya", "parvathi"]
  greens: List<Text> = ["sharp", "gentle", "sam", "gauranga"]
  blues: List<Text> = ["sharp", "gentle", "j", "bhagwati"]
  (pink, green, blue) = (rng.below(pinks.size), rng.below(greens.size), rng.below(blues.size))
  Seats(pinks[pink], greens[green], blues[blue])
}

// Draws a game that has reached that turn, where any of the three may be next to move.
pub fn draw_game_in_turn(edit rng: Rng, turns: Int) -> Game {
  var game = draw_game(edit rng, turns)
  for _ in 0..rng.below(3) { game.play(draw_move(edit rng, game)) }
  game
}

// Draws seats with a person in that color.
pub fn draw_seats_asking(edit rng: Rng, player: Player) -> Seats {
  loop {
    seats = draw_seats(edit rng)
    if seats.is_person(player) { return seats }
  }
}
