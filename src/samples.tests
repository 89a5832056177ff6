// A hand-made morning for the tests.
import ./game { Game, Move }
import ./people { friend_count }
import ./timetable { Scene, Scenes, Timetable, noon }
import ./town { Place }

pub fn places(names: Str) -> List<Place> {
  names.words().map(name => Place.from_name(name) else panic("no place is called {name}"))
}

// Asha meets Bilal at 10:00, Bilal meets Chitra at 10:30, and Chitra embraces the uncle at 11:15.
// Dev embraces him at 10:00. The others stand together at the Kiln, which nobody visits.
pub fn relay() -> Timetable {
  uncle = places("gate farm neem well mill chai mela dome hall pond ghat")
  walks = [
    places("pond fort park fort fort fort fort fort fort fort fort"),
    places("mill mill park hall pond pond pond fort park mill well"),
    places("ghat ghat ghat ghat pond ghat dome dome mela chai neem"),
    places("bank bank neem bank bank bank bank bank bank bank bank"),
  ]

  var scenes: Scenes = [Scene { friends: [:kiln; friend_count], uncle: :gate }; noon + 1]
  for time in 0..=noon {
    scenes[time].uncle = uncle[time]
    for friend, walk in walks { scenes[time].friends[friend] = walk[time] }
  }

  Timetable(scenes)
}

// Starts a game on the relay, and makes the moves for each player in turn.
pub fn relay_after(moves: [Move]) -> Game {
  var game = Game(relay())
  for move in moves { game.play(move) }
  game
}

// Has everyone wait until that time.
pub fn wait_until(edit game: Game, time: Int) {
  while game.now < time { game.play(:wait) }
}
