// The rules for plans: playing moves ahead to see where they lead, and when a plan has to stop.
// Nothing here is worded, since story.stet does that.
import ./game { Game, Move, Refusal }
import ./powder { Throw }
import ./timetable { Scene, Time, noon }

// A move that can't be made at its time. The scene is where everyone would be by then.
pub data Snag { move: Move, time: Time, scene: Scene, refusal: Refusal }

fn Snag.new(game: Game, move: Move, refusal: Refusal) -> Snag {
  Snag { move, time: game.now, scene: game.scene(), refusal }
}

// Plays the moves while everyone else waits. At the first illegal one, this stops there and fails.
// They're for the player whose turn it is, one for this turn and one for each of the next.
fn play_ahead(edit game: Game, moves: [Move]) {
  player = game.turn
  for move in moves {
    game.play(move) catch refusal { fail Snag(game, move, refusal) }
    while game.turn != player and not game.is_over() {
      game.play(:wait) catch _ { panic("a rival can always wait") }
    }
  }
}

// Returns the game after all the moves, if everyone else waits.
pub fn rehearse(game: Game, moves: [Move]) -> Game {
  var planned = copy game
  play_ahead(edit planned, moves)
  planned
}

// A person's moves, one for each turn from `start` on.
pub data Plan {
  start: Time = 0,
  moves: List<Move> = [],
  marking: List<Throw> = [],  // The throws that left a mark in its preview, when it was typed.
}

// Makes a plan for the player whose turn it is, or fails as its preview would.
pub fn Plan.previewed(game: Game, moves: List<Move>) -> Plan {
  claim succeeds == (rehearse(game, moves) returns _)
  claim if succeeds { result.start == game.now and result.moves == moves }

  planned = rehearse(game, moves)
  marking = planned.throws_until(noon).filter(throw => planned.would_mark(throw))
  Plan { start: game.now, moves, marking }
}

pub fn Plan.waiting(start: Time) -> Plan { Plan { start, moves: List.filled(noon - start, :wait) } }

pub fn Plan.move_at(self, time: Time) -> Move? { @moves.get(time - @start) }

// This is `move_at` for the claims. They're apart on purpose, so that a slip in the code's shows.
pub spec fn Plan.at(self, time: Int) -> Move? { @moves.get(time - @start) }

// Why a plan stops before the move whose turn has come.
pub type Setback = illegal(Snag) | lost_marks(Move)

// Says why the plan can't go on, when it's its player's turn. Other players' moves can spoil it.
pub fn Plan.setback(self, game: Game) -> Setback? {
  move = try @move_at(game.now)
  if game.refusal(move) is some(refusal) { return :illegal(Snag(game, move, refusal)) }
  if @has_lost_marks(game) { :lost_marks(move) } else { none }
}

// Says whether the plan's move for this turn is a throw that marked the shirt in its preview, and
// now wouldn't. The rest of the plan counts, as far as it's legal, since it may change a walk.
pub fn Plan.has_lost_marks(self, game: Game) -> Bool {
  some(:throw(friend)) = @move_at(game.now) else return false
  throw = Throw { player: game.turn, friend, time: game.now }
  if not @marking.has(throw) { return false }

  var ahead = copy game
  play_ahead(edit ahead, @moves[game.now - @start..]) catch _ {}
  not ahead.would_mark(throw)
}
