// How the computer plays. It traces each move that it could make through the posted walks, and
// knows nothing that you don't.
part first_throw

import ./game { Game, Move, Supply }
import ./matches { Match, mornings }
import ./people { Friend, Player }
import ./powder { Throw }
import ./shirt { Shirt }
import ./timetable { noon }
import ./weighing { shirt_after, worth }

// How a game ends for one player. A tie is a shared win.
table Outcome | rank: Int {
  loss        | 0
  tie         | 1
  win         | 2
}

// Waiting is listed first, so it wins a tie.
pub fn legal_moves(game: Game) -> List<Move> {
  claim every move: Move { result.has(move) == game.allows(move) }

  var moves: List<Move> = [:wait]
  for at, friend in Friend.all {
    invariant moves.has(:wait)
    invariant every move: Move {
      if game.allows(move) and move.friend() is some(listed) and Int(listed) < at {
        moves.has(move)
      }
    }

    moves.push(:throw(friend))
    moves.push(:sweets(friend))
    moves += game.scene().place_of(friend).neighbors().map(place => Move.invite(friend, place))
  }

  moves.filter(move => game.refusal(move) is none)
}

spec fn has_thrown(game: Game) -> Bool {
  game.history.any(played => played.player == game.turn and played.move is :throw(_))
}

// Picks a move for the player whose turn it is. In a match, `contest` has the earlier mornings.
pub fn choose(game: Game, contest: Match?) -> Move {
  require not game.is_over()
  claim game.refusal(result) is none

  // It never waits with all its powder while a throw would mark the shirt.
  claim if result is :wait and not has_thrown(game) {
    every friend: Friend {
      throw = Throw { player: game.turn, friend, time: game.now }
      if game.allows(:throw(friend)) { game.trail_until(throw, noon).marks.is_empty() }
    }
  }

  // On the very last move it wins alone if any move does, and shares the win if any move does that.
  claim if game.history.size == 29 and (contest is none or contest?.finished.size == 2) {
    every move: Move {
      if game.allows(move) {
        outcome_after(game, contest, move).rank <= outcome_after(game, contest, result).rank
      }
    }
  }

  moves = if is_very_last(game, contest) { best_endings(game, contest) } else { legal_moves(game) }
  favorite(game, moves)
}

// Says whether nobody moves after the player whose turn it is, on this morning or another.
fn is_very_last(game: Game, contest: Match?) -> Bool {
  if contest is some(earlier) and earlier.finished.size < mornings - 1 { return false }
  game.now == noon - 1 and game.turn.next() == game.first
}

// Picks one of these legal moves by the player's taste. The first listed wins a tie.
fn favorite(game: Game, moves: [Move]) -> Move {
  claim moves.has(result)
  claim if result is :wait and not has_thrown(game) {
    every friend: Friend {
      throw = Throw { player: game.turn, friend, time: game.now }
      if moves.has(:throw(friend)) { game.trail_until(throw, noon).marks.is_empty() }
    }
  }

  best = moves.max_by(move => worth(game, move)) else panic("there's a move to pick")
  if best is not :wait or game.left(game.turn, :powder) < Supply.powder.allowance { return best }

  // The others may spoil every later chance, so the first throw isn't saved for one.
  moves.filter(move => is_marking_throw(game, move)).max_by(move => worth(game, move)) else :wait
}

fn is_marking_throw(game: Game, move: Move) -> Bool {
  move is :throw(friend) and game.would_mark(Throw { player: game.turn, friend, time: game.now })
}

// Lists the very last moves that win alone, or else those that share the win, or else them all.
fn best_endings(game: Game, contest: Match?) -> List<Move> {
  claim every move in result { game.allows(move) }
  claim every move: Move {
    every ending in result {
      if game.allows(move) {
        outcome_after(game, contest, move).rank <= outcome_after(game, contest, ending).rank
      }
    }
  }

  // Playing to win never forces a player to wait with all their powder.
  claim every move: Move {
    if result.has(:wait) and is_first_throw(game, move) { result.has(move) }
  } by {
    first_throw_is_no_worse(game, contest, move)
  }

  moves = legal_moves(game)
  best = moves.max_by(move => outcome_after(game, contest, move).rank)
    else panic("a player can always wait")
  goal = outcome_after(game, contest, best)
  moves.filter(move => outcome_after(game, contest, move) == goal)
}

spec fn is_first_throw(game: Game, move: Move) -> Bool {
  move is :throw(_) and game.allows(move) and not has_thrown(game)
}

// Says how the game ends for the player whose turn it is, if this is its very last move.
fn outcome_after(game: Game, contest: Match?, move: Move) -> Outcome {
  // The lemmas in first_throw.stet need to know that these calls were made.
  claim shirt_after(game, move) returns _
  claim outcome_of(contest, shirt_after(game, move), game.turn) returns _

  outcome_of(contest, shirt_after(game, move), game.turn)
}

// Says how the morning, or the match if there is one, ends for that player with this last shirt.
fn outcome_of(contest: Match?, last: Shirt, player: Player) -> Outcome {
  claim (result is :win) == every other: Player {
    other == player or final_total(contest, last, other) < final_total(contest, last, player)
  }

  claim result is :win
    or (result is :loss)
      == (final_total(contest, last, player) <= 0 or any other: Player {
        final_total(contest, last, other) > final_total(contest, last, player)
      })

  own = final_total(contest, last, player)
  next = player.next()
  rival = max(final_total(contest, last, next), final_total(contest, last, next.next()))

  // If nobody has a point, it's the uncle who wins.
  if own > rival { :win } else if own == rival and own > 0 { :tie } else { :loss }
}

fn final_total(contest: Match?, last: Shirt, player: Player) -> Int {
  last.score(player) + if contest is some(earlier) { earlier.total(player) } else { 0 }
}
