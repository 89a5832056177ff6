// How a sharp computer plays. It traces each move that it could make through the posted walks, and
// knows nothing that you don't. It makes the one that weighing.stet rates highest, except that it
// won't wait in place of its first throw, and that it plays the very last move to win.
part first_throw_costs_no_win, last_move

import ./game { Game, Move, Supply }
import ./matches { Match, mornings }
import ./people { Friend, Player }
import ./powder { Mark, Throw }
import ./shirt { Shirt, earned, total_earned }
import ./timetable { noon }
import ./weighing { shirt_after, worth }

spec fn has_thrown(game: Game) -> Bool {
  game.history.any(played => played.player == game.turn and played.move is :throw(_))
}

spec fn is_first_throw(game: Game, move: Move) -> Bool {
  move is :throw(_) and game.allows(move) and not has_thrown(game)
}

// Picks a move for the player whose turn it is. Outside a match, `match_so_far` is none.
pub fn choose(game: Game, match_so_far: Match?) -> Move {
  require not game.is_over()
  claim game.refusal(result) is none

  // It never waits with all its powder while a throw would mark the shirt.
  claim if result is :wait and not has_thrown(game) {
    every friend: Friend {
      throw = Throw { player: game.turn, friend, time: game.now }
      if game.allows(:throw(friend)) { game.trail_until(throw, noon).marks.is_empty() }
    }
  }

  // On the very last move it wins alone if any move does, and shares the win if any move does that.
  // That move follows 29 others, and in a match 2 mornings. The numbers are written out, so that a
  // slip in `is_very_last` shows.
  claim if game.history.size == 29 and (match_so_far is none or match_so_far?.finished.size == 2) {
    every move: Move {
      if game.allows(move) {
        outcome_after(game, match_so_far, move).rank
          <= outcome_after(game, match_so_far, result).rank
      }
    }
  }

  moves = if is_very_last(game, match_so_far) {
    best_endings(game, match_so_far)
  } else {
    legal_moves(game)
  }

  favorite(game, moves)
}

// Picks one of these legal moves by the player's taste. The first listed wins a tie.
fn favorite(game: Game, moves: [Move]) -> Move {
  claim moves.has(result)
  claim if result is :wait and not has_thrown(game) {
    every friend: Friend {
      throw = Throw { player: game.turn, friend, time: game.now }
      if moves.has(:throw(friend)) { game.trail_until(throw, noon).marks.is_empty() }
    }
  }

  best = moves.max_by(move => worth(game, move)) else panic("there's a move to pick")
  if best is not :wait or game.left(game.turn, :powder) < Supply.powder.allowance { return best }

  // The others may spoil every later chance, so the first throw isn't saved for one.
  moves.filter(move => is_marking_throw(game, move)).max_by(move => worth(game, move)) else :wait
}

fn is_marking_throw(game: Game, move: Move) -> Bool {
  move is :throw(friend) and game.would_mark(Throw { player: game.turn, friend, time: game.now })
}

// Waiting is listed first, so it wins a tie.
pub fn legal_moves(game: Game) -> List<Move> {
  claim every move: Move { result.has(move) == game.allows(move) }

  var moves: List<Move> = [:wait]
  for at, friend in Friend.all {
    invariant moves.has(:wait)
    invariant every move: Move {
      if game.allows(move) and move.friend() is some(listed) and Int(listed) < at {
        moves.has(move)
      }
    }

    moves.push(:throw(friend))
    moves.push(:sweets(friend))
    moves += game.scene().place_of(friend).neighbors().map(place => Move.invite(friend, place))
  }

  moves.filter(move => game.refusal(move) is none)
}
