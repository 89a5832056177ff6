// The game's very last move. Nobody moves after it, so a sharp player can see who would win.
part of rivals

// How a game ends for one player. A tie is a shared win.
table Outcome | rank: Int {
  loss        | 0
  tie         | 1
  win         | 2
}

// Says whether nobody moves after the player whose turn it is, on this morning or another.
fn is_very_last(game: Game, match_so_far: Match?) -> Bool {
  if match_so_far is some(earlier) and earlier.finished.size < mornings - 1 { return false }
  game.now == noon - 1 and game.turn.next() == game.first
}

// Lists the very last moves that win alone, or else those that share the win, or else them all.
fn best_endings(game: Game, match_so_far: Match?) -> List<Move> {
  claim every move in result { game.allows(move) }
  claim every move: Move {
    every ending in result {
      if game.allows(move) {
        outcome_after(game, match_so_far, move).rank
          <= outcome_after(game, match_so_far, ending).rank
      }
    }
  }

  // Playing to win never forces a player to wait with all their powder.
  claim every move: Move {
    if result.has(:wait) and is_first_throw(game, move) { result.has(move) }
  } by {
    first_throw_is_no_worse(game, match_so_far, move)
  }

  moves = legal_moves(game)
  best = moves.max_by(move => outcome_after(game, match_so_far, move).rank)
    else panic("a player can always wait")
  goal = outcome_after(game, match_so_far, best)
  moves.filter(move => outcome_after(game, match_so_far, move) == goal)
}

// Says how the game ends for the player whose turn it is, if this is its very last move.
fn outcome_after(game: Game, match_so_far: Match?, move: Move) -> Outcome {
  // The lemmas in first_throw_costs_no_win.stet need to know that these calls were made.
  claim shirt_after(game, move) returns _
  claim outcome_of(match_so_far, shirt_after(game, move), game.turn) returns _

  outcome_of(match_so_far, shirt_after(game, move), game.turn)
}

// Says how the morning, or the match if there is one, ends for that player with this last shirt.
// This compares totals, and doesn't ask `Shirt.winners` or `Match.winners`, so that one claim and
// one proof cover both a morning and a match. The answers agree because every mark scores, so only
// white shirts leave everyone on 0. That's only tested, by `check_last_move` in rivals.tests.
fn outcome_of(match_so_far: Match?, last: Shirt, player: Player) -> Outcome {
  claim (result is :win) == every other: Player {
    other == player
      or final_total(match_so_far, last, other) < final_total(match_so_far, last, player)
  }

  claim result is :win
    or (result is :loss)
      == (final_total(match_so_far, last, player) <= 0 or any other: Player {
        final_total(match_so_far, last, other) > final_total(match_so_far, last, player)
      })

  own = final_total(match_so_far, last, player)
  next = player.next()
  rival = max(final_total(match_so_far, last, next), final_total(match_so_far, last, next.next()))

  // If nobody has a point, it's the uncle who wins.
  if own > rival { :win } else if own == rival and own > 0 { :tie } else { :loss }
}

fn final_total(match_so_far: Match?, last: Shirt, player: Player) -> Int {
  last.score(player) + if match_so_far is some(earlier) { earlier.total(player) } else { 0 }
}
