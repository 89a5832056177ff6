import random
import ./game { Move }
import ./samples

test "the mornings follow on, and each player goes first in one" {
  var contest = Match(12)
  for at, first in Player.all {
    expect not contest.is_over()
    var game = contest.next_game()
    expect game.turn == first and game.timetable.scenes == setup.morning(12 + at).scenes
    samples.wait_until(edit game, noon)
    contest.record(game)
  }

  expect contest.is_over()
}

// Plays a match on the relay, where each morning begins with these moves, in that morning's order.
fn on_relay(openings: [List<Move>]) -> Match {
  var contest = Match(1)
  for at, moves in openings {
    var game = Game(samples.relay(), Player.all[at])
    for move in moves { game.play(move) }
    samples.wait_until(edit game, noon)
    contest.record(game)
  }

  contest
}

test "the highest total wins, and not the best morning" {
  // A throw on Dev scores 5, and one on Asha 9.
  contest = on_relay([[:throw(:dev)], [:throw(:asha), :wait, :throw(:dev)], [:throw(:asha)]])
  expect Player.all.map(player => contest.total(player)) == [10, 9, 9]
  expect contest.winners() == [:pink]
}

test "a tie is shared, and only three white shirts have no winner" {
  expect on_relay([[:throw(:dev)], [], [:throw(:dev)]]).winners() == [:pink, :blue]
  expect on_relay([[], [:throw(:dev)], []]).winners() == [:green]
  expect on_relay([[], [], []]).winners().is_empty()
}

test "after each morning, a total is the sum of that player's scores" (seed: Int) {
  var rng = random.new(seed), contest = Match(rng.below(9999)), totals = [0; 3]
  while not contest.is_over() {
    var game = contest.next_game()
    while not game.is_over() { game.play(samples.draw_move(edit rng, game)) }
    contest.record(game)
    for at, player in Player.all {
      totals[at] += Shirt.at(game, noon).score(player)
      expect contest.total(player) == totals[at]
    }
  }
}
