import random
import ./game { Move }
import ./samples

test "the mornings follow on, and each player goes first in one" {
  var match_so_far = Match(12)
  for at, first in Player.all {
    expect not match_so_far.is_over()
    var game = match_so_far.next_game()
    expect game.turn == first and game.timetable.scenes == setup.morning(12 + at).scenes
    samples.wait_until(edit game, noon)
    match_so_far.record(game)
  }

  expect match_so_far.is_over()
}

// Plays a match on the relay, where each morning begins with these moves, in that morning's order.
fn on_relay(openings: [List<Move>]) -> Match {
  var match_so_far = Match(1)
  for at, moves in openings {
    var game = Game(samples.relay(), Player.all[at])
    for move in moves { game.play(move) }
    samples.wait_until(edit game, noon)
    match_so_far.record(game)
  }

  match_so_far
}

test "the highest total wins, and not the best morning" {
  // A throw on Dev scores 5, and one on Asha 9.
  match_so_far = on_relay([[:throw(:dev)], [:throw(:asha), :wait, :throw(:dev)], [:throw(:asha)]])
  expect Player.all.map(player => match_so_far.total(player)) == [10, 9, 9]
  expect match_so_far.winners() == [:pink]
}

test "a tie is shared, and only three white shirts have no winner" {
  expect on_relay([[:throw(:dev)], [], [:throw(:dev)]]).winners() == [:pink, :blue]
  expect on_relay([[], [:throw(:dev)], []]).winners() == [:green]
  expect on_relay([[], [], []]).winners().is_empty()
}

test "after each morning, a total is the sum of that player's scores" (seed: Int) {
  var rng = random.new(seed), match_so_far = Match(rng.below(9999)), totals = [0; 3]
  while not match_so_far.is_over() {
    var game = match_so_far.next_game()
    while not game.is_over() { game.play(samples.draw_move(edit rng, game)) }
    match_so_far.record(game)
    for at, player in Player.all {
      totals[at] += Shirt.at(game, noon).score(player)
      expect match_so_far.total(player) == totals[at]
    }
  }
}
