import random
import ./samples { relay_after, wait_until }
import ./setup

test "a rival finds the longest chain" {
  var game = relay_after([])
  wait_until(edit game, 1)
  game.play(:wait)
  expect choose(game) == :throw(:asha)
}

test "a rival covers your color" {
  var game = relay_after([:throw(:asha)])
  wait_until(edit game, 3)
  game.play(:wait)
  game.play(choose(game))
  expect Shirt.at(game, noon).layers(:chitra).map(mark => mark.throw.player) == [:you, :meera]
}

test "Kabir changes a walk to spoil your chain" {
  var game = relay_after([:throw(:asha), :wait, :wait, :throw(:asha), :wait])
  move = choose(game)
  game.play(move)
  expect move is :sweets(_) | :invite(_, _) and Shirt.at(game, noon).score(:you) == 0
}

test "a rival spends nothing on a move that gains nothing" {
  var game = relay_after([])
  wait_until(edit game, 9)
  game.play(:wait)
  expect choose(game) == :wait
}

test "the computer doesn't sit out a morning whose chances come early" {
  // He has embraces until 11:45, but the last are with friends whom no late throw can reach.
  var game = Game(setup.morning(706))
  while not game.is_over() { game.play(choose(game)) }
  expect not game.marks_until(noon).is_empty()
}

test "the computer can play every seat to the end" {
  var game = Game(setup.morning(each(1..=5)))
  while not game.is_over() { game.play(choose(game)) }
  expect game.history.size == 30 and not game.marks_until(noon).is_empty()
}

test "a rival weighs every legal move" (seed: Int) {
  var rng = random.new(seed), game = samples.draw_game(edit rng, 0)
  while not game.is_over() {
    expect legal_moves(game) == samples.every_move().filter(move => game.refusal(move) is none)
    game.play(samples.draw_move(edit rng, game))
  }
}
