import random
import ./samples { relay_after, wait_until }
import ./setup

test "a rival finds the longest chain" {
  var game = relay_after([])
  wait_until(edit game, 1)
  game.play(:wait)
  expect choose(game, none) == :throw(:asha)
}

test "a rival covers your color" {
  var game = relay_after([:throw(:asha)])
  wait_until(edit game, 3)
  game.play(:wait)
  game.play(choose(game, none))
  expect Shirt.at(game, noon).layers(:chitra).map(mark => mark.throw.player) == [:pink, :green]
}

test "Kabir changes a walk to spoil your chain" {
  var game = relay_after([:throw(:asha), :wait, :wait, :throw(:asha), :wait])
  move = choose(game, none)
  game.play(move)
  expect move is :sweets(_) | :invite(_, _) and Shirt.at(game, noon).score(:pink) == 0
}

test "a rival spends nothing on a move that gains nothing" {
  var game = relay_after([])
  wait_until(edit game, 9)
  game.play(:wait)
  expect choose(game, none) == :wait
}

test "the computer doesn't sit out a morning whose chances come early" {
  // He has embraces until 11:45, but the last are with friends whom no late throw can reach.
  var game = Game(setup.morning(706))
  while not game.is_over() { game.play(choose(game, none)) }
  expect not game.marks_until(noon).is_empty()
}

// Tries each throw in a real game, for the player whose turn it is.
fn scoring_throws(game: Game) -> List<Move> {
  Friend.all.map(friend => Move.throw(friend)).filter(move => {
    var tried = copy game
    tried.play(move) catch _ { return false }
    tried.marks_until(noon).size > game.marks_until(noon).size
  })
}

fn can_score(game: Game) -> Bool { not scoring_throws(game).is_empty() }

// Counts that player's later turns in which they can score, if everyone waits until then.
fn later_turns_to_score(game: Game) -> Int {
  var ahead = copy game, turns = 0
  loop {
    ahead.play(:wait)
    if ahead.is_over() { return turns }
    if ahead.turn == game.turn and can_score(ahead) { turns += 1 }
  }
}

test "the computer waits with powder that would score only if all of it can score later" (
  seed: Int,
) {
  var rng = random.new(seed), game = samples.draw_game(edit rng, rng.below(noon))
  while not game.is_over() {
    move = choose(game, none)
    if move is :wait and can_score(game) {
      expect later_turns_to_score(game) >= game.left(game.turn, :powder)
    }

    game.play(move)
  }
}

// Returns the first of the moves that no other is worth more than.
fn best_liked(game: Game, moves: [Move]) -> Move? {
  moves.sorted_by(move => -worth(game, move)).first()
}

// The choice among these moves that a sharp player should make.
fn expected_choice(game: Game, moves: [Move]) -> Move? {
  liked = best_liked(game, moves)
  is_first = game.throws_until(noon).all(throw => throw.player != game.turn)
  throws = scoring_throws(game)
  if liked == :wait and is_first and not throws.is_empty() {
    best_liked(game, throws)
  } else {
    liked
  }
}

test "only a wait before the first throw gives way, and to the best throw that marks" (seed: Int) {
  var rng = random.new(seed), game = samples.draw_game(edit rng, 0)
  while not game.is_over() {
    expect choose(game, none) == expected_choice(game, legal_moves(game))
    game.play(if rng.below(2) == 0 { :wait } else { samples.draw_move(edit rng, game) })
  }
}

test "the computer can play every seat to the end" {
  var game = Game(setup.morning(each(1..=5)))
  while not game.is_over() { game.play(choose(game, none)) }
  expect game.history.size == 30 and not game.marks_until(noon).is_empty()
}

test "a rival weighs every legal move" (seed: Int) {
  var rng = random.new(seed), game = samples.draw_game(edit rng, 0)
  while not game.is_over() {
    expect legal_moves(game) == samples.every_move().filter(move => game.refusal(move) is none)
    game.play(samples.draw_move(edit rng, game))
  }
}
