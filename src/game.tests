import ./samples { relay_after, wait_until }

test "the clock moves on when all three have had a turn" {
  expect relay_after([:wait]).turn == :green
  expect relay_after([:wait, :wait]).turn == :blue and relay_after([:wait, :wait]).now == 0
  expect relay_after([:wait, :wait, :wait]).turn == :pink
  expect relay_after([:wait, :wait, :wait]).now == 1
}

test "any player can go first, and the others follow round" {
  orders: List<List<Player>> = [
    [:pink, :green, :blue],
    [:green, :blue, :pink],
    [:blue, :pink, :green],
  ]
  order = each(orders)
  var game = Game(samples.relay(), first: order[0])
  wait_until(edit game, 2)
  expect game.history.map(played => played.player) == order + order and game.order() == order
}

test "a mark is forecast at once, and lands when its time comes" {
  game = relay_after([:throw(:asha)])
  expect game.marks_until(6).is_empty()
  expect game.marks_until(7).map(mark => (mark.throw.player, mark.chain.size)) == [(:pink, 3)]
}

test "nobody can be approached at the uncle's place or one street from it" {
  var game = relay_after([])
  wait_until(edit game, 1)
  expect game.play(:throw(:esha)) fails :in_sight(:esha)
  expect game.refusal(:throw(:dev)) is none  // He's two streets away.
  wait_until(edit game, 2)
  expect game.play(:throw(:dev)) fails :in_sight(:dev)
}

test "a friend has time for one player in each turn" {
  var game = relay_after([:throw(:asha)])
  expect game.play(:throw(:asha)) fails :busy(:asha)
  wait_until(edit game, 1)
  game.play(:throw(:asha))
}

test "each player has three throws of their own" {
  var game = relay_after([])
  for time in 1..=3 {
    game.play(:throw(:asha))
    wait_until(edit game, time)
  }

  expect game.play(:throw(:asha)) fails :used_up(:powder)
  game.play(:wait)
  game.play(:throw(:asha))
}

test "the game ends at noon" {
  var game = relay_after([])
  wait_until(edit game, noon)
  expect game.play(:wait) fails :game_over
}

test "sweets can break a chain" {
  expect relay_after([:throw(:asha), :wait, :wait, :sweets(:bilal)]).marks_until(noon).is_empty()
}

test "an invitation can make a chain" {
  var game = relay_after([:wait, :wait, :wait, :throw(:asha)])
  wait_until(edit game, 4)
  game.play(:throw(:hari))
  wait_until(edit game, 5)
  expect game.trail_until(game.throws_until(5)[1], noon).chains.size == 4
  game.play(:invite(:dev, :kiln))
  expect game.trail_until(game.throws_until(5)[1], noon).chains.size == 5
}

test "an invitation has to lead down one street, and a different one" {
  game = relay_after([])
  expect game.refusal(:invite(:asha, :pond)) == :not_next_door(:asha)
  expect game.refusal(:invite(:asha, :dome)) == :not_next_door(:asha)
  expect game.refusal(:invite(:asha, :fort)) == :going_anyway(:asha, :fort)
  expect game.refusal(:invite(:asha, :hall)) is none
}

test "each player has two sweets and two invitations" {
  var game = relay_after([])
  moves: List<Move> = [:sweets(:asha), :sweets(:asha), :invite(:asha, :ghat), :invite(:hari, :farm)]
  for time, move in moves {
    game.play(move)
    wait_until(edit game, time + 1)
  }

  expect game.refusal(:sweets(:asha)) == :used_up(:sweets)
  expect game.refusal(:invite(:dev, :mela)) == :used_up(:invitations)
}
