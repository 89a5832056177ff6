import ./game { Move }
import ./samples { relay_after, wait_until }
import ./timetable { noon }

fn scores(game: Game) -> List<Int> { Player.all.map(player => Shirt.at(game, noon).score(player)) }

test "a mark scores for each friend in its chain, and for being on top" {
  expect scores(relay_after([:throw(:asha), :throw(:dev)])) == [9, 5, 0]
}

test "a newer throw covers an older one in the same embrace, and takes only the bonus" {
  var game = relay_after([:throw(:asha)])
  wait_until(edit game, 4)
  game.play(:wait)
  game.play(:throw(:chitra))
  expect scores(game) == [6, 5, 0]
  expect Shirt.at(game, noon).layers(:chitra).map(mark => mark.throw.player) == [:pink, :green]
}

test "of two throws in one turn, the later in that morning's order goes on top" {
  // Both throws reach him through Chitra at 11:15. Green waits, so only the order differs.
  first = each(Player.pink, Player.blue)
  var game = Game(samples.relay(), first)
  wait_until(edit game, 1)
  while game.now == 1 {
    game.play(match game.turn {
      :pink => :throw(:asha)
      :green => :wait
      :blue => :throw(:bilal)
    })
  }

  expect Shirt.at(game, noon).layers(:chitra).map(mark => mark.throw.player)
    == if first is :pink { [Player.pink, Player.blue] } else { [Player.blue, Player.pink] }
}

test "a later embrace covers an earlier one, even with an older throw" {
  // Dev meets the uncle at 10:00 with Meera's color. Yours gets to him later, by way of Hari.
  var scenes = samples.relay().scenes
  for time, place in samples.places("bank bank neem bank bank bank mela bank bank bank bank") {
    scenes[time].friends[Int(Friend.dev)] = place
  }

  for time, place in samples.places("ghat dome mela bank kiln kiln kiln kiln kiln kiln kiln") {
    scenes[time].friends[Int(Friend.hari)] = place
  }

  var game = Game(timetable.Timetable(scenes))
  game.play(:throw(:hari))
  game.play(:throw(:dev))
  expect Shirt.at(game, noon).layers(:dev).map(mark => (mark.throw.player, mark.time))
    == [(:green, 2), (:pink, 6)]
}

test "the highest score wins, a tie is shared, and a white shirt has no winner" {
  expect Shirt.at(relay_after([:throw(:dev), :throw(:asha)]), noon).winners() == [:green]
  expect Shirt.at(relay_after([]), noon).winners().is_empty()

  var game = relay_after([:wait, :wait, :throw(:dev)])
  wait_until(edit game, 4)
  game.play(:throw(:chitra))
  expect Shirt.at(game, noon).winners() == [:pink, :blue]
}
