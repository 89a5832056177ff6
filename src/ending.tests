import random
import ./expected
import ./samples { relay_after, wait_until }

const expected_ending: Str = embed "../test/ending.txt"

test "the ending shows the chain behind each mark" {
  var game = relay_after([:throw(:asha), :wait, :throw(:dev)])
  wait_until(edit game, 4)
  game.play(:wait)
  game.play(:throw(:chitra))
  wait_until(edit game, noon)
  expect finale(game).join("\n") == expected_ending.trim_end()
}

test "the shirt shows no mark before it lands" {
  game = relay_after([:throw(:asha)])
  expect shirt_report(game, 6) == shirt_report(relay_after([]), noon)
  expect shirt_report(game, 6)[0] == "The shirt is spotless."
}

test "each friend's patch is drawn" {
  friend = each(Friend.all)
  expect template.has(u8(Int('a') + Int(friend))) and template.has(u8(Int('A') + Int(friend)))
}

test "each way to end has its verdict" {
  expect verdict([]).starts_with("Uncle Om wins his bet!")
  expect verdict([:pink]).starts_with("You win!")
  expect verdict([:blue]).starts_with("Kabir wins!")
  expect verdict([:pink, :green]).starts_with("You and Meera share the win")
}

test "the ending shows every mark, the scores and the winners" (seed: Int) {
  var rng = random.new(seed)
  game = samples.draw_game(edit rng, noon)
  shirt = Shirt.at(game, noon)
  lines = finale(game)
  (you, meera, kabir) = (shirt.score(:pink), shirt.score(:green), shirt.score(:blue))
  rest: List<Text> = [
    "Final score: You {you}, Meera {meera}, Kabir {kabir}.",
    verdict(shirt.winners()),
    "Happy Holi!",
  ]
  expect expected.unwrapped(lines[2..])
    == expected.unwrapped(expected.shirt_report(game.timetable.scenes, shirt) + rest)
  expect lines.join("\n").contains(expected.picture(shirt).join("\n"))
}

test "the ending names everyone who shares the win" {
  var game = relay_after([:wait, :wait, :throw(:dev)])
  wait_until(edit game, 4)
  game.play(:throw(:chitra))
  wait_until(edit game, noon)
  expect finale(game).any(line => line.starts_with("You and Kabir share the win"))
}
