import random
import ./expected
import ./samples { relay_after, wait_until }

const expected_ending: Str = embed "../test/ending.txt"

test "the ending shows the chain behind each mark" {
  var game = relay_after([:throw(:asha), :wait, :throw(:dev)])
  wait_until(edit game, 4)
  game.play(:wait)
  game.play(:throw(:chitra))
  wait_until(edit game, noon)
  expect finale(game, Seats()).join("\n") == expected_ending.trim_end()
}

test "the shirt shows no mark before it lands" {
  game = relay_after([:throw(:asha)])
  expect shirt_report(game, Seats(), 6) == shirt_report(relay_after([]), Seats(), noon)
  expect shirt_report(game, Seats(), 6)[0] == "The shirt is spotless."
}

test "each friend's patch is drawn" {
  friend = each(Friend.all)
  expect template.has(u8(Int('a') + Int(friend))) and template.has(u8(Int('A') + Int(friend)))
}

test "each way to end has its verdict" {
  expect verdict(Seats(), []).starts_with("Uncle Om wins his bet!")
  expect verdict(Seats(), [:pink]).starts_with("You win!")
  expect verdict(Seats(), [:blue]).starts_with("Kabir wins!")
  expect verdict(Seats(), [:pink, :green]).starts_with("You and Meera share the win")
}

test "a verdict speaks to you only if You are playing" {
  expect verdict(Seats(green: "sam"), [:green])
    == "Sam wins! Uncle Om pays up in hot gujiyas, and saves one for you."
  expect verdict(Seats("priya"), [:pink])
    == "Priya wins! Uncle Om pays up in hot gujiyas, and saves one for everyone."
  expect verdict(Seats("sharp", "sam"), Player.all).starts_with("Tara, Sam and Kabir share the win")
}

test "the ending shows every mark, the scores and the winners" (seed: Int) {
  var rng = random.new(seed)
  game = samples.draw_game(edit rng, noon)
  shirt = Shirt.at(game, noon)
  seats = samples.draw_seats(edit rng)
  lines = finale(game, seats)
  score = Player.all.map(player => "{seats.name(player)} {shirt.score(player)}")
  rest: List<Text> = [
    "Final score: {score[0]}, {score[1]}, {score[2]}.",
    verdict(seats, shirt.winners()),
    "Happy Holi!",
  ]
  after_opening = lines[2..]  // This leaves out the banner, and his arrival at the Ghat.
  expect expected.unwrapped(after_opening)
    == expected.unwrapped(expected.shirt_report(game.timetable.scenes, seats, shirt) + rest)
  expect lines.join("\n").contains(expected.picture(shirt).join("\n"))
}

test "the ending names everyone who shares the win" {
  var game = relay_after([:wait, :wait, :throw(:dev)])
  wait_until(edit game, 4)
  game.play(:throw(:chitra))
  wait_until(edit game, noon)
  expect finale(game, Seats()).any(line => line.starts_with("You and Kabir share the win"))
}
