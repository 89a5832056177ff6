import ./samples { relay_after }

test "the rules name the players, in their order" {
  expect help(relay_after([]), Seats())[1]
    == "  Each turn you, Meera and Kabir make one move each. Then a quarter of an hour"
  lines = help(relay_after([]), Seats("parvathi", "gauranga", "bhagwati"))
  expect lines[1].starts_with("  Each turn Parvathi, Gauranga and Bhagwati make one move each.")
  expect lines.all(line => line.size <= 80)
  expect help(Game(samples.relay(), :green), Seats())[1]
    .starts_with("  Each turn Meera, Kabir and you make")
}

test "the help shows how to play a plan" {
  expect help(relay_after([]), Seats())
    .has("  throw asha, wait    play a plan: one move now, and one in each next turn")
}

test "a hint is for the player whose turn it is" {
  game = relay_after([:wait, :wait, :wait, :wait])
  lines = hint(game, Seats(green: "sam"), none)
  expect lines[0] == "Try: throw asha" and lines.has("Score at noon: You 0, Sam 9 (+9), Kabir 0.")
}
