import ./samples { relay_after }

test "each kind of move is told" {
  game = relay_after([:throw(:asha), :sweets(:dev), :invite(:bilal, :chai), :wait])
  expect game.history.map(played => deed(game, played)) == [
    "You throw pink on Asha at the Pond.",
    "Meera keeps Dev at the Bank with sweets.",
    "Kabir invites Bilal down the street to the Chai.",
    "You wait.",
  ]
}

test "embraces are told at their own time" {
  game = relay_after([:throw(:asha), :throw(:bilal)])
  expect embraces(game, 1).is_empty()
  expect embraces(game, 2) == [
    "Park: Asha passes pink to Bilal.",
    "Park: Bilal passes green to Asha.",
    "Neem: Dev embraces Uncle Om and leaves no mark.",
  ]
  expect embraces(game, 7)
    .has("Dome: Chitra embraces Uncle Om and leaves pink on his right shoulder!")
}

test "a refused invitation lists the streets" {
  expect excuse(relay_after([]), :not_next_door(:asha))
    == "Asha is at the Pond, where the streets lead to the Fort, the Hall and the Ghat."
}
