import ./samples { relay_after }

test "a move is followed by the rivals', and then by the next turn" {
  var game = relay_after([])
  reply = respond(edit game, "throw asha")
  expect game.now == 1 and game.history.map(played => played.player) == [:you, :meera, :kabir]
  expect reply.lines[1] == "You throw pink on Asha at the Pond."
  expect reply.lines.has("The clock moves on to 9:45.") and reply.lines.last() == "Your move?"
}

test "only a legal move takes a turn" {
  var game = relay_after([])
  reply = respond(edit game, each("", "look", "help", "dance", "throw om", "invite asha gate"))
  expect game.history.is_empty() and not reply.is_last and reply.lines.last() == "Your move?"
}

test "the tenth turn is the last" {
  var game = relay_after([])
  for _ in 0..9 { expect not respond(edit game, "wait").is_last }
  expect respond(edit game, "wait").is_last
}
