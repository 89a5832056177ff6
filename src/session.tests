import random
import ./expected
import ./samples { relay_after }
import ./setup
import ./shirt { Shirt }

test "a move is followed by the rivals', and then by the next turn" {
  var game = relay_after([])
  reply = respond(edit game, Seats(), "throw asha")
  expect game.now == 1 and game.history.map(played => played.player) == [:pink, :green, :blue]
  expect reply.lines[1] == "You throw pink on Asha at the Pond."
  expect reply.lines.has("The clock moves on to 9:45.") and reply.lines.last() == "Your move?"
}

test "only a legal move takes a turn" {
  var game = relay_after([])
  looking = ["", "look", "help", "hint", "meetings", "shirt", "preview", "preview sweets asha"]
  mistaken = ["dance", "throw om", "invite asha gate"]
  reply = respond(edit game, Seats(), each(looking[..] + mistaken[..]))
  expect game.history.is_empty() and game.timetable.scenes == samples.relay().scenes
  expect not reply.is_last and reply.lines.last() == "Your move?"
}

test "the tenth turn is the last" {
  var game = relay_after([])
  for _ in 0..9 { expect not respond(edit game, Seats(), "wait").is_last }
  expect respond(edit game, Seats(), "wait").is_last
}

test "a hint names a move, and previews it" {
  var game = relay_after([:wait, :wait, :wait])
  lines = respond(edit game, Seats(), "hint").lines
  expect lines[0] == "Try: throw asha" and lines.has("Score at noon: You 9 (+9), Meera 0, Kabir 0.")
}

test "the last turn's hint doesn't tell you to save your supplies" {
  var game = relay_after([])
  samples.wait_until(edit game, 9)
  expect respond(edit game, Seats(), "hint").lines == ["Try: wait.", prompt]
}

test "a hint to wait speaks of later just when you'll have a turn and something to spend" (
  seed: Int,
) {
  var rng = random.new(seed), game = samples.draw_game(edit rng, rng.below(10))
  while not game.is_over() {
    advice = respond(edit game, Seats(), "hint").lines[0]
    if advice.starts_with("Try: wait") {
      spent = game.history.count(played => played.player is :pink and played.move != :wait)
      expect advice.contains("later") == (game.now < 9 and spent < 3 + 2 + 2)
    }

    for _ in 0..3 { game.play(samples.draw_move(edit rng, game)) }
  }
}

test "every line of a game fits in 80 columns" {
  morning = each(1..=6)
  var game = Game(setup.morning(morning)), lines = greeting(game, Seats(), morning)
  while not game.is_over() {
    for line in ["meetings", "hint", "preview", "shirt", commands.spelling(rivals.choose(game))] {
      lines += respond(edit game, Seats(), line).lines
    }
  }

  expect lines.filter(line => line.size > 80) == []
}

test "the shirt command shows a mark from the time that it lands" {
  var game = relay_after([:throw(:asha)])
  samples.wait_until(edit game, 6)
  expect respond(edit game, Seats(), "shirt").lines[0] == "The shirt is spotless."
  samples.wait_until(edit game, 7)
  expect respond(edit game, Seats(), "shirt").lines[0] == "On the right shoulder:"
}

test "the shirt command shows the shirt as it is now" (seed: Int) {
  var rng = random.new(seed), game = samples.draw_game(edit rng, 0)
  while not game.is_over() {
    // These are only the scenes that have happened, so no later mark can be expected.
    wanted = expected.shirt_report(
      game.timetable.scenes[..game.now + 1],
      Seats(),
      Shirt.at(game, game.now),
    )
    expect expected.unwrapped(respond(edit game, Seats(), "shirt").lines)
      == expected.unwrapped(wanted + ["Your move?"])
    for _ in 0..3 { game.play(samples.draw_move(edit rng, game)) }
  }
}

test "a turn's reply tells the three moves, the embraces and what comes next" (seed: Int) {
  var rng = random.new(seed), game = samples.draw_game(edit rng, 0)
  while not game.is_over() {
    var after = copy game, wanted = List<Text>()
    yours = samples.draw_move(edit rng, game)
    for player in Player.all {
      move = if player is :pink { yours } else { rivals.choose(after) }
      wanted.push(expected.deed(game.scene(), Seats(), player, move))
      after.play(move)
    }

    wanted.push("The clock moves on to {clock(after.now)}.")
    wanted += story.embraces(after, after.now)
    wanted += if after.is_over() {
      ending.finale(after, Seats())
    } else {
      board.overview(after, Seats()) + [prompt]
    }

    reply = respond(edit game, Seats(), commands.spelling(yours))
    expect game.history == after.history
    expect expected.unwrapped(reply.lines) == expected.unwrapped(wanted)
  }
}

test "each command that takes no turn gives its own page" {
  var game = relay_after([:wait, :wait, :wait])
  expect respond(edit game, Seats(), "look").lines == board.overview(game, Seats()) + [prompt]
  expect respond(edit game, Seats(), "meetings").lines == board.meetings(game) + [prompt]
  expect respond(edit game, Seats(), "help").lines[0] == "THE RULES"
  expect respond(edit game, Seats(), "hint").lines[1..]
    == respond(edit game, Seats(), "preview throw asha").lines
  expect respond(edit game, Seats(), "throw esha").lines
    == ["Esha is too near Uncle Om, who would see you coming.", prompt]
}

test "the rules name the players" {
  expect help(Seats())[1]
    == "  Each turn you, Meera and Kabir make one move each. Then a quarter of an hour"
  lines = help(Seats("parvathi", "gauranga", "bhagwati"))
  expect lines[1].starts_with("  Each turn Parvathi, Gauranga and Bhagwati make one move each.")
  expect lines.all(line => line.size <= 80)
}

test "a hint is for the player whose turn it is" {
  game = relay_after([:wait, :wait, :wait, :wait])
  lines = hint(game, Seats(green: "sam"))
  expect lines[0] == "Try: throw asha" and lines.has("Score at noon: You 0, Sam 9 (+9), Kabir 0.")
}
