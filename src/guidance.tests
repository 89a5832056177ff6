import random
import ./keyboard { alone_after, family_on, hinted, prompt, type_lines }
import ./samples { relay_after }
import ./session { Session }
import ./setup
import ./shirt { Shirt }

// ---- The help

test "the rules name the players, in their order" {
  expect help(relay_after([]), Seats())[1]
    == "  Each turn you, Meera and Kabir make one move each. Then a quarter of an hour"
  lines = help(relay_after([]), Seats("parvathi", "gauranga", "bhagwati"))
  expect lines[1].starts_with("  Each turn Parvathi, Gauranga and Bhagwati make one move each.")
  expect lines.all(line => line.size <= 80)
  expect help(Game(samples.relay(), :green), Seats())[1]
    .starts_with("  Each turn Meera, Kabir and you make")
}

test "the help shows how to play a plan" {
  expect help(relay_after([]), Seats())
    .has("  throw asha, wait    play a plan: one move now, and one in each next turn")
}

// ---- A hint's words

test "a hint names a move, and previews it" {
  var session = alone_after([:wait, :wait, :wait])
  lines = session.respond("hint").lines
  expect lines[0] == "Try: throw asha" and lines.has("Score at noon: You 9 (+9), Meera 0, Kabir 0.")
}

test "a hint is for the player whose turn it is" {
  game = relay_after([:wait, :wait, :wait, :wait])
  lines = hint(game, Seats(green: "sam"), none)
  expect lines[0] == "Try: throw asha" and lines.has("Score at noon: You 0, Sam 9 (+9), Kabir 0.")
}

test "the last turn's hint doesn't tell you to save your supplies" {
  var game = relay_after([])
  samples.wait_until(edit game, 9)
  var session = Session(Seats(), game)
  expect session.respond("hint").lines == ["Try: wait.", prompt]
}

test "a hint to wait speaks of later just when you'll have a turn and something to spend" (
  seed: Int,
) {
  var rng = random.new(seed), game = samples.draw_game_in_turn(edit rng, rng.below(10))
  seats = samples.draw_seats_asking(edit rng, game.turn)
  while not game.is_over() {
    var session = Session(seats, game)
    advice = session.respond("hint").lines[0]
    if advice.starts_with("Try: wait") {
      spent = game.history.count(played => played.player == game.turn and played.move != :wait)
      expect advice.contains("later") == (game.now < 9 and spent < 3 + 2 + 2)
    }

    for _ in 0..3 {
      if not game.is_over() { game.play(samples.draw_move(edit rng, game)) }
    }
  }
}

// ---- A hint's move

test "a person who plays each hint leaves the shirt that a sharp computer would" {
  var session = Session(Seats(green: "sam"), Game(setup.morning(12))), last = session.begin()
  yours = ["throw hari", "invite chitra hall", "done"]
  while not last.is_last {
    line: Text = if session.game.turn is :pink {
      yours[session.game.now]
    } else {
      hinted(edit session)
    }

    last = session.respond(line)
  }

  expect last.lines.has("Final score: You 28, Sam 117, Kabir 111.")
  var alone = Session(Seats(), Game(setup.morning(12)))
  _ = type_lines(edit alone, yours)
  expect Shirt.at(session.game, noon).marks == Shirt.at(alone.game, noon).marks
}

test "a person who plays each hint doesn't sit out the morning" {
  var session = Session(Seats("sharp", blue: "jo"), Game(setup.morning(21))), last = session.begin()
  expect session.game.history.map(played => played.move) == [:throw(:esha), :throw(:bilal)]
  expect hinted(edit session) == "throw farid"
  while not last.is_last {
    line = hinted(edit session)
    last = session.respond(line)
  }

  expect last.lines.has("Final score: Tara 9, Meera 11, Jo 4.")
}

test "the last hint keeps a sure win" {
  var session = family_on(morning: 3914)
  turns = [
    ["wait", "wait", "wait"],
    ["throw esha", "wait", "wait"],
    ["wait", "wait", "wait"],
    ["sweets gita", "throw chitra", "throw farid"],
    ["invite dev well", "invite gita park", "invite esha neem"],
    ["invite gita hall", "throw asha", "throw dev"],
    ["throw asha", "invite bilal park", "throw dev"],
    ["throw asha", "throw bilal", "wait"],
    ["wait", "wait", "wait"],
  ]
  for turn in turns { _ = type_lines(edit session, turn) }
  _ = type_lines(edit session, ["wait", "wait"])
  expect hinted(edit session) == "wait"
  expect session.respond("wait").lines.has("Final score: Priya 44, Sam 53, Jo 58.")
}
