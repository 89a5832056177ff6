// The tests of plans are in plans.tests, and those of the help and hints in guidance.tests.
import random
import ./expected
import ./guidance
import ./keyboard { alone_after, family_on, prompt, prompt_for, type_lines }
import ./samples
import ./setup
import ./shirt { Shirt }
import ./timetable { clock }

// ---- Taking turns

test "a move is followed by the rivals', and then by the next turn" {
  var session = alone_after([])
  reply = session.respond("throw asha")
  expect session.game.now == 1
  expect session.game.history.map(played => played.player) == [:pink, :green, :blue]
  expect reply.lines[1] == "You throw pink on Asha at the Pond."
  expect reply.lines.has("The clock moves on to 9:45.") and reply.lines.last() == "Your move?"
}

test "only a legal move takes a turn" {
  var session = alone_after([])
  looking = ["", "look", "help", "hint", "meetings", "shirt", "preview", "preview sweets asha"]
  mistaken = ["dance", "throw om", "invite asha gate"]
  reply = session.respond(each(looking[..] + mistaken[..]))
  expect session.game.history.is_empty() and session.game.timetable.scenes == samples.relay().scenes
  expect not reply.is_last and reply.lines.last() == "Your move?"
}

test "the tenth turn is the last" {
  var session = alone_after([])
  for _ in 0..9 { expect not session.respond("wait").is_last }
  expect session.respond("wait").is_last
}

test "friends are asked in turn, and a refused move asks the same one again" {
  var session = family_on(morning: 12)
  expect session.begin().lines.last() == "Priya, your move?"
  expect session.respond("throw hari").lines.last_items(2)
    == ["  Already approached this turn: Hari", "Sam, your move?"]
  expect session.respond("throw hari").lines
    == ["Hari is busy with another player this turn.", "Sam, your move?"]
  expect session.game.left(:green, :powder) == 3

  lines = session.respond("preview throw asha, invite chitra hall").lines
  expect lines[1] == "   9:30  Sam throws green on Asha at the Fort."
  expect lines[2] == "   9:45  Sam invites Chitra down the street to the Hall."
  expect lines.last_items(2)
    == ["Score at noon: Priya 16 (+16), Sam 31 (+31), Jo 0.", "Sam, your move?"]
}

test "someone who is done isn't asked again, and the morning plays out when all are" {
  var session = family_on(morning: 12)
  typed = ["throw hari", "throw green on asha", "done", "invite chitra hall", "done", "done"]
  replies = type_lines(edit session, typed)
  expect replies[..5].filter_map(reply => reply.lines.last()?.strip_suffix(", your move?"))
    == ["Sam", "Jo", "Priya", "Sam", "Priya"]

  lines = replies[5].lines
  expect replies[5].is_last and lines.has("Final score: Priya 16, Sam 31, Jo 0.")
  expect lines.any(line => line.starts_with("Sam wins!"))
  tops = lines.filter(line => line.starts_with("  top "))
  expect tops.size == 3
  expect tops.all(line => line.starts_with("  top   green"))
  expect tops.all(line => line[expected.chain_column..].starts_with("Sam > "))
}

// ---- Seats

test "the same moves give the same shirt, whether computers or people make them" (seed: Int) {
  var rng = random.new(seed)
  start = samples.draw_game(edit rng, 0)
  var mixed = Session(samples.draw_seats(edit rng), start)
  _ = mixed.begin()
  while not mixed.game.is_over() {
    _ = mixed.respond(commands.spelling(samples.draw_move(edit rng, mixed.game)))
  }

  var friends = Session(Seats("a", "b", "c"), start)
  for played in mixed.game.history { _ = friends.respond(commands.spelling(played.move)) }
  expect friends.game.history == mixed.game.history
  expect ending.finale(friends.game, Seats()) == ending.finale(mixed.game, Seats())
}

// ---- What a reply prints

// Makes a move, and tells it as it happens, with the embraces if it ends the turn.
fn tell(edit game: Game, seats: Seats, move: Move) -> List<Text> {
  var lines: List<Text> = [expected.deed(game.scene(), seats, game.turn, move)]
  game.play(move)
  if game.history.size % 3 != 0 { return lines }
  lines + ["The clock moves on to {clock(game.now)}."] + story.embraces(game, game.now)
}

test "each reply tells the moves and embraces not yet told, and what comes next" (seed: Int) {
  var rng = random.new(seed), game = samples.draw_game(edit rng, 0)
  seats = samples.draw_seats(edit rng)
  var session = Session(seats, game), reply = session.begin(), wanted = List<Text>()
  var done = Set<Player>()
  while not game.is_over() {
    move = match seats.of(game.turn) {
      :sharp => rivals.choose(game, none)
      :gentle => gentle.choose(game)
      :you | :person(_) if done.has(game.turn) => :wait
      :you | :person(_) => {
        asked = prompt_for(seats, game.turn)
        expect session.game.history == game.history and not reply.is_last
        expect expected.unwrapped(reply.lines)
          == expected.unwrapped(wanted + board.overview(game, seats) + [asked])

        is_done = rng.below(12) == 0
        if is_done { done.add(game.turn) }
        typed: Move = if is_done { :wait } else { samples.draw_move(edit rng, game) }
        reply = session.respond(if is_done { "done" } else { commands.spelling(typed) })
        wanted.clear()
        typed
      }
    }

    wanted += tell(edit game, seats, move)
  }

  expect session.game.history == game.history and reply.is_last
  expect expected.unwrapped(reply.lines) == expected.unwrapped(wanted + ending.finale(game, seats))
}

test "every line of a game fits in 80 columns" {
  morning = each(1..=6)
  seats = if each(false, true) { Seats("parvathi", "gauranga", "bhagwati") } else { Seats() }
  var session = Session(seats, Game(setup.morning(morning)))
  var lines = guidance.greeting(session.game, seats, "morning {morning}") + session.begin().lines
  while not session.game.is_over() {
    move = commands.spelling(rivals.choose(session.game, none))
    for line in ["meetings", "hint", "preview", "shirt", move] {
      lines += session.respond(line).lines
    }
  }

  expect lines.filter(line => line.size > 80) == []
}

// ---- Commands that take no turn

test "each command that takes no turn gives its own page" {
  var session = alone_after([:wait, :wait, :wait])
  expect session.respond("look").lines == board.overview(session.game, Seats()) + [prompt]
  expect session.respond("meetings").lines == board.meetings(session.game) + [prompt]
  expect session.respond("help").lines[0] == "THE RULES"
  expect session.respond("hint").lines[1..] == session.respond("preview throw asha").lines
  expect session.respond("throw esha").lines
    == ["Esha is too near Uncle Om, who would see you coming.", prompt]
}

test "the shirt command shows a mark from the time that it lands" {
  var session = alone_after([:throw(:asha)])
  samples.wait_until(edit session.game, 6)
  expect session.respond("shirt").lines[0] == "The shirt is spotless."
  samples.wait_until(edit session.game, 7)
  expect session.respond("shirt").lines[0] == "On the right shoulder:"
}

test "the shirt command shows the shirt as it is now" (seed: Int) {
  var rng = random.new(seed), game = samples.draw_game(edit rng, 0)
  seats = samples.draw_seats_asking(edit rng, game.turn)
  while not game.is_over() {
    // These are only the scenes that have happened, so no later mark can be expected.
    scenes = game.timetable.scenes[..game.now + 1]
    wanted = expected.shirt_report(scenes, seats, Shirt.at(game, game.now))
    var session = Session(seats, game)
    expect expected.unwrapped(session.respond("shirt").lines)
      == expected.unwrapped(wanted + [prompt_for(seats, game.turn)])
    for _ in 0..3 { game.play(samples.draw_move(edit rng, game)) }
  }
}
