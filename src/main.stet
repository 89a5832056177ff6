// The Last White Shirt: a Holi contest, played in whole lines of text.
import cli
import io
import terminal
import ./announcer
import ./game { Game }
import ./guidance
import ./matches { Match, Opening }
import ./paint
import ./seats { Seats }
import ./session { Session }
import ./setup

// A Holi contest. Plan a chain of embraces that carries your color to the last white shirt in town.
data Options {
  morning: Int?,   // play morning number N, which always has the same walks
  pink: Text?,     // who plays pink: sharp, gentle or a name (default: you)
  green: Text?,    // who plays green (default: sharp)
  blue: Text?,     // who plays blue (default: sharp)
  is_match: Bool,  // play mornings N, N+1 and N+2, each with a new first player
}

Options is cli.Cli {
  morning as "--morning N",
  pink as "--pink WHO",
  green as "--green WHO",
  blue as "--blue WHO",
  is_match as "--match"
}

fn main() -> u8 {
  options = cli.read<Options>("white-shirt") catch e { return cli.report(e) }
  seats = Seats(options.pink, options.green, options.blue) catch bad {
    return io.report(2, "white-shirt: --{bad.player.color} {bad.problem.message}")
  }

  morning = options.morning else (1 + Random.below(9999))
  if options.is_match and Opening.of(morning) is none {
    return io.report(2, "white-shirt: --morning is too high for two more mornings to follow it")
  }

  (if options.is_match { play_match(seats, morning) } else { play_once(seats, morning) }) catch e {
    return io.report(1, "white-shirt: {e}")
  }

  0
}

fn play_once(seats: Seats, morning: Int) {
  var input = io.stdin()
  game = Game(setup.morning(morning))
  show(guidance.greeting(game, seats, "morning {morning}"))
  _ = play_morning(edit input, seats, game, match_so_far: none)
}

fn play_match(seats: Seats, opening: Opening) {
  var match_so_far = Match(opening), input = io.stdin()
  show(guidance.greeting(match_so_far.next_game(), seats, "a match of three mornings"))
  loop {
    game = match_so_far.next_game()
    show(announcer.heading(match_so_far, game, seats))
    finished = play_morning(edit input, seats, game, copy match_so_far) else return
    match_so_far.record(finished)
    show(announcer.standings(match_so_far, seats))
    if match_so_far.is_over() { return }
    if not seats.people().is_empty() and not is_ready(edit input) {
      return show([announcer.farewell])
    }
  }
}

// Returns the game at noon, or none if it was stopped before that.
fn play_morning(edit input: io.Reader, seats: Seats, game: Game, match_so_far: Match?) -> Game? {
  claim if succeeds and result is some(ended) { ended.is_over() and ended.first == game.first }

  var session = Session(seats, game, match_so_far), reply = session.begin()
  show(reply.lines)
  while not reply.is_last {
    reply = session.respond(next_line(edit input))
    show(reply.lines)
  }

  if session.game.is_over() { session.game } else { none }
}

fn is_ready(edit input: io.Reader) -> Bool {
  show([announcer.ready_prompt])
  not announcer.is_quit(next_line(edit input))
}

// The end of the input is the same as quit.
fn next_line(edit input: io.Reader) -> Text {
  if input.read_line() is some(line) { line.utf8_lossy() } else { "quit" }
}

fn show(lines: [Text]) {
  is_plain = terminal.palette(:output) is :plain | :no_color
  for line in lines {
    Console.print(if is_plain { line } else { paint.in_color(line) })
  }
}
