// The Last White Shirt: a Holi contest, played in whole lines of text.
import cli
import io
import terminal
import ./game { Game }
import ./paint
import ./seats { Seats }
import ./session
import ./setup

// A Holi contest. Plan a chain of embraces that carries your color to the last white shirt in town.
data Options {
  morning: Int?,  // play morning number N, which always has the same walks
}

Options is cli.Cli { morning as "--morning N" }

fn main() -> u8 {
  options = cli.read<Options>("white-shirt") catch e { return cli.report(e) }
  morning = options.morning else (1 + Random.below(9999))
  play(morning) catch e { return io.report(1, "white-shirt: {e}") }
  0
}

fn play(morning: Int) {
  seats = Seats() catch _ { panic("the usual seats are good") }
  var game = Game(setup.morning(morning)), input = io.stdin()
  show(session.greeting(game, seats, morning))
  while input.read_line() is some(line) {
    reply = session.respond(edit game, seats, line.utf8_lossy())
    show(reply.lines)
    if reply.is_last { return }
  }

  show(session.farewell())
}

fn show(lines: [Text]) {
  is_plain = terminal.palette(:output) is :plain | :no_color
  for line in lines {
    Console.print(if is_plain { line } else { paint.in_color(line) })
  }
}
