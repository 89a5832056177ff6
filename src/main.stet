// The Last White Shirt: a Holi contest, played in whole lines of text.
import cli
import io
import terminal
import ./game { Game }
import ./paint
import ./seats { Seats }
import ./session { Session, farewell, greeting }
import ./setup

// A Holi contest. Plan a chain of embraces that carries your color to the last white shirt in town.
data Options {
  morning: Int?,  // play morning number N, which always has the same walks
  pink: Text?,    // who plays pink: sharp, gentle or a person's name (default: you)
  green: Text?,   // who plays green (default: sharp)
  blue: Text?,    // who plays blue (default: sharp)
}

Options is cli.Cli {
  morning as "--morning N", pink as "--pink WHO", green as "--green WHO", blue as "--blue WHO"
}

fn main() -> u8 {
  options = cli.read<Options>("white-shirt") catch e { return cli.report(e) }
  seats = Seats(options.pink, options.green, options.blue) catch bad {
    return io.report(2, "white-shirt: --{bad.player.color} {bad.problem.message}")
  }

  morning = options.morning else (1 + Random.below(9999))
  play(seats, morning) catch e { return io.report(1, "white-shirt: {e}") }
  0
}

fn play(seats: Seats, morning: Int) {
  var session = Session(seats, Game(setup.morning(morning))), input = io.stdin()
  show(greeting(session.game, seats, morning))
  var reply = session.begin()
  loop {
    show(reply.lines)
    if reply.is_last { return }
    line = input.read_line() else return show(farewell())
    reply = session.respond(line.utf8_lossy())
  }
}

fn show(lines: [Text]) {
  is_plain = terminal.palette(:output) is :plain | :no_color
  for line in lines {
    Console.print(if is_plain { line } else { paint.in_color(line) })
  }
}
