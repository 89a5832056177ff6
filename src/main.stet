// The Last White Shirt: a Holi contest, played in whole lines of text.
import cli
import ./board
import ./game
import ./setup

// A Holi contest. Plan a chain of embraces that carries your color to the last white shirt in town.
data Options {
  morning: Int?,  // play morning number N, which always has the same walks
}

Options is cli.Cli { morning as "--morning N" }

fn main() -> u8 {
  options = cli.read<Options>("white-shirt") catch e { return cli.report(e) }
  timetable = setup.morning(options.morning else (1 + Random.below(9999)))
  for line in board.overview(game.Game(timetable)) { Console.print(line) }
  0
}
