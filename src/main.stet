// The Last White Shirt: a Holi contest, played in whole lines of text.
import ./board

fn main() -> u8 {
  for line in board.town_map() { Console.print(line) }
  0
}
