// What the game says to guide a player: its greeting, its help and its hints.
import ./commands
import ./game { Game, Supply }
import ./matches { Match }
import ./people { uncle }
import ./preview
import ./prose { labeled, listing, paragraph }
import ./rivals
import ./seats { Seats }
import ./timetable { noon }

const rules_page: Str = embed "rules.txt"
const commands_page: Str = embed "commands.txt"

pub fn greeting(game: Game, seats: Seats, title: Str) -> List<Text> {
  bet = "It's Holi, and {uncle} has bet that he can stroll from the Gate to the Ghat by noon with "
    + "his shirt still white. He won't let a player near him. But he'd never refuse a friend's "
    + "embrace, and his friends have all posted their walks..."
  var lines: List<Text> = ["THE LAST WHITE SHIRT, {title}", ""]
  lines + paragraph(bet) + [""] + help(game, seats)
}

pub fn help(game: Game, seats: Seats) -> List<Text> {
  names =
    game.order().map(player => if seats.of(player) is :you { "you" } else { seats.name(player) })
  turns = "Each turn {listing(names)} make one move each. Then a quarter of an hour passes, "
    + "everyone follows their posted walk, and those who meet embrace."
  var lines: List<Text> = ["THE RULES"]
  lines += labeled("  ", turns) + [""]
  lines + "{rules_page}\n{commands_page}".lines().map(line => "{line}")
}

// Suggests the move that a sharp computer would make for the player whose turn it is.
pub fn hint(game: Game, seats: Seats, match_so_far: Match?) -> List<Text> {
  move = rivals.choose(game, match_so_far)
  if move is :wait {
    can_spend_later =
      game.now + 1 < noon and Supply.all.any(supply => game.left(game.turn, supply) > 0)
    reason = if can_spend_later { " Your supplies may be worth more later." } else { "" }
    return ["Try: wait.{reason}"]
  }

  var lines: List<Text> = ["Try: {commands.spelling(move)}"]
  lines + preview.report(game, seats, [move])
}
