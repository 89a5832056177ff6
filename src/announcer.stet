// What's said around a match's mornings.
import ./commands
import ./game { Game }
import ./matches { Match, mornings }
import ./people { Player, uncle }
import ./prose { listing, paragraph }
import ./seats { Seats }

pub const ready_prompt = "Ready for the next morning?"
pub const farewell = "The match is left unfinished. Happy Holi!"

// Introduces the match's next morning, which is this game.
pub fn heading(match_so_far: Match, game: Game, seats: Seats) -> List<Text> {
  ordinal = ["first", "second", "third"][match_so_far.finished.size]
  order = game.order().map(player => seats.name(player)).join(", ")
  [
    "",
    "This is morning {match_so_far.next_number()}, the match's {ordinal}.",
    "Order of play: {order}.",
  ]
}

// Gives the totals after a morning, and after the last one who won the match.
pub fn standings(match_so_far: Match, seats: Seats) -> List<Text> {
  totals = seats.scores(player => "{match_so_far.total(player)}")
  lines: List<Text> = ["", "Match after {match_so_far.finished.size} of {mornings}: {totals}."]
  if match_so_far.is_over() {
    lines + paragraph(verdict(seats, match_so_far.winners()))
  } else {
    lines
  }
}

fn verdict(seats: Seats, winners: [Player]) -> Text {
  match winners {
    [] => "{uncle} wins the match, with all three shirts still white!"
    [winner] if seats.of(winner) is :you => "You win the match!"
    [winner] => "{seats.name(winner)} wins the match!"
    else => "{listing(winners.map(player => seats.name(player)))} share the match!"
  }
}

// Between mornings it's nobody's turn, so the line is read as any player's.
pub fn is_quit(line: Str) -> Bool {
  Player.all.any(player => (commands.parse(line, player) == :quit) catch _ { false })
}
