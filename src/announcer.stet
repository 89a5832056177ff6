// What's said around a match's mornings.
import ./commands
import ./game { Game }
import ./matches { Match, mornings }
import ./people { Player, uncle }
import ./prose { listing, paragraph }
import ./seats { Seats }

pub const ready_prompt = "Ready for the next morning?"
pub const farewell = "The match is left unfinished. Happy Holi!"

// Introduces the match's next morning, which is this game.
pub fn heading(contest: Match, game: Game, seats: Seats) -> List<Text> {
  ordinal = ["first", "second", "third"][contest.finished.size]
  order = game.order().map(player => seats.name(player)).join(", ")
  ["", "This is morning {contest.next_number()}, the match's {ordinal}.", "Order of play: {order}."]
}

// Gives the totals after a morning, and after the last one who won the match.
pub fn standings(contest: Match, seats: Seats) -> List<Text> {
  totals = seats.scores(player => "{contest.total(player)}")
  lines: List<Text> = ["", "Match after {contest.finished.size} of {mornings}: {totals}."]
  if contest.is_over() { lines + paragraph(verdict(seats, contest.winners())) } else { lines }
}

fn verdict(seats: Seats, winners: [Player]) -> Text {
  match winners {
    [] => "{uncle} wins the match, with all three shirts still white!"
    [winner] if seats.of(winner) is :you => "You win the match!"
    [winner] => "{seats.name(winner)} wins the match!"
    else => "{listing(winners.map(player => seats.name(player)))} share the match!"
  }
}

// Between mornings it's nobody's turn, so the line is read as any player's.
pub fn is_quit(line: Str) -> Bool {
  Player.all.any(player => (commands.parse(line, player) == :quit) catch _ { false })
}
