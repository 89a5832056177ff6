// Sessions for the tests, and ways to type at them and read what they answer.
import ./commands
import ./game { Game, Move }
import ./people { Player }
import ./samples
import ./seats { Seats }
import ./session { Reply, Session }
import ./setup

pub const prompt = "Your move?"

pub fn prompt_for(seats: Seats, player: Player) -> Text {
  if seats.name(player) == "You" { prompt } else { "{seats.name(player)}, your move?" }
}

// Seats you and two sharp computers at the relay, after these moves.
pub fn alone_after(moves: [Move]) -> Session { Session(Seats(), samples.relay_after(moves)) }

// Seats Priya in pink, Sam in green and Jo in blue.
pub fn family_on(morning: Int) -> Session {
  Session(Seats("priya", "sam", "jo"), Game(setup.morning(morning)))
}

// Writes moves as they're typed for a plan or a preview.
pub fn one_line(moves: [Move]) -> Text { moves.map(move => commands.spelling(move)).join(", ") }

// Types each line, and returns the replies.
pub fn type_lines(edit session: Session, lines: [Str]) -> List<Reply> {
  var replies = List<Reply>()
  for line in lines { replies.push(session.respond(line)) }
  replies
}

// Cuts the move, as it's typed, out of a hint's first line.
pub fn move_in_hint(line: Str) -> Text { line.trim_prefix("Try: ").cut('.').0 }

// Asks for a hint, and returns its move.
pub fn hinted(edit session: Session) -> Text { move_in_hint(session.respond("hint").lines[0]) }

// Lists the moves that a player has made, as they're typed.
pub fn moves_of(session: Session, player: Player) -> List<Text> {
  made = session.game.history.filter(played => played.player == player)
  made.map(played => commands.spelling(played.move))
}
