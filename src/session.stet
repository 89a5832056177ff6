// Answers each line that the player types with the lines to print.
import ./board
import ./commands
import ./ending
import ./game { Game, Move, Played, Supply }
import ./people { Player, uncle }
import ./preview
import ./prose { labeled, listing, paragraph }
import ./rivals
import ./seats { Seats }
import ./story
import ./timetable { clock, noon }

const rules_page: Str = embed "rules.txt"
const commands_page: Str = embed "commands.txt"
const prompt = "Your move?"

pub data Reply { lines: List<Text>, is_last: Bool = false }

pub fn greeting(game: Game, seats: Seats, morning: Int) -> List<Text> {
  bet = "It's Holi, and {uncle} has bet that he can stroll from the Gate to the Ghat by noon with "
    + "his shirt still white. He won't let a player near him. But he'd never refuse a friend's "
    + "embrace, and his friends have all posted their walks..."
  var lines: List<Text> = ["THE LAST WHITE SHIRT, morning {morning}", ""]
  lines += paragraph(bet) + [""] + help(seats) + [""] + board.overview(game, seats) + [prompt]
  lines
}

// You made that move, each rival made one, and it's your turn again.
spec fn took_one_turn(before: Game, after: Game, move: Move) -> Bool {
  (before.history + [Played { player: :pink, time: before.now, move }]).is_prefix_of(after.history)
    and after.now == before.now + 1
    and after.turn == :pink
}

pub fn respond(edit game: Game, seats: Seats, line: Str) -> Reply {
  require game.turn == :pink

  // A legal move takes one turn. Any other line leaves the game as it was, and only quit ends it.
  claim if commands.parse(line, old game.turn) returns :play(move) and (old game).allows(move) {
    took_one_turn(old game, game, move) and result.is_last == game.is_over()
  } else {
    identical(game, old game)
      and result.is_last == (commands.parse(line, old game.turn) returns :quit)
  }

  command = commands.parse(line, game.turn) catch mistake { return asking_again([mistake.message]) }
  match command {
    :play(move) => take_turn(edit game, seats, move)
    :preview(plan) => asking_again(preview.report(game, seats, plan))
    :meetings => asking_again(board.meetings(game))
    :look => asking_again(board.overview(game, seats))
    :shirt => asking_again(ending.shirt_report(game, seats, game.now))
    :help => asking_again(help(seats))
    :hint => asking_again(hint(game, seats))
    :quit => Reply { lines: farewell(), is_last: true }
  }
}

pub fn farewell() -> List<Text> { ["You slip away before noon. Happy Holi!"] }

fn asking_again(take lines: List<Text>) -> Reply { Reply { lines: lines + [prompt] } }

fn help(seats: Seats) -> List<Text> {
  names =
    Player.all.map(player => if seats.of(player) is :you { "you" } else { seats.name(player) })
  turns = "Each turn {listing(names)} make one move each. Then a quarter of an hour passes, "
    + "everyone follows their posted walk, and those who meet embrace."
  var lines: List<Text> = ["THE RULES"]
  lines += labeled("  ", turns) + [""]
  lines + "{rules_page}\n{commands_page}".lines().map(line => "{line}")
}

// Suggests the move that a sharp computer would make for the player whose turn it is.
fn hint(game: Game, seats: Seats) -> List<Text> {
  move = rivals.choose(game)
  if move is :wait {
    can_spend_later =
      game.now + 1 < noon and Supply.all.any(supply => game.left(game.turn, supply) > 0)
    reason = if can_spend_later { " Your supplies may be worth more later." } else { "" }
    return ["Try: wait.{reason}"]
  }

  var lines: List<Text> = ["Try: {commands.spelling(move)}"]
  lines + preview.report(game, seats, [move])
}

// Makes the player's move and then the rivals', which brings the next quarter of an hour.
fn take_turn(edit game: Game, seats: Seats, move: Move) -> Reply {
  require game.turn == :pink
  claim if (old game).allows(move) {
    took_one_turn(old game, game, move) and result.is_last == game.is_over()
  } else {
    identical(game, old game) and not result.is_last
  }

  earlier_moves = game.history.size
  game.play(move) catch refusal { return asking_again(paragraph(story.excuse(game, refusal))) }
  while game.turn != :pink {
    invariant game.now == old game.now + if game.turn == :pink { 1 } else { 0 }

    game.play(rivals.choose(game)) catch _ { panic("a rival only chooses legal moves") }
  }

  var lines: List<Text> = [""]
  for played in game.history[earlier_moves..] { lines.push(story.deed(game, seats, played)) }
  lines.push("The clock moves on to {clock(game.now)}.")
  for embrace in story.embraces(game, game.now) { lines += labeled("  ", embrace) }
  lines.push("")

  if game.is_over() {
    return Reply { lines: lines + ending.finale(game, seats), is_last: true }
  }

  asking_again(lines + board.overview(game, seats))
}
