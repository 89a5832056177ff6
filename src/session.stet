// Runs a morning at one keyboard. It answers each line that's typed with the lines to print.
import ./board
import ./commands
import ./ending
import ./game { Game, Move, Played, Supply }
import ./gentle
import ./people { Player, uncle }
import ./preview
import ./prose { labeled, listing, paragraph }
import ./rivals
import ./seats { Seats }
import ./story
import ./timetable { noon }

const rules_page: Str = embed "rules.txt"
const commands_page: Str = embed "commands.txt"

pub data Reply { lines: List<Text>, is_last: Bool = false }

pub type Session {
  seats: Seats,
  pub readonly game: Game,
  done: List<Player> = [],  // These people wait for the rest of the morning.
}

pub fn Session.new(take seats: Seats, take game: Game) -> Session { Session { seats, game } }

pub fn greeting(game: Game, seats: Seats, title: Str) -> List<Text> {
  bet = "It's Holi, and {uncle} has bet that he can stroll from the Gate to the Ghat by noon with "
    + "his shirt still white. He won't let a player near him. But he'd never refuse a friend's "
    + "embrace, and his friends have all posted their walks..."
  var lines: List<Text> = ["THE LAST WHITE SHIRT, {title}", ""]
  lines + paragraph(bet) + [""] + help(game, seats)
}

fn Session.asks(self, player: Player) -> Bool { @seats.is_person(player) and not @done.has(player) }

// The game went on from those moves until noon or the next person to ask, and moved no such person.
// Those who are done only waited.
spec fn played_on(moves: [Played], after: Session) -> Bool {
  history = after.game.history
  moves.is_prefix_of(history)
    and (after.game.now == noon or after.asks(after.game.turn))
    and every at in moves.size..history.size {
      played = history[at]
      after.seats.of(played.player) is :sharp | :gentle
        or (after.done.has(played.player) and played.move is :wait)
    }
}

// The person who was asked made that move, and the game went on from there.
spec fn took_one_turn(before: Game, after: Session, move: Move) -> Bool {
  played_on(before.history + [Played { player: before.turn, time: before.now, move }], after)
}

// Plays until somebody has to be asked.
pub fn Session.begin(edit self) -> Reply {
  claim @seats == old @seats and @game.first == old @game.first and @done == old @done
  claim played_on(old @game.history, self) and result.is_last == @game.is_over()

  @play_on(told: @game.history.size)
}

pub fn Session.respond(edit self, line: Str) -> Reply {
  proved require @asks(@game.turn) and not @game.is_over()
  claim @seats == old @seats and @game.first == old @game.first

  // A legal move takes the asked person's turn, and so does `done`, which is for that person alone.
  // Any other line leaves the game as it was, and only quit ends it.
  claim if commands.parse(line, old @game.turn) returns :play(move) and (old @game).allows(move) {
    took_one_turn(old @game, self, move)
      and @done == old @done
      and result.is_last == @game.is_over()
  } else if commands.parse(line, old @game.turn) returns :done {
    took_one_turn(old @game, self, :wait)
      and @done == old @done + [old @game.turn]
      and result.is_last == @game.is_over()
  } else {
    identical(self, old self)
      and result.is_last == (commands.parse(line, old @game.turn) returns :quit)
  }

  command = commands.parse(line, @game.turn) catch mistake { return @asking([mistake.message]) }
  match command {
    :play(move) => @take_turn(move)
    :done => {
      @done.push(@game.turn)
      @take_turn(:wait)
    }
    :preview(plan) => @asking(preview.report(@game, @seats, plan))
    :meetings => @asking(board.meetings(@game))
    :look => @asking(board.overview(@game, @seats))
    :shirt => @asking(ending.shirt_report(@game, @seats, @game.now))
    :help => @asking(help(@game, @seats))
    :hint => @asking(hint(@game, @seats))
    :quit => Reply { lines: ["You slip away before noon. Happy Holi!"], is_last: true }
  }
}

fn Session.asking(self, take lines: List<Text>) -> Reply {
  prompt = if @seats.of(@game.turn) is :person(name) { "{name}, your move?" } else { "Your move?" }
  Reply { lines: lines + [prompt] }
}

fn help(game: Game, seats: Seats) -> List<Text> {
  names =
    game.order().map(player => if seats.of(player) is :you { "you" } else { seats.name(player) })
  turns = "Each turn {listing(names)} make one move each. Then a quarter of an hour passes, "
    + "everyone follows their posted walk, and those who meet embrace."
  var lines: List<Text> = ["THE RULES"]
  lines += labeled("  ", turns) + [""]
  lines + "{rules_page}\n{commands_page}".lines().map(line => "{line}")
}

// Suggests the move that a sharp computer would make for the player whose turn it is.
fn hint(game: Game, seats: Seats) -> List<Text> {
  move = rivals.choose(game)
  if move is :wait {
    can_spend_later =
      game.now + 1 < noon and Supply.all.any(supply => game.left(game.turn, supply) > 0)
    reason = if can_spend_later { " Your supplies may be worth more later." } else { "" }
    return ["Try: wait.{reason}"]
  }

  var lines: List<Text> = ["Try: {commands.spelling(move)}"]
  lines + preview.report(game, seats, [move])
}

fn Session.take_turn(edit self, move: Move) -> Reply {
  claim @seats == old @seats and @game.first == old @game.first and @done == old @done
  claim if (old @game).allows(move) {
    took_one_turn(old @game, self, move) and result.is_last == @game.is_over()
  } else {
    identical(self, old self) and not result.is_last
  }

  told = @game.history.size
  @game.play(move) catch refusal { return @asking(paragraph(story.excuse(@game, refusal))) }
  @play_on(told)
}

// Moves for those who aren't asked, and tells what has happened since the first `told` moves.
fn Session.play_on(edit self, told: Size) -> Reply {
  claim @seats == old @seats and @game.first == old @game.first and @done == old @done
  claim played_on(old @game.history, self) and result.is_last == @game.is_over()

  while not @game.is_over() and not @asks(@game.turn) {
    @game.play(@unasked_move()) catch _ { panic("nobody is given an illegal move") }
  }

  var lines: List<Text> = [""]
  lines += story.since(@game, @seats, told)
  if @game.is_over() {
    return Reply { lines: lines + ending.finale(@game, @seats), is_last: true }
  }

  @asking(lines + board.overview(@game, @seats))
}

fn Session.unasked_move(self) -> Move {
  match @seats.of(@game.turn) {
    :sharp => rivals.choose(@game)
    :gentle => gentle.choose(@game)
    :you | :person(_) => :wait
  }
}
