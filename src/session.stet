// Runs a morning at one keyboard. It answers each line that's typed with the lines to print.
import ./board
import ./commands
import ./ending
import ./game { Game, Move, Played }
import ./gentle
import ./guidance
import ./matches { Match }
import ./people { Player }
import ./plans { Plan }
import ./preview
import ./prose { paragraph }
import ./rivals
import ./seats { Seats }
import ./story
import ./timetable { noon }

pub data Reply { lines: List<Text>, is_last: Bool = false }

// Plans are kept out of the game, so that the board, previews, hints and computers can't see them.
pub type Session {
  seats: Seats,
  pub readonly game: Game,
  match_so_far: Match?,             // This is none unless the morning is part of a match.
  plans: [Plan; 3] = [Plan {}; 3],  // Each player's latest. To be done is to plan only waits.
}
  // Only people have plans.
  claim every player: Player {
    @seats.is_person(player) or @plans[Int(player)].moves.is_empty()
  }

pub fn Session.new(
  take seats: Seats,
  take game: Game,
  take match_so_far: Match? = none,
) -> Session {
  Session { seats, game, match_so_far }
}

spec fn Session.is_asking(self) -> Bool {
  @seats.is_person(@game.turn) and @plans[Int(@game.turn)].at(@game.now) is none
}

spec fn Session.is_done(self, player: Player) -> Bool {
  every time in @game.now..noon { @plans[Int(player)].at(time) == :wait }
}

// The game went on from those moves until noon or the next person to ask. Each move on the way was
// a computer's, or the one that its player had planned for that time.
spec fn played_on(moves: [Played], plans: [Plan; 3], after: Session) -> Bool {
  history = after.game.history
  moves.is_prefix_of(history)
    and (after.game.now == noon or after.is_asking())
    and every at in moves.size..history.size {
      played = history[at]
      after.seats.of(played.player) is :sharp | :gentle
        or plans[Int(played.player)].at(played.time) == played.move
    }
    and kept_plans(plans, after)
}

// A plan is dropped only at its player's turn, when its next move is illegal or has lost its marks.
spec fn kept_plans(plans: [Plan; 3], after: Session) -> Bool {
  game = after.game
  every player: Player {
    (plan, kept) = (plans[Int(player)], after.plans[Int(player)])
    if player == game.turn and game.now < noon and plan.at(game.now) is some(move) {
      (not game.allows(move) or plan.has_lost_marks(game)) and kept.moves.is_empty()
    } else {
      kept == plan
    }
  }
}

// The person who was asked made that move, and the game went on from there.
spec fn took_one_turn(before: Game, plans: [Plan; 3], after: Session, move: Move) -> Bool {
  played_on(before.history + [Played { player: before.turn, time: before.now, move }], plans, after)
}

// The person who was asked took up that plan, and made its first move now.
spec fn followed(before: Session, after: Session, plan: Plan) -> Bool {
  var plans = before.plans
  plans[Int(before.game.turn)] = plan
  plan.moves.first() is some(move) and took_one_turn(before.game, plans, after, move)
}

// Plays until somebody has to be asked.
pub fn Session.begin(edit self) -> Reply {
  claim @seats == old @seats and @game.first == old @game.first
  claim played_on(old @game.history, old @plans, self) and result.is_last == @game.is_over()

  @play_on(told: @game.history.size)
}

pub fn Session.respond(edit self, line: Str) -> Reply {
  proved require @is_asking() and not @game.is_over()
  claim @seats == old @seats and @game.first == old @game.first

  // A legal move takes the asked person's turn. So do a plan whose preview isn't refused, and
  // `done`, which are for that person alone. Any other line leaves the game and the plans as they
  // were, and only quit ends it.
  claim if commands.parse(line, old @game.turn) returns :play(move) and (old @game).allows(move) {
    took_one_turn(old @game, old @plans, self, move) and result.is_last == @game.is_over()
  } else if commands.parse(line, old @game.turn) returns :plan(moves)
      and Plan.previewed(old @game, moves) returns plan {
    followed(old self, self, plan) and result.is_last == @game.is_over()
  } else if commands.parse(line, old @game.turn) returns :done {
    followed(old self, self, Plan.waiting(old @game.now)) and result.is_last == @game.is_over()
  } else {
    identical(self, old self)
      and result.is_last == (commands.parse(line, old @game.turn) returns :quit)
  }

  // Whoever has typed `done` stays done, and isn't asked again, whatever the others do.
  claim every player: Player {
    if (old self).is_done(player)
        or (player == old @game.turn and commands.parse(line, player) returns :done) {
      @is_done(player) and (@game.is_over() or @game.turn != player)
    }
  }

  command = commands.parse(line, @game.turn) catch mistake { return @asking([mistake.message]) }
  match command {
    :play(move) => @take_turn(move)
    :plan(moves) => {
      plan = Plan.previewed(@game, moves) catch snag { return @asking(story.refused(snag)) }
      @follow(plan)
    }
    :done => @follow(Plan.waiting(@game.now))
    :preview(moves) => @asking(preview.report(@game, @seats, moves))
    :meetings => @asking(board.meetings(@game))
    :look => @asking(board.overview(@game, @seats))
    :shirt => @asking(ending.shirt_report(@game, @seats, @game.now))
    :help => @asking(guidance.help(@game, @seats))
    :hint => @asking(guidance.hint(@game, @seats, @match_so_far))
    :quit => Reply { lines: ["You slip away before noon. Happy Holi!"], is_last: true }
  }
}

fn Session.asking(self, take lines: List<Text>) -> Reply {
  prompt = if @seats.of(@game.turn) is :person(name) { "{name}, your move?" } else { "Your move?" }
  Reply { lines: lines + [prompt] }
}

fn Session.take_turn(edit self, move: Move) -> Reply {
  claim @seats == old @seats and @game.first == old @game.first
  claim if (old @game).allows(move) {
    took_one_turn(old @game, old @plans, self, move) and result.is_last == @game.is_over()
  } else {
    identical(self, old self) and not result.is_last
  }

  told = @game.history.size
  @game.play(move) catch refusal {
    return @asking(paragraph(story.excuse(@game.scene(), refusal)))
  }

  @play_on(told)
}

// Makes the first move now, and keeps the others for the asked person's next turns.
fn Session.follow(edit self, plan: Plan) -> Reply {
  proved require @seats.is_person(@game.turn)

  @plans[Int(@game.turn)] = plan
  @take_turn(plan.moves[0])
}

// Moves for those who aren't asked, and tells what has happened since the first `told` moves.
fn Session.play_on(edit self, told: Size) -> Reply {
  claim @seats == old @seats and @game.first == old @game.first
  claim played_on(old @game.history, old @plans, self) and result.is_last == @game.is_over()

  var notice = List<Text>()
  while not @game.is_over() and @unasked_move() is some(move) {
    if @plans[Int(@game.turn)].setback(@game) is some(setback) {
      notice = story.plan_stopped(setback)
      @plans[Int(@game.turn)] = Plan {}
      break
    }

    @play_unasked(move)
  }

  var lines: List<Text> = [""]
  lines += story.since(@game, @seats, told)
  if @game.is_over() {
    return Reply { lines: lines + ending.finale(@game, @seats), is_last: true }
  }

  @asking(lines + board.overview(@game, @seats) + notice)
}

fn Session.play_unasked(edit self, move: Move) {
  // No plan spends powder on a throw that has lost all its marks.
  proved require not @plans[Int(@game.turn)].has_lost_marks(@game)

  @game.play(move) catch _ { panic("neither a computer nor a plan makes an illegal move") }
}

// Returns none if the player whose turn it is has to be asked.
fn Session.unasked_move(self) -> Move? {
  match @seats.of(@game.turn) {
    :sharp => rivals.choose(@game, @match_so_far)
    :gentle => gentle.choose(@game)
    :you | :person(_) => @plans[Int(@game.turn)].move_at(@game.now)
  }
}
