// These tests type plans at a session, which is what follows them.
import random { Rng }
import ./commands
import ./expected
import ./keyboard { family_on, moves_of, one_line, type_lines }
import ./people { Player }
import ./samples
import ./seats { Seats }
import ./session { Reply, Session }
import ./shirt { Shirt }
import ./timetable { clock }

// ---- Refusing a plan

test "a plan is refused in its preview's words, and none of it is played or kept" (seed: Int) {
  var rng = random.new(seed)
  start = samples.draw_game_in_turn(edit rng, rng.below(noon))
  var ahead = copy start, session = Session(samples.draw_seats_asking(edit rng, start.turn), start)
  before = copy session
  size = 1 + rng.below(noon - start.now)
  legal = samples.draw_plan(edit rng, edit ahead, size)
  for move in samples.every_move().filter(move => ahead.refusal(move) is not none) {
    plan = one_line(legal + [move])
    reply = session.respond(plan)
    expect reply.lines[0].contains("won't work") and reply == session.respond("preview {plan}")
    expect session == before
  }
}

// ---- Stopping a plan

test "a spoiled plan stops at no cost, its player is asked, and the other plans go on" {
  var session = family_on(morning: 12)
  typed = ["wait, throw hari, wait", "wait, throw hari, throw dev", "wait, sweets esha"]
  lines = type_lines(edit session, typed)[2].lines
  expect lines.last_items(4) == [
    "  Already approached this turn: Hari",
    `"throw hari" won't work at 9:45. Hari is busy with another player this turn.`,
    "Your plan stops here.",
    "Sam, your move?",
  ]
  expect session.game.now == 1 and session.game.left(:green, :powder) == 3

  expect session.respond("throw asha").lines.last() == "Sam, your move?"
  expect session.game.now == 2 and moves_of(session, :green) == ["wait", "throw asha"]
  expect moves_of(session, :pink) == ["wait", "throw hari", "wait"]
  expect moves_of(session, :blue) == ["wait", "sweets esha"]
}

test "a changed walk can spoil a plan, but not before that move's turn" {
  var session = family_on(morning: 12)
  replies = type_lines(edit session, ["wait, throw dev, invite hari well", "sweets hari", "done"])
  expect replies[2].lines.last() == "Sam, your move?"
  expect moves_of(session, :pink) == ["wait", "throw dev"]
  expect session.respond("done").lines.last_items(3) == [
    `"invite hari well" won't work at 10:00. Hari is at the Park, where the streets`,
    "lead to the Mill, the Fort and the Hall. Your plan stops here.",
    "Priya, your move?",
  ]
}

test "the rest of a plan can save a throw's marks, but only up to its first illegal move" {
  start = family_on(morning: 12)

  // In both plans the sweets would save the throw, and Sam makes the invitation illegal.
  var saved = copy start, stopped = copy start
  _ = type_lines(edit saved, ["w, throw esha, sweets farid, invite dev hall", "i dev mill", "done"])
  expect moves_of(saved, :pink) == ["wait", "throw esha"]

  typed = ["w, throw hari, invite hari well, sweets hari", "i hari pond", "done"]
  expect type_lines(edit stopped, typed)[2].lines.last_items(2)
    == [`"throw hari" would no longer mark the shirt. Your plan stops here.`, "Priya, your move?"]
}

test "an illegal throw is refused as such, even if it has lost its marks too" {
  var session = family_on(morning: 12)
  typed = ["wait, throw hari", "wait, throw hari", "invite hari pond", "throw hari"]
  replies = type_lines(edit session, typed)
  expect replies[2].lines.any(line => line.contains("would no longer mark"))
  expect replies[3].lines.last_items(3) == [
    `"throw hari" won't work at 9:45. Hari is busy with another player this turn.`,
    "Your plan stops here.",
    "Sam, your move?",
  ]
}

// ---- Drawn plans, against the same moves typed a turn at a time

// The model's own record of a plan: its moves not yet made, and the times of the throws that marked
// the shirt when it was typed.
data Pending { moves: List<Move> = [], marking: List<Time> = [] }

// Draws a legal plan for the player whose turn it is. Short ones are the likeliest.
fn draw_pending(edit rng: Rng, game: Game) -> Pending {
  var rehearsed = copy game
  size = 1 + rng.below(min(1 + rng.below(noon), noon - game.now))
  moves = samples.draw_plan(edit rng, edit rehearsed, size)
  Pending { moves, marking: marking_times(game, moves) }
}

// Plays a plan up to its first illegal move while the others wait, and lists the times of that
// player's throws that then mark the shirt.
fn marking_times(game: Game, moves: [Move]) -> List<Time> {
  var ahead = copy game
  _ = samples.play_alone(edit ahead, moves) catch _ {}
  own = Shirt.at(ahead, noon).marks.filter(mark => mark.throw.player == game.turn)
  own.map(mark => mark.throw.time)
}

// Says whether the next move is a legal throw that marked the shirt when planned, and now wouldn't.
fn Pending.would_waste_powder(self, game: Game) -> Bool {
  game.refusal(@moves[0]) is none
    and @marking.has(game.now)
    and not marking_times(game, @moves).has(game.now)
}

type Spoilage = illegal | marks_lost

// One morning, played twice over. The planner is given whole plans. The typist is given each move
// at its turn, and so can't give one away.
type Twins {
  planner: Session,
  typist: Session,
  planner_reply: Reply,
  typist_reply: Reply,
  told: List<Text> = [],    // The story in the typist's earlier replies, since the last plan began.
  notice: List<Text> = [],  // What the planner should say of a plan that has stopped.
}

fn Twins.new(seats: Seats, start: Game) -> Twins {
  var planner = Session(seats, start), typist = Session(seats, start)
  (planner_reply, typist_reply) = (planner.begin(), typist.begin())
  Twins { planner, typist, planner_reply, typist_reply }
}

// The planner's one reply has all of the typist's story, its last board, and any notice.
fn Twins.check_asked_alike(self) {
  expect @planner.game.history == @typist.game.history and not @planner_reply.is_last
  lines = @typist_reply.lines
  prompt_at = lines.size - 1
  expect expected.unwrapped(@planner_reply.lines)
    == expected.unwrapped(@told + lines[..prompt_at] + @notice + lines[prompt_at..])
}

// Nothing that the asked person can look at depends on the others' plans.
fn Twins.check_pages_alike(edit self, moves: [Move]) {
  for line in ["look", "meetings", "shirt", "hint", "preview", "preview {one_line(moves)}"] {
    expect @planner.respond(line) == @typist.respond(line)
  }
}

fn Twins.check_ended_alike(self) {
  expect @planner.game.history == @typist.game.history and @planner_reply.is_last
  expect expected.unwrapped(@planner_reply.lines) == expected.unwrapped(@told + @typist_reply.lines)
}

// Gives the planner the whole plan, and the typist its first move.
fn Twins.begin_plan(edit self, moves: [Move]) {
  @planner_reply = @planner.respond(one_line(moves))
  @typist_reply = @typist.respond(commands.spelling(moves[0]))
  @told.clear()
  @notice.clear()
}

// Gives the typist the plan's next move, or else says why the planner should have stopped there.
fn Twins.continue_plan(edit self, plan: Pending) -> Spoilage? {
  game = copy @typist.game
  move = commands.spelling(plan.moves[0])
  if plan.would_waste_powder(game) {
    @notice = ["\"{move}\" would no longer mark the shirt.", "Your plan stops here."]
    return :marks_lost
  }

  reply = @typist.respond(move)
  if @typist.game.history == game.history {
    @notice = ["\"{move}\" won't work at {clock(game.now)}."]
    @notice += reply.lines[..reply.lines.size - 1] + ["Your plan stops here."]
    return :illegal
  }

  board_at = @typist_reply.lines.find_where(line => line.starts_with("== ")) else panic("no board")
  @told += @typist_reply.lines[..board_at]
  @typist_reply = reply
  none
}

// Plays a drawn morning by drawn plans, and returns why each spoiled one stopped.
fn check_plans_against_single_moves(seed: Int) -> List<Spoilage> {
  var rng = random.new(seed)
  start = samples.draw_game(edit rng, 0)
  seats = samples.draw_seats_asking(edit rng, Player.all[rng.below(3)])
  var twins = Twins(seats, start), pending = [Pending {}; 3], spoiled = List<Spoilage>()
  while not twins.typist_reply.is_last {
    edit plan = pending[Int(twins.typist.game.turn)]
    if plan.moves.is_empty() {
      twins.check_asked_alike()
      plan = draw_pending(edit rng, twins.typist.game)
      twins.check_pages_alike(plan.moves)
      twins.begin_plan(plan.moves)
      plan.moves.remove(0)
    } else if twins.continue_plan(plan) is some(why) {
      spoiled.push(why)
      plan.moves.clear()
    } else {
      plan.moves.remove(0)
    }
  }

  twins.check_ended_alike()
  spoiled
}

test "plans print just what their moves would a turn at a time, less the boards" (seed: Int) {
  _ = check_plans_against_single_moves(seed)
}

test "some of the drawn plans are spoiled in each way" {
  var spoiled = List<Spoilage>()
  for seed in 0..40 { spoiled += check_plans_against_single_moves(seed) }
  expect spoiled.count(why => why is :illegal) >= 10
  expect spoiled.count(why => why is :marks_lost) >= 5
}
