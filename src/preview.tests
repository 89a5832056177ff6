import random
import ./commands
import ./ending
import ./expected { chain_column, color_column, points_column }
import ./keyboard { one_line }
import ./people { Player }
import ./rivals
import ./samples { relay_after, wait_until }
import ./session { Session }
import ./setup
import ./timetable { Scene }

test "a throw's preview shows whom it reaches, its marks and the score" {
  expect report(relay_after([]), Seats(), [:throw(:asha)]) == [
    "Preview, if nobody makes any other move:",
    "   9:30  You throw pink on Asha at the Pond.",
    "Asha's powder reaches Bilal (Park 10:00), Chitra (Pond 10:30)",
    "New marks:",
    "  top   pink   9  You > Asha (Pond 9:30) > Bilal (Park 10:00)",
    "                  > Chitra (Pond 10:30) > shirt (Dome 11:15)",
    "Score at noon: You 9 (+9), Meera 0, Kabir 0.",
  ]
}

test "a plan's preview shows the changed walk, and the marks that it stops" {
  game = relay_after([:wait, :throw(:asha), :wait])
  expect report(game, Seats(), [:wait, :invite(:bilal, :mill)]) == [
    "Preview, if nobody makes any other move:",
    "   9:45  You wait.",
    "  10:00  You invite Bilal down the street to the Mill.",
    "Bilal's new stops: Mill 10:15, Park 10:30, Fort 10:45",
    "Marks that no longer land:",
    "  top   green  9  Meera > Asha (Pond 9:30) > Bilal (Park 10:00)",
    "                  > Chitra (Pond 10:30) > shirt (Dome 11:15)",
    "Score at noon: You 0, Meera 0 (-9), Kabir 0.",
  ]
}

test "a plan begins with this turn's move, and leaves out the throws made before it" {
  expect report(relay_after([:throw(:asha)]), Seats(green: "sam"), [:throw(:dev), :wait]) == [
    "Preview, if nobody makes any other move:",
    "   9:30  Sam throws green on Dev at the Bank.",
    "   9:45  Sam waits.",
    "Dev's powder reaches no other friend.",
    "New marks:",
    "  top   green  5  Sam > Dev (Bank 9:30) > shirt (Neem 10:00)",
    "Score at noon: You 9, Sam 5 (+5), Kabir 0.",
  ]
}

test "a plan is refused at its first illegal move" {
  expect report(relay_after([]), Seats(), [:wait, :wait, :throw(:dev)]).join(" ")
    == "\"throw dev\" won't work at 10:00. Dev is too near Uncle Om, who would see you coming."
  expect report(relay_after([]), Seats(), List.filled(11, Move.wait))[0]
    .starts_with("\"wait\" won't work at 12:00.")
}

test "with no plan, it lists the marks that have yet to land" {
  var game = relay_after([:throw(:asha), :throw(:dev)])
  wait_until(edit game, 2)
  expect report(game, Seats(), []).size == 4 and report(game, Seats(), [])[1].contains("pink")
  wait_until(edit game, 7)
  expect report(game, Seats(), []) == ["No color is on its way to the shirt."]
}

const covering_warning = "A later throw can cover a top mark, and take 3 of its points."

test "the coming marks don't promise a bonus that a later throw can take" {
  var game = relay_after([:throw(:asha)])
  wait_until(edit game, 4)
  previewed = report(game, Seats(), [])
  game.play(:wait)
  game.play(:throw(:chitra))
  wait_until(edit game, noon)

  expect previewed[1].starts_with("  top   pink   9  You > Asha")
  expect ending.finale(game, Seats()).any(line => line.starts_with("  under pink   6  You > Asha"))
  expect previewed.last() == covering_warning
}

// Plays the legal ones among the moves, and waits in place of the others.
fn play_freely(edit game: Game, moves: [Move]) {
  for move in moves {
    if not game.is_over() {
      game.play(if game.refusal(move) is none { move } else { :wait })
    }
  }
}

// Reads the printed marks, and joins each one's rows.
fn printed_marks(lines: [Text]) -> List<Text> {
  var marks = List<Text>()
  for line in lines {
    if line.starts_with("Marks that no longer land") { break }
    if line.starts_with("  top ") or line.starts_with("  under ") {
      marks.push(line)
    } else if line.trim_start().starts_with("> ") {
      marks[marks.size - 1].add(" {line[chain_column..]}")
    }
  }

  marks
}

// Leaves out the layers and points, which a later throw may change.
fn printed_chains(lines: [Text]) -> List<Text> {
  printed_marks(lines).map(mark => "{mark[chain_column..]}")
}

test "the ending prints each previewed chain, whatever is thrown afterward" (
  morning: u8,
  opening: [Move; 6],
  later_throws: [Friend; 24],
) {
  var game = Game(setup.morning(morning))
  play_freely(edit game, opening)
  move = rivals.choose(game, none)
  previewed = printed_chains(report(game, Seats(), [move]))
  game.play(move)
  coming = printed_chains(report(game, Seats(), []))
  play_freely(edit game, later_throws.map(friend => Move.throw(friend)))

  expect game.is_over()
  ended = printed_chains(ending.finale(game, Seats()))
  expect ended.size == game.marks_until(noon).size
  for chain in previewed + coming { expect ended.has(chain) }
}

// Rewrites a printed top mark as `covering_warning` says that it may end up.
fn covered(mark: Str) -> Text {
  points = mark[points_column..chain_column].trim().to_int() else panic("a mark has its points")
  color = mark[color_column..points_column]
  "  under {color}{"{points - 3}".pad_start(2)}  {mark[chain_column..]}"
}

test "a preview's layers and points hold on the terms that it prints" (seed: Int) {
  var rng = random.new(seed), game = samples.draw_game_in_turn(edit rng, rng.below(noon))
  start = copy game
  size = rng.below(2)
  lines = report(start, Seats(), samples.draw_plan(edit rng, edit game, size))

  // No walk changes, but the players throw unless the preview has ruled that out.
  may_throw = not lines[0].contains("if nobody makes any other move")
  while not game.is_over() {
    move = samples.draw_move(edit rng, game)
    game.play(if may_throw and move is :throw(_) { move } else { :wait })
  }

  ended = printed_marks(ending.finale(game, Seats()))
  for mark in printed_marks(lines) {
    may_be_covered = mark.starts_with("  top ") and lines.has(covering_warning)
    expect ended.has(mark) or (may_be_covered and ended.has(covered(mark)))
  }
}

test "a later throw is traced on the walks that the plan has changed" {
  // With Asha a turn late, Bilal no longer meets her at the Park.
  lines = report(relay_after([]), Seats(), [:sweets(:asha), :throw(:asha)])
  expect lines.has("Asha's powder reaches no other friend.")
  expect report(relay_after([]), Seats(), [:wait, :throw(:asha)])
    .has("Asha's powder reaches Bilal (Park 10:00), Chitra (Pond 10:30)")
}

test "every new mark is listed" {
  expect report(relay_after([]), Seats(), [:throw(:asha), :throw(:dev)]).last_items(5) == [
    "New marks:",
    "  top   pink   5  You > Dev (Bank 9:45) > shirt (Neem 10:00)",
    "  top   pink   9  You > Asha (Pond 9:30) > Bilal (Park 10:00)",
    "                  > Chitra (Pond 10:30) > shirt (Dome 11:15)",
    "Score at noon: You 14 (+14), Meera 0, Kabir 0.",
  ]
}

// A game that was played to its end, and where everyone stood as each time came.
data Outcome { game: Game, seen: List<Scene>, shirt: Shirt }

fn play_out(start: Game, moves: [Move]) -> Outcome {
  var game = copy start
  seen = samples.play_alone(edit game, moves)
  Outcome { game, seen, shirt: Shirt.at(game, game.now) }
}

// Words a plan's preview from what happens when it's played, and when it isn't.
fn hindsight(start: Game, seats: Seats, plan: [Move]) -> List<Text> {
  without = play_out(start, [])
  actual = play_out(start, plan)
  var lines: List<Text> = ["Preview, if nobody makes any other move:"]
  for turn, move in plan {
    time = start.now + turn
    lines.push("{clock(time)} {expected.deed(actual.seen[time], seats, start.turn, move)}")
  }

  lines
    + stops_that_differ(without, actual)
    + friends_reached(start, plan, actual)
    + marks_that_differ(without, actual, seats)
    + [scores_that_differ(without, actual, seats)]
}

fn stops_that_differ(without: Outcome, actual: Outcome) -> List<Text> {
  var lines = List<Text>()
  for friend in Friend.all {
    var stops = List<Text>()
    for time, scene in actual.seen {
      place = scene.place_of(friend)
      if place != without.seen[time].place_of(friend) { stops.push("{place.title} {clock(time)}") }
    }

    if not stops.is_empty() { lines.push("{friend.title}'s new stops: {stops.join(", ")}") }
  }

  lines
}

fn friends_reached(start: Game, plan: [Move], actual: Outcome) -> List<Text> {
  var lines = List<Text>()
  for turn, move in plan {
    :throw(friend) = move else continue
    trail =
      powder.trace(actual.seen, powder.Throw { player: start.turn, friend, time: start.now + turn })
    links = trail.chains.map(chain => chain[chain.size - 1]).filter(link => link.friend != friend)
    listed = links.map(link => expected.link_text(actual.seen, link)).join(", ")
    reached = if links.is_empty() { "no other friend." } else { listed }
    lines.push("{friend.title}'s powder reaches {reached}")
  }

  lines
}

fn marks_that_differ(without: Outcome, actual: Outcome, seats: Seats) -> List<Text> {
  lines = marks_only_in(actual, without, seats, "New marks:")
    + marks_only_in(without, actual, seats, "Marks that no longer land:")
  if lines.is_empty() { ["That changes nothing on the shirt."] } else { lines }
}

fn marks_only_in(outcome: Outcome, other: Outcome, seats: Seats, heading: Str) -> List<Text> {
  var lines = outcome.shirt.marks
    .filter(mark => not other.shirt.marks.has(mark))
    .map(mark => expected.mark(outcome.seen, seats, outcome.shirt, mark))
  if not lines.is_empty() { lines.insert(0, heading) }
  lines
}

fn scores_that_differ(without: Outcome, actual: Outcome, seats: Seats) -> Text {
  var scores = List<Text>()
  for player in Player.all {
    (before, after) = (without.shirt.score(player), actual.shirt.score(player))
    var score = "{seats.name(player)} {after}"
    if after > before { score.add(" (+{after - before})") }
    if after < before { score.add(" (-{before - after})") }
    scores.push(score)
  }

  "Score at noon: {scores.join(", ")}."
}

// Types a preview, and returns the reply without its prompt.
fn typed_preview(start: Game, seats: Seats, plan: [Move]) -> Text {
  var session = Session(seats, start)
  reply = session.respond("preview {one_line(plan)}")
  expected.unwrapped(reply.lines[..reply.lines.size - 1])
}

// Draws a game and a legal plan, checks the plan's preview, and returns that.
fn check_drawn_preview(seed: Int) -> Text {
  var rng = random.new(seed)
  turns = rng.below(min(1 + rng.below(2 * noon), noon))  // Early turns have more at stake.
  start = samples.draw_game_in_turn(edit rng, turns)
  size = 1 + rng.below(noon - turns)
  var ahead = copy start
  plan = samples.draw_plan(edit rng, edit ahead, size)
  seats = samples.draw_seats_asking(edit rng, start.turn)
  printed = typed_preview(start, seats, plan)
  expect printed == expected.unwrapped(hindsight(start, seats, plan))
  printed
}

test "all of a plan's preview is what happens when it's played" (seed: Int) {
  _ = check_drawn_preview(seed)
}

test "the drawn plans reach every part of a preview" {
  var previews = List<Text>()
  for seed in 0..40 { previews.push(check_drawn_preview(seed)) }
  parts = [
    "new stops", "no other friend", "New marks", "no longer land", "changes nothing", "under",
  ]
  for part in parts { expect previews.any(text => text.contains(part)) }
  for part in ["powder reaches", "new stops", "> shirt"] {
    expect previews.any(text => text.count(part) >= 3)
  }
}

test "with no plan, it lists just the marks that go on to land" (seed: Int) {
  var rng = random.new(seed)
  start = samples.draw_game_in_turn(edit rng, rng.below(noon))
  seats = samples.draw_seats_asking(edit rng, start.turn)
  actual = play_out(start, [])
  landed = Shirt.at(start, start.now).marks
  coming = actual.shirt.marks
    .filter(mark => not landed.has(mark))
    .map(mark => expected.mark(actual.seen, seats, actual.shirt, mark))
  expect typed_preview(start, seats, [])
    == if coming.is_empty() {
      "No color is on its way to the shirt."
    } else {
      "These marks will land if nobody changes a walk: {coming.join(" ")} {covering_warning}"
    }
}

test "a plan is refused just where playing it is" (seed: Int) {
  var rng = random.new(seed)
  start = samples.draw_game_in_turn(edit rng, rng.below(noon))
  size = rng.below(noon - start.now + 1)
  var ahead = copy start
  plan = samples.draw_plan(edit rng, edit ahead, size)
  seats = samples.draw_seats_asking(edit rng, start.turn)
  for move in samples.every_move() {
    refusal = ahead.refusal(move) else continue
    excuse = story.excuse(ahead.scene(), refusal)
    expect typed_preview(start, seats, plan + [move, :invite(:asha, :gate)])
      == "\"{commands.spelling(move)}\" won't work at {clock(ahead.now)}. {excuse}"
  }
}
