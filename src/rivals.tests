import random
import ./samples { relay_after, wait_until }
import ./setup
import ./timetable { Timetable, clock }

// Says whether the morning has just one move to go, of the three in each turn.
fn is_last_move(game: Game) -> Bool { game.history.size == 3 * noon - 1 }

fn is_turn_of(game: Game, player: Player, time: Str) -> Bool {
  game.turn == player and clock(game.now) == time
}

// Tries each throw in a real game, for the player whose turn it is.
fn scoring_throws(game: Game) -> List<Move> {
  Friend.all.map(friend => Move.throw(friend)).filter(move => {
    var tried = copy game
    tried.play(move) catch _ { return false }
    tried.marks_until(noon).size > game.marks_until(noon).size
  })
}

fn can_score(game: Game) -> Bool { not scoring_throws(game).is_empty() }

// Returns the first of the moves that no other is worth more than.
fn best_liked(game: Game, moves: [Move]) -> Move? {
  moves.sorted_by(move => -worth(game, move)).first()
}

// The choice among these moves that a sharp player should make.
fn expected_choice(game: Game, moves: [Move]) -> Move? {
  liked = best_liked(game, moves)
  is_first = game.throws_until(noon).all(throw => throw.player != game.turn)
  throws = scoring_throws(game)
  if liked == :wait and is_first and not throws.is_empty() {
    best_liked(game, throws)
  } else {
    liked
  }
}

// ---- Weighing a move

test "a rival weighs every legal move" (seed: Int) {
  var rng = random.new(seed), game = samples.draw_game(edit rng, 0)
  while not game.is_over() {
    expect legal_moves(game) == samples.every_move().filter(move => game.refusal(move) is none)
    game.play(samples.draw_move(edit rng, game))
  }
}

test "a rival finds the longest chain" {
  var game = relay_after([])
  wait_until(edit game, 1)
  game.play(:wait)
  expect choose(game, none) == :throw(:asha)
}

test "a rival covers your color" {
  var game = relay_after([:throw(:asha)])
  wait_until(edit game, 3)
  game.play(:wait)
  game.play(choose(game, none))
  expect Shirt.at(game, noon).layers(:chitra).map(mark => mark.throw.player) == [:pink, :green]
}

test "Kabir changes a walk to spoil your chain" {
  var game = relay_after([:throw(:asha), :wait, :wait, :throw(:asha), :wait])
  move = choose(game, none)
  game.play(move)
  expect move is :sweets(_) | :invite(_, _) and Shirt.at(game, noon).score(:pink) == 0
}

test "a rival spends nothing on a move that gains nothing" {
  var game = relay_after([])
  wait_until(edit game, 9)
  game.play(:wait)
  expect choose(game, none) == :wait
}

test "the computer can play every seat to the end" {
  var game = Game(setup.morning(each(1..=5)))
  while not game.is_over() { game.play(choose(game, none)) }
  expect game.history.size == 30 and not game.marks_until(noon).is_empty()
}

test "the computer doesn't sit out a morning whose chances come early" {
  // He has embraces until 11:45, but the last are with friends whom no late throw can reach.
  var game = Game(setup.morning(706))
  while not game.is_over() { game.play(choose(game, none)) }
  expect not game.marks_until(noon).is_empty()
}

// Counts that player's later turns in which they can score, if everyone waits until then.
fn later_turns_to_score(game: Game) -> Int {
  var ahead = copy game, turns = 0
  loop {
    ahead.play(:wait)
    if ahead.is_over() { return turns }
    if ahead.turn == game.turn and can_score(ahead) { turns += 1 }
  }
}

test "the computer waits with powder that would score only if all of it can score later" (
  seed: Int,
) {
  var rng = random.new(seed), game = samples.draw_game(edit rng, rng.below(noon))
  while not game.is_over() {
    move = choose(game, none)
    if move is :wait and can_score(game) {
      expect later_turns_to_score(game) >= game.left(game.turn, :powder)
    }

    game.play(move)
  }
}

// ---- The first throw

test "only a wait before the first throw gives way, and to the best throw that marks" (seed: Int) {
  var rng = random.new(seed), game = samples.draw_game(edit rng, 0)
  while not is_last_move(game) {
    expect choose(game, none) == expected_choice(game, legal_moves(game))
    game.play(if rng.below(2) == 0 { :wait } else { samples.draw_move(edit rng, game) })
  }

  _ = check_last_move(game, none)
}

test "a sharp computer may prefer sweets to a first throw that would mark" {
  var game = Game(setup.morning(722))
  while not is_turn_of(game, :blue, "10:15") { game.play(choose(game, none)) }
  expect game.left(:blue, :powder) == 3 and scoring_throws(game).has(:throw(:esha))
  expect choose(game, none) == :sweets(:dev)
}

// ---- The very last move

// Ranks the end that the very last move gives its player: 2 for a win, 1 for a shared one, or 0.
fn outcome(game: Game, match_so_far: Match?, move: Move) -> Int {
  var ended = copy game
  ended.play(move)
  var winners = Shirt.at(ended, noon).winners()
  if match_so_far is some(earlier) {
    var whole = copy earlier
    whole.record(ended)
    winners = whole.winners()
  }

  if winners == [game.turn] { 2 } else if winners.has(game.turn) { 1 } else { 0 }
}

// Checks the choice of a game's very last move, and says whether playing to win changed it.
fn check_last_move(game: Game, match_so_far: Match?) -> Bool {
  moves = legal_moves(game)
  best = moves.map(move => outcome(game, match_so_far, move)).max()
  wanted = expected_choice(game, moves.filter(move => outcome(game, match_so_far, move) == best))
  expect choose(game, match_so_far) == wanted
  wanted != expected_choice(game, moves)
}

fn shirt_changing_moves(game: Game) -> List<Move> {
  marks = Shirt.at(game, noon).marks
  legal_moves(game).filter(move => shirt_after(game, move).marks != marks)
}

test "a white shirt isn't a shared win" {
  var could_whiten = 0

  // On these mornings, a friend who is out of sight at 11:45 meets the uncle at noon.
  for morning in [841, 971] {
    // Blue wastes its powder, and then green throws at 11:30.
    var start = Game(setup.morning(morning))
    while not is_turn_of(start, :green, "11:30") {
      misses =
        legal_moves(start).filter(move => move is :throw(_) and not is_marking_throw(start, move))
      start.play(if start.turn is :blue { misses.first() else :wait } else { :wait })
    }

    for friend in Friend.all {
      var game = copy start
      game.play(:throw(friend)) catch _ { continue }
      while not is_last_move(game) { game.play(:wait) }
      if can_score(game) { continue }

      // Blue is indifferent to green's points, and so would only take them away in order to win.
      expect choose(game, none) == :wait
      could_whiten += shirt_changing_moves(game)
        .count(move => shirt_after(game, move).marks.is_empty())
    }
  }

  expect could_whiten > 0
}

test "a match's very last move shares the win where waiting would lose by a point" {
  var match_so_far = Match(230), game = match_so_far.next_game()
  while match_so_far.finished.size < 2 or not is_last_move(game) {
    game.play(choose(game, copy match_so_far))
    if game.is_over() {
      match_so_far.record(game)
      game = match_so_far.next_game()
    }
  }

  expect game.turn == :green and choose(game, copy match_so_far) == :sweets(:farid)
  expect outcome(game, copy match_so_far, :sweets(:farid)) == 1
  game.play(:wait)
  match_so_far.record(game)
  expect match_so_far.winners() == [:pink]
    and match_so_far.total(:pink) == match_so_far.total(:green) + 1
}

// Draws walks and all but the last move, where changing a walk can still change the shirt.
fn draw_late_game(edit rng: random.Rng) -> (Timetable, List<Move>) {
  loop {
    timetable = setup.morning(rng.below(9999))
    var game = Game(timetable)
    wait_until(edit game, 5)
    while not is_last_move(game) { game.play(samples.draw_move(edit rng, game)) }
    if shirt_changing_moves(game).any(move => move is not :throw(_)) {
      return (timetable, game.history.map(played => played.move))
    }
  }
}

// Plays the same drawn moves on three mornings, so that each player makes each of them once, and
// only the mornings' last moves can part the totals. Says whether playing to win changed the third.
fn check_close_match(seed: Int) -> Bool {
  var rng = random.new(seed), match_so_far = Match(1)
  (timetable, moves) = draw_late_game(edit rng)
  loop {
    var game = Game(timetable, Player.all[match_so_far.finished.size])
    for move in moves { game.play(move) }
    if match_so_far.finished.size == 2 {
      _ = check_last_move(game, none)
      return check_last_move(game, match_so_far)
    }

    expect choose(game, copy match_so_far) == expected_choice(game, legal_moves(game))
    endings = shirt_changing_moves(game) + [:wait]
    game.play(endings[rng.below(endings.size)])
    match_so_far.record(game)
  }
}

test "a match's very last move is the usual choice among those that end it best" (seed: Int) {
  _ = check_close_match(seed)
}

test "playing to win changes the last move of some of the drawn matches" {
  var changed = 0
  for seed in 0..100 {
    if check_close_match(seed) { changed += 1 }
  }

  expect changed >= 3  // Even in a close match, the favorite move is usually a winning one.
}
