// How the computer plays. It traces each move that it could make through the posted walks, and
// knows nothing that you don't.
import ./game { Game, Move, Supply, is_in_sight }
import ./matches { Match }
import ./people { Friend, Player }
import ./powder { Throw }
import ./shirt { Shirt }
import ./timetable { noon }

// How much a player cares about each one's points. Green minds its own chains, and blue likes
// nothing better than to spoil pink's.
table Taste | pink: Int | green: Int | blue: Int {
  of_pink   | 4         | -2         | -2
  of_green  | -1        | 4          | -1
  of_blue   | -3        | 0          | 4
}

fn outlook(game: Game, player: Player) -> Int {
  taste = Taste.all[Int(player)]
  shirt = Shirt.at(game, noon)
  taste.pink * shirt.score(:pink)
    + taste.green * shirt.score(:green)
    + taste.blue * shirt.score(:blue)
}

// What a move has to gain to be worth its supply. That falls to nothing as the turns run out,
// or the uncle's embraces do. Powder is also free if there's more of it than could score later.
fn price(game: Game, supply: Supply) -> Int {
  left = game.left(game.turn, supply)
  if supply is :powder and later_chances(game) < left { return 0 }

  spare_turns = max(noon - game.now - left - 1, 0)
  embraces = game.timetable.scenes[game.now + 1..].count(
    scene => not scene.friends_at(scene.uncle).is_empty()
  )
  min(spare_turns, embraces) * if supply is :powder { 14 } else { 8 }
}

// Counts the later turns in which a throw would mark the shirt, if nobody changes a walk.
fn later_chances(game: Game) -> Int {
  scenes = game.timetable.scenes
  var chances = 0
  for time in game.now + 1..noon {
    has_chance = Friend.all
      .filter(friend => not is_in_sight(scenes[time], friend))
      .map(friend => Throw { player: game.turn, friend, time })
      .any(throw => game.would_mark(throw))
    if has_chance { chances += 1 }
  }

  chances
}

pub fn legal_moves(game: Game) -> List<Move> {
  claim every move: Move { result.has(move) == game.allows(move) }

  var moves: List<Move> = [:wait]
  for at, friend in Friend.all {
    invariant moves.has(:wait)
    invariant every move: Move {
      if game.allows(move) and move.friend() is some(listed) and Int(listed) < at {
        moves.has(move)
      }
    }

    moves.push(:throw(friend))
    moves.push(:sweets(friend))
    moves += game.scene().place_of(friend).neighbors().map(place => Move.invite(friend, place))
  }

  moves.filter(move => game.refusal(move) is none)
}

spec fn has_thrown(game: Game) -> Bool {
  game.history.any(played => played.player == game.turn and played.move is :throw(_))
}

// Picks a move for the player whose turn it is. Waiting is listed first, so it wins a tie.
// If this morning is part of a match, `contest` has the earlier ones.
pub fn choose(game: Game, contest: Match?) -> Move {
  require not game.is_over()
  require if contest is some(earlier) { Int(game.first) == earlier.finished.size }
  claim game.refusal(result) is none

  // It never waits with all its powder while a throw would mark the shirt.
  claim if result is :wait and not has_thrown(game) {
    every friend: Friend {
      throw = Throw { player: game.turn, friend, time: game.now }
      if game.allows(:throw(friend)) { game.trail_until(throw, noon).marks.is_empty() }
    }
  }

  // On the very last move it wins alone if any move does, and shares the win if any move does that.
  claim if game.history.size == 29 and (contest is none or contest?.finished.size == 2) {
    every move: Move {
      if game.allows(move) {
        offered = winners_after(game, contest, move)
        chosen = winners_after(game, contest, result)
        (if offered == [game.turn] { chosen == [game.turn] })
          and if offered.has(game.turn) { chosen.has(game.turn) }
      }
    }
  }

  moves = legal_moves(game)
  best = moves.max_by(move => worth(game, move)) else panic("a player can always wait")
  if best is not :wait or game.left(game.turn, :powder) < Supply.powder.allowance { return best }

  // The others may spoil every later chance, so the first throw isn't saved for one.
  moves.filter(move => is_marking_throw(game, move)).max_by(move => worth(game, move)) else :wait
}

fn is_marking_throw(game: Game, move: Move) -> Bool {
  move is :throw(friend) and game.would_mark(Throw { player: game.turn, friend, time: game.now })
}

// Lists who wins the morning, or the match if there is one, when this is its very last move.
fn winners_after(game: Game, contest: Match?, move: Move) -> List<Player> {
  proved require if contest is some(earlier) { Int(game.first) == earlier.finished.size }
  proved require game.history.size == 3 * noon - 1

  ended = after_move(game, move)
  var whole = contest else return Shirt.at(ended, noon).winners()
  whole.record(ended)
  whole.winners()
}

fn after_move(game: Game, move: Move) -> Game {
  var after = copy game
  after.play(move) catch _ { panic("only legal moves are weighed") }
  after
}

fn worth(game: Game, move: Move) -> Int {
  after = after_move(game, move)
  outlook(after, game.turn) - if move.supply() is some(supply) { price(game, supply) } else { 0 }
}
