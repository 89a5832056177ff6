// What a move is worth to a sharp player: how well it likes the shirt that the move leads to, less
// the price of the supply that the move spends.
import ./game { Game, Move, Supply, is_in_sight }
import ./people { Friend, Player }
import ./powder { Throw }
import ./shirt { Shirt }
import ./timetable { noon }

// How much a player cares about each one's points.
data Taste { pink: Int, green: Int, blue: Int }

// Green minds its own chains, and blue likes nothing better than to spoil pink's.
table taste_of(player: Player) -> Taste {
  :pink  => Taste { pink: 4, green: -2, blue: -2 }
  :green => Taste { pink: -1, green: 4, blue: -1 }
  :blue  => Taste { pink: -3, green: 0, blue: 4 }
}

// What a supply costs for each turn that it could still be saved for. A player's own point weighs
// 4, so powder costs 3.5 points a turn and the others 2. These were tuned by hand: at 6 and 4, most
// of the powder went in the first four turns, which left the end of the morning quiet.
table price_per_turn(supply: Supply) -> Int {
  :powder                 => 14
  :sweets or :invitations => 8
}

// Weighs a legal move for the player whose turn it is.
pub fn worth(game: Game, move: Move) -> Int {
  cost = if move.supply() is some(supply) { price(game, supply) } else { 0 }
  outlook(shirt_after(game, move), game.turn) - cost
}

// Returns the shirt at noon, if this legal move is made and then no other.
pub fn shirt_after(game: Game, move: Move) -> Shirt {
  var after = copy game
  after.play(move) catch _ { panic("only legal moves are weighed") }
  Shirt.at(after, noon)
}

fn outlook(shirt: Shirt, player: Player) -> Int {
  taste = taste_of(player)
  taste.pink * shirt.score(:pink)
    + taste.green * shirt.score(:green)
    + taste.blue * shirt.score(:blue)
}

// What a move has to gain to be worth its supply. That falls to nothing as the turns run out,
// or the uncle's embraces do. Powder is also free if there's more of it than could score later.
fn price(game: Game, supply: Supply) -> Int {
  left = game.left(game.turn, supply)
  if supply is :powder and later_chances(game) < left { return 0 }

  spare_turns = max(noon - game.now - left - 1, 0)
  embraces = game.timetable.scenes[game.now + 1..].count(
    scene => not scene.friends_at(scene.uncle).is_empty()
  )
  min(spare_turns, embraces) * price_per_turn(supply)
}

// Counts the later turns in which a throw would mark the shirt, if nobody changes a walk.
fn later_chances(game: Game) -> Int {
  scenes = game.timetable.scenes
  var chances = 0
  for time in game.now + 1..noon {
    has_chance = Friend.all
      .filter(friend => not is_in_sight(scenes[time], friend))
      .map(friend => Throw { player: game.turn, friend, time })
      .any(throw => game.would_mark(throw))
    if has_chance { chances += 1 }
  }

  chances
}
