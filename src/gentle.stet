// How a gentle computer plays. It looks for no chain, and never changes a walk.
import ./game { Game, Move }
import ./people { Friend }

const turns_ahead = 3

// The player may throw on this friend, whose walk meets the uncle within the next three turns.
spec fn is_target(game: Game, friend: Friend) -> Bool {
  game.allows(:throw(friend)) and any time, scene in game.timetable.scenes {
    game.now < time <= game.now + 3 and scene.friends[Int(friend)] == scene.uncle
  }
}

// Picks a move for the player whose turn it is. The friends are listed alphabetically.
pub fn choose(game: Game) -> Move {
  claim result is :throw(_) | :wait
  claim every friend: Friend {
    if is_target(game, friend) { result is :throw(chosen) and Int(chosen) <= Int(friend) }
  }

  claim if result is :throw(chosen) { is_target(game, chosen) }

  ahead = game.timetable.scenes[game.now + 1..].first_items(turns_ahead)
  for friend in Friend.all {
    meets_uncle = ahead.any(scene => scene.place_of(friend) == scene.uncle)
    if meets_uncle and game.refusal(:throw(friend)) is none { return :throw(friend) }
  }

  :wait
}
