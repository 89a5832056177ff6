// How the marks lie on the shirt, and what they score.
import ./game { Game }
import ./people { Friend, Player }
import ./powder { Mark, carrier }
import ./timetable { Time }

pub const points_per_friend = 2
pub const top_bonus = 3

// The marks are in the order that they landed, so each covers the earlier ones on its patch.
pub type Shirt { pub readonly marks: List<Mark> }

pub fn Shirt.at(game: Game, time: Time) -> Shirt {
  claim is_permutation(result.marks, game.marks_until(time))

  // The sort is stable, so when one embrace leaves several marks, the newest throw's is on top.
  Shirt { marks: game.marks_until(time).sorted_by(mark => mark.time) }
}

// Lists the marks on this friend's patch, from the bottom to the top.
pub fn Shirt.layers(self, friend: Friend) -> List<Mark> {
  @marks.filter(mark => carrier(mark.chain).friend == friend)
}

pub fn Shirt.is_on_top(self, mark: Mark) -> Bool {
  @layers(carrier(mark.chain).friend).last() == mark
}

pub fn chain_points(mark: Mark) -> Int { points_per_friend * mark.chain.size }

pub fn Shirt.points(self, mark: Mark) -> Int {
  chain_points(mark) + if @is_on_top(mark) { top_bonus } else { 0 }
}

pub fn Shirt.score(self, player: Player) -> Int {
  @marks.filter(mark => mark.throw.player == player).sum(mark => @points(mark))
}

// Lists the players with the highest score. There are none if the shirt is still white.
pub fn Shirt.winners(self) -> List<Player> {
  if @marks.is_empty() { return [] }

  Player.all.filter(player => Player.all.all(other => @score(other) <= @score(player)))
}
