// How the marks lie on the shirt, and what they score.
import ./game { Game, is_older }
import ./people { Friend, Player }
import ./powder { Mark, carrier, last_link }
import ./timetable { Time }

const points_per_friend = 2
pub const top_bonus = 3

// The marks are in the order that they landed, so each covers the earlier ones on its patch.
pub type Shirt {
  pub readonly marks: List<Mark>,
  pub readonly first: Player,  // This player began each turn, which orders a turn's throws.
}
  claim every j in 0..@marks.size {
    every i in 0..j {
      if shares_patch(@marks[i], @marks[j]) { covers(@marks[j], @marks[i], @first) }
    }
  }

spec fn shares_patch(mark: Mark, other: Mark) -> Bool {
  last_link(mark.chain).friend == last_link(other.chain).friend
}

// A mark covers one on its patch that landed earlier, or in the same embrace from an older throw.
spec fn covers(upper: Mark, lower: Mark, first: Player) -> Bool {
  shares_patch(upper, lower)
    and (lower.time < upper.time
      or (lower.time == upper.time and is_older(lower.throw, upper.throw, first)))
}

// This is the scoring that the game's rules print, and it doesn't depend on the marks' order.
pub spec fn earned(shirt: Shirt, mark: Mark) -> Int {
  2 * mark.chain.size
    + if shirt.marks.any(other => covers(other, mark, shirt.first)) { 0 } else { 3 }
}

pub spec fn total_earned(shirt: Shirt, player: Player) -> Int {
  shirt.marks.filter(mark => mark.throw.player == player).sum(mark => earned(shirt, mark))
}

pub fn Shirt.at(game: Game, time: Time) -> Shirt {
  claim is_permutation(result.marks, game.marks_until(time)) and result.first == game.first

  // The sort is stable, so when one embrace leaves several marks, the newest throw's is on top.
  Shirt { marks: game.marks_until(time).sorted_by(mark => mark.time), first: game.first }
}

// Lists the marks on this friend's patch, from the bottom to the top.
pub fn Shirt.layers(self, friend: Friend) -> List<Mark> {
  @marks.filter(mark => carrier(mark.chain).friend == friend)
}

pub fn Shirt.is_on_top(self, mark: Mark) -> Bool {
  claim result == (@marks.has(mark) and not @marks.any(other => covers(other, mark, @first)))

  @layers(carrier(mark.chain).friend).last() == mark
}

fn chain_points(mark: Mark) -> Int { points_per_friend * mark.chain.size }

pub fn Shirt.points(self, mark: Mark) -> Int {
  claim if @marks.has(mark) { result == earned(self, mark) }

  chain_points(mark) + if @is_on_top(mark) { top_bonus } else { 0 }
}

pub fn Shirt.score(self, player: Player) -> Int {
  claim result == total_earned(self, player)

  @marks.filter(mark => mark.throw.player == player).sum(mark => @points(mark))
}

// Lists the players with the highest score. There are none if the shirt is still white.
pub fn Shirt.winners(self) -> List<Player> {
  claim every player: Player {
    result.has(player)
      == (not @marks.is_empty()
        and every other: Player { total_earned(self, other) <= total_earned(self, player) })
  }

  if @marks.is_empty() { return [] }

  Player.all.filter(player => Player.all.all(other => @score(other) <= @score(player)))
}
