// A match's rules: its three mornings, who goes first in each, and the totals.
import ./game { Game }
import ./people { Player }
import ./setup
import ./shirt { Shirt }
import ./timetable { noon }

pub const mornings = 3

// The number of a match's first morning. The others' numbers have to fit in an Int too.
pub type Opening = Int where it <= Int.max_value() - (mornings - 1)

pub type Match { opening: Opening, pub readonly finished: List<Game> }
  // Each morning was played to noon. Pink began the first, green the second and blue the third.
  claim @finished.size <= 3
  claim every at, game in @finished { game.now == noon and Int(game.first) == at }

pub fn Match.new(opening: Opening) -> Match {
  claim result.finished.is_empty()

  Match { opening, finished: [] }
}

pub fn Match.is_over(self) -> Bool { @finished.size == mornings }

pub fn Match.next_number(self) -> Int {
  require not @is_over()

  @opening + @finished.size
}

pub fn Match.next_game(self) -> Game {
  require not @is_over()
  claim result.history.is_empty() and Int(result.first) == @finished.size

  Game(setup.morning(@next_number()), first: Player.all[@finished.size])
}

pub fn Match.record(edit self, take game: Game) {
  proved require game.is_over() and Int(game.first) == @finished.size
  claim @finished == old @finished + [old game]

  @finished.push(game)
}

pub fn Match.total(self, player: Player) -> Int {
  // It's the sum of that player's scores, on those of the three mornings that have been played.
  claim result
    == (if @finished.size > 0 { Shirt.at(@finished[0], noon).score(player) } else { 0 })
      + (if @finished.size > 1 { Shirt.at(@finished[1], noon).score(player) } else { 0 })
      + (if @finished.size > 2 { Shirt.at(@finished[2], noon).score(player) } else { 0 })

  @finished.map(game => Shirt.at(game, noon).score(player)).sum()
}

// Lists the players with the highest total. There are none if every shirt stayed white.
pub fn Match.winners(self) -> List<Player> {
  claim every player: Player {
    result.has(player)
      == (@finished.any(game => not game.marks_until(noon).is_empty())
        and every other: Player { @total(other) <= @total(player) })
  }

  if @finished.all(game => game.marks_until(noon).is_empty()) { return [] }

  Player.all.filter(player => Player.all.all(other => @total(other) <= @total(player)))
}
