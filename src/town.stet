// The town: a grid of places, with a street between each one and the next.

pub table Place | title: Str | column: Int | row: Int {
  gate          | "Gate"     | 0           | 0
  well          | "Well"     | 1           | 0
  mill          | "Mill"     | 2           | 0
  park          | "Park"     | 3           | 0
  fort          | "Fort"     | 4           | 0
  farm          | "Farm"     | 0           | 1
  neem          | "Neem"     | 1           | 1
  chai          | "Chai"     | 2           | 1
  hall          | "Hall"     | 3           | 1
  pond          | "Pond"     | 4           | 1
  kiln          | "Kiln"     | 0           | 2
  bank          | "Bank"     | 1           | 2
  mela          | "Mela"     | 2           | 2
  dome          | "Dome"     | 3           | 2
  ghat          | "Ghat"     | 4           | 2
}

// Counts the streets on a shortest way from one place to the other.
pub fn distance(from: Place, to: Place) -> Int {
  claim (result == 0) == (from == to)

  (from.column - to.column).abs() + (from.row - to.row).abs()
}

pub proof fn no_way_is_shorter(from: Place, by_way_of: Place, to: Place) {
  claim distance(from, to) <= distance(from, by_way_of) + distance(by_way_of, to)
}

// Lists the places that are one street away.
pub fn Place.neighbors(self) -> List<Place> {
  Place.all.filter(other => distance(self, other) == 1)
}

// Returns the next place on a shortest way to the goal, or the goal itself for someone who's there.
pub fn Place.step_toward(self, goal: Place) -> Place {
  claim distance(self, result) <= 1
  claim distance(result, goal) == max(distance(self, goal) - 1, 0)

  if self == goal { return goal }

  Place.all.first_where(
    next => distance(self, next) == 1 and distance(next, goal) == distance(self, goal) - 1
  ) else panic("the grid has no gaps")
}

expect distance(:gate, :ghat) == 6
expect Place.gate.neighbors() == [:well, :farm]
expect Place.chai.neighbors() == [:mill, :neem, :hall, :mela]

test "stepping toward a place gets there by a shortest way" {
  start = each(Place.all)
  goal = each(Place.all)
  var place = start
  for _ in 0..distance(start, goal) { place = place.step_toward(goal) }
  expect place == goal and place.step_toward(goal) == goal
}
