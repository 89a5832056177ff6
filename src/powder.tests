import ./samples
import ./timetable { Scenes }
import ./town { Place }

fn on_relay(friend: Friend, time: Time) -> Trail {
  trace(samples.relay().scenes, Throw { player: :pink, friend, time })
}

fn Trail.reached(self) -> List<(Friend, Time)> {
  @chains.map(chain => (carrier(chain).friend, carrier(chain).time))
}

test "color travels along a chain of meetings to the shirt" {
  trail = on_relay(:asha, 0)
  expect trail.reached() == [(:asha, 0), (:bilal, 2), (:chitra, 4)]
  expect trail.marks.map(mark => (mark.chain, mark.time)) == [(trail.chains[2], 7)]
}

test "color doesn't go back to someone who was met earlier" {
  expect on_relay(:chitra, 3).reached() == [(:chitra, 3), (:bilal, 4), (:asha, 7)]
  expect on_relay(:chitra, 5).reached() == [(:chitra, 5)]
}

test "a throw comes too late for the embraces of its own turn" {
  expect on_relay(:asha, 2).reached() == [(:asha, 2)]
  expect on_relay(:dev, 2).marks.is_empty()
}

test "powder is wet for three turns" {
  expect on_relay(:chitra, 1).reached().has((:bilal, 4))
  expect on_relay(:chitra, 0).reached() == [(:chitra, 0)]
}

// Six places are few enough for generated walks to meet often.
type Spot = Int where 0 <= it < 6

fn crowded(spots: [[Spot; 9]; 11]) -> List<Scene> {
  spots.map(row => {
    var scene = Scene { friends: [:gate; 8], uncle: Place.all[row[8]] }
    for i in 0..8 { scene.friends[i] = Place.all[row[i]] }
    scene
  })
}

// The model keeps, for each friend, when they were colored and how many friends that took.
test "a trail matches a plain model" (spots: [[Spot; 9]; 11], throw: Throw) {
  scenes = crowded(spots)
  var colored = Map.of_pairs([(throw.friend, (Int(throw.time), 1))])
  var marked = Map<Friend, (Int, Int)>()
  for time in throw.time + 1..=10 {
    for giver, (since, length) in copy colored {
      if time - since > 3 { continue }
      place = scenes[time].friends[Int(giver)]
      if place == scenes[time].uncle and not marked.has(giver) { marked[giver] = (time, length) }
      for taker in Friend.all.filter(taker => scenes[time].friends[Int(taker)] == place) {
        (had_since, had_length) = colored.get(taker) else (time, 0)
        if had_since == time { colored[taker] = (time, max(had_length, length + 1)) }
      }
    }
  }

  trail = trace(scenes, throw)
  expect trail.chains.size == colored.size and trail.marks.size == marked.size
  for chain in trail.chains {
    expect colored.get(carrier(chain).friend) == (Int(carrier(chain).time), chain.size)
  }

  for mark in trail.marks {
    expect marked.get(carrier(mark.chain).friend) == (Int(mark.time), mark.chain.size)
  }
}
