// Makes up a morning's walks. The same number always gives the same morning.
import random { Rng }
import ./people { friend_count }
import ./timetable { Scene, Scenes, Timetable, noon }
import ./town { Place }

pub fn morning(number: Int) -> Timetable {
  var rng = random.new(number)
  var scenes: Scenes = [Scene { friends: [:gate; friend_count], uncle: :gate }; noon + 1]
  for time, place in crossing(edit rng) { scenes[time].uncle = place }

  for friend, home in rng.sample(Place.all.filter(place => place != :gate), friend_count) {
    for time, place in stroll(edit rng, home) { scenes[time].friends[friend] = place }
  }

  Timetable(scenes)
}

// Returns a walk from the Gate that reaches the Ghat at noon, and visits no place twice.
fn crossing(edit rng: Rng) -> List<Place> {
  loop {
    var walk: List<Place> = [:gate]
    for time in 0..noon {
      next = rng.choice(walk[time].neighbors().filter(place => not walk.has(place))) else break
      walk.push(next)
    }

    if walk.get(noon) == :ghat { return walk }
  }
}

// Returns a walk that sometimes lingers, and never turns straight back.
fn stroll(edit rng: Rng, home: Place) -> List<Place> {
  var walk: List<Place> = [home], previous = home
  for time in 0..noon {
    here = walk[time]
    if here != previous and rng.below(5) == 0 {
      walk.push(here)
    } else {
      ahead = here.neighbors().filter(place => place != previous)
      walk.push(rng.choice(ahead) else panic("every place has two streets"))
    }

    previous = here
  }

  walk
}

test "he crosses town from the Gate to the Ghat" (number: Int) {
  walk = morning(number).scenes.map(scene => scene.uncle)
  expect walk[0] == :gate and walk[noon] == :ghat and Set.of(walk).size == walk.size
}

test "a number picks a morning" {
  expect morning(7).scenes == morning(7).scenes
  expect morning(7).scenes != morning(8).scenes
}
