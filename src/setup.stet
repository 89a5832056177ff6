// Makes up a morning's walks. The same number always gives the same morning.
import random { Rng }
import ./game { is_in_sight }
import ./people { Friend, friend_count }
import ./powder { Throw }
import ./timetable { Scene, Scenes, Timetable, noon }
import ./town { Place, distance }

pub fn morning(number: Int) -> Timetable {
  // At least five friends meet the uncle.
  claim Friend.all.count(friend => meets_uncle(result.scenes, friend)) >= 5
  claim offers_long_chain(result.scenes)

  var rng = random.new(number)
  loop {
    scenes = random_walks(edit rng)
    if is_lively(scenes) { return Timetable(scenes) }
  }
}

spec fn meets_uncle(scenes: Scenes, friend: Friend) -> Bool {
  any time in 0..=noon { scenes[time].friends[Int(friend)] == scenes[time].uncle }
}

// Some throw, made out of the uncle's sight, reaches him through at least four friends.
spec fn offers_long_chain(scenes: Scenes) -> Bool {
  any throw: Throw {
    scene = scenes[throw.time]
    throw.player == :pink
      and throw.time < noon
      and distance(scene.friends[Int(throw.friend)], scene.uncle) > 1
      and powder.trace(scenes, throw).marks.any(mark => mark.chain.size >= 4)
  }
}

// A morning is worth playing if there are several patches to fight over, and a long chain to find.
fn is_lively(scenes: Scenes) -> Bool {
  embracers = Friend.all.count(friend => scenes.any(scene => scene.place_of(friend) == scene.uncle))
  embracers >= 5 and has_long_chain(scenes)
}

fn has_long_chain(scenes: Scenes) -> Bool {
  claim if result { offers_long_chain(scenes) }

  for time in 0..noon {
    for friend in Friend.all.filter(friend => not is_in_sight(scenes[time], friend)) {
      trail = powder.trace(scenes, Throw { player: :pink, friend, time })
      if trail.marks.any(mark => mark.chain.size >= 4) { return true }
    }
  }

  false
}

fn random_walks(edit rng: Rng) -> Scenes {
  var scenes: Scenes = [Scene { friends: [:gate; friend_count], uncle: :gate }; noon + 1]
  for time, place in crossing(edit rng) { scenes[time].uncle = place }

  for friend, home in rng.sample(Place.all.filter(place => place != :gate), friend_count) {
    for time, place in stroll(edit rng, home) { scenes[time].friends[friend] = place }
  }

  scenes
}

// Returns a walk from the Gate that reaches the Ghat at noon, and visits no place twice.
fn crossing(edit rng: Rng) -> List<Place> {
  loop {
    var walk: List<Place> = [:gate]
    for time in 0..noon {
      next = rng.choice(walk[time].neighbors().filter(place => not walk.has(place))) else break
      walk.push(next)
    }

    if walk.get(noon) == :ghat { return walk }
  }
}

// Returns a walk that sometimes lingers, and never turns straight back.
fn stroll(edit rng: Rng, home: Place) -> List<Place> {
  var walk: List<Place> = [home], previous = home
  for time in 0..noon {
    here = walk[time]
    if here != previous and rng.below(5) == 0 {
      walk.push(here)
    } else {
      ahead = here.neighbors().filter(place => place != previous)
      walk.push(rng.choice(ahead) else panic("every place has two streets"))
    }

    previous = here
  }

  walk
}
