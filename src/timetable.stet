// The posted walks: where everyone is at each time of the morning.
import ./people { Friend, friend_count }
import ./town { Place, distance }

pub const noon = 10

// Counts quarters of an hour from 9:30.
pub type Time = Int where 0 <= it <= noon

pub fn clock(time: Time) -> Text {
  minutes = 9 * 60 + 30 + 15 * time
  "{minutes / 60}:{(minutes % 60).zero_pad(2)}"
}

// Where everyone is at one time.
pub data Scene { friends: [Place; friend_count], uncle: Place }

pub fn Scene.place_of(self, friend: Friend) -> Place { @friends[Int(friend)] }

pub fn Scene.friends_at(self, place: Place) -> List<Friend> {
  Friend.all.filter(friend => @place_of(friend) == place)
}

pub type Scenes = [Scene; noon + 1]

// Says whether everyone either stays or walks one street between the two scenes.
fn is_one_step(before: Scene, after: Scene) -> Bool {
  distance(before.uncle, after.uncle) <= 1
    and every i in 0..friend_count { distance(before.friends[i], after.friends[i]) <= 1 }
}

fn is_walkable(scenes: Scenes) -> Bool {
  every time in 0..noon { is_one_step(scenes[time], scenes[time + 1]) }
}

pub type Timetable { pub readonly scenes: Scenes }
  // Nobody walks more than one street in a turn.
  claim is_walkable(@scenes)

pub fn Timetable.new(scenes: Scenes) -> Timetable {
  require is_walkable(scenes)

  Timetable { scenes }
}

pub fn Timetable.walk_of(self, friend: Friend) -> List<Place> {
  @scenes.map(scene => scene.place_of(friend))
}

// The two differ only in where this friend is after `now`.
pub spec fn only_reroutes(before: Scenes, after: Scenes, friend: Friend, now: Time) -> Bool {
  every time in 0..=noon {
    after[time].uncle == before[time].uncle and every i in 0..friend_count {
      if time <= now or i != Int(friend) { after[time].friends[i] == before[time].friends[i] }
    }
  }
}

// From `now` on, the friend gets to each stop a turn later than before.
pub spec fn is_delayed(before: Scenes, after: Scenes, friend: Friend, now: Time) -> Bool {
  every time in now..noon {
    after[time + 1].friends[Int(friend)] == before[time].friends[Int(friend)]
  }
}

// The friend goes to `place`, and is then at just those of their posted stops that can be reached
// from there in time. If none can, each turn takes them a street nearer to the last one.
pub spec fn is_diverted(
  before: Scenes,
  after: Scenes,
  friend: Friend,
  now: Time,
  place: Place,
) -> Bool {
  who = Int(friend)
  end = before[noon].friends[who]
  now < noon and after[now + 1].friends[who] == place and every time in now + 1..=noon {
    turns = time - (now + 1)
    (posted, actual) = (before[time].friends[who], after[time].friends[who])
    (actual == posted) == (distance(place, posted) <= turns)
      and if distance(place, end) > noon - (now + 1) {
        distance(actual, end) == distance(place, end) - turns
      }
  }
}

// Keeps the friend where they are for a turn, so that the rest of their walk runs a turn late.
pub fn Timetable.delay(edit self, friend: Friend, now: Time) {
  claim only_reroutes(old @scenes, @scenes, friend, now)
  claim is_delayed(old @scenes, @scenes, friend, now)

  posted = @scenes
  for time in now..noon {
    @scenes[time + 1].friends[Int(friend)] = posted[time].place_of(friend)
  }
}

// Sends the friend down the street to `place`, and from there back to their walk as soon as they
// can catch up with it.
pub fn Timetable.divert(edit self, friend: Friend, now: Time, place: Place) {
  require now < noon and distance(@scenes[now].place_of(friend), place) == 1
  claim only_reroutes(old @scenes, @scenes, friend, now)
  claim is_diverted(old @scenes, @scenes, friend, now, place)

  posted = @walk_of(friend)
  @scenes[now + 1].friends[Int(friend)] = place
  for time in now + 1..noon {
    // The stops that can still be reached are those that could be from `place`.
    invariant every later in time..=noon {
      can_reach(posted, @scenes[time].friends[Int(friend)], time, later)
        == can_reach(posted, place, now + 1, later)
    }

    invariant every past in now + 1..=time {
      (@scenes[past].friends[Int(friend)] == posted[past])
        == can_reach(posted, place, now + 1, past)
    }

    // If even the last stop is out of reach, each turn has brought it a street nearer.
    invariant if not can_reach(posted, place, now + 1, noon) {
      every past in now + 1..=time {
        distance(@scenes[past].friends[Int(friend)], posted[noon])
          == distance(place, posted[noon]) - (past - (now + 1))
      }
    }

    here = @scenes[time].place_of(friend)
    @scenes[time + 1].friends[Int(friend)] = step_to_rejoin(posted, here, time)
  }
}

spec fn can_reach(walk: [Place], here: Place, now: Int, time: Int) -> Bool {
  0 <= time < walk.size and distance(here, walk[time]) <= time - now
}

// Takes one step back toward a walk.
fn step_to_rejoin(walk: [Place], here: Place, now: Time) -> Place {
  proved require now < noon and walk.size == noon + 1
  proved require every time in 0..noon { distance(walk[time], walk[time + 1]) <= 1 }
  claim distance(here, result) <= 1

  // The step gives up no stop that could have been reached.
  claim every time in now + 1..=noon {
    can_reach(walk, result, now + 1, time) == can_reach(walk, here, now, time)
  }

  claim if not can_reach(walk, here, now, noon) {
    distance(result, walk[noon]) == distance(here, walk[noon]) - 1
  }

  first = catch_up_time(walk, here, now)
  next = here.step_toward(walk[first])
  prove every time in now + 1..=noon {
    can_reach(walk, next, now + 1, time) == can_reach(walk, here, now, time)
  } by {
    town.no_way_is_shorter(here, next, walk[time])
    if first <= time { stays_in_reach(walk, next, now + 1, first, time) }
  }

  next
}

// Someone who can reach a stop in time can follow the walk from there.
proof fn stays_in_reach(walk: [Place], here: Place, now: Int, first: Int, later: Int) {
  require 0 <= first <= later <= noon and walk.size == noon + 1
  require every time in 0..noon { distance(walk[time], walk[time + 1]) <= 1 }
  claim if can_reach(walk, here, now, first) { can_reach(walk, here, now, later) }
  decreases later

  if first < later {
    stays_in_reach(walk, here, now, first, later - 1)
    town.no_way_is_shorter(here, walk[later - 1], walk[later])
  }
}

// Finds when someone who's `here` can first rejoin a walk. If they can't, that's when it ends.
fn catch_up_time(walk: [Place], here: Place, now: Time) -> Time {
  for time in now + 1..noon {
    if distance(here, walk[time]) <= time - now { return time }
  }

  noon
}
