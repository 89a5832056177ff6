// The posted walks: where everyone is at each time of the morning.
import ./people { Friend, friend_count }
import ./town { Place, distance }

pub const noon = 10

// Counts quarters of an hour from 9:30.
pub type Time = Int where 0 <= it <= noon

pub fn clock(time: Time) -> Text {
  minutes = 9 * 60 + 30 + 15 * time
  "{minutes / 60}:{(minutes % 60).zero_pad(2)}"
}

// Where everyone is at one time.
pub data Scene { friends: [Place; friend_count], uncle: Place }

pub fn Scene.place_of(self, friend: Friend) -> Place { @friends[Int(friend)] }

pub fn Scene.friends_at(self, place: Place) -> List<Friend> {
  Friend.all.filter(friend => @place_of(friend) == place)
}

pub type Scenes = [Scene; noon + 1]

// Says whether everyone either stays or walks one street between the two scenes.
fn is_one_step(before: Scene, after: Scene) -> Bool {
  distance(before.uncle, after.uncle) <= 1
    and every i in 0..friend_count { distance(before.friends[i], after.friends[i]) <= 1 }
}

fn is_walkable(scenes: Scenes) -> Bool {
  every time in 0..noon { is_one_step(scenes[time], scenes[time + 1]) }
}

pub type Timetable { pub readonly scenes: Scenes }
  // Nobody walks more than one street in a turn.
  claim is_walkable(@scenes)

pub fn Timetable.new(scenes: Scenes) -> Timetable {
  require is_walkable(scenes)

  Timetable { scenes }
}

pub fn Timetable.walk_of(self, friend: Friend) -> List<Place> {
  @scenes.map(scene => scene.place_of(friend))
}

// The two differ only in where this friend is after `now`.
pub spec fn only_reroutes(before: Scenes, after: Scenes, friend: Friend, now: Time) -> Bool {
  every time in 0..=noon {
    after[time].uncle == before[time].uncle and every i in 0..friend_count {
      if time <= now or i != Int(friend) { after[time].friends[i] == before[time].friends[i] }
    }
  }
}

// Keeps the friend where they are for a turn, so that the rest of their walk runs a turn late.
pub fn Timetable.delay(edit self, friend: Friend, now: Time) {
  claim only_reroutes(old @scenes, @scenes, friend, now)
  claim every time in now..noon {
    @scenes[time + 1].place_of(friend) == (old @scenes)[time].place_of(friend)
  }

  posted = @scenes
  for time in now..noon {
    @scenes[time + 1].friends[Int(friend)] = posted[time].place_of(friend)
  }
}

// Sends the friend down the street to `place`, and from there back to their walk as soon as they
// can catch up with it.
pub fn Timetable.divert(edit self, friend: Friend, now: Time, place: Place) {
  require now < noon and distance(@scenes[now].place_of(friend), place) == 1
  claim only_reroutes(old @scenes, @scenes, friend, now)
  claim @scenes[now + 1].place_of(friend) == place

  posted = @walk_of(friend)
  @scenes[now + 1].friends[Int(friend)] = place
  for time in now + 1..noon {
    here = @scenes[time].place_of(friend)
    @scenes[time + 1].friends[Int(friend)] = here.step_toward(catch_up_place(posted, here, time))
  }
}

// Finds where someone who's `here` can first rejoin a walk. If they can't, that's where it ends.
fn catch_up_place(walk: [Place], here: Place, now: Time) -> Place {
  for time in now + 1..noon {
    if distance(here, walk[time]) <= time - now { return walk[time] }
  }

  walk[noon]
}
