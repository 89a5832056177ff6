// The posted walks: where everyone is at each time of the morning.
import ./people { Friend, friend_count }
import ./town { Place, distance }

pub const noon = 10

// Counts quarters of an hour from 9:30.
pub type Time = Int where 0 <= it <= noon

pub fn clock(time: Time) -> Text {
  minutes = 9 * 60 + 30 + 15 * time
  "{minutes / 60}:{(minutes % 60).zero_pad(2)}"
}

// Where everyone is at one time.
pub data Scene { friends: [Place; friend_count], uncle: Place }

pub fn Scene.place_of(self, friend: Friend) -> Place { @friends[Int(friend)] }

pub fn Scene.friends_at(self, place: Place) -> List<Friend> {
  Friend.all.filter(friend => @place_of(friend) == place)
}

pub type Scenes = [Scene; noon + 1]

// Says whether everyone either stays or walks one street between the two scenes.
fn is_one_step(before: Scene, after: Scene) -> Bool {
  distance(before.uncle, after.uncle) <= 1
    and every i in 0..friend_count { distance(before.friends[i], after.friends[i]) <= 1 }
}

fn is_walkable(scenes: Scenes) -> Bool {
  every time in 0..noon { is_one_step(scenes[time], scenes[time + 1]) }
}

pub type Timetable { pub readonly scenes: Scenes }
  // Nobody walks more than one street in a turn.
  claim is_walkable(@scenes)

pub fn Timetable.new(scenes: Scenes) -> Timetable {
  require is_walkable(scenes)

  Timetable { scenes }
}

pub fn Timetable.walk_of(self, friend: Friend) -> List<Place> {
  @scenes.map(scene => scene.place_of(friend))
}

expect clock(0) == "9:30" and clock(2) == "10:00" and clock(noon) == "12:00"
