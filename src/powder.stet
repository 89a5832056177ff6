// Follows one throw of powder from embrace to embrace. Each throw is traced by itself, so that no
// later throw can change where it goes.
part spreading

import ./people { Friend, Player }
import ./timetable { Scene, Time, noon }
import ./town { Place }

// Powder can rub off a friend in this many turns after they get it. Then it's dry.
pub const wet_turns = 3

pub data Throw { player: Player, friend: Friend, time: Time }

// A friend got the color at this time.
pub data Link { friend: Friend, time: Time }

// The friends that a color went through, starting with the one that it was thrown on.
pub type Chain = List<Link> where it.size > 0

// The chain's last friend embraced the uncle at this time.
pub data Mark { throw: Throw, chain: Chain, time: Time }

// What became of a throw, in order of time. There's a chain for each friend that it reached.
pub data Trail { chains: List<Chain>, marks: List<Mark> }

// Returns the chain's last link. The spec `last_link` is the same, and is kept apart on purpose.
pub fn carrier(chain: Chain) -> Link { chain[chain.size - 1] }

// The chain starts at the throw, and each friend got the color from the one before: later than that
// one did, while it was wet, and when both were in the same place.
pub spec fn is_true_chain(scenes: [Scene], throw: Throw, chain: [Link]) -> Bool {
  chain.size > 0
    and chain[0].friend == throw.friend
    and chain[0].time == throw.time
    and every i in 1..chain.size {
      chain[i - 1].time < chain[i].time <= chain[i - 1].time + 3
        and chain[i].time < scenes.size
        and scenes[chain[i].time].friends[Int(chain[i - 1].friend)]
          == scenes[chain[i].time].friends[Int(chain[i].friend)]
    }
}

// The mark's chain is true, and its last friend then met the uncle while the color was wet.
pub spec fn is_true_mark(scenes: [Scene], mark: Mark) -> Bool {
  last = mark.chain[mark.chain.size - 1]
  is_true_chain(scenes, mark.throw, mark.chain)
    and last.time < mark.time <= last.time + 3
    and mark.time < scenes.size
    and scenes[mark.time].friends[Int(last.friend)] == scenes[mark.time].uncle
}

// Follows a throw through the scenes, which are the morning up to some time.
pub fn trace(scenes: [Scene], throw: Throw) -> Trail {
  require throw.time < scenes.size <= noon + 1
  claim every chain in result.chains { is_true_chain(scenes, throw, chain) }
  claim every mark in result.marks { mark.throw == throw and is_true_mark(scenes, mark) }

  time = scenes.size - 1
  if time == throw.time {
    return Trail { chains: [[Link { friend: throw.friend, time }]], marks: [] }
  }

  trace(scenes[..time], throw).after_embraces(throw, scenes[time], time)
}

// Later scenes neither add a mark to an earlier time nor take one away.
pub proof fn earlier_marks_stay(scenes: [Scene], throw: Throw, time: Time, mark: Mark) {
  require throw.time <= time < scenes.size <= noon + 1
  claim trace(scenes[..time + 1], throw).marks.has(mark)
    == (trace(scenes, throw).marks.has(mark) and mark.time <= time)
  decreases scenes.size

  last = scenes.size - 1
  if time < last { earlier_marks_stay(scenes[..last], throw, time, mark) }
}

// Only those who arrived wet pass the color on, so it crosses one embrace in each turn.
fn Trail.after_embraces(self, throw: Throw, scene: Scene, time: Time) -> Trail {
  proved require every chain in @chains { last_link(chain).time < time }
  proved require every mark in @marks { mark.time < time }
  claim @chains.is_prefix_of(result.chains) and @marks.is_prefix_of(result.marks)
  claim every chain in result.chains { @chains.has(chain) or last_link(chain).time == time }
  claim every giver in @chains {
    every taker: Friend {
      if is_wet_at(giver, scene, time, scene.friends[Int(taker)]) {
        has_colored(result.chains, taker, time, giver.size)
      }
    }
  }

  claim every giver in @chains {
    if has_no_repeat(self) and is_wet_at(giver, scene, time, scene.uncle) {
      any mark in result.marks { mark.chain == giver and mark.time <= time }
    }
  }

  claim if has_no_repeat(self) { has_no_repeat(result) }
  claim if grows_from_its_own(@chains) { grows_from_its_own(result.chains) }

  wet = @chains.filter(chain => is_wet(carrier(chain), time))
  prove if has_one_chain_each(@chains) { has_one_chain_each(wet) }
  prove every chain in wet { @chains.has(chain) }
  chains = @new_chains(wet, scene, time)
  marks = @new_marks(wet, throw, scene, time)
  prove if has_no_repeat(self) { has_one_chain_each(@chains + chains) }
  prove if has_no_repeat(self) { has_one_mark_each(@marks + marks) }
  prove every chain in chains { extends_one_of(@chains, chain) }
  prove every giver in @chains {
    if has_no_repeat(self) and @has_mark_by(last_link(giver).friend) {
      any mark in @marks { mark.chain == giver }
    }
  }

  Trail { chains: @chains + chains, marks: @marks + marks }
}

fn Trail.new_chains(self, wet: [Chain], scene: Scene, time: Time) -> List<Chain> {
  claim has_one_chain_each(result)
  claim every chain in result {
    last_link(chain).time == time
      and not @has_reached(last_link(chain).friend)
      and extends_one_of(wet, chain)
  }

  claim every giver in wet {
    every taker: Friend {
      if scene.place_of(last_link(giver).friend) == scene.place_of(taker)
          and not @has_reached(taker) {
        any chain in result { last_link(chain).friend == taker and chain.size > giver.size }
      }
    }
  }

  Friend.all
    .filter(friend => not @has_reached(friend))
    .filter_map(friend => chain_to(Link { friend, time }, wet, scene))
}

fn Trail.new_marks(self, wet: [Chain], throw: Throw, scene: Scene, time: Time) -> List<Mark> {
  claim if has_one_chain_each(wet) { has_one_mark_each(result) }
  claim every mark in result {
    wet.has(mark.chain) and not @has_mark_by(last_link(mark.chain).friend)
  }

  claim every giver in wet {
    friend = last_link(giver).friend
    if scene.place_of(friend) == scene.uncle and not @has_mark_by(friend) {
      any mark in result { mark.chain == giver and mark.time == time }
    }
  }

  wet
    .filter(chain => scene.place_of(carrier(chain).friend) == scene.uncle)
    .filter(chain => not @has_mark_by(carrier(chain).friend))
    .map(chain => Mark { throw, chain, time })
}

pub fn is_wet(link: Link, time: Time) -> Bool { link.time < time <= link.time + wet_turns }

fn Trail.has_reached(self, friend: Friend) -> Bool {
  @chains.any(chain => carrier(chain).friend == friend)
}

fn Trail.has_mark_by(self, friend: Friend) -> Bool {
  @marks.any(mark => carrier(mark.chain).friend == friend)
}

// Adds the link to the longest of the wet chains whose carriers are with that friend.
fn chain_to(link: Link, wet: [Chain], scene: Scene) -> Chain? {
  claim if result is some(chain) { last_link(chain) == link and extends_one_of(wet, chain) }
  claim every giver in wet {
    if scene.place_of(last_link(giver).friend) == scene.place_of(link.friend) {
      result is some(chain) and chain.size > giver.size
    }
  }

  place = scene.place_of(link.friend)
  nearby = wet.filter(chain => scene.place_of(carrier(chain).friend) == place)
  longest = try nearby.max_by(chain => chain.size)
  longest + [link]
}
