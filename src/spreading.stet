// Proves that a trail leaves nothing out and repeats nothing. The claims on `trace` say the
// converse, that all of it really happened.
part of powder

// A throw colors its friend, and passes at every meeting where it should.
pub proof fn color_always_passes(scenes: [Scene], throw: Throw) {
  require throw.time < scenes.size <= noon + 1
  claim trace(scenes, throw).chains.any(chain => chain.size == 1)
  claim misses_no_friend(scenes, trace(scenes, throw))
  claim misses_no_mark(scenes, trace(scenes, throw))
  decreases scenes.size

  if throw.time < scenes.size - 1 {
    color_always_passes(scenes[..scenes.size - 1], throw)
    nothing_repeats(scenes[..scenes.size - 1], throw)
  }
}

// A friend takes a throw only once, and makes one mark with it at most. What they pass on, to a
// friend or to the shirt, is the chain that they took it by.
pub proof fn nothing_repeats(scenes: [Scene], throw: Throw) {
  require throw.time < scenes.size <= noon + 1
  claim has_no_repeat(trace(scenes, throw))
  claim grows_from_its_own(trace(scenes, throw).chains)
  decreases scenes.size

  if throw.time < scenes.size - 1 { nothing_repeats(scenes[..scenes.size - 1], throw) }
}

// Whoever meets a wet friend has the color from then on, by the longest chain if it's new to them.
spec fn misses_no_friend(scenes: [Scene], trail: Trail) -> Bool {
  every giver in trail.chains {
    every time in 0..scenes.size {
      every taker: Friend {
        if is_wet_at(giver, scenes[time], time, scenes[time].friends[Int(taker)]) {
          has_colored(trail.chains, taker, time, giver.size)
        }
      }
    }
  }
}

// A wet friend who meets the uncle marks his shirt then, unless they already have with this throw.
spec fn misses_no_mark(scenes: [Scene], trail: Trail) -> Bool {
  every giver in trail.chains {
    every time in 0..scenes.size {
      if is_wet_at(giver, scenes[time], time, scenes[time].uncle) {
        any mark in trail.marks { mark.chain == giver and mark.time <= time }
      }
    }
  }
}

spec fn has_no_repeat(trail: Trail) -> Bool {
  has_one_chain_each(trail.chains)
    and has_one_mark_each(trail.marks)
    and every mark in trail.marks { trail.chains.has(mark.chain) }
}

spec fn has_one_chain_each(chains: [Chain]) -> Bool {
  every i in 0..chains.size {
    every j in 0..i { last_link(chains[i]).friend != last_link(chains[j]).friend }
  }
}

pub spec fn has_one_mark_each(marks: [Mark]) -> Bool {
  every i in 0..marks.size {
    every j in 0..i {
      last_link(marks[i].chain).friend != last_link(marks[j].chain).friend
    }
  }
}

spec fn grows_from_its_own(chains: [Chain]) -> Bool {
  every chain in chains { chain.size == 1 or extends_one_of(chains, chain) }
}

spec fn extends_one_of(givers: [Chain], chain: Chain) -> Bool {
  any giver in givers { giver[..] == chain[..chain.size - 1] }
}

// The chain's last friend is at that place at that time, and got the color in the last three turns.
spec fn is_wet_at(chain: Chain, scene: Scene, time: Int, place: Place) -> Bool {
  last = last_link(chain)
  last.time < time <= last.time + 3 and scene.friends[Int(last.friend)] == place
}

// The friend had the color before that time, or got it then by a chain of more than `size` friends.
spec fn has_colored(chains: [Chain], friend: Friend, time: Int, size: Int) -> Bool {
  any chain in chains {
    last = last_link(chain)
    last.friend == friend and (last.time < time or (last.time == time and chain.size > size))
  }
}

// This is `carrier` for the claims. Don't merge them, or a slip there would change the claims too.
pub spec fn last_link(chain: Chain) -> Link { chain[chain.size - 1] }
