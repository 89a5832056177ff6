import random
import ./samples { relay_after }
import ./timetable { noon }

test "each kind of move is told" {
  game = relay_after([:throw(:asha), :sweets(:dev), :invite(:bilal, :chai), :wait])
  expect game.history.map(played => deed(game, Seats(), played)) == [
    "You throw pink on Asha at the Pond.",
    "Meera keeps Dev at the Bank with sweets.",
    "Kabir invites Bilal down the street to the Chai.",
    "You wait.",
  ]
}

test "a move is told with its player's name" {
  game = relay_after([:throw(:asha), :wait])
  expect game.history.map(played => deed(game, Seats("gentle", "sam"), played))
    == ["Tara throws pink on Asha at the Pond.", "Sam waits."]
}

test "embraces are told at their own time" {
  game = relay_after([:throw(:asha), :throw(:bilal)])
  expect embraces(game, 1).is_empty()
  expect embraces(game, 2) == [
    "Park: Asha passes pink to Bilal.",
    "Park: Bilal passes green to Asha.",
    "Neem: Dev embraces Uncle Om and leaves no mark.",
  ]
  expect embraces(game, 7)
    .has("Dome: Chitra embraces Uncle Om and leaves pink on his right shoulder!")
}

test "a refused invitation lists the streets" {
  expect excuse(relay_after([]).scene(), :not_next_door(:asha))
    == "Asha is at the Pond, where the streets lead to the Fort, the Hall and the Ghat."
}

test "each refusal has its excuse" {
  scene = relay_after([]).scene()
  expect excuse(scene, :used_up(:sweets)) == "You have no sweets left."
  expect excuse(scene, :busy(:dev)) == "Dev is busy with another player this turn."
  expect excuse(scene, :going_anyway(:asha, :fort)) == "Asha is going to the Fort anyway."
}

// Names the colors of the throws, oldest first, whose trails pass the test.
fn colors_of(game: Game, passes_test: fn(powder.Trail) -> Bool) -> List<Text> {
  var colors = List<Text>()
  for throw in game.throws_until(noon) {
    if passes_test(powder.trace(game.timetable.scenes, throw)) {
      colors.push_unique(throw.player.color)
    }
  }

  colors
}

fn ends_by_passing(chain: [Link], giver: Friend, taker: Friend, time: Time) -> Bool {
  chain.last() == Link { friend: taker, time } and chain.get(chain.size - 2)?.friend == giver
}

test "just the passes and marks that happen are told, each at its time" (seed: Int) {
  var rng = random.new(seed)
  game = samples.draw_game(edit rng, noon)
  for time in 1..=noon {
    scene = game.timetable.scenes[time]
    var wanted = List<Text>()
    for giver in Friend.all {
      place = scene.place_of(giver)
      for taker in scene.friends_at(place) {
        passed = colors_of(
          game,
          trail => trail.chains.any(chain => ends_by_passing(chain, giver, taker, time)),
        )
        if not passed.is_empty() {
          wanted.push("{place.title}: {giver.title} passes {listing(passed)} to {taker.title}.")
        }
      }

      if place != scene.uncle { continue }
      left = colors_of(
        game,
        trail => trail.marks.any(mark => mark.time == time and carrier(mark.chain).friend == giver),
      )
      stain = if left.is_empty() { "no mark." } else { "{listing(left)} on his {giver.patch}!" }
      wanted.push("{place.title}: {giver.title} embraces Uncle Om and leaves {stain}")
    }

    expect embraces(game, time).sorted() == wanted.sorted()
  }
}
