import ./game { Game }
import ./samples

test "he crosses town from the Gate to the Ghat" (number: Int) {
  walk = morning(number).scenes.map(scene => scene.uncle)
  expect walk[0] == :gate and walk[noon] == :ghat and Set.of(walk).size == walk.size
}

test "a number picks a morning" {
  expect morning(7).scenes == morning(7).scenes
  expect morning(7).scenes != morning(8).scenes
}

test "a morning where few friends meet him is passed over" {
  expect not is_lively(samples.relay().scenes) and not has_long_chain(samples.relay().scenes)
  scenes = morning(each(1..=20)).scenes
  expect Set.of(scenes.flat_map(scene => scene.friends_at(scene.uncle))).size >= 5
}

// Tries each of your legal throws in a real game, and counts the friends in the longest chain.
fn longest_chain(timetable: Timetable) -> Int {
  var game = Game(timetable), longest = 0
  while not game.is_over() {
    for friend in Friend.all {
      var tried = copy game
      tried.play(:throw(friend)) catch _ { continue }
      for mark in tried.marks_until(noon) {
        longest = max(longest, Set.of(mark.chain.map(link => link.friend)).size)
      }
    }

    samples.wait_until(edit game, game.now + 1)
  }

  longest
}

test "in every morning, a legal throw reaches him through four friends" (number: Int) {
  expect longest_chain(morning(number)) >= 4
}

test "walks are lively just if five friends meet him and a legal throw has a long chain" {
  var rng = random.new(1), kinds = Set<(Bool, Bool)>()
  for _ in 0..100 {
    scenes = random_walks(edit rng)
    has_five = Set.of(scenes.flat_map(scene => scene.friends_at(scene.uncle))).size >= 5
    has_chain = longest_chain(Timetable(scenes)) >= 4
    expect is_lively(scenes) == (has_five and has_chain)
    kinds.add((has_five, has_chain))
  }

  expect kinds.size == 4  // Each condition was seen to fail by itself.
}
