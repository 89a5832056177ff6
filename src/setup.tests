import ./samples

test "he crosses town from the Gate to the Ghat" (number: Int) {
  walk = morning(number).scenes.map(scene => scene.uncle)
  expect walk[0] == :gate and walk[noon] == :ghat and Set.of(walk).size == walk.size
}

test "a number picks a morning" {
  expect morning(7).scenes == morning(7).scenes
  expect morning(7).scenes != morning(8).scenes
}

test "a morning where few friends meet him is passed over" {
  expect not is_lively(samples.relay().scenes) and not has_long_chain(samples.relay().scenes)
  scenes = morning(each(1..=20)).scenes
  expect Set.of(scenes.flat_map(scene => scene.friends_at(scene.uncle))).size >= 5
}
