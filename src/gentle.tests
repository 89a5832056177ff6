import ./samples { relay_after, wait_until }
import ./setup
import ./timetable { clock }

expect Friend.all.map(friend => friend.title).is_sorted()

test "a gentle computer throws on a friend who will soon meet him" {
  expect choose(relay_after([])) == :throw(:dev)
}

test "it looks three turns ahead, and no further" {
  var game = relay_after([])
  wait_until(edit game, 3)
  expect choose(game) == :wait
  wait_until(edit game, 4)
  expect choose(game) == :throw(:chitra)
}

test "it passes over a friend who is busy, or whose walk now misses him" {
  expect choose(relay_after([:throw(:dev)])) == :wait
  expect choose(relay_after([:sweets(:dev), :wait, :wait])) == :wait
}

test "two gentle computers each take the first target open to them, through a whole morning" {
  var game = Game(setup.morning(12))
  while not game.is_over() {
    game.play(if game.turn is :pink { :wait } else { choose(game) })
  }

  moves = game.history.filter(played => played.move != :wait)
  expect moves.map(played => (played.player, clock(played.time), played.move)) == [
    (:green, "9:30", :throw(:chitra)),
    (:green, "9:45", :throw(:chitra)),
    (:green, "10:00", :throw(:asha)),
    (:blue, "10:00", :throw(:chitra)),
    (:blue, "10:15", :throw(:asha)),
    (:blue, "10:45", :throw(:hari)),
  ]
}
