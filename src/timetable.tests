import ./samples { places, relay }

expect clock(0) == "9:30" and clock(2) == "10:00" and clock(noon) == "12:00"

test "a delay makes the rest of a walk one turn late" {
  var timetable = relay()
  timetable.delay(:bilal, 2)
  expect timetable.walk_of(:bilal)
    == places("mill mill park park hall pond pond pond fort park mill")
}

test "a diverted friend rejoins their walk as soon as they can" {
  var timetable = relay()
  timetable.divert(:bilal, 2, :mill)
  expect timetable.walk_of(:bilal)
    == places("mill mill park mill park fort pond fort park mill well")
}

test "a diverted friend may take a short cut" {
  var timetable = relay()
  timetable.divert(:bilal, 6, :hall)
  expect timetable.walk_of(:bilal)[6..] == places("pond hall park mill well")
}

test "a friend who can't catch up heads for the end of their walk" {
  var timetable = relay()
  timetable.divert(:bilal, 7, :pond)
  expect timetable.walk_of(:bilal)[7..] == places("fort pond fort park")
}
