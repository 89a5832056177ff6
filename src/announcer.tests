test "each way for a match to end has its verdict" {
  seats = Seats(green: "sam")
  expect verdict(seats, []).starts_with("Uncle Om wins the match")
  expect verdict(seats, [:pink]) == "You win the match!"
  expect verdict(seats, [:green]) == "Sam wins the match!"
  expect verdict(seats, Player.all) == "You, Sam and Kabir share the match!"
}

test "between mornings, quit is read as it is in a turn" {
  expect is_quit(each("quit", " QUIT ", "q", "quit green"))
  expect not is_quit(each("", "yes", "done", "help", "quite", "throw asha"))
}
