fn names(seats: Seats) -> List<Text> { Player.all.map(player => seats.name(player)) }

test "by default pink is You, and the others are sharp" {
  expect Seats().by_color == [:you, :sharp, :sharp]
  expect names(Seats()) == ["You", "Meera", "Kabir"]
}

test "a computer is named for its color" {
  seats = Seats("Gentle", "SHARP", "gentle")
  expect seats.by_color == [:gentle, :sharp, :gentle]
  expect names(seats) == ["Tara", "Meera", "Kabir"] and seats.people().is_empty()
}

test "a name is shown with only its first letter a capital" {
  expect names(Seats("z", "SAM", "aNNAPURn")) == ["Z", "Sam", "Annapurn"]
}

test "a name is 1 to 8 letters" {
  who = each("", "annapurna", "r2d2", "jo jo", " jo", "zoë", "é", "a_b")
  expect Seats(green: who) fails BadSeat { player: :green, problem: :not_a_name }
}

test "a name can't be one that the game uses" {
  who = each("asha", "Bilal", "HARI", "pink", "Green", "blue", "om", "You")
  expect Seats(pink: who) fails BadSeat { player: :pink, problem: :reserved }
}

test "the names differ, and a computer's counts only while it plays" {
  expect Seats(pink: "sam", blue: "SAM") fails BadSeat { problem: :taken, .. }
  expect Seats(pink: "meera") fails BadSeat { player: :pink, problem: :taken }
  expect Seats(pink: "gentle", blue: "tara") fails BadSeat { player: :blue, problem: :taken }
  expect names(Seats("meera", "kabir", "tara")) == ["Meera", "Kabir", "Tara"]
  expect names(Seats(green: "meera")) == ["You", "Meera", "Kabir"]
}

test "no seat causes a panic" (who: Text) {
  _ = Seats(blue: who) catch _ {}
}
