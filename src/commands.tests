test "every move can be typed" (move: Move) { expect parse(spelling(move)) == :play(move) }

test "words can be shortened, capitalized or padded out" {
  expect parse("throw pink on Asha") == :play(:throw(:asha))
  expect parse("t a") == :play(:throw(:asha))
  expect parse("  Invite Hari to the WELL ") == :play(:invite(:hari, :well))
  expect parse("i g gh") == :play(:invite(:gita, :ghat))
  expect parse("") == :look and parse("q") == :quit
}

test "a mistake is named" {
  expect parse("dance") fails :unknown_command
  expect parse("throw") fails :throw_usage
  expect parse("sweets asha dev") fails :sweets_usage
  expect parse("invite asha") fails :invite_usage
  expect parse("throw zoya") fails :unknown_friend
  expect parse("throw at Uncle Om") fails :names_uncle
  expect parse("invite asha moon") fails :unknown_place
  expect parse("invite asha g") fails :unknown_place  // It could be the Gate or the Ghat.
  expect parse("wait 3") fails :extra_words
}

test "no line causes a panic" (line: Text) {
  _ = parse(line) catch _ {}
}

test "every plan can be previewed" (plan: List<Move>) {
  expect parse("preview {plan.map(move => spelling(move)).join(", ")}") == :preview(plan)
}

test "a plan is made of moves" {
  expect parse("p t a,w") == :preview([:throw(:asha), :wait])
  expect parse(each("preview asha", "preview quit", "preview wait,,wait")) fails :preview_usage
}
