import ./keyboard { one_line }

test "every move can be typed" (move: Move) { expect parse(spelling(move), :pink) == :play(move) }

test "words can be shortened, capitalized or padded out" {
  expect parse("throw pink on Asha", :pink) == :play(:throw(:asha))
  expect parse("t a", :pink) == :play(:throw(:asha))
  expect parse("  Invite Hari to the WELL ", :pink) == :play(:invite(:hari, :well))
  expect parse("i g gh", :pink) == :play(:invite(:gita, :ghat))
  expect parse("", :pink) == :look and parse("q", :pink) == :quit
}

test "a player's own color can be left in, and no other" {
  (player, named) = (each(Player.all), each(Player.all))
  if named == player {
    expect parse("throw {named.color} on asha", player) == :play(:throw(:asha))
    expect parse("preview throw {named.color} on asha", player) == :preview([:throw(:asha)])
  } else {
    expect parse("throw {named.color} on asha", player) fails :throw_usage
  }
}

test "a mistake is named" {
  expect parse("dance", :pink) fails :unknown_command
  expect parse("throw", :pink) fails :throw_usage
  expect parse("sweets asha dev", :pink) fails :sweets_usage
  expect parse("invite asha", :pink) fails :invite_usage
  expect parse("throw zoya", :pink) fails :unknown_friend
  expect parse("throw at Uncle Om", :pink) fails :names_uncle
  expect parse("invite asha moon", :pink) fails :unknown_place
  expect parse("invite asha g", :pink) fails :unknown_place  // It could be the Gate or the Ghat.
  expect parse("wait 3", :pink) fails :extra_words
}

test "no line causes a panic" (line: Text) {
  _ = parse(line, :pink) catch _ {}
}

test "every plan can be previewed" (plan: List<Move>) {
  expect parse("preview {one_line(plan)}", :pink) == :preview(plan)
}

test "a plan is made of moves" {
  expect parse("p t a,w", :pink) == :preview([:throw(:asha), :wait])
  expect parse(
    each("preview asha", "preview quit", "preview wait,,wait"),
    :pink,
  ) fails :preview_usage
}

test "two or more moves with commas between them are a plan" (first: Move, rest: List<Move>) {
  moves = [first] + rest
  wanted: Command = if rest.is_empty() { :play(first) } else { :plan(moves) }
  expect parse(one_line(moves), :pink) == wanted
}

test "a plan to play is written as it is after preview, and holds only moves" {
  expect parse("T pink on h,i c to the hall", :pink)
    == :plan([:throw(:hari), :invite(:chitra, :hall)])
  expect parse(
    "wait, {each("done", "hint", "quit", "preview wait", "asha", "", ", wait")}",
    :pink,
  ) fails :plan_usage
  expect parse("wait, throw zed", :pink) fails :unknown_friend
  expect parse(each("done, wait", "quit, wait"), :pink) fails :extra_words
}

test "done is a command by itself, and not a move in a plan" {
  expect parse(each("done", "DONE", "d"), :blue) == :done
  expect parse("done asha", :blue) fails :extra_words
  expect parse(each("preview done", "preview wait, done"), :blue) fails :preview_usage
}
