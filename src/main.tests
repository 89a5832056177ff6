// These tests run the real main on a simulated machine. They're grouped by the rules that they
// check, after the helpers that the groups share.
import server/scenarios { CommandResult, becomes_true, run_command, start_command }
import ./keyboard { move_in_hint }
import ./timetable { noon }

const family_morning = "--morning 12 --pink priya --green sam --blue jo"
const family_match = "--morning 12 --match --pink priya --green sam --blue jo"
const all_done = "done\ndone\ndone\n"

fn with_tool(scene: fn()) { scenarios.run(main, autostart: false, scene) }

// Picks out the printed lines that have any of these parts.
fn lines_with(printed: Str, parts: [Str]) -> List<Str> {
  printed.lines().filter(line => parts.any(part => line.contains(part)))
}

// Cuts what was printed at each prompt, so that the answer to the first line is at 1.
fn replies_in(printed: Str) -> List<Text> {
  printed.split_text("our move?\n").map(reply => reply.cut_last('\n').0)
}

// Lists each board's time, and the first word of each question.
fn boards_and_prompts(printed: Str) -> Text {
  lines_with(printed, [", turn ", "?"])
    .map(line => line.trim_prefix("== ").cut(' ').0.trim_suffix(","))
    .join(" ")
}

// Lists the three moves that were told just before 9:45, without their places.
fn first_turn(printed: Str) -> List<Str> {
  told = printed.cut_text("\nThe clock moves on").0
  told.lines().last_items(3).map(line => line.cut_text(" at ").0)
}

// Lists each morning's last move, without its place.
fn last_moves(printed: Str) -> List<Text> {
  var mornings = printed.split_text("\nThe clock moves on to 12:00.").list()
  _ = mornings.pop()
  mornings.map(told => told.lines().last_items(1)[0].cut_text(" at ").0)
}

// Lists the friend who left each printed mark, which is the one just before the shirt in its chain.
fn markers_in(printed: Str) -> List<Text> {
  steps = printed.split_text("> ").map(step => step.cut(' ').0)
  var markers = List<Text>()
  for at, step in steps {
    if step == "shirt" { markers.push(steps[at - 1]) }
  }

  markers
}

// ---- Starting, typing and quitting

test "a morning's number repeats it" with scenarios {
  with_tool(() => {
    expect run_command("--morning 7") == run_command("--morning 7")
    expect run_command("--morning 7") != run_command("--morning 8")
  })
}

test "a wrong option is refused" with scenarios {
  with_tool(() => { expect run_command("--morning soon").exit_code == 2 })
}

test "each line is answered as it arrives" with scenarios {
  with_tool(() => {
    process = start_command("--morning 7")
    expect becomes_true(1s, () => process.stdout().ends_with("Your move?\n"))
    process.type_bytes([0xff, '\n'])
    expect becomes_true(1s, () => process.stdout().ends_with("to list them.\nYour move?\n"))
    process.type_text("wait\r\n")
    expect becomes_true(1s, () => process.stdout().contains("turn 2 of 10"))
    process.type_text("quit\n")
    expect process.wait_for_exit(1s) == 0
  })
}

test "a command can be cut short, and only a move takes a turn" with scenarios {
  with_tool(() => {
    printed = run_command("--morning 12", input: "h\nhi\nsh\nm\nl\ns a\n").stdout
    in_full = "help\nhint\nshirt\nmeetings\nlook\nsweets asha\n"
    expect printed == run_command("--morning 12", input: in_full).stdout
    expect boards_and_prompts(printed) == "9:30 Your Your Your Your Your 9:30 Your 9:45 Your"

    replies = replies_in(printed)
    expect replies[1].starts_with("THE RULES\n")
    expect replies[2].starts_with("Try: throw gita\n")
    expect replies[3].starts_with("The shirt is spotless.\n")
    expect replies[4].starts_with("   9:45  [Park: Asha, Hari]")
    expect replies[5].starts_with("== 9:30, turn 1 of 10 =")
    expect replies[6].starts_with("\nYou keep Asha at the Fort with sweets.\n")
  })
}

test "the end of the input is the same as quitting" with scenarios {
  with_tool(() => {
    ended = run_command("--morning 7", input: "wait")
    expect ended == run_command("--morning 7", input: "wait\nquit\nwait\n")
    expect ended.exit_code == 0 and ended.stdout.ends_with("Happy Holi!\n")
  })
}

// ---- Seats

test "a bad seat exits with 2, and says why on standard error" with scenarios {
  with_tool(() => {
    for seats, why in Map.of_pairs([
      ("--green asha", "--green can't be a friend's name, a color, Om or You"),
      ("--green blue", "--green can't be a friend's name, a color, Om or You"),
      ("--blue you", "--blue can't be a friend's name, a color, Om or You"),
      ("--pink om", "--pink can't be a friend's name, a color, Om or You"),
      ("--pink r2d2", "--pink has to be sharp, gentle or a name of 1 to 8 letters, A to Z"),
      ("--pink annapurna", "--pink has to be sharp, gentle or a name of 1 to 8 letters, A to Z"),
      (`--pink ""`, "--pink has to be sharp, gentle or a name of 1 to 8 letters, A to Z"),
      ("--pink sam --blue SAM", "--pink has the same name as another player"),
      ("--pink meera", "--pink has the same name as another player"),
    ]) {
      expect run_command(seats) == CommandResult { exit_code: 2, stderr: "white-shirt: {why}\n" }
    }
  })
}

test "a person may have the name of a computer that isn't playing" with scenarios {
  with_tool(() => {
    expect run_command("--pink meera --green sam").stdout.contains("\nMeera, your move?\n")
  })
}

test "done leaves the morning to two gentle computers" with scenarios {
  with_tool(() => {
    ended = run_command("--morning 12 --green gentle --blue Gentle", input: "done\n")
    expect ended.exit_code == 0 and ended.stdout.count("Your move?") == 1
    expect ended.stdout.contains("\nFinal score: You 0, Meera 20, Kabir 39.\n")
  })
}

// ---- Playing a plan

test "a plan's moves are told as they're made, with no board between them" with scenarios {
  with_tool(() => {
    ended = run_command("--morning 12", input: "throw hari, invite chitra hall\ndone\n")
    expect ended == run_command("--morning 12", input: "t h,i c to the hall\ndone\n")
    expect boards_and_prompts(ended.stdout) == "9:30 Your 10:00 Your"
    expect ended.stdout.contains("\nFinal score: You 28, Meera 117, Kabir 111.\n")

    told = replies_in(ended.stdout)[1].cut_text("== 10:00").0.lines()
    expect told.filter_map(line => line.words().first()).filter(word => not word.ends_with(":"))
      == ["You", "Meera", "Kabir", "The", "You", "Meera", "Kabir", "The"]
    expect told.filter(line => line.starts_with("You "))
      == ["You throw pink on Hari at the Hall.", "You invite Chitra down the street to the Hall."]
  })
}

test "the others are asked during a plan, and learn of its moves once they're made" with scenarios {
  with_tool(() => {
    after = "preview throw asha\nthrow asha\n{all_done}"
    printed = run_command(family_morning, input: "throw hari, invite chitra hall\n{after}").stdout
    expect boards_and_prompts(printed) == "9:30 Priya 9:30 Sam Sam 9:30 Jo 9:45 Sam 10:00 Priya"
    expect printed.contains("\nFinal score: Priya 16, Sam 31, Jo 0.\n")

    replies = replies_in(printed)
    expect lines_with(replies[1], ["Priya (pink)"])[0]
      .ends_with("invitations 2    score 0, heading for 0")
    expect replies[..4]
      == replies_in(run_command(family_morning, input: "throw hari\n{after}").stdout)[..4]
    expect replies[4].contains("\nPriya invites Chitra down the street to the Hall.\n")
  })
}

test "several plans go on at once, in a match's order" with scenarios {
  with_tool(() => {
    second = "throw bilal, wait\ndone\nthrow chitra, wait, wait\ndone\ndone\n"
    printed = run_command(family_match, input: "{all_done}\n{second}").stdout
    expect boards_and_prompts(printed)
      == "9:30 Priya 9:30 Sam 9:30 Jo Ready 9:30 Sam 9:30 Jo 9:30 Priya 10:00 Sam 10:15 Priya Ready"
    expect printed.contains("\nMatch after 2 of 3: Priya 7, Sam 8, Jo 0.\n")
  })
}

// ---- Refusing a plan

test "a plan that can't be previewed isn't played at all" with scenarios {
  with_tool(() => {
    typed = "throw hari, throw bilal\nthrow hari, throw asha, throw dev, throw esha\nlook\n"
    replies = replies_in(run_command("--morning 12", input: typed).stdout)
    expect replies[1].replace("\n", " ")
      == `"throw bilal" won't work at 9:45. Bilal is too near Uncle Om, who would see you coming.`
    expect replies[2] == `"throw esha" won't work at 10:15. You have no powder left.`
    expect boards_and_prompts(replies[3]) == "9:30" and replies[3].count("powder 3") == 3
  })
}

test "a plan with anything but moves in it is refused" with scenarios {
  with_tool(() => {
    for rest, why in Map.of_pairs([
      (" done", "A plan holds only moves, as in: throw asha, wait, sweets dev"),
      (" hint", "A plan holds only moves, as in: throw asha, wait, sweets dev"),
      ("", "A plan holds only moves, as in: throw asha, wait, sweets dev"),
      (" throw zed", "The friends are Asha, Bilal, Chitra, Dev, Esha, Farid, Gita and Hari."),
    ]) {
      printed = run_command("--morning 12", input: "throw hari,{rest}\nlook\n").stdout
      replies = replies_in(printed)
      expect replies[1] == why
      expect boards_and_prompts(replies[2]) == "9:30" and replies[2].count("powder 3") == 3
    }
  })
}

test "a plan with a mistyped move is refused in that move's words" with scenarios {
  with_tool(() => {
    for move, why in Map.of_pairs([
      ("wait 3", "That command takes no other words."),
      ("throw green on asha", "Name one friend, as in: throw asha"),
      ("invite chitra", "Name a friend and a place, as in: invite asha well"),
      ("sweets om", "Uncle Om lets no player near him. Your color has to go through his friends."),
    ]) {
      replies = replies_in(run_command("--morning 12", input: "throw hari, {move}\nlook\n").stdout)
      expect replies[1] == why
      expect boards_and_prompts(replies[2]) == "9:30" and replies[2].count("powder 3") == 3
    }
  })
}

test "a plan may last until noon, and no longer" with scenarios {
  with_tool(() => {
    ten = "wait{", wait".repeat(9)}"
    ended = run_command("--morning 12 --green gentle --blue gentle", input: "{ten}, wait\n{ten}\n")
    expect replies_in(ended.stdout)[1]
      == "\"wait\" won't work at 12:00. That would be after noon, when the contest is\nover."
    expect boards_and_prompts(ended.stdout) == "9:30 Your Your"
    expect ended.stdout.contains("\nFinal score: You 0, Meera 20, Kabir 39.\n")
  })
}

// ---- Stopping a plan

test "a plan stops before a throw that has lost its marks, which can still be typed"
    with scenarios {
  spoiler = each("invite hari pond", "sweets asha")  // The sweets leave Hari's own walk alone.
  with_tool(() => {
    typed = "wait, throw hari\n{spoiler}\ndone\nthrow hari\n"
    printed = run_command(family_morning, input: typed).stdout
    expect boards_and_prompts(printed) == "9:30 Priya 9:30 Sam 9:30 Jo 9:45 Priya 9:45 Sam"

    replies = replies_in(printed)
    expect replies[3].lines().last()
      == `"throw hari" would no longer mark the shirt. Your plan stops here.`
    expect replies[3].count("powder 3") == 3
    expect replies[4].starts_with("\nPriya throws pink on Hari")
  })
}

test "a computer can take a planned throw's marks away" with scenarios {
  with_tool(() => {
    typed = "throw asha, throw bilal, throw chitra\ndone\n"
    printed = run_command("--morning 1", input: typed).stdout
    expect first_turn(printed)[2] == "Kabir keeps Esha"
    expect boards_and_prompts(printed) == "9:30 Your 9:45 Your"
    expect printed.contains("\nFinal score: You 18, Meera 67, Kabir 65.\n")

    reply = replies_in(printed)[1]
    expect lines_with(reply, ["You (pink)"])[0].contains("powder 2")
    expect reply.lines().last()
      == `"throw bilal" would no longer mark the shirt. Your plan stops here.`
  })
}

test "a plan goes on if its throw keeps a mark, is saved by the plan, or had none" with scenarios {
  (plan, spoiler, points) = each(
    ("wait, throw hari", "sweets chitra", 7),
    ("wait, throw hari, sweets esha", "invite hari pond", 25),
    ("wait, throw dev", "invite hari pond", 0),
  )
  with_tool(() => {
    printed = run_command(family_morning, input: "{plan}\n{spoiler}\n{all_done}").stdout
    expect printed.count("Priya throws pink") == 1 and not printed.contains("stops here")
    expect printed.contains("\nFinal score: Priya {points}, Sam 0, Jo 0.\n")
    expect printed.contains("\nUncle Om wins") == (points == 0)
  })
}

test "a planned throw is made even if all its marks are now different ones" with scenarios {
  with_tool(() => {
    typed = "preview wait, throw bilal\nwait, throw bilal\ninvite bilal pond\n{all_done}"
    printed = run_command("--morning 4 --pink priya --green sam --blue jo", input: typed).stdout
    expect boards_and_prompts(printed) == "9:30 Priya Priya 9:30 Sam 9:30 Jo 9:45 Sam 10:00 Priya"
    expect not printed.contains("stops here")

    previewed = replies_in(printed)[1]
    expect markers_in(previewed) == ["Bilal", "Asha", "Hari"]
    expect previewed.ends_with("\nScore at noon: Priya 25 (+25), Sam 0, Jo 0.")

    ending = printed.cut_text("== Noon").1 else panic("the morning ends")
    expect markers_in(ending) == ["Farid"] and ending.contains("\nOn the chest:\n")
    expect ending.contains("\nFinal score: Priya 7, Sam 0, Jo 0.\n")
  })
}

// ---- Matches

test "three computers play a match, and nobody is asked" with scenarios {
  with_tool(() => {
    // The input stays open, so the match would hang if it read a line.
    process = start_command("--morning 12 --match --pink gentle --green gentle --blue gentle")
    expect process.wait_for_exit(1s) == 0
    expect lines_with(process.stdout(), [
      "?", "RULES", "This is", "Order", "Final", "Match", "match!",
    ])
      == [
        "THE RULES",
        "This is morning 12, the match's first.",
        "Order of play: Tara, Meera, Kabir.",
        "Final score: Tara 20, Meera 39, Kabir 19.",
        "Match after 1 of 3: Tara 20, Meera 39, Kabir 19.",
        "This is morning 13, the match's second.",
        "Order of play: Meera, Kabir, Tara.",
        "Final score: Tara 5, Meera 6, Kabir 12.",
        "Match after 2 of 3: Tara 25, Meera 45, Kabir 31.",
        "This is morning 14, the match's third.",
        "Order of play: Kabir, Tara, Meera.",
        "Final score: Tara 9, Meera 20, Kabir 26.",
        "Match after 3 of 3: Tara 34, Meera 65, Kabir 57.",
        "Meera wins the match!",
      ]
  })
}

test "three friends play a match, and each morning has its own order" with scenarios {
  with_tool(() => {
    second = "throw bilal\ndone\nthrow chitra\ndone\ndone\n"
    ended = run_command(family_match, input: "{all_done}\n{second}yes\n{all_done}")
    expect ended.exit_code == 0
    expect lines_with(ended.stdout, ["?"]).map(line => line.trim_suffix(", your move?")).join(" ")
      == "Priya Sam Jo Ready for the next morning? Sam Jo Priya Sam Priya "
        + "Ready for the next morning? Jo Priya Sam"
    expect lines_with(ended.stdout, ["Final", "Match", " wins"]).map(line => line.cut('!').0) == [
      "Final score: Priya 0, Sam 0, Jo 0.",
      "Uncle Om wins his bet",
      "Match after 1 of 3: Priya 0, Sam 0, Jo 0.",
      "Final score: Priya 7, Sam 8, Jo 0.",
      "Sam wins",
      "Match after 2 of 3: Priya 7, Sam 8, Jo 0.",
      "Final score: Priya 0, Sam 0, Jo 0.",
      "Uncle Om wins his bet",
      "Match after 3 of 3: Priya 7, Sam 8, Jo 0.",
      "Sam wins the match",
    ]
    expect ended.stdout.contains("On the chest:\n  top   pink   7  Priya > Chitra")
    expect ended.stdout.contains("\n  under green  8  Sam > Bilal")
    expect lines_with(ended.stdout, ["> shirt"]).map(line => line.last_bytes(6))
      == ["10:45)", "10:45)"]
  })
}

test "Uncle Om wins a match of three white shirts" with scenarios {
  with_tool(() => {
    ended = run_command(family_match, input: "{all_done}\n{all_done}\n{all_done}")
    expect ended.stdout.lines().last_items(2) == [
      "Match after 3 of 3: Priya 0, Sam 0, Jo 0.",
      "Uncle Om wins the match, with all three shirts still white!",
    ]
  })
}

test "quit or the end of the input stops a match, with no winner" with scenarios {
  with_tool(() => {
    between = run_command(family_match, input: "{all_done}quit\n\n{all_done}")
    expect between == run_command(family_match, input: all_done) and between.exit_code == 0
    expect between.stdout.ends_with("next morning?\nThe match is left unfinished. Happy Holi!\n")

    during = run_command(family_match, input: "{all_done}\ndone\nquit\n{all_done}")
    expect during == run_command(family_match, input: "{all_done}\ndone\n")
      and during.exit_code == 0
    expect during.stdout.ends_with("Jo, your move?\nYou slip away before noon. Happy Holi!\n")
  })
}

test "a match needs two more mornings after its first" with scenarios {
  with_tool(() => {
    refused = run_command("--match --morning {Int.max_value() - 1}")
    expect refused.exit_code == 2 and refused.stdout.is_empty()
    last = run_command("--match --morning {Int.max_value() - 2} --pink gentle")
    expect last.exit_code == 0 and last.stdout.contains("morning {Int.max_value()},")
    expect last.stdout.lines().all(line => line.size <= 80)
  })
}

// ---- A sharp computer's first throw

test "a sharp computer throws at its first chance, in place of a wait" with scenarios {
  with_tool(() => {
    printed = run_command("--morning 261", input: "done\n").stdout
    expect first_turn(printed)[1..] == ["Meera throws green on Hari", "Kabir throws blue on Asha"]
    expect printed.contains("\nFinal score: You 0, Meera 56, Kabir 46.\n")

    planned = run_command("--morning 12", input: "throw hari, invite chitra hall\ndone\n").stdout
    expect first_turn(planned)[1..] == ["Meera throws green on Gita", "Kabir throws blue on Chitra"]
    expect planned.contains("\nFinal score: You 28, Meera 117, Kabir 111.\n")
  })
}

test "a sharp computer that prefers sweets may never throw" with scenarios {
  with_tool(() => {
    printed = run_command("--morning 722 --pink sharp").stdout
    expect printed.contains("\nKabir keeps Dev") and not printed.contains("Kabir throws")
    expect printed.contains("\nFinal score: Tara 29, Meera 15, Kabir 0.\n")
  })
}

// ---- The very last move, of a sharp computer or a hint

test "a sharp computer's last move wins, or else shares the win" with scenarios {
  with_tool(() => {
    won = run_command("--morning 841 --pink sharp").stdout
    expect last_moves(won) == ["Kabir keeps Farid"]
    expect won.contains("\nFinal score: Tara 58, Meera 56, Kabir 59.\n")

    tied = run_command("--morning 971 --pink sharp").stdout
    expect last_moves(tied) == ["Kabir keeps Bilal"]
    expect tied.contains("\nFinal score: Tara 10, Meera 16, Kabir 16.\n")
  })
}

test "in a match only the third morning's last move plays to win, by the totals" with scenarios {
  with_tool(() => {
    early = run_command("--morning 841 --pink sharp --match").stdout
    expect last_moves(early)[0] == "Kabir waits."
    expect early.contains("\nMatch after 1 of 3: Tara 88, Meera 84, Kabir 86.\n")

    printed = run_command("--morning 228 --match --pink sharp").stdout
    expect last_moves(printed)[2] == "Meera keeps Bilal"
    expect lines_with(printed, ["Final", "Match", "match!"]).last_items(4) == [
      "Match after 2 of 3: Tara 65, Meera 96, Kabir 57.",
      "Final score: Tara 46, Meera 20, Kabir 43.",
      "Match after 3 of 3: Tara 111, Meera 116, Kabir 100.",
      "Meera wins the match!",
    ]
  })
}

test "a match can be shared, by a very last move that would otherwise lose it" with scenarios {
  with_tool(() => {
    printed = run_command("--morning 230 --match --pink sharp").stdout
    expect last_moves(printed)[2] == "Meera keeps Farid"
    expect printed.lines().last_items(2)
      == ["Match after 3 of 3: Tara 108, Meera 108, Kabir 99.", "Tara and Meera share the match!"]
  })
}

test "a match's last hint is for the win of the match, and previews that morning's scores"
    with scenarios {
  with_tool(() => {
    // Sam plays each hint, and so makes the moves that Meera would.
    process = start_command("--morning 228 --match --pink sharp --green sam")
    for turn in 0..3 * noon {
      if turn > 0 and turn % noon == 0 { process.type_text("\n") }  // This begins the next morning.
      process.type_text("hint\n")
      expect becomes_true(1s, () => process.stdout().count("\nTry: ") == turn + 1)
      printed = process.stdout()
      process.type_text("{move_in_hint(lines_with(printed, ["Try: "])[turn])}\n")
    }

    expect process.wait_for_exit(1s) == 0
    expect lines_with(process.stdout(), ["3 of 3"])
      == ["Match after 3 of 3: Tara 111, Sam 116, Kabir 100."]

    last_hint =
      replies_in(process.stdout()).last_where(reply => reply.starts_with("Try: "))?.lines()
    expect last_hint?.first() == "Try: sweets bilal"
    expect last_hint?.last() == "Score at noon: Tara 46 (-27), Sam 20 (-14), Kabir 43 (-26)."
  })
}
