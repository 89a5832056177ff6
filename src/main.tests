// These tests run the real main on a simulated machine.
import server/scenarios { CommandResult, becomes_true, run_command, start_command }

fn with_tool(scene: fn()) { scenarios.run(main, autostart: false, scene) }

test "a morning's number repeats it" with scenarios {
  with_tool(() => {
    expect run_command("--morning 7") == run_command("--morning 7")
    expect run_command("--morning 7") != run_command("--morning 8")
  })
}

test "a wrong option is refused" with scenarios {
  with_tool(() => { expect run_command("--morning soon").exit_code == 2 })
}

test "each line is answered as it arrives" with scenarios {
  with_tool(() => {
    process = start_command("--morning 7")
    expect becomes_true(1s, () => process.stdout().ends_with("Your move?\n"))
    process.type_bytes([0xff, '\n'])
    expect becomes_true(1s, () => process.stdout().ends_with("to list them.\nYour move?\n"))
    process.type_text("wait\r\n")
    expect becomes_true(1s, () => process.stdout().contains("turn 2 of 10"))
    process.type_text("quit\n")
    expect process.wait_for_exit(1s) == 0
  })
}

test "the end of the input is the same as quitting" with scenarios {
  with_tool(() => {
    ended = run_command("--morning 7", input: "wait")
    expect ended == run_command("--morning 7", input: "wait\nquit\nwait\n")
    expect ended.exit_code == 0 and ended.stdout.ends_with("Happy Holi!\n")
  })
}

test "a bad seat exits with 2, and says why on standard error" with scenarios {
  with_tool(() => {
    for seats, why in Map.of_pairs([
      ("--green asha", "--green can't be a friend's name, a color, Om or You"),
      ("--green blue", "--green can't be a friend's name, a color, Om or You"),
      ("--blue you", "--blue can't be a friend's name, a color, Om or You"),
      ("--pink om", "--pink can't be a friend's name, a color, Om or You"),
      ("--pink r2d2", "--pink has to be sharp, gentle or a name of 1 to 8 letters, A to Z"),
      ("--pink annapurna", "--pink has to be sharp, gentle or a name of 1 to 8 letters, A to Z"),
      (`--pink ""`, "--pink has to be sharp, gentle or a name of 1 to 8 letters, A to Z"),
      ("--pink sam --blue SAM", "--pink has the same name as another player"),
      ("--pink meera", "--pink has the same name as another player"),
    ]) {
      expect run_command(seats) == CommandResult { exit_code: 2, stderr: "white-shirt: {why}\n" }
    }
  })
}

test "a person may have the name of a computer that isn't playing" with scenarios {
  with_tool(() => {
    expect run_command("--pink meera --green sam").stdout.contains("\nMeera, your move?\n")
  })
}

test "done leaves the morning to two gentle computers" with scenarios {
  with_tool(() => {
    ended = run_command("--morning 12 --green gentle --blue Gentle", input: "done\n")
    expect ended.exit_code == 0 and ended.stdout.count("Your move?") == 1
    expect ended.stdout.contains("\nFinal score: You 0, Meera 20, Kabir 39.\n")
  })
}

// Picks out the printed lines that have any of these parts.
fn lines_with(printed: Str, parts: [Str]) -> List<Str> {
  printed.lines().filter(line => parts.any(part => line.contains(part)))
}

test "three computers play a match, and nobody is asked" with scenarios {
  with_tool(() => {
    // The input stays open, so the match would hang if it read a line.
    process = start_command("--morning 12 --match --pink gentle --green gentle --blue gentle")
    expect process.wait_for_exit(1s) == 0
    expect lines_with(process.stdout(), [
      "?", "RULES", "This is", "Order", "Final", "Match", "match!",
    ])
      == [
        "THE RULES",
        "This is morning 12, the match's first.",
        "Order of play: Tara, Meera, Kabir.",
        "Final score: Tara 20, Meera 39, Kabir 19.",
        "Match after 1 of 3: Tara 20, Meera 39, Kabir 19.",
        "This is morning 13, the match's second.",
        "Order of play: Meera, Kabir, Tara.",
        "Final score: Tara 5, Meera 6, Kabir 12.",
        "Match after 2 of 3: Tara 25, Meera 45, Kabir 31.",
        "This is morning 14, the match's third.",
        "Order of play: Kabir, Tara, Meera.",
        "Final score: Tara 9, Meera 20, Kabir 26.",
        "Match after 3 of 3: Tara 34, Meera 65, Kabir 57.",
        "Meera wins the match!",
      ]
  })
}

const family_match = "--morning 12 --match --pink priya --green sam --blue jo"
const all_done = "done\ndone\ndone\n"

test "three friends play a match, and each morning has its own order" with scenarios {
  with_tool(() => {
    second = "throw bilal\ndone\nthrow chitra\ndone\ndone\n"
    ended = run_command(family_match, input: "{all_done}\n{second}yes\n{all_done}")
    expect ended.exit_code == 0
    expect lines_with(ended.stdout, ["?"]).map(line => line.trim_suffix(", your move?")).join(" ")
      == "Priya Sam Jo Ready for the next morning? Sam Jo Priya Sam Priya "
        + "Ready for the next morning? Jo Priya Sam"
    expect lines_with(ended.stdout, ["Final", "Match", " wins"]).map(line => line.cut('!').0) == [
      "Final score: Priya 0, Sam 0, Jo 0.",
      "Uncle Om wins his bet",
      "Match after 1 of 3: Priya 0, Sam 0, Jo 0.",
      "Final score: Priya 7, Sam 8, Jo 0.",
      "Sam wins",
      "Match after 2 of 3: Priya 7, Sam 8, Jo 0.",
      "Final score: Priya 0, Sam 0, Jo 0.",
      "Uncle Om wins his bet",
      "Match after 3 of 3: Priya 7, Sam 8, Jo 0.",
      "Sam wins the match",
    ]
    expect ended.stdout.contains("On the chest:\n  top   pink   7  Priya > Chitra")
    expect ended.stdout.contains("\n  under green  8  Sam > Bilal")
    expect lines_with(ended.stdout, ["> shirt"]).map(line => line.last_bytes(6))
      == ["10:45)", "10:45)"]
  })
}

test "Uncle Om wins a match of three white shirts" with scenarios {
  with_tool(() => {
    ended = run_command(family_match, input: "{all_done}\n{all_done}\n{all_done}")
    expect ended.stdout.lines().last_items(2) == [
      "Match after 3 of 3: Priya 0, Sam 0, Jo 0.",
      "Uncle Om wins the match, with all three shirts still white!",
    ]
  })
}

test "quit or the end of the input stops a match, with no winner" with scenarios {
  with_tool(() => {
    between = run_command(family_match, input: "{all_done}quit\n\n{all_done}")
    expect between == run_command(family_match, input: all_done) and between.exit_code == 0
    expect between.stdout.ends_with("next morning?\nThe match is left unfinished. Happy Holi!\n")

    during = run_command(family_match, input: "{all_done}\ndone\nquit\n{all_done}")
    expect during == run_command(family_match, input: "{all_done}\ndone\n")
      and during.exit_code == 0
    expect during.stdout.ends_with("Jo, your move?\nYou slip away before noon. Happy Holi!\n")
  })
}

test "a match needs two more mornings after its first" with scenarios {
  with_tool(() => {
    refused = run_command("--match --morning {Int.max_value() - 1}")
    expect refused.exit_code == 2 and refused.stdout.is_empty()
    last = run_command("--match --morning {Int.max_value() - 2} --pink gentle")
    expect last.exit_code == 0 and last.stdout.contains("morning {Int.max_value()},")
    expect last.stdout.lines().all(line => line.size <= 80)
  })
}
