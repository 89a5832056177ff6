// These tests run the real main on a simulated machine.
import server/scenarios { CommandResult, becomes_true, run_command, start_command }

fn with_tool(scene: fn()) { scenarios.run(main, autostart: false, scene) }

test "a morning's number repeats it" with scenarios {
  with_tool(() => {
    expect run_command("--morning 7") == run_command("--morning 7")
    expect run_command("--morning 7") != run_command("--morning 8")
  })
}

test "a wrong option is refused" with scenarios {
  with_tool(() => { expect run_command("--morning soon").exit_code == 2 })
}

test "each line is answered as it arrives" with scenarios {
  with_tool(() => {
    process = start_command("--morning 7")
    expect becomes_true(1s, () => process.stdout().ends_with("Your move?\n"))
    process.type_bytes([0xff, '\n'])
    expect becomes_true(1s, () => process.stdout().ends_with("to list them.\nYour move?\n"))
    process.type_text("wait\r\n")
    expect becomes_true(1s, () => process.stdout().contains("turn 2 of 10"))
    process.type_text("quit\n")
    expect process.wait_for_exit(1s) == 0
  })
}

test "the end of the input is the same as quitting" with scenarios {
  with_tool(() => {
    ended = run_command("--morning 7", input: "wait")
    expect ended == run_command("--morning 7", input: "wait\nquit\nwait\n")
    expect ended.exit_code == 0 and ended.stdout.ends_with("Happy Holi!\n")
  })
}

test "a bad seat exits with 2, and says why on standard error" with scenarios {
  with_tool(() => {
    for seats, why in Map.of_pairs([
      ("--green asha", "--green can't be a friend's name, a color, Om or You"),
      ("--green blue", "--green can't be a friend's name, a color, Om or You"),
      ("--blue you", "--blue can't be a friend's name, a color, Om or You"),
      ("--pink om", "--pink can't be a friend's name, a color, Om or You"),
      ("--pink r2d2", "--pink has to be sharp, gentle or a name of 1 to 8 letters, A to Z"),
      ("--pink annapurna", "--pink has to be sharp, gentle or a name of 1 to 8 letters, A to Z"),
      (`--pink ""`, "--pink has to be sharp, gentle or a name of 1 to 8 letters, A to Z"),
      ("--pink sam --blue SAM", "--pink has the same name as another player"),
      ("--pink meera", "--pink has the same name as another player"),
    ]) {
      expect run_command(seats) == CommandResult { exit_code: 2, stderr: "white-shirt: {why}\n" }
    }
  })
}

test "a person may have the name of a computer that isn't playing" with scenarios {
  with_tool(() => {
    expect run_command("--pink meera --green sam").stdout.contains("\nMeera, your move?\n")
  })
}

test "done leaves the morning to two gentle computers" with scenarios {
  with_tool(() => {
    ended = run_command("--morning 12 --green gentle --blue Gentle", input: "done\n")
    expect ended.exit_code == 0 and ended.stdout.count("Your move?") == 1
    expect ended.stdout.contains("\nFinal score: You 0, Meera 20, Kabir 39.\n")
  })
}
