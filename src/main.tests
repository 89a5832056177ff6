// These tests run the real main on a simulated machine.
import server/scenarios { becomes_true, run_command, start_command }

fn with_tool(scene: fn()) { scenarios.run(main, autostart: false, scene) }

test "a morning's number repeats it" with scenarios {
  with_tool(() => {
    expect run_command("--morning 7") == run_command("--morning 7")
    expect run_command("--morning 7") != run_command("--morning 8")
  })
}

test "a wrong option is refused" with scenarios {
  with_tool(() => { expect run_command("--morning soon").exit_code == 2 })
}

test "each line is answered as it arrives" with scenarios {
  with_tool(() => {
    process = start_command("--morning 7")
    expect becomes_true(1s, () => process.stdout().ends_with("Your move?\n"))
    process.type_bytes([0xff, '\n'])
    expect becomes_true(1s, () => process.stdout().ends_with("to list them.\nYour move?\n"))
    process.type_text("wait\r\n")
    expect becomes_true(1s, () => process.stdout().contains("turn 2 of 10"))
    process.type_text("quit\n")
    expect process.wait_for_exit(1s) == 0
  })
}

test "the end of the input is the same as quitting" with scenarios {
  with_tool(() => {
    ended = run_command("--morning 7", input: "wait")
    expect ended == run_command("--morning 7", input: "wait\nquit\nwait\n")
    expect ended.exit_code == 0 and ended.stdout.ends_with("Happy Holi!\n")
  })
}
