// These tests run the real main on a simulated machine.
import server/scenarios { run_command }

fn with_tool(scene: fn()) { scenarios.run(main, autostart: false, scene) }

test "a morning's number repeats it" with scenarios {
  with_tool(() => {
    expect run_command("--morning 7") == run_command("--morning 7")
    expect run_command("--morning 7") != run_command("--morning 8")
  })
}

test "a wrong option is refused" with scenarios {
  with_tool(() => { expect run_command("--morning soon").exit_code == 2 })
}
