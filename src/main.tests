// These tests run the real main on a simulated machine.
import server/scenarios { run_command }

test "the map shows each place and street" with scenarios {
  scenarios.run(main, autostart: false, () => {
    expect run_command("").stdout == """
        Gate -------- Well -------- Mill -------- Park -------- Fort
        |             |             |             |             |
        Farm -------- Neem -------- Chai -------- Hall -------- Pond
        |             |             |             |             |
        Kiln -------- Bank -------- Mela -------- Dome -------- Ghat

      """
  })
}
