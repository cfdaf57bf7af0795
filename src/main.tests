// These tests run the real main on a simulated machine.
import server/scenarios { run_command }

test "the command explains itself" with scenarios {
  scenarios.run(main, autostart: false, scene: () => {
    expect run_command("--help").stdout.contains("usage")
  })
}
