// These tests run the real main on a simulated machine.
import server/scenarios { run_command }

fn with_tool(scene: fn()) { scenarios.run(main, autostart: false, scene) }

test "a seed has to be a whole number" with scenarios {
  with_tool(() => {
    expect run_command("--seed 7").exit_code == 0
    expect run_command("--seed soon").exit_code == 2
    expect run_command("--help").stdout.contains("usage")
  })
}
