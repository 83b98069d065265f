// These tests run the real main on a simulated machine.
import server/scenarios { CommandResult, read_file, run_command }

fn with_tool(scene: fn()) { scenarios.run(main, autostart: false, scene) }

test "it prints the results, and saves the picture where it's told to" with scenarios {
  tournament = Tournament.play(Canal.from_seed(7))
  with_tool(() => {
    expect run_command("--seed 7 --out seven.svg") == CommandResult { stdout: report(tournament) }
    expect read_file("seven.svg") == poster.svg(tournament, 7)
    expect read_file("ferry.svg") is none

    expect run_command("--seed 7").exit_code == 0
    expect read_file("ferry.svg") == read_file("seven.svg")
  })
}

test "a seed has to be a whole number" with scenarios {
  with_tool(() => {
    expect run_command("--seed soon").exit_code == 2
    expect read_file("ferry.svg") is none
    expect run_command("--help").stdout.contains("usage")
  })
}

test "it says so if the picture can't be saved" with scenarios {
  with_tool(() => {
    expect run_command("--out nowhere/a.svg") == CommandResult {
      exit_code: 1,
      stderr: "ferry: \"nowhere/a.svg\": no such file or folder\n",
    }
  })
}
