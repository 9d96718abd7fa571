// Runs the real main on a simulated machine. The tests that do so are in scenes/, by subject.
import server/scenarios { CommandResult, run_command }

pub fn with_tool(scene: fn()) { scenarios.run(main, autostart: false, scene) }

test "--help gives the usage, and a demo that can't be saved exits with 2" with scenarios {
  with_tool(() => {
    expect run_command("--help").stdout.contains("usage")
    expect run_command("demo -o nowhere/race")
      == CommandResult { exit_code: 2, stderr: "finish: nowhere/race: no such file or folder\n" }
  })
}
