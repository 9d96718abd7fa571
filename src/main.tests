// These tests run the real main on a simulated machine.
import server/scenarios { CommandResult, run_command }

fn with_tool(scene: fn()) { scenarios.run(main, autostart: false, scene) }

test "help, and an output that can't be saved" with scenarios {
  with_tool(() => {
    expect run_command("--help").stdout.contains("usage")
    expect run_command("demo -o nowhere/race")
      == CommandResult { exit_code: 2, stderr: "finish: nowhere/race: no such file or folder\n" }
  })
}
