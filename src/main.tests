// These tests run the real main on a simulated machine.
import server/scenarios { CommandResult, run_command }
import ./samples { ardra_json }

fn with_tool(scene: fn()) {
  files = [("ardra.json", ardra_json), ("empty.json", "\{}")]
  scenarios.run(main, autostart: false, files: files.map(x => (x.0, x.1.bytes)), scene)
}

fn refusal(message: Str) -> CommandResult {
  CommandResult { exit_code: 2, stderr: "eclipse: {message}\n" }
}

test "a world is read" with scenarios {
  with_tool(() => {
    expect run_command("ardra.json") == CommandResult { stdout: "Ardra has 6 towns.\n" }
  })
}

test "a missing or invalid world is refused" with scenarios {
  with_tool(() => {
    expect run_command("x") == refusal("x: no such file or folder")
    expect run_command("empty.json") == refusal(`empty.json: line 1: "sun": is needed`)
  })
}
