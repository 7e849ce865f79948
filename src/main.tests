// These tests run the real main on a simulated machine.
import server/scenarios { CommandResult, run_command }
import ./samples { ardra_json }

const year_1_list: Str = embed "../test/year-1.txt"

fn with_tool(scene: fn()) {
  files = [("ardra.json", ardra_json), ("empty.json", "\{}")]
  scenarios.run(main, autostart: false, files: files.map(x => (x.0, x.1.bytes)), scene)
}

fn refusal(message: Str) -> CommandResult {
  CommandResult { exit_code: 2, stderr: "eclipse: {message}\n" }
}

test "a year's eclipses are listed with what each town sees" with scenarios {
  with_tool(() => {
    expect run_command("ardra.json --to 1") == CommandResult { stdout: year_1_list }
  })
}

test "--top lists the best, in date order" with scenarios {
  with_tool(() => {
    lines = run_command("ardra.json --to 200 --top 3").stdout.lines()
    expect lines.filter(line => line.starts_with("Year ")) == [
      "Year 91, day 142: total eclipse, rank 2 (6 of 6 wish points)",
      "Year 125, day 298: total eclipse, rank 1 (6 of 6 wish points)",
      "Year 175, day 299: total eclipse, rank 3 (4 of 6 wish points)",
    ]
  })
}

test "a missing or invalid world is refused" with scenarios {
  with_tool(() => {
    expect run_command("x --to 1") == refusal("x: no such file or folder")
    expect run_command("empty.json --to 1") == refusal(`empty.json: line 1: "sun": is needed`)
  })
}

test "years out of order or out of range are refused" with scenarios {
  with_tool(() => {
    for (years, complaint) in [
      ("--from 3 --to 2", "--from is after --to"),
      ("--from 0 --to 2", "must be from 1 to 100000"),
      ("--to 100001", "must be from 1 to 100000"),
    ] {
      outcome = run_command("ardra.json {years}")
      expect outcome.exit_code == 2 and outcome.stderr.contains(complaint)
    }
  })
}

test "an eclipse that never ends is reported" with scenarios {
  with_tool(() => {
    locked = ardra_json.replace("23.31", "341.25").replace("4.2", "0").replace("140", "215")
    scenarios.write_file("locked.json", locked)
    expect run_command("locked.json --to 1")
      == refusal("the moon stays in front of the sun for over a year: check orbit_days")
  })
}
