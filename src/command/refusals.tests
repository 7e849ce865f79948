// Mistakes in the options or the world, which exit with 2. files.tests has those in a file's name.
import server/scenarios { read_file, run_command }
import ../main { refusal, run_without_writing, with_tool }
import ../samples { ardra_json }

test "years out of order or out of range are refused" with scenarios {
  with_tool(() => {
    for (years, complaint) in [
      ("--from 3 --to 2", "--from is after --to"),
      ("--from 0 --to 2", "must be from 1 to 100000"),
      ("--to 100001", "must be from 1 to 100000"),
    ] {
      outcome = run_command("ardra.json {years}")
      expect outcome.exit_code == 2 and outcome.stderr.contains(complaint)
    }
  })
}

test "a missing or malformed date is refused" with scenarios {
  with_tool(() => {
    for (options, complaint) in [
      ("--from 3", "--to is needed"),
      ("--stage Velmar --year 3", "--stage needs --year and --day"),
      ("--stage Velmar --day 1", "--stage needs --year and --day"),
      ("--stage Velmar --year 100001 --day 1", "must be from 1 to 100000"),
      ("--stage Velmar --year 3 --day 0", "must be at least 1"),
      ("--stage Velmar --year 3 --day 1 --at 14:00-13:00", "that runs forward"),
    ] {
      outcome = run_command("ardra.json {options}")
      expect outcome.exit_code == 2 and outcome.stderr.contains(complaint)
    }
  })
}

test "a search and a staging each refuse the other's options, even at their defaults"
    with scenarios {
  with_tool(() => {
    for option in ["--from 1", "--to 3", "--top 1", "--draw 1"] {
      expect run_command("ardra.json --stage Velmar --year 3 --day 1 {option}")
        == refusal("--from, --to, --top and --draw can't be used with --stage (see --help)")
    }

    for option in ["--year 3", "--day 1", "--at 12:00", "--save staged.json"] {
      expect run_command("ardra.json --to 3 {option}")
        == refusal("--year, --day, --at and --save can only be used with --stage (see --help)")
    }
  })
}

test "a missing or invalid world is refused" with scenarios {
  with_tool(() => {
    expect run_command("x --to 1") == refusal("x: no such file or folder")
    expect run_command("empty.json --to 1") == refusal(`empty.json: line 1: "sun": is needed`)
  })
}

test "an eclipse that never ends is reported" with scenarios {
  with_tool(() => {
    locked = ardra_json.replace("23.31", "341.25").replace("4.2", "0").replace("140", "215")
    scenarios.write_file("locked.json", locked)
    expect run_without_writing("locked.json --to 1")
      == refusal("the moon stays in front of the sun for over a year: check orbit_days")
  })
}

test "a town, a day or a time that the world doesn't have is refused" with scenarios {
  with_tool(() => {
    expect run_command("ardra.json --stage Velmor --year 3 --day 1")
      == refusal("--stage names Velmor, which isn't one of the towns")
    expect run_command("ardra.json --stage Velmar --year 3 --day 342")
      == refusal("--day is 342, but year 3 ends on day 341")
    expect run_command("ardra.json --stage Velmar --year 3 --day 1 --at 12:00-26:00")
      == refusal("--at is past the clock's last minute, 25:59")
    expect run_command(
      "ardra.json --stage Velmar --year 3 --day 1 --at 12:00-25:59 --still"
    ).exit_code == 0
  })
}

test "an eclipse that can't be staged is refused with the reason" with scenarios {
  with_tool(() => {
    expect run_command("ardra.json --stage Velmar --year 12 --day 100 --at 01:00-03:00") == refusal(
      "no eclipse can be staged over Velmar: the sun is never wholly above the horizon at those times"
    )

    scenarios.write_file("flat.json", ardra_json.replace("4.2", "0.1"))
    expect run_command("flat.json --stage Oskerry --year 12 --day 100") == refusal(
      "no eclipse can be staged over Oskerry: the moon's tilt can't reach the sun at those times"
    )
    expect read_file("eclipse.svg") is none
  })
}
