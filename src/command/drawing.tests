// Which eclipse is drawn, and how. The scripts in test/ read the pictures more closely.
import json
import server/scenarios { CommandResult, read_file, run_command }
import ../main { list_for, pinned, refusal, run_without_writing, with_tool }
import ../samples { ardra, ardra_json, under_wide_sun }

test "the best eclipse is drawn, unless --draw names another" with scenarios {
  with_tool(() => {
    _ = run_command("ardra.json --to 1")
    expect (read_file("eclipse.svg") else "").contains("year 1, day 306")

    listed = run_command("ardra.json --to 1 --top 1 --draw 3 -o third.svg").stdout
    expect listed.ends_with("Drew rank 3 (year 1, day 156) in third.svg.\n")
    expect (read_file("third.svg") else "").contains("The partial eclipse over Ardra")
    expect run_without_writing("ardra.json --to 1 --draw 4")
      == refusal("--draw is 4, but the last rank is 3")
  })
}

test "the picture is an animation with one poster frame, unless it's --still" with scenarios {
  with_tool(() => {
    _ = run_command("ardra.json --to 1 -o moving.svg")
    moving = read_file("moving.svg") else ""
    expect moving.count(`class="clock`) == 200 and moving.count(`class="frame poster"`) == 1

    // This is the height of Velmar's eclipse, since that town has the weightiest wish.
    _ = run_command("ardra.json --to 1 --still -o still.svg")
    still = read_file("still.svg") else ""
    expect still.count(`class="clock`) == 1 and still.contains(">10:25:01<")
  })
}

test "with no eclipse there's no picture" with scenarios {
  with_tool(() => {
    scenarios.write_file("none.json", ardra_json.replace("23.31", "341.25"))
    expect run_without_writing("none.json --to 3") == CommandResult {
      stdout: "Ardra has 0 eclipses in years 1 to 3. Times are at longitude 0, on a 26-hour clock.\n"
        + "There's nothing to draw.\n",
    }

    expect read_file("eclipse.svg") is none
  })
}

test "under a very wide sun, an eclipse that's partial everywhere has no core and no band"
    with scenarios {
  with_tool(() => {
    scenarios.write_file("wide.json", json.encode(under_wide_sun()))
    outcome = run_command("wide.json --to 1 --top 1 --draw 9 {each("--still", "")}")
    expect outcome.stdout.ends_with("Drew rank 9 (year 1, day 193) in eclipse.svg.\n")

    picture = read_file("eclipse.svg") else ""
    expect picture.contains("The partial eclipse") and picture.contains(">partial shadow<")
    expect picture.count("class='core'") == 0 and picture.count("class='band' d='M") == 0
  })
}

// test/names.py looks at these two pictures.
test "years 3 and 80, whose towns are at the globes' rims, are listed and drawn" with scenarios {
  (year, day) = each((3, 124), (80, 143))

  with_tool(() => {
    list = list_for(ardra(), "--from {year} --to {year} --top 1")
    expect list.ends_with("Drew rank 1 (year {year}, day {day}) in eclipse.svg.\n")
    expect list == pinned("year-{year}")
  })
}
