// No output may replace the world or another output, and one that's lost is reported. test/run.sh
// tries links, pipes and devices on the real disk.
import server/scenarios { CommandResult, read_file, run_command }
import ../main { refusal, run_without_writing, with_tool }
import ../samples { ardra_json }

test "the world file is never overwritten" with scenarios {
  with_tool(() => {
    scenarios.write_file("eclipse.svg", ardra_json)
    expect run_without_writing(each("ardra.json --to 1 -o ./ardra.json", "eclipse.svg --to 1"))
      == refusal("the picture would overwrite the world file: choose another --out")
    expect read_file("ardra.json") == ardra_json and read_file("eclipse.svg") == ardra_json
  })
}

test "the staged world can't replace the world or the picture, and a refusal writes nothing"
    with scenarios {
  with_tool(() => {
    for (options, complaint) in [
      (
        "--save ./ardra.json",
        "the staged world would overwrite the world file: choose another --save",
      ),
      (
        "--save ./eclipse.svg",
        "the staged world would overwrite the picture: choose another --save",
      ),
      (
        "--save new -o ./new",
        "the staged world would overwrite the picture: choose another --save",
      ),
      (
        "--save new -o ardra.json",
        "the picture would overwrite the world file: choose another --out",
      ),
    ] {
      expect run_without_writing("ardra.json --stage Velmar --year 12 --day 100 --still {options}")
        == refusal(complaint)
      expect read_file("ardra.json") == ardra_json
      expect read_file("eclipse.svg") is none and read_file("new") is none
    }
  })
}

test "the picture is spared even on a disk that ignores case" with scenarios {
  with_tool(() => {
    scenarios.main_host().edit_disk(disk => { disk.ignores_case = true })
    expect run_command("ardra.json --stage Velmar --year 12 --day 100 --still --save Eclipse.svg")
      == CommandResult {
        exit_code: 3,
        stderr: "eclipse: the staged world wasn't saved: Eclipse.svg is the picture\n",
      }

    expect (read_file("eclipse.svg") else "").contains("</svg>")
  })
}

test "a picture that can't be saved is reported" with scenarios {
  with_tool(() => {
    outcome = run_command("ardra.json --to 1 -o missing/a.svg")
    expect outcome.exit_code == 3 and outcome.stderr.contains("the picture wasn't saved")
  })
}

test "a staged world that can't be saved is reported" with scenarios {
  with_tool(() => {
    outcome =
      run_command("ardra.json --stage Velmar --year 12 --day 100 --still --save missing/a.json")
    expect outcome.exit_code == 3 and outcome.stderr.contains("the staged world wasn't saved")
  })
}
