// The examples in README.md run as they're shown.
import server/scenarios { read_file, run_command }
import ../main { with_tool }

const readme: Str = embed "../../README.md"

fn as_shown(options: Str) -> Text { "\n    out/eclipse examples/ardra.json {options}\n\n" }

fn indented(text: Str) -> Text {
  text.lines().map(line => if line.is_empty() { "\n" } else { "    {line}\n" }).join("")
}

test "a search and a staging print just what README.md shows" with scenarios {
  options = each("--to 200 --top 1", "--stage Velmar --year 12 --day 100 --save staged.json")

  with_tool(() => {
    outcome = run_command("ardra.json {options}")
    expect outcome.exit_code == 0
    expect readme.contains("{as_shown(options)}It prints:\n\n{indented(outcome.stdout)}\n")
  })
}

test "README.md's still of the runner-up is drawn" with scenarios {
  options = "--to 200 --top 3 --draw 2 --still -o runner-up.svg"
  expect readme.contains(as_shown(options))

  with_tool(() => {
    expect run_command("ardra.json {options}").exit_code == 0
    expect (read_file("runner-up.svg") else "").contains("year 91, day 142")
  })
}
