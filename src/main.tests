// Helpers for the tests in command/, which run the real main on a simulated machine.
import json
import server/scenarios { CommandResult, run_command }
import ./samples { ardra_json }

pub fn with_tool(scene: fn()) {
  files = [("ardra.json", ardra_json), ("empty.json", "\{}")]
  scenarios.run(main, autostart: false, files: files.map(x => (x.0, x.1.bytes)), scene)
}

pub fn refusal(message: Str) -> CommandResult {
  CommandResult { exit_code: 2, stderr: "eclipse: {message}\n" }
}

// Returns what's printed for a world. The picture is a still, which is quick to draw.
pub fn list_for(setting: World, options: Str) -> Text {
  scenarios.write_file("world.json", json.encode(setting))
  outcome = run_command("world.json {options} --still")
  expect outcome.exit_code == 0
  outcome.stdout
}

// Runs a command, and checks that it leaves every file as it was and makes no new one.
pub fn run_without_writing(command: Str) -> CommandResult {
  before = all_files()
  outcome = run_command(command)
  expect not before.is_empty() and all_files() == before
  outcome
}

fn all_files() -> Map<Text, List<u8>> {
  var files = Map<Text, List<u8>>()
  scenarios.main_host().edit_disk(disk => { files = disk.files })
  files
}

// Returns the entry for a date, such as "Year 1, day 306".
pub fn entry_on(list: Str, date: Str) -> Text {
  list.split_text("\n\n").first_where(part => part.starts_with("{date}: "))
    else panic("the list has no entry for {date}")
}

const pinned_lists = embed "../test/lists/"

// Returns a whole list from test/lists/. A test first checks the lines that it's about, and then
// compares the list with this, so that no other line can change unnoticed.
pub fn pinned(name: Str) -> Text {
  (_, bytes) = pinned_lists.first_where(file => file.0 == "{name}.txt")
    else panic("test/lists has no {name}.txt")
  bytes.utf8() else panic("a list is text")
}
