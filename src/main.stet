// The command. Only this module reads or writes anything.
import cli
import io
import system
import ./almanac
import ./calendar { Calendar, Year }
import ./report
import ./world { World }

type Rank = Int where it >= 1, "must be at least 1"

// Finds the eclipses of an invented world, and ranks them by your wishes.
data Options {
  world: cli.File,  // the JSON file that describes the world
  from: Year = 1,   // the first year to search
  to: Year,         // the last year to search
  top: Rank?,       // list only the best N eclipses
} where from <= to, "--from is after --to"

Options is cli.Cli {
  world as "WORLD", from as "--from YEAR", to as "--to YEAR", top as "--top N"
}

type Failure = bad_input(Text) | lost_output(Text)

fn read_world(path: Path) -> World {
  source = io.read_text(path) catch e { fail Failure.bad_input(e.unquoted()) }
  world.parse(source) catch e { fail Failure.bad_input("{path}: {e.message}") }
}

fn run(options: Options) {
  setting = read_world(options.world.path())
  years = Calendar(setting.planet).years(options.from, options.to)
  var entries = almanac.compile(setting, years) catch _ {
    fail Failure.bad_input("the moon stays in front of the sun for over a year: check orbit_days")
  }

  heading = report.heading(setting, entries.size, options.from, options.to)
  if options.top is some(count) { almanac.keep_best(edit entries, count) }
  io.with_stdout(add => {
    add(heading)
    for entry in entries { add(report.entry_text(setting, entry)) }
  }) catch e {
    fail Failure.lost_output("the list is incomplete: {e}")
  }
}

fn report_error(exit_code: u8, message: Str) -> u8 {
  io.report(exit_code, "eclipse: {system.unquoted_line(message)}")
}

fn main() -> u8 {
  options = cli.read<Options>("eclipse") catch e { return cli.report(e) }
  run(options) catch failure {
    return match failure {
      :bad_input(message) => report_error(2, message)
      :lost_output(message) => report_error(3, message)
    }
  }

  0
}
