// The command. Only this module reads or writes anything.
import cli
import io
import system
import ./almanac { Entry }
import ./calendar { Calendar, Year }
import ./picture
import ./report
import ./world { World }

type Rank = Int where it >= 1, "must be at least 1"

// Finds the eclipses of an invented world, ranks them by your wishes, and draws one.
data Options {
  world: cli.File,  // the JSON file that describes the world
  from: Year = 1,   // the first year to search
  to: Year,         // the last year to search
  top: Rank?,       // list only the best N eclipses
  draw: Rank = 1,   // draw the eclipse of this rank
  still: Bool,      // draw one moment, and not an animation
  out: cli.File?,   // where to save the picture (eclipse.svg by default)
} where from <= to, "--from is after --to"

Options is cli.Cli {
  world as "WORLD",
  from as "--from YEAR",
  to as "--to YEAR",
  top as "--top N",
  draw as "--draw RANK",
  out as "-o --out FILE"
}

// The program has one way to write a file, and never uses it on a file that it has read.
claim never uses files except [io.read_text, io.is_same_file, io.stat, io.save_or_print]

claim before io.save_or_print(target, _) {
  target is some(path)
    and every io.read_text(source) returned _ { io.is_same_file(source, path) returned false }
}

type Failure = bad_input(Text) | lost_output(Text)

fn read_world(path: Path) -> World {
  source = io.read_text(path) catch e { fail Failure.bad_input(e.unquoted()) }
  world.parse(source) catch e { fail Failure.bad_input("{path}: {e.message}") }
}

// A terminal or /dev/null can take both outputs, since neither is kept.
fn holds_list(out: Path) -> Bool {
  io.stat(out)?.kind != :char_device and io.is_same_file(out, "/dev/stdout")
}

fn save_picture(world_path: Path, out: Path, svg: Str) {
  claim before io.save_or_print(target, _) {
    target is some(path) and io.is_same_file(world_path, path) returned false
  }

  {
    if io.is_same_file(world_path, out) {
      fail Failure.bad_input("the picture would overwrite the world file: choose another --out")
    }

    if holds_list(out) {
      fail Failure.bad_input("the picture can't go to {out}, since the list is printed there")
    }

    io.save_or_print(out, add => add(svg))
  } catch io.Error(e) {
    fail Failure.lost_output("the picture wasn't saved: {e.unquoted()}")
  }
}

fn print_list(setting: World, heading: Str, entries: [Entry], ending: Str) {
  proved require almanac.are_in_date_order(entries)
  proved require every entry in entries { almanac.is_true_to(setting, entry) }

  io.with_stdout(add => {
    add(heading)
    for entry in entries { add(report.entry_text(setting, entry)) }
    add(ending)
  }) catch e {
    fail Failure.lost_output("the list is incomplete: {e}")
  }
}

fn run(options: Options) {
  claim never uses files except [io.read_text, save_picture]
  claim before picture.draw(_, entry, _) { entry.rank == options.draw }

  // Only --top keeps an eclipse off the list.
  claim before print_list(_, _, listed, _) {
    any almanac.compile(_, _) returned all {
      if options.top is some(count) {
        identical(listed, all.filter(entry => entry.rank <= count))
      } else {
        identical(listed, all)
      }
    }
  }

  setting = read_world(options.world.path())
  years = Calendar(setting.planet).years(options.from, options.to)
  var entries = almanac.compile(setting, years) catch _ {
    fail Failure.bad_input("the moon stays in front of the sun for over a year: check orbit_days")
  }

  heading = report.heading(setting, entries.size, options.from, options.to)
  if entries.is_empty() {
    return print_list(setting, heading, [], "There's nothing to draw.\n")
  }

  chosen = entries.first_where(entry => entry.rank == options.draw)
    else fail Failure.bad_input("--draw is {options.draw}, but the last rank is {entries.size}")

  // The picture comes first, so that it's saved even if the list is piped to `head`.
  out: Path = if options.out is some(file) { file.path() } else { "eclipse.svg" }
  save_picture(options.world.path(), out, picture.draw(setting, chosen, options.still))
  date = Calendar(setting.planet).date_text(chosen.eclipse.span.first)
  ending = "\nDrew rank {options.draw} ({date}) in {out}.\n"

  if options.top is some(count) { almanac.keep_best(edit entries, count) }
  print_list(setting, heading, entries, ending)
}

fn report_error(exit_code: u8, message: Str) -> u8 {
  io.report(exit_code, "eclipse: {system.unquoted_line(message)}")
}

fn main() -> u8 {
  options = cli.read<Options>("eclipse") catch e { return cli.report(e) }
  run(options) catch failure {
    return match failure {
      :bad_input(message) => report_error(2, message)
      :lost_output(message) => report_error(3, message)
    }
  }

  0
}
