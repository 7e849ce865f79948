// The command. Only this module reads or writes anything.
import cli
import file_details
import io
import system { unquoted_line }
import ./almanac { Entry }
import ./calendar { Calendar, Date, minute_text }
import ./horizon
import ./options { Command, Options, Search, Staging }
import ./picture
import ./report
import ./search
import ./sky { Sky }
import ./staging { Request }
import ./world { World }

// The program has one way to write a file, and never uses it on a file that it has read.
claim never uses files except [
  io.read_text,
  io.is_same_file,
  io.is_within,
  file_details.resolve_link,
  io.stat,
  io.save_or_print,
]

claim before io.save_or_print(target, _) {
  target is some(path)
    and every io.read_text(source) returned _ { io.is_same_file(source, path) returned false }
}

type Failure = bad_input(Text) | lost_output(Text)

// Returns the world and its file's text.
fn read_world(path: Path) -> (World, Text) {
  source = io.read_text(path) catch e { fail Failure.bad_input(e.unquoted()) }
  setting = world.parse(source) catch e { fail Failure.bad_input("{path}: {e.message}") }
  (setting, source)
}

// The files that a run can save, in the order that it saves them. It calls `check_output` for each
// before it calls `save_output` for any, so that a refusal writes nothing.
//
// Neither may go where the list is printed, but a terminal or /dev/null keeps nothing that could be
// spoiled. The picture can share those, since every run has to put one somewhere. The staged world
// is only asked for to be kept, so it can't.
table Output   | noun: Str          | option: Str | can_share_device: Bool | if_check_fails: Str {
  picture      | "the picture"      | "--out"     | true                   | "the picture wasn't saved"
  staged_world | "the staged world" | "--save"    | false                  | "nothing was saved"
}

// Refuses a path that's the world file, the picture's or the list's. `picture_path` is none for
// the picture itself.
fn check_output(output: Output, path: Path, world_path: Path, picture_path: Path? = none) {
  {
    advice = "choose another {output.option}"
    if io.is_same_file(world_path, path) {
      fail Failure.bad_input("{output.noun} would overwrite the world file: {advice}")
    }

    if picture_path is some(other) and is_same_place(other, path) {
      fail Failure.bad_input("{output.noun} would overwrite the picture: {advice}")
    }

    is_shared = output.can_share_device and io.stat(path)?.kind == :char_device
    if not is_shared and io.is_same_file(path, "/dev/stdout") {
      fail Failure.bad_input("{output.noun} can't go to {path}, since the list is printed there")
    }
  } catch io.Error(e) {
    fail Failure.lost_output("{output.if_check_fails}: {e.unquoted()}")
  }
}

// Unlike `io.is_same_file`, this also knows two names for a file that doesn't exist yet.
fn is_same_place(a: Path, b: Path) -> Bool {
  if io.stat(a) is not none or io.stat(b) is not none { return io.is_same_file(a, b) }

  // A save follows a link to a missing file, but `io.is_within` doesn't.
  first = file_details.resolve_link(a)
  second = file_details.resolve_link(b)
  io.is_within(first, second) and io.is_within(second, first)
}

fn save_output(output: Output, path: Path, contents: Str, picture_path: Path? = none) {
  {
    // On a disk that ignores case, two new names only prove to be one once the picture is there.
    if picture_path is some(other) and io.is_same_file(other, path) {
      fail Failure.lost_output("{output.noun} wasn't saved: {path} is the picture")
    }

    io.save_or_print(path, add => add(contents))
  } catch io.Error(e) {
    fail Failure.lost_output("{output.noun} wasn't saved: {e.unquoted()}")
  }
}

fn print_list(setting: World, heading: Str, entries: [Entry], ending: Str) {
  proved require almanac.are_in_date_order(entries)
  proved require every entry in entries { almanac.is_true_to(setting, entry) }

  system = Sky(setting)
  io.with_stdout(add => {
    add(heading)
    for entry in entries {
      add(report.entry_text(setting, entry, horizon.warnings(system, setting.towns, entry)))
    }

    add(ending)
  }) catch e {
    fail Failure.lost_output("the list is incomplete: {e}")
  }
}

fn run_search(command: Command, job: Search) {
  claim never uses files except [io.read_text, check_output, save_output]
  claim before picture.draw(_, entry, _) { entry.rank == job.draw }

  // Only --top keeps an eclipse off the list.
  claim before print_list(_, _, listed, _) {
    any almanac.compile(_, _) returned all {
      if job.top is some(count) {
        identical(listed, all.filter(entry => entry.rank <= count))
      } else {
        identical(listed, all)
      }
    }
  }

  (setting, _) = read_world(command.world_path)
  years = Calendar(setting.planet).years(job.from, job.to)
  var entries = almanac.compile(setting, years) catch _ {
    fail Failure.bad_input("the moon stays in front of the sun for over a year: check orbit_days")
  }

  is_under_way = search.is_under_way(Sky(setting), years.first)
  heading = report.heading(setting, entries.size, job.from, job.to, is_under_way)
  if entries.is_empty() {
    return print_list(setting, heading, [], "There's nothing to draw.\n")
  }

  chosen = entries.first_where(entry => entry.rank == job.draw)
    else fail Failure.bad_input("--draw is {job.draw}, but the last rank is {entries.size}")

  // The picture comes first, so that it's saved even if the list is piped to `head`.
  out = command.picture_path
  check_output(:picture, out, command.world_path)
  save_output(:picture, out, picture.draw(setting, chosen, command.is_still))
  ending = "\n" + report.drawn(setting, chosen, "{out}")

  if job.top is some(count) { almanac.keep_best(edit entries, count) }
  print_list(setting, heading, entries, ending)
}

// Checks the town, the day and the times against the world.
fn read_request(job: Staging, setting: World) -> Request {
  (year, day) = (job.year, job.day)
  town = setting.find_town(job.town)
    else fail Failure.bad_input("--stage names {job.town}, which isn't one of the towns")

  dates = Calendar(setting.planet)
  if day > dates.days_in(year) {
    fail Failure.bad_input("--day is {day}, but year {year} ends on day {dates.days_in(year)}")
  }

  whole_day = dates.whole_day()
  times = job.times else whole_day
  if times.last > whole_day.last {
    fail Failure.bad_input("--at is past the clock's last minute, {minute_text(whole_day.last)}")
  }

  Request { town: setting.towns[town], date: Date { year, day }, times }
}

fn run_staging(command: Command, job: Staging) {
  // The picture, the list and the saved file are all of the one eclipse that was staged.
  claim before picture.draw(drawn_world, entry, _) {
    any staging.stage(_, _) returned staged {
      identical(drawn_world, staged.setting) and identical(entry, staged.entry)
    }
  }

  claim before print_list(listed_world, _, listed, _) {
    any staging.stage(_, _) returned staged {
      identical(listed_world, staged.setting)
        and listed.size == 1
        and identical(listed[0], staged.entry)
    }
  }

  claim before world.staged_source(_, placement) {
    any staging.stage(_, _) returned staged { placement == staged.placement }
  }

  (setting, source) = read_world(command.world_path)
  request = read_request(job, setting)
  staged = staging.stage(setting, request) catch miss {
    fail Failure.bad_input("no eclipse can be staged over {request.town.name}: {miss.reason}")
  }

  out = command.picture_path
  if job.save_path is some(path) { check_output(:staged_world, path, command.world_path, out) }

  check_output(:picture, out, command.world_path)
  save_output(:picture, out, picture.draw(staged.setting, staged.entry, command.is_still))
  var ending = "\n" + report.unmet_wishes(staged.setting, staged.entry)
  ending.add(report.drawn(staged.setting, staged.entry, "{out}"))

  if job.save_path is some(path) {
    save_output(:staged_world, path, world.staged_source(source, staged.placement), out)
    ending.add("Saved the staged world in {path}.\n")
  }

  print_list(staged.setting, report.staged_heading(request, staged), [staged.entry], ending)
}

fn run(command: Command) {
  // A run that exits 2 writes nothing.
  claim if fails Failure.bad_input(_) { io.save_or_print never called and print_list never called }
  claim before io.save_or_print(target, _) {
    target is some(path) and io.is_same_file(command.world_path, path) returned false
  }

  match command.job {
    :search(job) => run_search(command, job)
    :stage(job) => run_staging(command, job)
  }
}

fn report_error(exit_code: u8, message: Str) -> u8 {
  io.report(exit_code, "eclipse: {unquoted_line(message)}")
}

fn main() -> u8 {
  command = cli.read<Options>("eclipse").command() catch e { return cli.report(e) }
  run(command) catch failure {
    return match failure {
      :bad_input(message) => report_error(2, message)
      :lost_output(message) => report_error(3, message)
    }
  }

  0
}
