// The command line, and the job that it asks for.
import cli
import ./calendar { Times, Year }

pub type Ordinal = Int where it >= 1, "must be at least 1"

// Finds the eclipses of an invented world, ranks them by your wishes, and draws one.
pub data Options {
  world: cli.File,  // the JSON file that describes the world
  from: Year?,      // the first year to search (1 by default)
  to: Year?,        // the last year to search (required, unless you stage)
  top: Ordinal?,    // list only the best N eclipses
  draw: Ordinal?,   // draw the eclipse of this rank (1 by default)
  still: Bool,      // draw one moment, and not an animation
  out: cli.File?,   // where to save the picture (eclipse.svg by default)
  stage: Text?,     // don't search, but move the moon so that this town has an eclipse
  year: Year?,      // the year to stage it in
  day: Ordinal?,    // the day to stage it on, by the town's local time
  at: Times?,       // its local time, as 08:15 or 19:10-22:00 (any by default)
  save: cli.File?,  // where to save the staged world
}

Options is cli.Cli {
  world as "WORLD",
  from as "--from YEAR",
  to as "--to YEAR",
  top as "--top N",
  draw as "--draw RANK",
  out as "-o --out FILE",
  stage as "--stage TOWN",
  year as "--year YEAR",
  day as "--day DAY",
  at as "--at TIME",
  save as "--save FILE"
}

// Options that go together, with their defaults filled in.
pub data Command { world_path: Path, picture_path: Path, is_still: Bool, job: Job }

pub type Job = search(Search) | stage(Staging)

pub data Search { from: Year, to: Year, top: Ordinal?, draw: Ordinal } where from <= to

// These haven't yet been checked against the world. With no `times`, any will do.
pub data Staging { town: Text, year: Year, day: Ordinal, times: Times?, save_path: Path? }

// Fails with a `cli.Error` if the options don't go together.
pub fn Options.command(self) -> Command {
  claim if succeeds and result.job is :search(search) {
    search.draw == (@draw else 1) and search.top == @top
  }

  Command {
    world_path: @world.path(),
    picture_path: if @out is some(file) { file.path() } else { "eclipse.svg" },
    is_still: @still,
    job: if @stage is some(town) { :stage(@staging(town)) } else { :search(@search()) },
  }
}

fn Options.search(self) -> Search {
  if @year is not none or @day is not none or @at is not none or @save is not none {
    fail mistake("--year, --day, --at and --save can only be used with --stage")
  }

  from = @from else 1
  to = @to else fail mistake("--to is needed")
  if from > to { fail mistake("--from is after --to") }
  Search { from, to, top: @top, draw: @draw else 1 }
}

fn Options.staging(self, town: Str) -> Staging {
  if @from is not none or @to is not none or @top is not none or @draw is not none {
    fail mistake("--from, --to, --top and --draw can't be used with --stage")
  }

  (some(year), some(day)) = (@year, @day) else fail mistake("--stage needs --year and --day")
  Staging { town, year, day, times: @at, save_path: @save?.path() }
}

fn mistake(message: LogLine) -> cli.Error { cli.invalid("eclipse", message) }
