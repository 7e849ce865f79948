// Chooses the moon's node and start, so that one town has an eclipse on a given date.
import parallel
import ./almanac { Entry, Jury }
import ./calendar { Calendar, Date, Span, Times, Year }
import ./search
import ./sighting { view_at }
import ./sky { Sky, Way, zenith_at }
import ./world { Placement, Town, World }

// The date and the times are the town's own.
pub data Request { town: Town, date: Date, times: Times }

// Why a try doesn't count. A later row is a try that got further.
pub table Miss | reason: Str {
  sun_down     | "the sun is never wholly above the horizon at those times"
  out_of_reach | "the moon's tilt can't reach the sun at those times"
  too_fine     | "six decimals can't aim the moon finely enough"
  endless      | "the moon would stay in front of the sun for over a year: check orbit_days"
  off_calendar | "the shadow would arrive outside years 1 to 100000"
}

// `setting` is the staged world, and `entry` is from a plain search of it.
pub data Staged { minute: Int, placement: Placement, setting: World, entry: Entry }

// The shadow arrives in `year`, and stays for `span`.
data Try { minute: Int, way: Way, placement: Placement, year: Year, span: Span, points: Int }

type Verdict = counts(Try) | misses(Miss)

pub fn stage(setting: World, request: Request) -> Staged {
  jury = Jury(setting)
  times = request.times
  verdicts = parallel.filled_by(2 * (times.last - times.first + 1), index => {
    judge(
      jury,
      request,
      times.first + index / 2,
      if index % 2 == 0 { :climbing } else { :descending },
    )
  })

  var tries = List<Try>(), furthest = Miss.sun_down
  for verdict in verdicts {
    match verdict {
      :counts(counted) => tries.push(counted)
      :misses(miss) => if Int(miss) > Int(furthest) { furthest = miss }
    }
  }

  day_seconds = Calendar(setting.planet).day_seconds
  for best in tries.sorted_by(counted => counted.order(day_seconds)) {
    // Another of the year's eclipses may be endless, and then a plain search couldn't show this.
    return show(setting, best) catch _ {
      if furthest != :off_calendar { furthest = :endless }
      continue
    }
  }

  fail furthest
}

// The best try has the least of these.
fn Try.order(self, day_seconds: Int) -> (Int, Int, Int, Int) {
  half_seconds_from_noon = (@minute * 120 - day_seconds).abs()
  (-@points, half_seconds_from_noon, @minute, Int(@way))
}

fn judge(jury: Jury, request: Request, minute: Int, way: Way) -> Verdict {
  setting = jury.setting
  dates = Calendar(setting.planet)
  at = dates.local_midnight(request.date, request.town.longitude) + minute * 60
  zenith = zenith_at(request.town.latitude, request.town.longitude)
  if view_at(Sky(setting), zenith, at).phase() == :sun_down { return :misses(:sun_down) }

  placement = sky.aim(setting, zenith, at, way) else return :misses(:out_of_reach)
  system = Sky.with_moon(setting, setting.moon.placed(placement))
  if not view_at(system, zenith, at).phase().is_eclipse() { return :misses(:too_fine) }

  found = search.span_around(system, at) catch _ { return :misses(:endless) }
  span = found else return :misses(:too_fine)
  year = Year.of(dates.date(span.first).year) else return :misses(:off_calendar)
  :counts(Try { minute, way, placement, year, span, points: jury.points(system, span) })
}

fn show(setting: World, chosen: Try) -> Staged {
  staged = setting.staged(chosen.placement)
  entries = almanac.compile(staged, Calendar(staged.planet).years(chosen.year, chosen.year))
  entry = entries.first_where(entry => entry.eclipse.span == chosen.span)
    else panic("a search finds every eclipse of its year")

  Staged { minute: chosen.minute, placement: chosen.placement, setting: staged, entry }
}
