// Chooses the moon's node and start, so that one town has an eclipse on a given date.
import parallel
import ./almanac { Entry }
import ./calendar { Calendar, Date, Span, Times, Year }
import ./scoring { Jury }
import ./search
import ./sighting { view_at }
import ./sky { Sky, Way, zenith_of }
import ./world { Placement, Town, World }

// The date and the times are the town's own.
pub data Request { town: Town, date: Date, times: Times }

// Returns the first second of a minute on the town's date.
fn Request.moment(self, setting: World, minute: Int) -> Int {
  Calendar(setting.planet).local_midnight(@date, @town.longitude) + minute * 60
}

// Why a try doesn't count. A later row is a try that got further.
pub table Miss | reason: Str {
  sun_down     | "the sun is never wholly above the horizon at those times"
  out_of_reach | "the moon's tilt can't reach the sun at those times"
  too_fine     | "six decimals can't aim the moon finely enough"
  endless      | "the moon would stay in front of the sun for over a year: check orbit_days"
  off_calendar | "the shadow would arrive outside years 1 to 100000"
}

// `setting` is the staged world, and `entry` is from a plain search of it.
pub data Staged { minute: Int, placement: Placement, setting: World, entry: Entry }

// The shadow arrives in `year`, and stays for `span`.
data Try { minute: Int, way: Way, placement: Placement, year: Year, span: Span, points: Int }

// A try has the points that its eclipse earns under its own moon.
spec fn is_fair(setting: World, counted: Try) -> Bool {
  system = Sky.with_moon(setting, setting.moon.placed(counted.placement))
  counted.points == scoring.worth(setting, system, counted.span)
}

type Verdict = counts(Try) | misses(Miss)

pub fn stage(setting: World, request: Request) -> Staged {
  claim if succeeds { identical(result.setting, setting.staged(result.placement)) }
  claim if succeeds { almanac.is_true_to(result.setting, result.entry) }
  claim if succeeds { request.times.first <= result.minute <= request.times.last }

  // What's staged is one of the tries that count.
  claim if succeeds {
    any way: Way {
      judge(Jury(setting), request, result.minute, way) is :counts(chosen)
        and chosen.placement == result.placement
        and chosen.span == result.entry.eclipse.span
    }
  }

  // A plain search of the staged world has this very entry.
  claim if succeeds {
    any year: Year {
      almanac.compile(
        result.setting,
        Calendar(result.setting.planet).years(year, year),
      ) returns found and any entry in found { identical(entry, result.entry) }
    }
  }

  // If any try counts and can be shown, one is staged that has at least its points.
  claim every minute in request.times.first..=request.times.last {
    every way: Way {
      if judge(Jury(setting), request, minute, way) is :counts(other)
          and show(setting, other) succeeds {
        succeeds and result.entry.score.granted >= other.points
      }
    }
  }

  jury = Jury(setting)
  verdicts = judge_all(jury, request)
  day_seconds = Calendar(setting.planet).day_seconds
  tries = verdicts
    .filter_map(verdict => verdict.counted())
    .sorted_by(counted => counted.order(day_seconds))
  prove every verdict in verdicts {
    if verdict is :counts(other) { tries.has(other) }
  }

  prove every minute in request.times.first..=request.times.last {
    every way: Way {
      if judge(Jury(setting), request, minute, way) is :counts(other) { tries.has(other) }
    }
  }

  prove every later in 0..tries.size {
    every earlier in 0..later { tries[earlier].points >= tries[later].points }
  }

  for place, best in tries {
    invariant every passed in tries[..place] { show(setting, passed) fails }

    // Another of the year's eclipses may be endless, and then a plain search couldn't show this.
    return show(setting, best) catch _ { continue }
  }

  prove every passed in tries { show(setting, passed) fails }
  prove every verdict in verdicts {
    if verdict is :counts(other) { show(setting, other) fails }
  }

  misses = verdicts.map(verdict => verdict.miss())
  fail misses.max_by(miss => Int(miss)) else panic("a range of times has a minute")
}

fn Verdict.counted(self) -> Try? {
  if self is :counts(counted) { counted } else { none }
}

// Says why a try wasn't staged, once none has been. One that counted was passed over, and the only
// reason for that is an endless eclipse in its year.
fn Verdict.miss(self) -> Miss {
  match self {
    :misses(miss) => miss
    :counts(_) => :endless
  }
}

// The best try has the least of these.
fn Try.order(self, day_seconds: Int) -> (Int, Int, Int, Int) {
  half_seconds_from_noon = (@minute * 120 - day_seconds).abs()
  (-@points, half_seconds_from_noon, @minute, Int(@way))
}

fn judge_all(jury: Jury, request: Request) -> List<Verdict> {
  claim every minute in request.times.first..=request.times.last {
    every way: Way { result.has(judge(jury, request, minute, way)) }
  }

  claim every verdict in result {
    if verdict is :counts(counted) {
      request.times.first <= counted.minute <= request.times.last
        and is_fair(jury.setting, counted)
        and judge(jury, request, counted.minute, counted.way) == verdict
    }
  }

  aims = list_aims(request.times)
  parallel.map(aims, ((minute, way)) => judge(jury, request, minute, way))
}

fn list_aims(times: Times) -> List<(Int, Way)> {
  claim every aim in result { times.first <= aim.0 <= times.last }
  claim every minute in times.first..=times.last {
    every way: Way { result.has((minute, way)) }
  }

  var aims = List<(Int, Way)>()
  for minute in times.first..times.last + 1 {
    aims.push((minute, :climbing))
    aims.push((minute, :descending))
  }

  aims
}

fn judge(jury: Jury, request: Request, minute: Int, way: Way) -> Verdict {
  claim if result is :counts(counted) {
    counted.minute == minute and counted.way == way and is_fair(jury.setting, counted)
  }

  // A try counts just if the town sees its eclipse, and that arrives within the calendar.
  claim if request.moment(jury.setting, minute) returns at {
    if sky.aim(jury.setting, zenith_of(request.town), at, way) is some(placement) {
      if Sky(jury.setting.staged(placement)) returns system {
        if view_at(system, zenith_of(request.town), at).phase().is_eclipse()
            and search.span_around(system, at) returns some(span)
            and 1 <= system.calendar.date(span.first).year <= 100_000 {
          result is :counts(counted) and counted.placement == placement and counted.span == span
        } else {
          result is :misses(_)
        }
      }
    } else {
      result is :misses(_)
    }
  }

  setting = jury.setting
  at = request.moment(setting, minute)
  zenith = zenith_of(request.town)
  placement = sky.aim(setting, zenith, at, way) else {
    is_night = view_at(Sky(setting), zenith, at).phase() == :sun_down
    return :misses(if is_night { :sun_down } else { :out_of_reach })
  }

  system = Sky.with_moon(setting, setting.moon.placed(placement))
  phase = view_at(system, zenith, at).phase()
  if phase == :sun_down { return :misses(:sun_down) }
  if phase == :clear { return :misses(:too_fine) }

  found = search.span_around(system, at) catch _ { return :misses(:endless) }
  span = found else return :misses(:too_fine)
  year = Year.of(system.calendar.date(span.first).year) else return :misses(:off_calendar)
  :counts(Try { minute, way, placement, year, span, points: jury.points(system, span) })
}

fn show(setting: World, chosen: Try) -> Staged {
  claim if succeeds and is_fair(setting, chosen) { result.entry.score.granted == chosen.points }

  staged = setting.staged(chosen.placement)
  entries = almanac.compile(staged, Calendar(staged.planet).years(chosen.year, chosen.year))
  entry = entries.first_where(entry => entry.eclipse.span == chosen.span)
    else panic("a search finds every eclipse of its year")

  proof almanac.points_are_worth(staged, entry)
  proof scoring.same_worth(setting, staged, Sky(staged), chosen.span)
  Staged { minute: chosen.minute, placement: chosen.placement, setting: staged, entry }
}
