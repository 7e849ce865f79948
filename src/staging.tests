import ./model
import ./samples { ardra, earth, quick_world }
import ./world { Moon, Wish }

fn request_for(setting: World, year: Int, day: Int, times: Str? = none) -> Request {
  Request {
    town: setting.towns[0],
    date: Date { year, day },
    times: times.map(text => Times.read(text) else panic("it's a time"))
      else Calendar(setting.planet).whole_day(),
  }
}

// Returns the most points that any try earns, and every try that does, in order of time. It runs a
// plain search for each try, and asks the model what the town sees.
fn best_tries(setting: World, request: Request) -> (Int, List<(Int, Placement)>) {
  town = request.town
  dates = Calendar(setting.planet)
  year = request.date.year
  years = dates.years(max(year - 2, 1), min(year + 1, 100_000))
  midnight = dates.years(year, year).first
    + (request.date.day - 1) * 3600
    - ((town.longitude * 10.0).round().to_int() else panic("it's an angle"))

  var most = -1, best = List<(Int, Placement)>()
  for minute in request.times.first..=request.times.last {
    at = midnight + minute * 60
    for way in [Way.climbing, Way.descending] {
      placement = sky.aim(setting, zenith_of(town), at, way) else continue
      staged = setting.staged(placement)
      if not model.phase(staged, town, at).is_eclipse() { continue }

      entries = almanac.compile(staged, years)
      entry = entries.first_where(entry => entry.eclipse.span.has(at)) else continue
      if entry.score.granted > most { best.clear() }
      most = max(most, entry.score.granted)
      if entry.score.granted == most { best.push((minute, placement)) }
    }
  }

  (most, best)
}

test "in odd worlds, the choice is the best that a plain search of every try finds" {
  var refusals = 0, off_noon = 0, descending = 0
  for seed in 0..48 {
    var setting = quick_world(seed)
    setting.wishes = [
      Wish { town: "Town 0", sees: :something, min_minutes: 5.0, weight: 1 },
      Wish { town: "Town 1", sees: :partial, min_cover_percent: 10.0, weight: 2 },
      Wish { town: "Town 2", sees: :nothing, weight: 4 },
      Wish { town: "Town 0", sees: :total, weight: 8 },
    ]

    (year, day) = [(1, 1), (77, 5), (100_000, 10)][seed % 3]
    request = Request { ..request_for(setting, year, day), town: setting.towns[seed / 4 % 4] }
    (most, best) = best_tries(setting, request)
    staged = stage(setting, request) catch _ {
      expect best.is_empty()
      refusals += 1
      continue
    }

    expect staged.entry.score.granted == most
    expect best.min_by(((minute, _)) => (minute - 30).abs()) == (staged.minute, staged.placement)

    dates = Calendar(setting.planet)
    at = dates.local_midnight(request.date, request.town.longitude) + staged.minute * 60
    expect staged.entry.eclipse.span.has(at)
    if staged.minute != 30 { off_noon += 1 }
    if not model.is_climbing(staged.setting, at) { descending += 1 }
  }

  expect refusals > 0 and off_noon > 0 and descending > 0
}

test "a tie goes to the minute nearest noon, then the earlier minute, then the climbing moon" {
  var setting = World { ..ardra(), wishes: [] }
  expect stage(setting, request_for(setting, 12, 100, "09:00-11:00")).minute == 11 * 60
  expect stage(setting, request_for(setting, 12, 100, "15:00-17:00")).minute == 15 * 60

  // Noon is at 12:00:30 on the first clock, and half a second later on the second.
  (seconds, minute) = each((86_460, 720), (86_461, 721))
  setting.planet.day_hours = F64(seconds) / 3600.0
  staged = stage(setting, request_for(setting, 12, 100))
  expect staged.minute == minute
  expect model.is_climbing(staged.setting, staged.entry.eclipse.greatest)
}

test "a minute only counts if the whole sun is up at its first second" {
  setting = World { ..ardra(), wishes: [] }
  request = request_for(setting, 12, 100)
  midnight = Calendar(setting.planet).local_midnight(request.date, request.town.longitude)
  var dawn = 0
  while model.phase(setting, request.town, midnight + dawn * 60) == :sun_down { dawn += 1 }

  expect stage(setting, Request {
    ..request,
    times: Times { first: 0, last: dawn - 1 },
  }) fails :sun_down

  expect stage(setting, Request { ..request, times: Times { first: 0, last: dawn } }).minute == dawn
}

test "the tilt is blamed only if the sun is up" {
  var setting = ardra()
  setting.moon.tilt_degrees = each(0.0, 0.01, 180.0)
  expect stage(setting, request_for(setting, 12, 100)) fails :out_of_reach
  expect stage(setting, request_for(setting, 12, 100, "01:00")) fails :sun_down
}

test "a sun and a moon that are too small to aim at are refused" {
  var setting = ardra()
  setting.sun.radius_km = 0.001
  setting.moon.radius_km = 0.001
  setting.moon.orbit_radius_km = 1e8
  expect stage(setting, request_for(setting, 12, 100, "13:00")) fails :too_fine
}

test "the shadow has to arrive within the calendar, though the town's date needn't be its date" {
  var setting = World { ..ardra(), wishes: [] }
  setting.towns[0].longitude = 180.0
  expect stage(setting, request_for(setting, 1, 1, "10:00-13:00")) fails :off_calendar
  expect stage(setting, request_for(setting, 1, 1)).entry.eclipse.span.first >= 0

  setting.towns[0] = Town { name: "Lastlight", latitude: -34.5, longitude: -179.0 }
  expect stage(setting, request_for(setting, 100_000, 342, "19:00")) fails :off_calendar
  expect stage(setting, request_for(setting, 100_000, 342)).minute == 13 * 60
}

fn slow_moon(orbit_days: world.MonthDays, tilt_degrees: world.Tilt) -> World {
  World {
    ..earth(),
    moon: Moon { ..earth().moon, orbit_days, tilt_degrees },
    towns: [Town { name: "Quito", latitude: 0.0, longitude: 0.0 }],
  }
}

test "a moon that would never leave the sun is refused" {
  setting = slow_moon(365.25, 0.5)
  expect stage(setting, request_for(setting, 5, 1)) fails :endless
}

test "a try is passed over if a plain search of its year would be refused" {
  setting = slow_moon(365.75, 1.35)
  request = request_for(setting, 5, 100, "08:34")
  expect judge(Jury(setting), request, request.times.first, :climbing) is :counts(_)
  expect stage(setting, request) fails :endless
  expect stage(setting, request_for(setting, 5, 100, "08:00-08:34")).minute == 8 * 60 + 33
}
