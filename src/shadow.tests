import math { tau }
import random
import ./curve { tolerance }
import ./samples { anywhere, ardra, looming_world, quick_world, random_step }
import ./search
import ./sighting
import ./sky { Sky }
import ./timeline
import ./view { Phase, View }
import ./world { World }

// Calls `check` at several moments of each eclipse in the first year.
fn each_moment(setting: World, check: fn(Snapshot)) {
  system = Sky(setting)
  for eclipse in search.eclipses(system, system.calendar.years(1, 1)) {
    for step in 1..8 {
      check(system.snapshot(timeline.part_way(eclipse.span, step, 8)))
    }
  }
}

// Counts the outline's counterclockwise turns around a place, as they look from straight above it.
fn turns_around(outline: Outline, place: Vector) -> Int {
  var turned = 0.0
  for index, corner in outline {
    (a, b) = (corner.cross(place), outline[(index + 1) % outline.size].cross(place))
    turned += a.cross(b).dot(place).atan2(a.dot(b))
  }

  (turned / tau).round().to_int() else panic("it's a few turns at most")
}

// An outline has straight sides, so a place that's all but on it may fall on either side.
fn is_on_edge(outline: Outline, place: Vector) -> Bool {
  for index, corner in outline {
    a = corner - place
    side = outline[(index + 1) % outline.size] - corner
    along = (-a.dot(side) / max(side.length_squared(), 1e-30)).clamp(0.0, 1.0)
    if (a + side * along).length() <= 2.0 * tolerance { return true }
  }

  false
}

// Checks that each place is inside the day, the penumbra and the core just when its own sky says
// so.
fn expect_true_outlines(now: Snapshot, places: [Vector]) {
  (day, outer, inner) = (daylight(now, 0.0), penumbra(now), core(now))
  for place in places {
    phase = View(now, place).phase()
    for (outline, is_expected) in [
      (day, phase != :sun_down),
      (outer, phase.is_eclipse()),
      (inner, phase is :total | :annular),
    ] {
      expect turns_around(outline, place) == (if is_expected { 1 } else { 0 })
        or is_on_edge(outline, place)
    }
  }
}

test "a place is inside an outline just when its own sky says so" {
  var rng = random.new(1), phases = Set<Phase>()
  for setting in List.filled_by(40, seed => quick_world(seed)) + [ardra()] {
    each_moment(setting, now => {
      places = List
        .filled_by(
          40,
          _ => unit(search.under_shadow(now) + random_step(edit rng) * rng.float().powi(2)),
        )
        .filter(place => place.dot(now.sun.center) >= 0.0)

      phases.extend(places.map(place => View(now, place).phase()))
      expect_true_outlines(now, places)
    })
  }

  expect phases.size == Phase.all.size
}

// Calls `check` at moments all through a looming world's years, in an eclipse or not.
fn each_looming_moment(seed: Int, check: fn(Snapshot)) {
  var rng = random.new(seed)
  system = Sky(looming_world(seed))
  for _ in 0..30 {
    check(system.snapshot(rng.below(system.calendar.years(1, 10).last)))
  }
}

test "under any sun, an outline holds just the places that see its phase" {
  var rng = random.new(3), cores = 0
  for seed in 0..300 {
    each_looming_moment(seed, now => {
      // A wide sun leaves little of the day side, so these crowd toward its middle.
      noon = unit(now.sun.center)
      places = List.filled_by(30, _ => unit(noon + random_step(edit rng) * rng.float()))
      expect_true_outlines(now, places.filter(place => place.dot(noon) >= 0.0))
      if not core(now).is_empty() { cores += 1 }
    })
  }

  expect cores > 500
}

// The line around the core is drawn, and the key names it, even if it holds no ground.
test "under any sun, every corner of an outline sees its phase, but for rounding" {
  each_looming_moment(each(0..300), now => {
    for (outline, sign) in [(penumbra(now), 1.0), (core(now), -1.0)] {
      for corner in outline {
        seen = View(now, corner)
        expect seen.separation <= (seen.moon_radius + sign * seen.sun_radius).abs() + 1e-9
        expect seen.altitude >= seen.sun_radius - 1e-9
      }
    }
  })
}

// Calls `check` whenever a rim of the shadow is passing one of a few places, with that place.
fn each_crossing(setting: World, check: fn(Snapshot, Vector)) {
  system = Sky(setting)
  var rng = random.new(1), count = 0
  for eclipse in search.eclipses(system, system.calendar.years(1, 2)).first_items(6) {
    for _ in 0..8 {
      place = nearest_in_daylight(system.snapshot(eclipse.greatest), anywhere(edit rng))
      seen = sighting.follow(system, place, eclipse.span) else continue
      for contact in seen.contacts { check(system.snapshot(contact.at), place) }
      count += 1
    }
  }

  expect count > 0
}

// The moon is `ratio` times as wide as the planet, under a small sun or a large one.
fn under_giant(ratio: F64, sun_km: F64) -> World {
  var setting = ardra()
  setting.sun.radius_km = sun_km
  setting.planet.radius_km = 60_000.0 / ratio
  setting.moon.radius_km = 60_000.0
  setting.moon.orbit_radius_km = 600_000.0
  setting
}

test "the outlines are true as a rim crosses the planet, however the moon dwarfs it" {
  setting = under_giant(each(0.3, 3.0, 40.0, 300.0, 3000.0, 1e5), each(7e5, 9e6, 3e7))
  var rng = random.new(2)
  each_crossing(setting, (now, place) => {
    // Half of these are just inside the edge of the day, where a rim makes its corners.
    nearby = List.filled_by(40, _ => {
      spot = nearest_in_daylight(now, unit(place + random_step(edit rng) * rng.float()))
      unit(spot + unit(now.sun.center) * (0.005 + 0.05 * rng.float()))
    })

    expect_true_outlines(now, nearby)
  })
}

test "an outline goes nowhere that its cone doesn't" {
  setting = each(ardra(), quick_world(1), under_giant(3.0, 7e5), under_giant(300.0, 9e6))
  each_crossing(setting, (now, _) => {
    // A step on the ground shifts the moon in the sky by no more than this.
    slack = 2.0 * tolerance * now.planet_radius / (now.moon.center.length() - now.planet_radius)
    for (outline, sign) in [(penumbra(now), 1.0), (core(now), -1.0)] {
      for corner in outline {
        seen = View(now, corner)
        expect seen.separation <= (seen.moon_radius + sign * seen.sun_radius).abs() + slack
      }
    }
  })
}

test "a shadow that's wider than the planet covers the day side, and one that misses is empty" {
  var setting = ardra()
  setting.moon.radius_km = 40_000.0
  system = Sky(setting)
  eclipse = search.eclipses(system, system.calendar.years(1, 1))
      .first_where(eclipse => eclipse.kind == :total)
    else panic("a moon so large gives totality")

  now = system.snapshot(eclipse.greatest)
  expect turns_around(core(now), unit(now.sun.center)) == 1
  expect penumbra(system.snapshot(eclipse.span.first - 60)).is_empty()
}
