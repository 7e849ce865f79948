import random
import vectors
import ./samples { ardra, quick_world }
import ./search
import ./sky { Sky }
import ./timeline
import ./view { Phase, View }
import ./world { World }

// Calls `check` at several moments of each eclipse in the first year.
fn each_moment(setting: World, check: fn(Snapshot)) {
  system = Sky(setting)
  for eclipse in search.eclipses(system, system.calendar.years(1, 1)) {
    for step in 1..8 {
      check(system.snapshot(timeline.part_way(eclipse.span, step, 8)))
    }
  }
}

// Counts the outline's counterclockwise turns around a place, as both look from the sun.
fn turns_around(now: Snapshot, outline: Outline, place: Vector) -> Int {
  noon = unit(now.sun.center)
  var turned = 0.0
  for index, corner in outline {
    a = (corner - place).cross(noon)
    b = (outline[(index + 1) % outline.size] - place).cross(noon)
    turned += a.cross(b).dot(noon).atan2(a.dot(b))
  }

  (turned / tau).round().to_int() else panic("it's a few turns at most")
}

// An outline has straight sides, so a place that's all but on it may fall on either side.
fn is_on_edge(now: Snapshot, outline: Outline, place: Vector) -> Bool {
  noon = unit(now.sun.center)
  for index, corner in outline {
    a = (corner - place).cross(noon)
    side = (outline[(index + 1) % outline.size] - corner).cross(noon)
    along = (-a.dot(side) / max(side.length_squared(), 1e-30)).clamp(0.0, 1.0)
    if (a + side * along).length() <= 2.0 * tolerance { return true }
  }

  false
}

test "a place is inside an outline just when its own sky says so" {
  var rng = random.new(1), phases = Set<Phase>()
  for setting in List.filled_by(40, seed => quick_world(seed)) + [ardra()] {
    each_moment(setting, now => {
      (day, penumbra, core) = (daylight(now, 0.0), footprint(now, 0.0), footprint(now, 1.0))
      for _ in 0..40 {
        scatter = vectors.vec3(rng.normal(), rng.normal(), rng.normal()) * rng.float().powi(2)
        place = unit(search.under_shadow(now) + scatter)
        if place.dot(now.sun.center) < 0.0 { continue }

        phase = View(now, place).phase()
        phases.add(phase)
        for (outline, is_expected) in [
          (day, phase != :sun_down),
          (penumbra, phase.is_eclipse()),
          (core, phase is :total | :annular),
        ] {
          if is_on_edge(now, outline, place) { continue }
          expect turns_around(now, outline, place) == if is_expected { 1 } else { 0 }
        }
      }
    })
  }

  expect phases.size == Phase.all.size
}

test "a shadow that's wider than the planet covers the day side, and one that misses is empty" {
  var setting = ardra()
  setting.moon.radius_km = 40_000.0
  system = Sky(setting)
  eclipse = search.eclipses(system, system.calendar.years(1, 1))
      .first_where(eclipse => eclipse.kind == :total)
    else panic("a moon so large gives totality")

  now = system.snapshot(eclipse.greatest)
  expect turns_around(now, footprint(now, 1.0), unit(now.sun.center)) == 1
  expect footprint(system.snapshot(eclipse.span.first - 60), 0.0).is_empty()
}
