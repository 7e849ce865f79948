import random
import ./model
import ./samples { ardra, earth, looming_world, quick_world, wide_world }
import ./world { World }

fn find(setting: World, from: Int, to: Int) -> List<Eclipse> {
  system = Sky(setting)
  eclipses(system, system.calendar.years(from, to))
}

test "the search finds just what the model finds by looking at every second" {
  setting = quick_world(each(0..40))
  year = Sky(setting).calendar.years(1, 1)
  expect find(setting, 1, 1).map(eclipse => eclipse.span) == model.eclipses(setting, year)
}

// The proof that no eclipse is missed assumes this.
test "the shadow never nears the planet or leaves it faster than the search allows for" {
  seed = each(0..300)
  system = Sky(wide_world(seed))
  var rng = random.new(seed)
  for _ in 0..100 {
    at = rng.below(system.calendar.years(1, 100_000).last)
    reading = is_shadowed(system, at)
    stride = 1 + rng.below(reading.sure_seconds() + 1)
    later = is_shadowed(system, at + stride)

    // A promise is a distance from the edge, in seconds at the top speed.
    side = if later.state == reading.state { 1.0 } else { -1.0 }
    expect (later.steady_seconds * side - reading.steady_seconds).abs() <= F64(stride) * 1.0001
  }
}

// Asks the model a hundred times a year, from the year before `year` until the third year after it.
fn is_shadowed_for_a_year(setting: World, year: Int) -> Bool {
  length = Sky(setting).calendar.year_seconds()
  var in_a_row = 0
  for step in -100..=300 {
    at = (length * (F64(year - 1) + F64(step) / 100.0)).round().to_int() else panic("it's a time")
    in_a_row = if model.is_planet_shadowed(setting, at) { in_a_row + 1 } else { 0 }
    if in_a_row >= 100 { return true }
  }

  false
}

test "in worlds of all sizes, early and late, the eclipses are the model's" {
  seed = each(0..100)
  year = each(1, 1000)
  setting = wide_world(seed)
  found = find(setting, year, year + 1) catch _ {
    expect is_shadowed_for_a_year(setting, year)
    return
  }

  for eclipse in found {
    Span { first, last } = eclipse.span
    expect [first - 1, first, last, last + 1].map(at => model.is_planet_shadowed(setting, at))
      == [false, true, true, false]
  }

  // The second year is past the end of any eclipse that began before the search.
  second_year = Sky(setting).calendar.years(year + 1, year + 1)
  for step in 0..=2000 {
    at = timeline.part_way(second_year, step, 2000)
    expect model.is_planet_shadowed(setting, at) == found.any(eclipse => eclipse.span.has(at))
  }
}

test "searching year by year finds each eclipse once, even one that runs past the new year" {
  setting = quick_world(each(0..12))
  var one_by_one = List<Eclipse>()
  for year in 1..=20 { one_by_one.append(find(setting, year, year)) }

  expect one_by_one == find(setting, 1, 20)
}

test "an eclipse has the same span, from whichever of its seconds it's found" {
  seed = each(0..100)
  setting = if seed % 2 == 0 { quick_world(seed) } else { wide_world(seed) }
  system = Sky(setting)
  year = [1, 100_000, 77][seed % 3]
  for eclipse in find(setting, year, year) catch _ { [] } {
    span = eclipse.span
    for at in [span.first, eclipse.greatest, span.last] { expect span_around(system, at) == span }
    for at in [span.first - 1, span.last + 1] { expect span_around(system, at) is none }
  }
}

test "Earth has as many eclipses as the textbook's eclipse limit says" {
  // On circular orbits, a new moon eclipses the sun within 16.67 degrees of either node. That's
  // 2,291 of the 12,368 new moons in a thousand years.
  found = find(earth(), 1, 1000)
  expect (found.size - 2291).abs() <= 5

  // At its mean distance our moon is too small to cover the sun. About 35% are only partial.
  expect not found.any(eclipse => eclipse.kind == :total)
  expect 32 <= 100 * found.count(eclipse => eclipse.kind == :partial) / found.size <= 38
}

test "a moon with no tilt eclipses the sun at every new moon, in the last year as in the first" {
  var setting = ardra()
  setting.moon.tilt_degrees = 0.0
  month = 26.0 * 3600.0 / (1.0 / 23.31 - 1.0 / 341.25)
  year = each(1, 100_000)
  found = find(setting, year, year)

  expect found.size == 13 or found.size == 14
  expect found.all(eclipse => eclipse.kind == :total)
  for index in 1..found.size {
    expect F64(found[index].greatest - found[index - 1].greatest).is_near(month, 1.0)
  }
}

test "a moon that keeps pace with the sun eclipses it never or forever" {
  var setting = earth()
  setting.moon.tilt_degrees = 0.0
  setting.moon.orbit_days = F64(setting.planet.year_days)
  expect find(setting, 1, 5) fails Endless {}
  expect span_around(Sky(setting), 0) fails Endless {}

  setting.moon.start_degrees = 90.0
  expect find(setting, 1, 5).is_empty()
}

test "a totality that only grazes the planet still makes the eclipse total" {
  var setting = ardra()
  setting.sun.radius_km = 4e7
  setting.moon.radius_km = 9000.0
  setting.moon.orbit_radius_km = 30_000.0
  setting.moon.tilt_degrees = 40.0
  system = Sky(setting)

  var totalities = 0
  for eclipse in find(setting, 1, 100) {
    // The best place lies somewhere between the shadow's middle and the place under the sun.
    now = system.snapshot(eclipse.greatest)
    places = List.filled_by(500, step => {
      sky.unit(under_shadow(now).mix(sky.unit(now.sun.center), F64(step) / 500.0))
    })

    if places.any(place => View(now, place).phase() == :total) {
      expect eclipse.kind == :total
      totalities += 1
    }
  }

  expect totalities > 100
}

test "an eclipse is called by the best that any place sees at its greatest moment" {
  var kinds = Set<Phase>()
  for seed in 0..200 {
    setting = wide_world(seed)
    for eclipse in find(setting, 1, 1) catch _ { [] } {
      now = Sky(setting).snapshot(eclipse.greatest)
      places = List.filled_by(3001, step => {
        sky.unit(under_shadow(now).mix(sky.unit(now.sun.center), F64(step) / 3000.0))
      })

      best = places.map(place => View(now, place).phase().depth).max() else 0
      expect eclipse.kind.depth == max(best, Phase.partial.depth)
      kinds.add(eclipse.kind)
    }
  }

  expect kinds.size == 3
}

test "however often the moon circles in one eclipse, it's nearest the sun at the greatest" {
  var circling = 0
  for seed in 0..1000 {
    var setting = looming_world(seed)
    setting.moon.orbit_days /= 4.0
    system = Sky(setting)
    for eclipse in (find(setting, 1, 1) catch _ { [] }).first_items(5) {
      if F64(eclipse.span.seconds()) < system.moon.cycle.period { continue }
      circling += 1
      least = misalignment(system.snapshot(eclipse.greatest))
      for at in eclipse.span.first..=eclipse.span.last {
        expect misalignment(system.snapshot(at)) >= least
      }
    }
  }

  expect circling > 20
}
