import random
import ./samples { lingering_world, looming_world, quick_world, wide_world }
import ./search
import ./sighting { view_at }
import ./timeline

// Calls `check` with three seconds in order, from 2 seconds to years apart, in and around eclipses.
fn each_gap(seed: Int, check: fn(Sky, Vector, Int, Int, Int)) {
  var rng = random.new(seed)
  for setting in [wide_world(seed), quick_world(seed), looming_world(seed), lingering_world(seed)] {
    system = Sky(setting)
    year = 1 + rng.below(100_000)
    for eclipse in (search.eclipses(system, system.calendar.years(year, year)) catch _ {
      []
    }).first_items(3) {
      for _ in 0..100 {
        // Half of the places are under the shadow, where the separation bends most sharply.
        at = timeline.part_way(eclipse.span, rng.below(1001), 1000)
        anywhere = sky.zenith_at(rng.float() * 180.0 - 90.0, rng.float() * 360.0)
        zenith = if rng.chance(0.5) { anywhere } else { search.under_shadow(system.snapshot(at)) }
        reach = 1 << rng.below(26)
        check(system, zenith, at - 1 - rng.below(reach), at, at + 1 + rng.below(reach))
      }
    }
  }
}

// The proof that a town's greatest moment is the greatest assumes this.
test "between two views, the moon comes no farther across the sun than their ceiling" {
  each_gap(each(0..300), (system, zenith, first, at, last) => {
    (from, to) = (view_at(system, zenith, first), view_at(system, zenith, last))
    expect view_at(system, zenith, at).magnitude()
      <= Ceiling(system, zenith).magnitude(from, to, last - first)
  })
}

test "between two seconds, the sun and the moon come no closer than is allowed for" {
  each_gap(each(0..100), (system, _, first, at, last) => {
    [from, between, to] = [first, at, last].map(second => {
      now = system.snapshot(second)
      sky.angle_between(now.sun.center, now.moon.center)
    }) else panic("there are three")

    expect between >= least_misalignment(system, from, to, last - first)
  })
}
