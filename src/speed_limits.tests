import random
import ./samples { ardra, lingering_world, looming_world, quick_world, wide_world }
import ./search
import ./sighting { view_at }
import ./timeline

// Returns limits with round numbers, for the tests of promises. Their ceiling is no use.
pub fn round_limits() -> SpeedLimits {
  SpeedLimits { ..SpeedLimits(Sky(ardra()), sky.zenith_at(0.0, 0.0)), disks: 0.002, horizon: 0.005 }
}

// The limits depend on the latitude, so a place near a pole is as likely as any other.
fn any_latitude(edit rng: random.Rng) -> Vector {
  sky.zenith_at(rng.float() * 180.0 - 90.0, rng.float() * 360.0)
}

// Calls `check` with three seconds in order, from 2 seconds to years apart, in and around eclipses.
fn each_gap(seed: Int, check: fn(Sky, Vector, Int, Int, Int)) {
  var rng = random.new(seed)
  for setting in [wide_world(seed), quick_world(seed), looming_world(seed), lingering_world(seed)] {
    system = Sky(setting)
    year = 1 + rng.below(100_000)
    for eclipse in (search.eclipses(system, system.calendar.years(year, year)) catch _ {
      []
    }).first_items(3) {
      for _ in 0..100 {
        // Half of the places are under the shadow, where the separation bends most sharply.
        at = timeline.part_way(eclipse.span, rng.below(1001), 1000)
        place = any_latitude(edit rng)
        zenith = if rng.chance(0.5) { place } else { search.under_shadow(system.snapshot(at)) }
        reach = 1 << rng.below(26)
        check(system, zenith, at - 1 - rng.below(reach), at, at + 1 + rng.below(reach))
      }
    }
  }
}

// The proofs that no view, contact or warning is missed assume this, and the tests of the readings.
test "no edge in a town's sky moves faster than its speed limits allow for" {
  seed = each(0..300)
  system = Sky(wide_world(seed))
  var rng = random.new(seed)
  for _ in 0..200 {
    zenith = any_latitude(edit rng)
    limits = SpeedLimits(system, zenith)
    at = rng.below(system.calendar.years(1, 100_000).last)
    (now, next) = (view_at(system, zenith, at), view_at(system, zenith, at + 1))
    (sun, moon) = (next.sun_radius - now.sun_radius, next.moon_radius - now.moon_radius)

    expect (next.separation - now.separation).abs() + sun.abs() + moon.abs() <= limits.disks
    expect (next.altitude - now.altitude).abs() + sun.abs() <= limits.horizon
  }
}

// The proof that a town's greatest moment is the greatest assumes this.
test "between two views, the moon comes no farther across the sun than their ceiling" {
  each_gap(each(0..300), (system, zenith, first, at, last) => {
    (from, to) = (view_at(system, zenith, first), view_at(system, zenith, last))
    expect view_at(system, zenith, at).magnitude()
      <= SpeedLimits(system, zenith).ceiling(from, to, last - first)
  })
}

test "between two seconds, the sun and the moon come no closer than is allowed for" {
  each_gap(each(0..100), (system, _, first, at, last) => {
    [from, between, to] = [first, at, last].map(second => {
      now = system.snapshot(second)
      sky.angle_between(now.sun.center, now.moon.center)
    }) else panic("there are three")

    expect between >= least_misalignment(system, from, to, last - first)
  })
}
