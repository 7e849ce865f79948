// How fast the sky can change, which is what lets a search skip seconds.
//
// A *speed limit* comes from the geometry, and holds at all times. The searches in timeline.stet
// each use the limits in their own way:
// - A *promise* says how long a state is sure to last after one second, which is the way to the
//   nearest change at the top speed. `timeline.stretches` strides by promises, to find changes.
// - A *ceiling* says how high a curve can rise between two seconds. `timeline.peak` skips the gaps
//   whose ceilings are too low, to find a greatest moment. A curve that bends by at most `b` a
//   second each second stays within b * t * t / 8 of a chord that's `t` long.
//
// A limit that's too high only costs time, but one that's too low could hide a contact or a
// greatest moment. The limits are tested and not proved, so a claim that needs them is conditional
// on a `keeps_promises` or a `stays_under_ceiling`. For the planet as a whole, the one speed limit
// is `Sky.drift`.
import ./sky { Orbit, Sky, Vector }
import ./view { View, angular_radius }

// An angle in the sky may be off by this many radians.
const rounding = 1e-14

// The most that a body's disk can change in a town's sky. `pace` is its center's speed, in radians
// a second, and `edge_pace` is its edge's, which also moves as the disk grows with nearness.
// `swerve` is how fast the center's velocity changes, and `swell` is the same for the radius.
data Motion { pace: F64, edge_pace: F64, swerve: F64, swell: F64 }

fn Motion.new(system: Sky, orbit: Orbit, zenith: Vector) -> Motion {
  (rate, spin) = (orbit.cycle.radians_per_second(), system.fastest_spin())
  from_axis = system.planet_radius * zenith.xy().length()
  nearest = orbit.radius - system.planet_radius
  pace = (orbit.radius * rate + from_axis * spin) / nearest
  pull = (orbit.radius * rate.powi(2) + from_axis * spin.powi(2)) / nearest
  slope = angular_radius(orbit.body_radius, nearest).tan()

  Motion {
    pace,
    edge_pace: pace * (1.0 + slope.powi(2)).sqrt(),
    swerve: pull + pace.powi(2),
    swell: slope * (pull + (3.0 + slope.powi(2)) * pace.powi(2)),
  }
}

// The limits in one town's sky. `disks` is the fastest that the gap between the sun's edge and the
// moon's can change, in radians a second. `horizon` is the same for the sun's edge and the horizon.
pub type SpeedLimits {
  pub readonly disks: F64,
  pub readonly horizon: F64,
  sun: Motion,
  moon: Motion,
  least_sun_radius: F64,
}

pub fn SpeedLimits.new(system: Sky, zenith: Vector) -> SpeedLimits {
  (sun, moon) = (Motion(system, system.sun, zenith), Motion(system, system.moon, zenith))
  farthest = system.sun.radius + system.planet_radius
  SpeedLimits {
    disks: sun.edge_pace + moon.edge_pace,
    horizon: sun.edge_pace + system.fastest_spin() * zenith.xy().length(),
    sun,
    moon,
    least_sun_radius: angular_radius(system.sun.body_radius, farthest),
  }
}

// Returns the least time in which the disks' edges could meet, from outside or from inside.
pub fn SpeedLimits.seconds_to_contact(self, seen: View) -> F64 {
  outer_gap = (seen.separation - (seen.sun_radius + seen.moon_radius)).abs()
  inner_gap = (seen.separation - (seen.sun_radius - seen.moon_radius).abs()).abs()
  min(outer_gap, inner_gap) / @disks
}

// Returns a magnitude that the town can't pass between two views that are `seconds` apart.
pub fn SpeedLimits.ceiling(self, from: View, to: View, seconds: Int) -> F64 {
  // The separation bends more sharply the closer the centers pass. Even if they meet, it can't dip
  // by more than half of their travel.
  travel = (@sun.pace + @moon.pace) * F64(seconds)
  closest = (from.separation + to.separation - travel) / 2.0
  passing = travel.powi(2) / max(closest, travel / 4.0)

  // The sun's radius only matters as far as the moon's edge is from the sun's center.
  top = max(from.magnitude(), to.magnitude())
  bend = @sun.swerve + @moon.swerve + @moon.swell + (1.0 - 2.0 * top).abs() * @sun.swell

  gain = (passing + bend * F64(seconds).powi(2)) / 8.0 + rounding
  top + gain / (2.0 * @least_sun_radius)
}

// Returns an angle that the sun and the moon can't come within, from the planet's center, between
// two of their angles that are `seconds` apart. It's a ceiling on how well they line up.
pub fn least_misalignment(system: Sky, from: F64, to: F64, seconds: Int) -> F64 {
  // Unlike the angle, its haversine bends gently everywhere: by half the drift's square at most.
  haversine = (min(from, to) / 2.0).sin().powi(2) - (system.drift() * F64(seconds)).powi(2) / 16.0
  2.0 * max(haversine, 0.0).sqrt().asin() - rounding
}
