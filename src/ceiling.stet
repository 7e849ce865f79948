// Limits how far an eclipse can go between two seconds, from how it looks at each. A curve that
// bends by at most `b` a second each second stays within b * t * t / 8 of a chord that's `t` long.
// A limit that's too high only costs time, but one that's too low could hide a greatest moment.
import ./sky { Orbit, Sky, Vector }
import ./view { View, angular_radius }

// An angle in the sky may be off by this many radians.
const rounding = 1e-14

// The most that a body's disk can change in a town's sky. `pace` is its center's speed, in radians
// a second. `swerve` is how fast that velocity changes, and `swell` is the same for its radius.
data Motion { pace: F64, swerve: F64, swell: F64 }

fn Motion.new(system: Sky, orbit: Orbit, zenith: Vector) -> Motion {
  (rate, spin) = (orbit.cycle.radians_per_second(), system.fastest_spin())
  from_axis = system.planet_radius * zenith.xy().length()
  nearest = orbit.radius - system.planet_radius
  pace = (orbit.radius * rate + from_axis * spin) / nearest
  pull = (orbit.radius * rate.powi(2) + from_axis * spin.powi(2)) / nearest
  slope = angular_radius(orbit.body_radius, nearest).tan()

  Motion {
    pace,
    swerve: pull + pace.powi(2),
    swell: slope * (pull + (3.0 + slope.powi(2)) * pace.powi(2)),
  }
}

pub type Ceiling { sun: Motion, moon: Motion, least_sun_radius: F64 }

pub fn Ceiling.new(system: Sky, zenith: Vector) -> Ceiling {
  farthest = system.sun.radius + system.planet_radius
  Ceiling {
    sun: Motion(system, system.sun, zenith),
    moon: Motion(system, system.moon, zenith),
    least_sun_radius: angular_radius(system.sun.body_radius, farthest),
  }
}

// Returns a magnitude that the town can't pass between two views that are `seconds` apart.
pub fn Ceiling.magnitude(self, from: View, to: View, seconds: Int) -> F64 {
  // The separation bends more sharply the closer the centers pass. Even if they meet, it can't dip
  // by more than half of their travel.
  travel = (@sun.pace + @moon.pace) * F64(seconds)
  closest = (from.separation + to.separation - travel) / 2.0
  passing = travel.powi(2) / max(closest, travel / 4.0)

  // The sun's radius only matters as far as the moon's edge is from the sun's center.
  top = max(from.magnitude(), to.magnitude())
  bend = @sun.swerve + @moon.swerve + @moon.swell + (1.0 - 2.0 * top).abs() * @sun.swell

  gain = (passing + bend * F64(seconds).powi(2)) / 8.0 + rounding
  top + gain / (2.0 * @least_sun_radius)
}

// Returns an angle that the sun and the moon can't come within, from the planet's center, between
// two of their angles that are `seconds` apart.
pub fn least_misalignment(system: Sky, from: F64, to: F64, seconds: Int) -> F64 {
  // Unlike the angle, its haversine bends gently everywhere: by half the drift's square at most.
  haversine = (min(from, to) / 2.0).sin().powi(2) - (system.drift() * F64(seconds)).powi(2) / 16.0
  2.0 * max(haversine, 0.0).sqrt().asin() - rounding
}
