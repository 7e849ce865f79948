// Where the sun and the moon are at any second. Lengths are in kilometers and angles in radians.
import math { pi, tau }
import vectors { vec3 }
import ./calendar { Calendar }
import ./world { Angle, Moon, Placement, Town, World }

// Vectors start at the planet's center and turn with it: z points to the north pole, and x to
// latitude 0, longitude 0. So a town is a fixed vector.
pub type Vector = vectors.Vec3<F64>

pub data Body { center: Vector, radius: F64 }

// The whole system at one instant.
pub data Snapshot { at: Int, sun: Body, moon: Body, planet_radius: F64 }

// An even motion around a circle. Its period is in seconds.
pub data Cycle { period: F64, start: F64 }

// Whole turns are dropped first, which is exact, so a late year is as precise as the first.
fn Cycle.angle(self, at: Int) -> F64 { @start + F64(at).floor_mod(@period) / @period * tau }

pub fn Cycle.radians_per_second(self) -> F64 { tau / @period }

pub data Orbit { body_radius: F64, radius: F64, cycle: Cycle }

// A turn by a fixed angle, as its cosine and sine.
pub data Turn { cos: F64, sin: F64 }

fn Turn.new(angle: F64) -> Turn { Turn { cos: angle.cos(), sin: angle.sin() } }

fn Turn.back(self) -> Turn { Turn { cos: @cos, sin: -@sin } }

fn Turn.about_x(self, v: Vector) -> Vector {
  vec3(v.x, v.y * @cos - v.z * @sin, v.y * @sin + v.z * @cos)
}

fn Turn.about_z(self, v: Vector) -> Vector {
  vec3(v.x * @cos - v.y * @sin, v.x * @sin + v.y * @cos, v.z)
}

// The world's motions as the planet sees them, so it's the sun that has an orbit.
pub data Sky {
  calendar: Calendar,
  planet_radius: F64,
  axis_tilt: Turn,
  day: Cycle,
  sun: Orbit,
  moon: Orbit,
  moon_tilt: Turn,
  moon_node: Turn,
}

pub fn Sky.new(setting: World) -> Sky { Sky.with_moon(setting, setting.moon) }

// This tries another moon without copying the world's towns.
pub fn Sky.with_moon(setting: World, moon: Moon) -> Sky {
  planet = setting.planet
  calendar = Calendar(planet)
  day = F64(calendar.day_seconds)
  year = Cycle { period: calendar.year_seconds(), start: planet.start_degrees.to_radians() }
  month = Cycle { period: moon.orbit_days * day, start: moon.start_degrees.to_radians() }

  Sky {
    calendar,
    planet_radius: planet.radius_km,
    axis_tilt: Turn(planet.tilt_degrees.to_radians()),
    day: Cycle { period: day, start: pi },  // At midnight, longitude 0 faces away from the sun.
    sun: Orbit { body_radius: setting.sun.radius_km, radius: planet.orbit_radius_km, cycle: year },
    moon: Orbit { body_radius: moon.radius_km, radius: moon.orbit_radius_km, cycle: month },
    moon_tilt: Turn(moon.tilt_degrees.to_radians()),
    moon_node: Turn(moon.node_degrees.to_radians()),
  }
}

pub fn Sky.snapshot(self, at: Int) -> Snapshot {
  claim result.at == at

  season = @sun.cycle.angle(at)
  sun = Turn(season).about_z(vec3(@sun.radius, 0.0, 0.0))
  moon_from_node = Turn(@moon.cycle.angle(at)).about_z(vec3(@moon.radius, 0.0, 0.0))
  moon = @moon_node.about_z(@moon_tilt.about_x(moon_from_node))
  unspin = Turn(-@spin(at, season))

  Snapshot {
    at,
    sun: Body { center: unspin.about_z(@axis_tilt.about_x(sun)), radius: @sun.body_radius },
    moon: Body { center: unspin.about_z(@axis_tilt.about_x(moon)), radius: @moon.body_radius },
    planet_radius: @planet_radius,
  }
}

// A day runs from noon to noon, so the planet also has to keep up with the sun's yearly round.
// That round runs backward on a planet that's tipped past 90 degrees.
fn Sky.spin(self, at: Int, season: F64) -> F64 {
  @day.angle(at) + if @axis_tilt.cos < 0.0 { -season } else { season }
}

// Returns the fastest that the planet can turn against the stars, in radians a second.
pub fn Sky.fastest_spin(self) -> F64 { @day.radians_per_second() + @sun.cycle.radians_per_second() }

// Returns the difference of the two orbits' angular velocities. From the planet's center, the angle
// between the sun and the moon can't change faster than that.
pub fn Sky.drift(self) -> F64 {
  (moon_rate, sun_rate) = (@moon.cycle.radians_per_second(), @sun.cycle.radians_per_second())
  (moon_rate * @moon_tilt.cos - sun_rate).hypot(moon_rate * @moon_tilt.sin)
}

// The moon climbs through the half of its orbit that's around its node.
pub type Way = climbing | descending

// Returns the node and the start that put the moon's center on the sun's, as seen from `zenith` at
// one second, or none if the moon's tilt can't reach. This ignores the horizon.
pub fn aim(setting: World, zenith: Vector, at: Int, way: Way) -> Placement? {
  if setting.moon.tilt_degrees == 0.0 or setting.moon.tilt_degrees == 180.0 { return none }

  // Unlike a snapshot's, these vectors don't turn, and z points to the pole of the planet's orbit.
  system = Sky(setting)
  season = system.sun.cycle.angle(at)
  sun = Turn(season).about_z(vec3(system.sun.radius, 0.0, 0.0))
  town = system.axis_tilt.back().about_x(Turn(system.spin(at, season)).about_z(zenith))
    * system.planet_radius

  // The moon has to be where the town's line of sight is as far from the planet as its orbit.
  sight = unit(sun - town)
  closest = town - sight * town.dot(sight)
  target = closest + sight * (system.moon.radius.powi(2) - closest.length_squared()).sqrt()

  summit = system.moon.radius * system.moon_tilt.sin
  if not (target.z.abs() <= summit and summit > 0.0) { return none }
  rise = (target.z / summit).asin()
  past_node = if way == :climbing { rise } else { pi - rise }

  from_node = system.moon_tilt.about_x(Turn(past_node).about_z(vec3(1.0, 0.0, 0.0)))
  traveled = Cycle { ..system.moon.cycle, start: 0.0 }.angle(at)
  Placement {
    node_degrees: rounded_degrees(target.y.atan2(target.x) - from_node.y.atan2(from_node.x)),
    start_degrees: rounded_degrees(past_node - traveled),
  }
}

fn rounded_degrees(radians: F64) -> Angle {
  claim Angle(0) <= result < Angle(360)

  // Whole turns are dropped last, since rounding can make one.
  degrees = Angle.from_float(radians.to_degrees(), :half_even) else panic("it's an angle")
  Angle.units(degrees.units.floor_mod(Angle(360).units))
}

// Returns the unit vector from the sun through the moon.
pub fn Snapshot.shadow_axis(self) -> Vector { unit(@moon.center - @sun.center) }

// Says whether a ray from above the ground meets it. `direction` is a unit vector. The ground may
// lie on the ray's line but behind its start, as when the planet is between the sun and the moon.
pub fn Snapshot.is_hit(self, from: Vector, direction: Vector) -> Bool {
  from.dot(direction) < 0.0 and from.cross(direction).length() <= @planet_radius
}

// Returns the zenith of the place where a ray meets the ground, or else that it passes closest to.
pub fn Snapshot.landing(self, from: Vector, direction: Vector) -> Vector {
  closest = from - direction * from.dot(direction)
  depth = max(@planet_radius.powi(2) - closest.length_squared(), 0.0).sqrt()
  unit(closest - direction * depth)
}

pub fn unit(v: Vector) -> Vector { v.normalize() else panic("a direction has a length") }

// A place on the ground is given by its zenith, which is the unit vector straight up from it.
pub fn zenith_at(latitude_degrees: F64, longitude_degrees: F64) -> Vector {
  latitude = Turn(latitude_degrees.to_radians())
  Turn(longitude_degrees.to_radians()).about_z(vec3(latitude.cos, 0.0, latitude.sin))
}

pub fn zenith_of(town: Town) -> Vector { zenith_at(town.latitude, town.longitude) }

// Unlike an arccosine, this stays precise for the tiny angles that decide an eclipse.
pub fn angle_between(a: Vector, b: Vector) -> F64 { a.cross(b).length().atan2(a.dot(b)) }

// Returns the direction in which `place` lies from `pole`. Every direction leads to its antipode.
pub fn away_from(pole: Vector, place: Vector) -> Vector {
  pole.cross(place).cross(pole).normalize() else frame_around(pole).0
}

// Returns two unit vectors that point right and up, for someone whom `pole` points at.
pub fn frame_around(pole: Vector) -> (Vector, Vector) {
  across = pole.unit_perpendicular() else panic("a pole is a unit vector")
  (across, pole.cross(across))
}
