// The outlines of daylight and of the moon's shadow on the ground, at one instant.
import ./curve
import ./sky { Snapshot, Vector, angle_between, away_from, frame_around, unit }
import ./view { angular_radius }

// The zeniths around a region that's no larger than a hemisphere, counterclockwise as seen from
// above. It's empty if the region is.
pub type Outline = List<Vector>

// Returns the region where the sun's lower edge is at least `altitude` above the horizon.
pub fn daylight(now: Snapshot, altitude: F64) -> Outline {
  noon = unit(now.sun.center)
  (across, up) = frame_around(noon)
  radius = day_radius(now) - altitude
  if radius <= 0.0 { return [] }
  curve.points(curve.smooth(1.0, angle => toward(noon, toward(across, up, angle), radius)))
}

// Returns the angle from the place with the sun overhead to where the horizon starts to cut it.
fn day_radius(now: Snapshot) -> F64 {
  ((now.planet_radius + now.sun.radius) / now.sun.center.length()).acos()
}

// Returns the place nearest to `place` from which the whole sun is above the horizon.
pub fn nearest_in_daylight(now: Snapshot, place: Vector) -> Vector {
  (noon, day) = (unit(now.sun.center), day_radius(now))
  if angle_between(place, noon) > day { toward(noon, away_from(noon, place), day) } else { place }
}

// Returns the part of the day side that sees totality or a ring.
pub fn core(now: Snapshot) -> Outline { footprint(now, reach: 1.0) }

// Returns the part of the day side that sees any bite at all.
pub fn penumbra(now: Snapshot) -> Outline { footprint(now, reach: 0.0) }

// Returns the part of the day side where the moon's edge has come at least `reach` of the way
// across the sun, from 0 for the penumbra to 1 for the core.
pub fn footprint(now: Snapshot, reach: F64) -> Outline {
  cone = Cone(now, reach)
  samples = curve.smooth(cone.size(), angle => cone.rim_at(angle))
  ring = curve.points_with_corners(
    samples,
    angle => cone.rim_at(angle),
    place => cone.is_short_of_day_edge(place),
  )

  // The edge of the day can take the ring past the cone and back, and those parts are left out.
  ring.filter(place => cone.is_short_of_day_edge(place) or cone.covers(place))
}

// The rays that graze the moon, and come from `sun_offset` out on the opposite side of the sun.
// They lean out from the axis by `spread`. The day reaches `day_radius` from the place at `noon`.
data Cone {
  now: Snapshot,
  axis: Vector,
  across: Vector,
  up: Vector,
  sun_offset: F64,
  spread: F64,
  noon: Vector,
  day_radius: F64,
}

fn Cone.new(now: Snapshot, reach: F64) -> Cone {
  // Angle 0 is on the planet's side of the cone, so even a rim that barely reaches it is seen.
  axis = now.shadow_axis()
  across = away_from(axis, -now.moon.center)
  sun_offset = now.sun.radius * (1.0 - 2.0 * reach)
  sun_to_moon = (now.moon.center - now.sun.center).length()

  Cone {
    now,
    axis,
    across,
    up: across.cross(axis),
    sun_offset,
    spread: angular_radius(now.moon.radius + sun_offset, sun_to_moon),
    noon: unit(now.sun.center),
    day_radius: day_radius(now),
  }
}

// Returns the most that the cone's radius can be while its rim is on the planet, in planet radii.
fn Cone.size(self) -> F64 {
  1.0 + @now.moon.center.cross(@axis).length() / @now.planet_radius
}

// Returns where one of the rays lands. Where the cone leaves the day side, this follows the edge of
// the day instead.
fn Cone.rim_at(self, angle: F64) -> Vector {
  side = toward(@across, @up, angle)
  graze = @now.moon.center + toward(side, -@axis, @spread) * @now.moon.radius
  ray = toward(@axis, side, @spread)
  place = @now.landing(graze, ray)
  if not @now.is_hit(graze, ray) or angle_between(place, @noon) > @day_radius {
    return toward(@noon, away_from(@noon, place), @day_radius)
  }

  place
}

// Says whether a place is in the day, and not on its edge. The margin is for a place that `rim_at`
// put on the edge, which rounding may have left just inside it.
fn Cone.is_short_of_day_edge(self, place: Vector) -> Bool {
  angle_between(place, @noon) < @day_radius - 1e-9
}

// Says whether a place is inside the cone, going by its own view of the two disks.
fn Cone.covers(self, zenith: Vector) -> Bool {
  to_sun = @now.sun.center - zenith * @now.planet_radius
  to_moon = @now.moon.center - zenith * @now.planet_radius
  width = angular_radius(@now.moon.radius, to_moon.length())
    + angular_radius(@sun_offset, to_sun.length())

  angle_between(to_sun, to_moon) <= width.abs()
}

// Turns the unit vector `from` by an angle, toward a unit vector that's at right angles to it.
fn toward(from: Vector, to: Vector, angle: F64) -> Vector { from * angle.cos() + to * angle.sin() }
