// The outlines of daylight and of the moon's shadow on the ground, at one instant.
import math { tau }
import ./sky { Snapshot, Vector, angle_between, away_from, frame_around, unit }
import ./view { angular_radius }

// The zeniths around a region that's no larger than a hemisphere, counterclockwise as seen from
// above. It's empty if the region is.
pub type Outline = List<Vector>

// Returns the region where the sun's lower edge is at least `altitude` above the horizon.
pub fn daylight(now: Snapshot, altitude: F64) -> Outline {
  noon = unit(now.sun.center)
  (across, up) = frame_around(noon)
  radius = day_radius(now) - altitude
  if radius <= 0.0 { return [] }
  trace_ring(1.0, _ => true, angle => toward(noon, toward(across, up, angle), radius))
}

// Returns the angle from the place with the sun overhead to where the horizon starts to cut it.
fn day_radius(now: Snapshot) -> F64 {
  ((now.planet_radius + now.sun.radius) / now.sun.center.length()).acos()
}

// Returns the place nearest to `place` from which the whole sun is above the horizon.
pub fn nearest_in_daylight(now: Snapshot, place: Vector) -> Vector {
  (noon, day) = (unit(now.sun.center), day_radius(now))
  if angle_between(place, noon) > day { toward(noon, away_from(noon, place), day) } else { place }
}

// Returns the part of the day side that's inside one cone of the shadow. `reach` says how far the
// moon's edge has come across the sun there: 0 is the penumbra's rim, and 1 is the rim of totality
// or of the ring.
pub fn footprint(now: Snapshot, reach: F64) -> Outline {
  // The ring starts on the planet's side of the cone, so even a rim that barely reaches it is seen.
  axis = now.shadow_axis()
  across = away_from(axis, -now.moon.center)
  up = across.cross(axis)
  off_axis = now.moon.center.cross(axis).length() / now.planet_radius

  // The cone's rays graze the moon, and come from this far out on the opposite side of the sun.
  sun_offset = now.sun.radius * (1.0 - 2.0 * reach)
  spread = angular_radius(now.moon.radius + sun_offset, (now.moon.center - now.sun.center).length())

  noon = unit(now.sun.center)
  day = day_radius(now)
  ring = trace_ring(
    1.0 + off_axis,
    place => is_within(place, noon, day),
    angle => {
      side = toward(across, up, angle)
      graze = now.moon.center + toward(side, -axis, spread) * now.moon.radius
      ray = toward(axis, side, spread)
      place = now.landing(graze, ray)

      // Where the cone leaves the day side, the outline follows the edge of the day instead.
      if not now.is_hit(graze, ray) or angle_between(place, noon) > day {
        return toward(noon, away_from(noon, place), day)
      }

      place
    },
  )

  // That can take it past the cone and back, and those parts are left out.
  ring.filter(place => is_within(place, noon, day) or is_inside(now, place, sun_offset))
}

// A place that was put on the circle isn't within it, however that was rounded.
fn is_within(place: Vector, center: Vector, radius: F64) -> Bool {
  angle_between(place, center) < radius - 1e-9
}

fn is_inside(now: Snapshot, zenith: Vector, sun_offset: F64) -> Bool {
  to_sun = now.sun.center - zenith * now.planet_radius
  to_moon = now.moon.center - zenith * now.planet_radius
  width =
    angular_radius(now.moon.radius, to_moon.length()) + angular_radius(sun_offset, to_sun.length())

  angle_between(to_sun, to_moon) <= width.abs()
}

// Turns the unit vector `from` by an angle, toward a unit vector that's at right angles to it.
fn toward(from: Vector, to: Vector, angle: F64) -> Vector { from * angle.cos() + to * angle.sin() }

const first_sides = 16
pub const tolerance = 0.002  // This is in planet radii, and comes to about half a pixel.

// Follows a closed curve, with more points where it bends or hurries. It's cast by a circle of
// about `size` planet radii, and the larger that is, the smaller the share of it that meets the
// ground. It has a corner wherever it leaves that circle's rim or rejoins it.
fn trace_ring(size: F64, is_on_rim: fn(Vector) -> Bool, point_at: fn(F64) -> Vector) -> Outline {
  halvings = 10 + size.log2().ceil().to_int_clamped(0, 36)
  steps = first_sides << halvings
  var here = point_at(0.0), outline = List<Vector>(), step = 0
  while step < steps {
    // Each side starts as long as it can be without passing a coarser side's end.
    var stride = step.gcd(1 << halvings)
    var next = point_at(tau * F64(step + stride) / F64(steps))
    while stride > 1 {
      // A side that cuts a corner can still meet the curve halfway, so that isn't enough to look
      // at.
      is_straight = [0.5, 0.25].all(share => {
        between = point_at(tau * (F64(step) + F64(stride) * share) / F64(steps))
        (between - here.mix(next, share)).length() <= tolerance
      })

      if is_straight { break }
      stride /= 2
      next = point_at(tau * F64(step + stride) / F64(steps))
    }

    outline.push(here)
    if is_on_rim(here) != is_on_rim(next) {
      (from, to) = (tau * F64(step) / F64(steps), tau * F64(step + stride) / F64(steps))
      (on, off) = if is_on_rim(here) { (from, to) } else { (to, from) }
      outline.push(point_at(last_where(on, off, angle => is_on_rim(point_at(angle)))))
    }

    here = next
    step += stride
  }

  outline
}

// Closes in on the last angle that `holds`, between one that does and one that doesn't.
fn last_where(does: F64, does_not: F64, holds: fn(F64) -> Bool) -> F64 {
  var last = does, step = does_not - does
  for _ in 0..16 {
    step /= 2.0
    if holds(last + step) { last += step }
  }

  last
}
