// What a person on the ground sees at one instant.
import math { pi }
import ./sky { Snapshot, Vector, angle_between }

// `depth` orders the phases from no eclipse to the deepest.
pub table Phase | depth: Int {
  sun_down      | 0
  clear         | 0
  partial       | 1
  annular       | 2
  total         | 3
}

pub fn Phase.is_eclipse(self) -> Bool { @depth > 0 }

// The share of the sun's disk that's hidden, in thousandths.
pub type Cover = Int where 0 <= it <= 1000

// The two disks, in radians. `separation` and `altitude` are measured to their centers.
pub data View { sun_radius: F64, moon_radius: F64, separation: F64, altitude: F64 }

pub fn View.new(now: Snapshot, zenith: Vector) -> View {
  to_sun = now.sun.center - zenith * now.planet_radius
  to_moon = now.moon.center - zenith * now.planet_radius

  View {
    sun_radius: angular_radius(now.sun.radius, to_sun.length()),
    moon_radius: angular_radius(now.moon.radius, to_moon.length()),
    separation: angle_between(to_sun, to_moon),
    altitude: pi / 2.0 - angle_between(to_sun, zenith),
  }
}

// The ratio only passes 1 by rounding, when a body all but scrapes the ground.
pub fn angular_radius(radius: F64, distance: F64) -> F64 { min(radius / distance, 1.0).asin() }

pub spec fn is_wholly_covered(view: View) -> Bool {
  view.separation + view.sun_radius <= view.moon_radius
}

pub spec fn is_wholly_risen(view: View) -> Bool { view.altitude >= view.sun_radius }

// Says whether the horizon crosses the sun's disk, so that only some of it is up.
pub fn View.is_cut(self) -> Bool { @altitude.abs() < @sun_radius }

// Returns how the disks lie, as if the ground weren't in the way.
pub fn View.overlap(self) -> Phase {
  if @separation + @sun_radius <= @moon_radius { return :total }
  if @separation + @moon_radius <= @sun_radius { return :annular }
  if @separation < @sun_radius + @moon_radius { :partial } else { :clear }
}

pub fn View.phase(self) -> Phase {
  claim (result == :total) == (is_wholly_covered(self) and is_wholly_risen(self))
  claim if result.is_eclipse() { is_wholly_risen(self) }

  if @altitude >= @sun_radius { @overlap() } else { :sun_down }
}

// Returns how far the moon's edge has come across the sun, in the sun's diameters.
pub fn View.magnitude(self) -> F64 {
  (@sun_radius + @moon_radius - @separation) / (2.0 * @sun_radius)
}

// Like `overlap`, this ignores the horizon.
pub fn View.cover(self) -> Cover {
  // Rounding never makes a sliver of sun read as 100%.
  claim (result == 1000) == is_wholly_covered(self)

  share = match @overlap() {
    :total => return 1000
    :annular => (@moon_radius / @sun_radius).powi(2)
    :partial => @lens_area() / (pi * @sun_radius.powi(2))
    :clear | :sun_down => 0.0
  }

  (share * 1000.0).floor().to_int_clamped(0, 999)
}

// Returns the area that two crossing disks share, taking them as flat.
fn View.lens_area(self) -> F64 {
  segment_area(@sun_radius, @moon_radius, @separation)
    + segment_area(@moon_radius, @sun_radius, @separation)
}

// Returns the area of a disk beyond the chord on which another disk crosses it.
fn segment_area(radius: F64, other: F64, separation: F64) -> F64 {
  to_chord = (separation.powi(2) + radius.powi(2) - other.powi(2)) / (2.0 * separation)
  angle = 2.0 * (to_chord / radius).clamp(-1.0, 1.0).acos()
  radius.powi(2) * (angle - angle.sin()) / 2.0
}

pub fn cover_text(cover: Cover) -> Text {
  if cover == 0 { "under 0.1%" } else { "{cover / 10}.{cover % 10}%" }
}
