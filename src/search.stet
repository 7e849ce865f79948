// Finds the eclipses in a span of time, for the planet as a whole.
import ./calendar { Span }
import ./sky { Sky, Snapshot, Vector, angle_between }
import ./timeline { Reading }
import ./view { Phase, View, angular_radius }

// `span` runs from the shadow's first touch of the planet to its last. `kind` is what the best
// place sees at the `greatest` moment.
pub type Eclipse { pub readonly span: Span, pub readonly greatest: Int, pub readonly kind: Phase }
  claim @span.has(@greatest)

// The moon stays in front of the sun for more than a year.
pub data Endless {}

// Each eclipse is over before the next begins, so none can be there twice.
pub spec fn are_in_date_order(eclipses: [Eclipse]) -> Bool {
  every later in 0..eclipses.size {
    every earlier in 0..later { eclipses[earlier].span.last < eclipses[later].span.first }
  }
}

// Returns the eclipses that begin in `years`. The last may end after them.
pub fn eclipses(system: Sky, years: Span) -> List<Eclipse> {
  claim if succeeds { are_in_date_order(result) }
  claim if succeeds {
    every eclipse in result { years.has(eclipse.span.first) }
  }

  // Looking a year further each way shows both ends of any eclipse that isn't endless.
  year = system.calendar.year_seconds().ceil().to_int() else panic("a year's length is finite")
  window = Span { first: years.first - year, last: years.last + year }

  stretches = timeline.stretches(window, at => is_shadowed(system, at))
  var found = List<Eclipse>()
  for index, stretch in stretches {
    // All that has been found ends before this stretch begins, which keeps the list in order.
    invariant if index < stretches.size {
      every eclipse in found { eclipse.span.last < stretches[index].span.first }
    }

    span = stretch.span
    if not stretch.state or span.last < years.first or span.first > years.last { continue }
    if span.seconds() > year { fail Endless {} }
    if years.has(span.first) { found.push(Eclipse(system, span)) }
  }

  found
}

fn Eclipse.new(system: Sky, span: Span) -> Eclipse {
  claim result.span == span

  greatest = timeline.peak(span, at => -misalignment(system.snapshot(at)))
  Eclipse { span, greatest, kind: best_phase(system.snapshot(greatest)) }
}

fn best_phase(now: Snapshot) -> Phase {
  // The umbra's side can reach the planet though its axis passes by. It first does so at a place
  // where both disks rest on the horizon, provided that the moon looks the larger from there.
  sun_rise = angular_radius(now.sun.radius + now.planet_radius, now.sun.center.length())
  moon_rise = angular_radius(now.moon.radius + now.planet_radius, now.moon.center.length())
  sun_size = now.sun.radius / (now.sun.center.length() * sun_rise.cos())
  moon_size = now.moon.radius / (now.moon.center.length() * moon_rise.cos())
  if moon_size >= sun_size and misalignment(now) <= moon_rise - sun_rise { return :total }

  overlap = View(now, under_shadow(now)).overlap()
  if overlap is :total | :annular { overlap } else { :partial }
}

// Returns the angle between the sun and the moon, from the planet's center.
fn misalignment(now: Snapshot) -> F64 { angle_between(now.sun.center, now.moon.center) }

// Says whether any of the moon's shadow falls on the planet.
fn is_shadowed(system: Sky, at: Int) -> Reading<Bool> {
  // At this angle, one line grazes all three bodies: the disks just touch, on someone's horizon.
  limit = angular_radius(system.sun.body_radius - system.planet_radius, system.sun.radius)
    + angular_radius(system.moon.body_radius + system.planet_radius, system.moon.radius)

  // The angle can't change faster than the difference of the two orbits' angular velocities.
  moon_rate = system.moon.cycle.radians_per_second()
  sun_rate = system.sun.cycle.radians_per_second()
  rate = (moon_rate * system.moon_tilt.cos - sun_rate).hypot(moon_rate * system.moon_tilt.sin)

  gap = misalignment(system.snapshot(at)) - limit
  Reading { state: gap < 0.0, steady_seconds: gap.abs() / rate }
}

// Returns the zenith of the place that's nearest to the middle of the shadow.
pub fn under_shadow(now: Snapshot) -> Vector { now.landing(now.moon.center, now.shadow_axis()) }
