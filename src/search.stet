// Finds the eclipses in a span of time, for the planet as a whole.
import ./calendar { Span }
import ./shadow
import ./sky { Sky, Snapshot, Vector, angle_between }
import ./speed_limits
import ./timeline { Reading }
import ./view { Phase, View, angular_radius }

// `span` runs from the shadow's first touch of the planet to its last. `kind` is what the best
// place sees at the `greatest` moment.
pub type Eclipse { pub readonly span: Span, pub readonly greatest: Int, pub readonly kind: Phase }
  claim @span.has(@greatest)

// The moon stays in front of the sun for more than a year.
pub data Endless {}

// Each eclipse is over before the next begins, so none can be there twice.
pub spec fn are_in_date_order(eclipses: [Eclipse]) -> Bool {
  every later in 0..eclipses.size {
    every earlier in 0..later { eclipses[earlier].span.last < eclipses[later].span.first }
  }
}

// Looking a year further each way shows both ends of any eclipse that isn't endless.
fn window_around(system: Sky, years: Span) -> Span {
  year = longest_eclipse(system)
  Span { first: years.first - year, last: years.last + year }
}

fn longest_eclipse(system: Sky) -> Int {
  system.calendar.year_seconds().ceil().to_int(1, Int.max_value()) else panic("a year has a length")
}

// The shadow never comes or goes sooner than `is_shadowed` promised. See speed_limits.stet.
pub spec fn keeps_promises(system: Sky, years: Span) -> Bool {
  timeline.keeps_promises(window_around(system, years), at => is_shadowed(system, at))
}

pub spec fn shadow_arrives(system: Sky, at: Int) -> Bool {
  is_shadowed(system, at).state and not is_shadowed(system, at - 1).state
}

// The shadow is on the planet for every second of the span, and for none on either side of it.
pub spec fn is_whole_eclipse(system: Sky, span: Span) -> Bool {
  shadow_arrives(system, span.first)
    and not is_shadowed(system, span.last + 1).state
    and every at in span.first..=span.last { is_shadowed(system, at).state }
}

// Returns the eclipses that begin in `years`. The last may end after them.
pub fn eclipses(system: Sky, years: Span) -> List<Eclipse> {
  claim if succeeds { are_in_date_order(result) }
  claim if succeeds {
    every eclipse in result { years.has(eclipse.span.first) }
  }

  // None is missed, and none is made up, cut short or run together with another.
  claim if succeeds and keeps_promises(system, years) {
    every at in years.first..=years.last {
      if shadow_arrives(system, at) {
        any eclipse in result { eclipse.span.first == at }
      }
    }
  }

  claim if succeeds and keeps_promises(system, years) {
    every eclipse in result { is_whole_eclipse(system, eclipse.span) }
  }

  claim if fails and keeps_promises(system, years) {
    any span: Span {
      span.last - span.first >= longest_eclipse(system)
        and every at in span.first..=span.last { is_shadowed(system, at).state }
    }
  }

  stretches = timeline.stretches(window_around(system, years), at => is_shadowed(system, at))
  prove if keeps_promises(system, years) {
    every at in years.first..=years.last {
      if shadow_arrives(system, at) {
        any stretch in stretches { stretch.state and stretch.span.first == at }
      }
    }
  }

  var found = List<Eclipse>()
  for index, stretch in stretches {
    // All that has been found ends before this stretch begins, which keeps the list in order.
    invariant if index < stretches.size {
      every eclipse in found { eclipse.span.last < stretches[index].span.first }
    }

    invariant every done in stretches[..index] {
      if done.state and years.has(done.span.first) {
        any eclipse in found { eclipse.span == done.span }
      }
    }

    span = stretch.span
    if not stretch.state or span.last < years.first or span.first > years.last { continue }
    if span.seconds() > longest_eclipse(system) { fail Endless {} }
    if years.has(span.first) { found.push(Eclipse(system, span)) }
  }

  found
}

// Says whether the shadow is on the planet at a second, having arrived earlier. `eclipses` leaves
// out an eclipse that's under way as its years begin.
pub fn is_under_way(system: Sky, at: Int) -> Bool {
  is_shadowed(system, at).state and is_shadowed(system, at - 1).state
}

// Returns the span of the eclipse that's under way at one second, or none if there's none. This
// looks only a little past its ends, where `eclipses` looks a year each way.
pub fn span_around(system: Sky, at: Int) -> Span? {
  claim if succeeds and result is some(span) { span.has(at) }
  claim if succeeds and keeps_promises(system, Span { first: at, last: at }) {
    if result is some(span) {
      is_whole_eclipse(system, span)
    } else {
      not is_shadowed(system, at).state
    }
  }

  claim if fails and keeps_promises(system, Span { first: at, last: at }) {
    any span: Span {
      span.has(at)
        and span.last - span.first >= longest_eclipse(system)
        and every second in span.first..=span.last { is_shadowed(system, second).state }
    }
  }

  widest = window_around(system, Span { first: at, last: at })
  var reach = 1
  loop {
    invariant reach >= 1

    window = Span { first: max(at - reach, widest.first), last: min(at + reach, widest.last) }
    stretches = timeline.stretches(window, second => is_shadowed(system, second))
    prove if keeps_promises(system, Span { first: at, last: at }) {
      timeline.keeps_promises(window, second => is_shadowed(system, second))
    }

    index = stretches.find_where(stretch => stretch.state and stretch.span.has(at)) else return none
    span = stretches[index].span
    if span.seconds() > longest_eclipse(system) { fail Endless {} }
    if window.first < span.first and span.last < window.last {
      prove 0 < index < stretches.size - 1
      prove not stretches[index - 1].state and not stretches[index + 1].state
      return span
    }

    reach *= 4
  }
}

fn Eclipse.new(system: Sky, span: Span) -> Eclipse {
  claim result.span == span

  greatest = timeline.peak(
    span,
    at => misalignment(system.snapshot(at)),
    angle => -angle,
    (from, to, seconds) => -speed_limits.least_misalignment(system, from, to, seconds),
  )

  Eclipse { span, greatest, kind: best_phase(system.snapshot(greatest)) }
}

fn best_phase(now: Snapshot) -> Phase {
  // The core's side can reach the day though its middle doesn't, so the best place may be at the
  // edge of the day.
  overlap = View(now, shadow.nearest_in_daylight(now, under_shadow(now))).overlap()
  if overlap is :total | :annular { overlap } else { :partial }
}

// Returns the angle between the sun and the moon, from the planet's center.
fn misalignment(now: Snapshot) -> F64 { angle_between(now.sun.center, now.moon.center) }

// Says whether any of the moon's shadow falls on the planet.
fn is_shadowed(system: Sky, at: Int) -> Reading<Bool> {
  // At this angle, one line grazes all three bodies: the disks just touch, on someone's horizon.
  limit = angular_radius(system.sun.body_radius - system.planet_radius, system.sun.radius)
    + angular_radius(system.moon.body_radius + system.planet_radius, system.moon.radius)

  gap = misalignment(system.snapshot(at)) - limit
  Reading { state: gap < 0.0, steady_seconds: gap.abs() / system.drift() }
}

// Returns the zenith of the place that's nearest to the middle of the shadow.
pub fn under_shadow(now: Snapshot) -> Vector { now.landing(now.moon.center, now.shadow_axis()) }
