// Follows one eclipse from one town.
import ./calendar { Span }
import ./sky { Orbit, Sky, Vector }
import ./timeline { Reading, Stretch }
import ./view { Phase, View, angular_radius, is_wholly_covered, is_wholly_risen }

pub table Event   | label: Str {
  first_touch     | "first touch"
  sunrise         | "sunrise"
  totality_begins | "totality begins"
  ring_begins     | "ring begins"
  greatest        | "greatest"
  ring_ends       | "ring ends"
  totality_ends   | "totality ends"
  sunset          | "sunset"
  last_touch      | "last touch"
}

// A beginning is the first second of its phase, and an end is the last.
pub data Contact { event: Event, at: Int }

pub spec fn are_in_sequence(contacts: [Contact]) -> Bool {
  every later in 0..contacts.size {
    every earlier in 0..later { contacts[earlier].at <= contacts[later].at }
  }
}

// `view` is the sky at the `greatest` moment, and `climax` is the unbroken run of the same phase
// around it. A town that's carried in and out of the shadow has a round of contacts for each visit.
pub type Sighting {
  pub readonly greatest: Int,
  pub readonly view: View,
  pub readonly climax: Span,
  pub readonly contacts: List<Contact>,
}
  claim are_in_sequence(@contacts)
  claim @climax.has(@greatest)

pub fn Sighting.kind(self) -> Phase { @view.phase() }

pub fn view_at(system: Sky, zenith: Vector, at: Int) -> View { View(system.snapshot(at), zenith) }

// Returns what the town at `zenith` sees during an eclipse, or none if it sees nothing of it.
pub fn follow(system: Sky, zenith: Vector, eclipse: Span) -> Sighting? {
  claim if result is some(seen) and seen.kind() == :total {
    is_wholly_covered(view_at(system, zenith, seen.greatest))
      and is_wholly_risen(view_at(system, zenith, seen.greatest))
  }

  claim if result is some(seen) {
    every contact in seen.contacts {
      if contact.event is :totality_begins | :totality_ends {
        is_wholly_covered(view_at(system, zenith, contact.at))
          and is_wholly_risen(view_at(system, zenith, contact.at))
      }
    }
  }

  claim if result is some(seen) {
    every contact in seen.contacts { eclipse.has(contact.at) }
  }

  rates = Rates(system, zenith)
  stretches = timeline.stretches(eclipse, at => rates.reading(view_at(system, zenith, at)))
  best = try stretches.filter(stretch => stretch.state.is_eclipse()).max_by(stretch => {
    cover = view_at(system, zenith, deepest(system, zenith, stretch.span)).cover()
    (stretch.state.depth, cover, stretch.span.seconds())
  })

  greatest = deepest(system, zenith, best.span)
  Sighting {
    greatest,
    view: view_at(system, zenith, greatest),
    climax: best.span,
    contacts: list_contacts(stretches, greatest),
  }
}

fn deepest(system: Sky, zenith: Vector, span: Span) -> Int {
  claim span.has(result)

  timeline.peak(span, at => view_at(system, zenith, at).magnitude())
}

spec fn belongs_to(contact: Contact, stretch: Stretch<Phase>) -> Bool {
  if contact.event is :totality_begins | :totality_ends {
    stretch.state == :total
      and (contact.at == stretch.span.first or contact.at == stretch.span.last)
  } else {
    stretch.span.has(contact.at)
  }
}

fn list_contacts(stretches: [Stretch<Phase>], greatest: Int) -> List<Contact> {
  proved require timeline.are_in_order(stretches)
  claim are_in_sequence(result)
  claim every contact in result {
    any stretch in stretches { belongs_to(contact, stretch) }
  }

  var contacts = List<Contact>()
  for index, stretch in stretches {
    invariant every contact in contacts {
      any done in 0..index { belongs_to(contact, stretches[done]) }
    }

    if not stretch.state.is_eclipse() { continue }
    before = stretches.get(index - 1)?.state else :clear
    after = stretches.get(index + 1)?.state else :clear
    contacts.append(contacts_of(stretch, before, after, greatest))
  }

  contacts
}

fn contacts_of(
  stretch: Stretch<Phase>,
  before: Phase,
  after: Phase,
  greatest: Int,
) -> List<Contact> {
  claim are_in_sequence(result)
  claim every contact in result { belongs_to(contact, stretch) }

  Span { first, last } = stretch.span
  var contacts = List<Contact>()
  if before == :clear { contacts.push(Contact { event: :first_touch, at: first }) }
  if before == :sun_down { contacts.push(Contact { event: :sunrise, at: first }) }
  if stretch.state == :total {
    contacts.push(Contact { event: :totality_begins, at: first })
  }

  if stretch.state == :annular { contacts.push(Contact { event: :ring_begins, at: first }) }
  if stretch.span.has(greatest) { contacts.push(Contact { event: :greatest, at: greatest }) }
  if stretch.state == :annular { contacts.push(Contact { event: :ring_ends, at: last }) }
  if stretch.state == :total { contacts.push(Contact { event: :totality_ends, at: last }) }
  if after == :sun_down { contacts.push(Contact { event: :sunset, at: last }) }
  if after == :clear { contacts.push(Contact { event: :last_touch, at: last }) }
  contacts
}

// The fastest that a town can see the gap between two edges change, in radians a second: between
// the sun's and the moon's, and between the sun's and the horizon. A rate that's too high only
// costs time, but one that's too low could skip a contact.
data Rates { disks: F64, horizon: F64 }

fn Rates.new(system: Sky, zenith: Vector) -> Rates {
  spin = system.day.radians_per_second() + system.sun.cycle.radians_per_second()
  turning = spin * zenith.xy().length()
  sun = edge_rate(system.sun, system.planet_radius, turning)
  moon = edge_rate(system.moon, system.planet_radius, turning)
  Rates { disks: sun + moon, horizon: sun + turning }
}

// A body's edge moves against the stars as the body drifts, and as it swells with nearness.
fn edge_rate(orbit: Orbit, planet_radius: F64, turning: F64) -> F64 {
  speed = orbit.radius * orbit.cycle.radians_per_second() + planet_radius * turning
  nearest = orbit.radius - planet_radius
  speed / nearest / angular_radius(orbit.body_radius, nearest).cos()
}

fn Rates.reading(self, seen: View) -> Reading<Phase> {
  state = seen.phase()
  to_horizon = (seen.altitude - seen.sun_radius).abs() / @horizon
  if state == :sun_down { return Reading { state, steady_seconds: to_horizon } }

  outer_gap = (seen.separation - (seen.sun_radius + seen.moon_radius)).abs()
  inner_gap = (seen.separation - (seen.sun_radius - seen.moon_radius).abs()).abs()
  Reading { state, steady_seconds: min(to_horizon, min(outer_gap, inner_gap) / @disks) }
}
