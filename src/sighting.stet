// Follows one eclipse from one town.
part proofs/sighting

import ./calendar { Span }
import ./sky { Sky, Vector }
import ./speed_limits { SpeedLimits }
import ./timeline { Reading, Stretch }
import ./view { Phase, View, is_wholly_covered, is_wholly_risen }

pub table Event   | label: Str {
  first_touch     | "first touch"
  sunrise         | "sunrise"
  totality_begins | "totality begins"
  ring_begins     | "ring begins"
  greatest        | "greatest"
  ring_ends       | "ring ends"
  totality_ends   | "totality ends"
  sunset          | "sunset"
  last_touch      | "last touch"
}

// A beginning is the first second of its phase, and an end is the last.
pub data Contact { event: Event, at: Int }

pub spec fn are_in_sequence(contacts: [Contact]) -> Bool {
  every later in 0..contacts.size {
    every earlier in 0..later { contacts[earlier].at <= contacts[later].at }
  }
}

// `view` is the sky at the `greatest` moment, and `climax` is the unbroken run of the same phase
// around it. `visit` is the run of all phases around it, from first touch or sunrise to last touch
// or sunset. A town that's carried in and out of the shadow has a round of contacts for each visit.
pub type Sighting {
  pub readonly greatest: Int,
  pub readonly view: View,
  pub readonly climax: Span,
  pub readonly visit: Span,
  pub readonly contacts: List<Contact>,
}
  claim are_in_sequence(@contacts)
  claim @climax.has(@greatest)
  claim @visit.has(@climax.first) and @visit.has(@climax.last)

pub fn Sighting.kind(self) -> Phase { @view.phase() }

pub fn view_at(system: Sky, zenith: Vector, at: Int) -> View { View(system.snapshot(at), zenith) }

// The town's phase never changes sooner than a reading promised. See speed_limits.stet.
pub spec fn keeps_promises(system: Sky, zenith: Vector, eclipse: Span) -> Bool {
  timeline.keeps_promises(eclipse, at => {
    read_phase(SpeedLimits(system, zenith), view_at(system, zenith, at))
  })
}

// The sky counts as clear before the shadow reaches the planet, and after it has left.
pub spec fn phase_at(system: Sky, zenith: Vector, eclipse: Span, at: Int) -> Phase {
  if eclipse.first <= at <= eclipse.last { view_at(system, zenith, at).phase() } else { :clear }
}

// No second of the eclipse is deeper than `kind`, which lasts for all of the span and no longer.
pub spec fn is_climax(system: Sky, zenith: Vector, eclipse: Span, span: Span, kind: Phase) -> Bool {
  kind.is_eclipse()
    and (every at in eclipse.first..=eclipse.last {
      phase_at(system, zenith, eclipse, at).depth <= kind.depth
    })
    and (every at in span.first..=span.last { phase_at(system, zenith, eclipse, at) == kind })
    and phase_at(system, zenith, eclipse, span.first - 1) != kind
    and phase_at(system, zenith, eclipse, span.last + 1) != kind
}

// The town sees some eclipse for all of the span, and none for a second on either side of it.
pub spec fn is_visit(system: Sky, zenith: Vector, eclipse: Span, span: Span) -> Bool {
  (every at in span.first..=span.last { phase_at(system, zenith, eclipse, at).is_eclipse() })
    and not phase_at(system, zenith, eclipse, span.first - 1).is_eclipse()
    and not phase_at(system, zenith, eclipse, span.last + 1).is_eclipse()
}

// Says whether an event belongs to a second, from its phase and those a second before and after.
pub spec fn happens(event: Event, before: Phase, now: Phase, after: Phase) -> Bool {
  match event {
    :first_touch => before == :clear and now.is_eclipse()
    :sunrise => before == :sun_down and now.is_eclipse()
    :totality_begins => before != :total and now == :total
    :ring_begins => before != :annular and now == :annular
    :greatest => false
    :ring_ends => now == :annular and after != :annular
    :totality_ends => now == :total and after != :total
    :sunset => now.is_eclipse() and after == :sun_down
    :last_touch => now.is_eclipse() and after == :clear
  }
}

pub spec fn happens_at(system: Sky, zenith: Vector, eclipse: Span, contact: Contact) -> Bool {
  happens(
    contact.event,
    phase_at(system, zenith, eclipse, contact.at - 1),
    phase_at(system, zenith, eclipse, contact.at),
    phase_at(system, zenith, eclipse, contact.at + 1),
  )
}

// Returns what the town at `zenith` sees during an eclipse, or none if it sees nothing of it.
pub fn follow(system: Sky, zenith: Vector, eclipse: Span) -> Sighting? {
  claim if result is some(seen) and seen.kind() == :total {
    is_wholly_covered(view_at(system, zenith, seen.greatest))
      and is_wholly_risen(view_at(system, zenith, seen.greatest))
  }

  claim if result is some(seen) {
    every contact in seen.contacts {
      if contact.event is :totality_begins | :totality_ends {
        is_wholly_covered(view_at(system, zenith, contact.at))
          and is_wholly_risen(view_at(system, zenith, contact.at))
      }
    }
  }

  claim if result is some(seen) {
    every contact in seen.contacts { eclipse.has(contact.at) }
  }

  claim if result is some(seen) { identical(seen.view, view_at(system, zenith, seen.greatest)) }

  // No view is missed, and the town is judged by the deepest phase that it sees at any second.
  claim if keeps_promises(system, zenith, eclipse) {
    if result is some(seen) {
      is_climax(system, zenith, eclipse, seen.climax, seen.kind())
    } else {
      every at in eclipse.first..=eclipse.last {
        not phase_at(system, zenith, eclipse, at).is_eclipse()
      }
    }
  }

  claim if keeps_promises(system, zenith, eclipse) and result is some(seen) {
    is_visit(system, zenith, eclipse, seen.visit)
  }

  // In the unbroken phase around the greatest moment, the moon never comes farther across the sun.
  claim if result is some(seen) and stays_under_ceiling(system, zenith, seen.climax) {
    every at in seen.climax.first..=seen.climax.last {
      not (view_at(system, zenith, at).magnitude() > seen.view.magnitude())
    }
  }

  // Each contact is listed at the very second at which it happens, and at no other.
  claim if keeps_promises(system, zenith, eclipse) and result is some(seen) {
    every contact in seen.contacts {
      if contact.event == :greatest {
        contact.at == seen.greatest
      } else {
        happens_at(system, zenith, eclipse, contact)
      }
    }
  }

  claim if keeps_promises(system, zenith, eclipse) and result is some(seen) {
    every contact: Contact {
      if happens_at(system, zenith, eclipse, contact) { seen.contacts.has(contact) }
    }
  }

  limits = SpeedLimits(system, zenith)
  stretches = timeline.stretches(eclipse, at => read_phase(limits, view_at(system, zenith, at)))
  prove if keeps_promises(system, zenith, eclipse) { is_sky(system, zenith, eclipse, stretches) }
  proof all_marks_are_contacts(system, zenith, eclipse, stretches)

  best = try find_climax(system, zenith, stretches)
  proof climax_is_deepest(system, zenith, eclipse, stretches, best)

  visit = visit_around(stretches, best)
  proof run_is_visit(system, zenith, eclipse, stretches, visit)

  greatest = deepest(system, zenith, best.span)
  Sighting {
    greatest,
    view: view_at(system, zenith, greatest),
    climax: best.span,
    visit,
    contacts: list_contacts(stretches, greatest),
  }
}

// Returns the deepest stretch, or none if no stretch is an eclipse.
fn find_climax(system: Sky, zenith: Vector, stretches: [Stretch<Phase>]) -> Stretch<Phase>? {
  claim if result is some(best) {
    stretches.has(best)
      and best.state.is_eclipse()
      and every stretch in stretches { stretch.state.depth <= best.state.depth }
  } else {
    every stretch in stretches { not stretch.state.is_eclipse() }
  }

  stretches.filter(stretch => stretch.state.is_eclipse()).max_by(stretch => {
    cover = view_at(system, zenith, deepest(system, zenith, stretch.span)).cover()
    (stretch.state.depth, cover, stretch.span.seconds())
  })
}

// The stretches from `first` to `last` are all eclipses, and those on each side of them aren't.
spec fn is_run(stretches: [Stretch<Phase>], first: Int, last: Int) -> Bool {
  0 <= first <= last < stretches.size
    and (every index in first..=last { stretches[index].state.is_eclipse() })
    and not state_of(stretches, first - 1).is_eclipse()
    and not state_of(stretches, last + 1).is_eclipse()
}

spec fn spans_run(span: Span, stretches: [Stretch<Phase>]) -> Bool {
  any first in 0..stretches.size {
    any last in first..stretches.size {
      is_run(stretches, first, last)
        and span.first == stretches[first].span.first
        and span.last == stretches[last].span.last
    }
  }
}

fn visit_around(stretches: [Stretch<Phase>], climax: Stretch<Phase>) -> Span {
  proved require timeline.are_in_order(stretches) and climax.state.is_eclipse()
  claim result.has(climax.span.first) and result.has(climax.span.last)
  claim spans_run(result, stretches)

  var first = stretches.find(climax) else panic("the climax is one of the stretches")
  var last = first
  while first > 0 and stretches[first - 1].state.is_eclipse() { first -= 1 }
  while last + 1 < stretches.size and stretches[last + 1].state.is_eclipse() { last += 1 }
  Span { first: stretches[first].span.first, last: stretches[last].span.last }
}

// The moon never comes farther across the town's sun than its ceiling allows for.
pub spec fn stays_under_ceiling(system: Sky, zenith: Vector, span: Span) -> Bool {
  timeline.stays_under(
    span,
    at => view_at(system, zenith, at),
    seen => seen.magnitude(),
    (from, to, seconds) => SpeedLimits(system, zenith).ceiling(from, to, seconds),
  )
}

fn deepest(system: Sky, zenith: Vector, span: Span) -> Int {
  claim span.has(result)
  claim if stays_under_ceiling(system, zenith, span) {
    every at in span.first..=span.last {
      not (view_at(system, zenith, at).magnitude() > view_at(system, zenith, result).magnitude())
    }
  }

  limits = SpeedLimits(system, zenith)
  timeline.peak(
    span,
    at => view_at(system, zenith, at),
    seen => seen.magnitude(),
    (from, to, seconds) => limits.ceiling(from, to, seconds),
  )
}

spec fn belongs_to(contact: Contact, stretch: Stretch<Phase>) -> Bool {
  if contact.event is :totality_begins | :totality_ends {
    stretch.state == :total
      and (contact.at == stretch.span.first or contact.at == stretch.span.last)
  } else {
    stretch.span.has(contact.at)
  }
}

// Says whether a contact happens in a stretch, given the states of the stretches on each side.
spec fn marks(contact: Contact, stretch: Stretch<Phase>, before: Phase, after: Phase) -> Bool {
  stretch.span.has(contact.at)
    and happens(
      contact.event,
      if contact.at == stretch.span.first { before } else { stretch.state },
      stretch.state,
      if contact.at == stretch.span.last { after } else { stretch.state },
    )
}

spec fn state_of(stretches: [Stretch<Phase>], index: Int) -> Phase {
  if 0 <= index < stretches.size { stretches[index].state } else { :clear }
}

spec fn marks_stretch(contact: Contact, stretches: [Stretch<Phase>], index: Int) -> Bool {
  0 <= index < stretches.size
    and marks(
      contact,
      stretches[index],
      state_of(stretches, index - 1),
      state_of(stretches, index + 1),
    )
}

fn list_contacts(stretches: [Stretch<Phase>], greatest: Int) -> List<Contact> {
  proved require timeline.are_in_order(stretches)
  claim are_in_sequence(result)
  claim every contact in result {
    any stretch in stretches { belongs_to(contact, stretch) }
  }

  proved require every index in 1..stretches.size {
    stretches[index - 1].state != stretches[index].state
  }

  claim every contact in result {
    if contact.event == :greatest {
      contact.at == greatest
    } else {
      any index in 0..stretches.size { marks_stretch(contact, stretches, index) }
    }
  }

  claim every index in 0..stretches.size {
    every contact: Contact {
      if marks_stretch(contact, stretches, index) { result.has(contact) }
    }
  }

  var contacts = List<Contact>()
  for index, stretch in stretches {
    invariant every contact in contacts {
      any done in 0..index { belongs_to(contact, stretches[done]) }
    }

    if not stretch.state.is_eclipse() { continue }
    before = stretches.get(index - 1)?.state else :clear
    after = stretches.get(index + 1)?.state else :clear
    contacts.append(contacts_of(stretch, before, after, greatest))
  }

  contacts
}

fn contacts_of(
  stretch: Stretch<Phase>,
  before: Phase,
  after: Phase,
  greatest: Int,
) -> List<Contact> {
  claim are_in_sequence(result)
  claim every contact in result { belongs_to(contact, stretch) }
  proved require stretch.state.is_eclipse() and before != stretch.state and after != stretch.state
  claim every contact in result {
    if contact.event == :greatest {
      contact.at == greatest
    } else {
      marks(contact, stretch, before, after)
    }
  }

  claim every contact: Contact {
    if marks(contact, stretch, before, after) { result.has(contact) }
  }

  Span { first, last } = stretch.span
  var contacts = List<Contact>()
  if before == :clear { contacts.push(Contact { event: :first_touch, at: first }) }
  if before == :sun_down { contacts.push(Contact { event: :sunrise, at: first }) }
  if stretch.state == :total {
    contacts.push(Contact { event: :totality_begins, at: first })
  }

  if stretch.state == :annular { contacts.push(Contact { event: :ring_begins, at: first }) }
  if stretch.span.has(greatest) { contacts.push(Contact { event: :greatest, at: greatest }) }
  if stretch.state == :annular { contacts.push(Contact { event: :ring_ends, at: last }) }
  if stretch.state == :total { contacts.push(Contact { event: :totality_ends, at: last }) }
  if after == :sun_down { contacts.push(Contact { event: :sunset, at: last }) }
  if after == :clear { contacts.push(Contact { event: :last_touch, at: last }) }
  contacts
}

// The same as `keeps_promises`, for the strides that `uncounted` takes.
pub spec fn keeps_horizon_limit(
  system: Sky,
  zenith: Vector,
  eclipse: Span,
  credited: Phase,
) -> Bool {
  timeline.keeps_promises(eclipse, at => {
    horizon_reading(SpeedLimits(system, zenith), view_at(system, zenith, at), credited)
  })
}

// Returns the deepest phase that the disks reach while the horizon cuts the sun, even under the
// ground, or none if that's no deeper than what the town is credited with. It's only for warnings.
pub fn uncounted(system: Sky, zenith: Vector, eclipse: Span, credited: Phase) -> Phase? {
  // No warning is made up.
  claim if result is some(phase) {
    phase.depth > credited.depth and any at in eclipse.first..=eclipse.last {
      view_at(system, zenith, at).is_cut() and view_at(system, zenith, at).overlap() == phase
    }
  }

  // The sun on the horizon is never darker than the town is told.
  claim if keeps_horizon_limit(system, zenith, eclipse, credited) {
    every at in eclipse.first..=eclipse.last {
      if view_at(system, zenith, at).is_cut() {
        view_at(system, zenith, at).overlap().depth <= (result else credited).depth
      }
    }
  }

  limits = SpeedLimits(system, zenith)
  stretches = timeline.stretches(eclipse, at => {
    horizon_reading(limits, view_at(system, zenith, at), credited)
  })

  phases = stretches.filter_map(stretch => stretch.state)
  prove every stretch in stretches {
    if stretch.state is some(phase) { phases.has(phase) }
  }

  prove if keeps_horizon_limit(system, zenith, eclipse, credited) {
    every at in eclipse.first..=eclipse.last {
      if horizon_reading(limits, view_at(system, zenith, at), credited).state is some(phase) {
        phases.has(phase)
      }
    }
  }

  phases.max_by(phase => phase.depth)
}

// Returns the town's phase, with a promise of how long it will last.
fn read_phase(limits: SpeedLimits, seen: View) -> Reading<Phase> {
  state = seen.phase()
  to_horizon = (seen.altitude - seen.sun_radius).abs() / limits.horizon
  if state == :sun_down { return Reading { state, steady_seconds: to_horizon } }
  Reading { state, steady_seconds: min(to_horizon, limits.seconds_to_contact(seen)) }
}

// The state is the disks' phase, if the horizon cuts the sun and that's deeper than `credited`.
fn horizon_reading(limits: SpeedLimits, seen: View, credited: Phase) -> Reading<Phase?> {
  claim result.state
    == if seen.is_cut() and seen.overlap().depth > credited.depth {
      some(seen.overlap())
    } else {
      none
    }

  to_horizon = (seen.altitude.abs() - seen.sun_radius).abs() / limits.horizon
  to_contact = limits.seconds_to_contact(seen)
  match (seen.is_cut(), seen.overlap().depth > credited.depth) {
    (true, true) => Reading { state: seen.overlap(), steady_seconds: min(to_horizon, to_contact) }
    (true, false) => Reading { state: none, steady_seconds: to_contact }
    (false, true) => Reading { state: none, steady_seconds: to_horizon }
    (false, false) => Reading { state: none, steady_seconds: max(to_horizon, to_contact) }
  }
}
