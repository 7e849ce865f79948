// Follows one eclipse from one town, and finds the phase and the moment that it's judged by.
part proofs/sighting

import ./calendar { Span }
import ./contacts { Contact, are_in_sequence, happens, list_contacts, marks_stretch, state_of }
import ./sky { Sky, Vector }
import ./speed_limits { SpeedLimits }
import ./timeline { Reading, Stretch }
import ./view { Phase, View, is_wholly_covered, is_wholly_risen }

// `view` is the sky at the `greatest` moment, and `climax` is the unbroken run of the same phase
// around it. `visit` is the run of all phases around it, from first touch or sunrise to last touch
// or sunset. A town that's carried in and out of the shadow has a round of contacts for each visit.
pub type Sighting {
  pub readonly greatest: Int,
  pub readonly view: View,
  pub readonly climax: Span,
  pub readonly visit: Span,
  pub readonly contacts: List<Contact>,
}
  claim are_in_sequence(@contacts)
  claim @climax.has(@greatest)
  claim @visit.has(@climax.first) and @visit.has(@climax.last)

pub fn Sighting.kind(self) -> Phase { @view.phase() }

pub fn view_at(system: Sky, zenith: Vector, at: Int) -> View { View(system.snapshot(at), zenith) }

// The town's phase never changes sooner than a reading promised. See speed_limits.stet.
pub spec fn keeps_promises(system: Sky, zenith: Vector, eclipse: Span) -> Bool {
  timeline.keeps_promises(eclipse, at => {
    read_phase(SpeedLimits(system, zenith), view_at(system, zenith, at))
  })
}

// The sky counts as clear before the shadow reaches the planet, and after it has left.
pub spec fn phase_at(system: Sky, zenith: Vector, eclipse: Span, at: Int) -> Phase {
  if eclipse.first <= at <= eclipse.last { view_at(system, zenith, at).phase() } else { :clear }
}

// No second of the eclipse is deeper than `kind`, which lasts for all of the span and no longer.
pub spec fn is_climax(system: Sky, zenith: Vector, eclipse: Span, span: Span, kind: Phase) -> Bool {
  kind.is_eclipse()
    and (every at in eclipse.first..=eclipse.last {
      phase_at(system, zenith, eclipse, at).depth <= kind.depth
    })
    and (every at in span.first..=span.last { phase_at(system, zenith, eclipse, at) == kind })
    and phase_at(system, zenith, eclipse, span.first - 1) != kind
    and phase_at(system, zenith, eclipse, span.last + 1) != kind
}

// The town sees some eclipse for all of the span, and none for a second on either side of it.
pub spec fn is_visit(system: Sky, zenith: Vector, eclipse: Span, span: Span) -> Bool {
  (every at in span.first..=span.last { phase_at(system, zenith, eclipse, at).is_eclipse() })
    and not phase_at(system, zenith, eclipse, span.first - 1).is_eclipse()
    and not phase_at(system, zenith, eclipse, span.last + 1).is_eclipse()
}

pub spec fn happens_at(system: Sky, zenith: Vector, eclipse: Span, contact: Contact) -> Bool {
  happens(
    contact.event,
    phase_at(system, zenith, eclipse, contact.at - 1),
    phase_at(system, zenith, eclipse, contact.at),
    phase_at(system, zenith, eclipse, contact.at + 1),
  )
}

// Returns what the town at `zenith` sees during an eclipse, or none if it sees nothing of it.
pub fn follow(system: Sky, zenith: Vector, eclipse: Span) -> Sighting? {
  claim if result is some(seen) and seen.kind() == :total {
    is_wholly_covered(view_at(system, zenith, seen.greatest))
      and is_wholly_risen(view_at(system, zenith, seen.greatest))
  }

  claim if result is some(seen) {
    every contact in seen.contacts {
      if contact.event is :totality_begins | :totality_ends {
        is_wholly_covered(view_at(system, zenith, contact.at))
          and is_wholly_risen(view_at(system, zenith, contact.at))
      }
    }
  }

  claim if result is some(seen) {
    every contact in seen.contacts { eclipse.has(contact.at) }
  }

  claim if result is some(seen) { identical(seen.view, view_at(system, zenith, seen.greatest)) }

  // No view is missed, and the town is judged by the deepest phase that it sees at any second.
  claim if keeps_promises(system, zenith, eclipse) {
    if result is some(seen) {
      is_climax(system, zenith, eclipse, seen.climax, seen.kind())
    } else {
      every at in eclipse.first..=eclipse.last {
        not phase_at(system, zenith, eclipse, at).is_eclipse()
      }
    }
  }

  claim if keeps_promises(system, zenith, eclipse) and result is some(seen) {
    is_visit(system, zenith, eclipse, seen.visit)
  }

  // In the unbroken phase around the greatest moment, the moon never comes farther across the sun.
  claim if result is some(seen) and stays_under_ceiling(system, zenith, seen.climax) {
    every at in seen.climax.first..=seen.climax.last {
      not (view_at(system, zenith, at).magnitude() > seen.view.magnitude())
    }
  }

  // Each contact is listed at the very second at which it happens, and at no other.
  claim if keeps_promises(system, zenith, eclipse) and result is some(seen) {
    every contact in seen.contacts {
      if contact.event == :greatest {
        contact.at == seen.greatest
      } else {
        happens_at(system, zenith, eclipse, contact)
      }
    }
  }

  claim if keeps_promises(system, zenith, eclipse) and result is some(seen) {
    every contact: Contact {
      if happens_at(system, zenith, eclipse, contact) { seen.contacts.has(contact) }
    }
  }

  limits = SpeedLimits(system, zenith)
  stretches = timeline.stretches(eclipse, at => read_phase(limits, view_at(system, zenith, at)))
  prove if keeps_promises(system, zenith, eclipse) { is_sky(system, zenith, eclipse, stretches) }
  proof all_marks_are_contacts(system, zenith, eclipse, stretches)

  best = try find_climax(system, zenith, stretches)
  proof climax_is_deepest(system, zenith, eclipse, stretches, best)

  visit = visit_around(stretches, best)
  proof run_is_visit(system, zenith, eclipse, stretches, visit)

  greatest = deepest(system, zenith, best.span)
  Sighting {
    greatest,
    view: view_at(system, zenith, greatest),
    climax: best.span,
    visit,
    contacts: list_contacts(stretches, greatest),
  }
}

// Returns the deepest stretch, or none if no stretch is an eclipse.
fn find_climax(system: Sky, zenith: Vector, stretches: [Stretch<Phase>]) -> Stretch<Phase>? {
  claim if result is some(best) {
    stretches.has(best)
      and best.state.is_eclipse()
      and every stretch in stretches { stretch.state.depth <= best.state.depth }
  } else {
    every stretch in stretches { not stretch.state.is_eclipse() }
  }

  stretches.filter(stretch => stretch.state.is_eclipse()).max_by(stretch => {
    cover = view_at(system, zenith, deepest(system, zenith, stretch.span)).cover()
    (stretch.state.depth, cover, stretch.span.seconds())
  })
}

// The stretches from `first` to `last` are all eclipses, and those on each side of them aren't.
spec fn is_run(stretches: [Stretch<Phase>], first: Int, last: Int) -> Bool {
  0 <= first <= last < stretches.size
    and (every index in first..=last { stretches[index].state.is_eclipse() })
    and not state_of(stretches, first - 1).is_eclipse()
    and not state_of(stretches, last + 1).is_eclipse()
}

spec fn spans_run(span: Span, stretches: [Stretch<Phase>]) -> Bool {
  any first in 0..stretches.size {
    any last in first..stretches.size {
      is_run(stretches, first, last)
        and span.first == stretches[first].span.first
        and span.last == stretches[last].span.last
    }
  }
}

fn visit_around(stretches: [Stretch<Phase>], climax: Stretch<Phase>) -> Span {
  proved require timeline.are_in_order(stretches) and climax.state.is_eclipse()
  claim result.has(climax.span.first) and result.has(climax.span.last)
  claim spans_run(result, stretches)

  var first = stretches.find(climax) else panic("the climax is one of the stretches")
  var last = first
  while first > 0 and stretches[first - 1].state.is_eclipse() { first -= 1 }
  while last + 1 < stretches.size and stretches[last + 1].state.is_eclipse() { last += 1 }
  Span { first: stretches[first].span.first, last: stretches[last].span.last }
}

// The moon never comes farther across the town's sun than its ceiling allows for.
pub spec fn stays_under_ceiling(system: Sky, zenith: Vector, span: Span) -> Bool {
  timeline.stays_under(
    span,
    at => view_at(system, zenith, at),
    seen => seen.magnitude(),
    (from, to, seconds) => SpeedLimits(system, zenith).ceiling(from, to, seconds),
  )
}

fn deepest(system: Sky, zenith: Vector, span: Span) -> Int {
  claim span.has(result)
  claim if stays_under_ceiling(system, zenith, span) {
    every at in span.first..=span.last {
      not (view_at(system, zenith, at).magnitude() > view_at(system, zenith, result).magnitude())
    }
  }

  limits = SpeedLimits(system, zenith)
  timeline.peak(
    span,
    at => view_at(system, zenith, at),
    seen => seen.magnitude(),
    (from, to, seconds) => limits.ceiling(from, to, seconds),
  )
}

// Returns the town's phase, with a promise of how long it will last.
fn read_phase(limits: SpeedLimits, seen: View) -> Reading<Phase> {
  state = seen.phase()
  to_horizon = (seen.altitude - seen.sun_radius).abs() / limits.horizon
  if state == :sun_down { return Reading { state, steady_seconds: to_horizon } }
  Reading { state, steady_seconds: min(to_horizon, limits.seconds_to_contact(seen)) }
}
