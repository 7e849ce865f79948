// Carries what the timeline proves about stretches over to the single seconds of a town's sky.
part of sighting

// The stretches are the town's sky, second for second.
spec fn is_sky(system: Sky, zenith: Vector, eclipse: Span, stretches: [Stretch<Phase>]) -> Bool {
  stretches.size > 0
    and stretches[0].span.first == eclipse.first
    and stretches[stretches.size - 1].span.last == eclipse.last
    and (every index in 1..stretches.size {
      stretches[index - 1].span.last + 1 == stretches[index].span.first
    })
    and (every at in eclipse.first..=eclipse.last {
      any stretch in stretches { stretch.span.has(at) }
    })
    and every stretch in stretches {
      every at in stretch.span.first..=stretch.span.last {
        phase_at(system, zenith, eclipse, at) == stretch.state
      }
    }
}

proof fn mark_is_contact(
  system: Sky,
  zenith: Vector,
  eclipse: Span,
  stretches: [Stretch<Phase>],
  contact: Contact,
) {
  require is_sky(system, zenith, eclipse, stretches)
  claim happens_at(system, zenith, eclipse, contact)
    == any index in 0..stretches.size { marks_stretch(contact, stretches, index) }

  prove every index in 0..stretches.size {
    if stretches[index].span.has(contact.at) {
      happens_at(system, zenith, eclipse, contact) == marks_stretch(contact, stretches, index)
    }
  }
}

proof fn all_marks_are_contacts(
  system: Sky,
  zenith: Vector,
  eclipse: Span,
  stretches: [Stretch<Phase>],
) {
  claim if is_sky(system, zenith, eclipse, stretches) {
    every contact: Contact {
      happens_at(system, zenith, eclipse, contact)
        == any index in 0..stretches.size { marks_stretch(contact, stretches, index) }
    }
  }

  if not is_sky(system, zenith, eclipse, stretches) { return }

  prove every contact: Contact {
    happens_at(system, zenith, eclipse, contact)
      == any index in 0..stretches.size { marks_stretch(contact, stretches, index) }
  } by {
    mark_is_contact(system, zenith, eclipse, stretches, contact)
  }
}

proof fn climax_is_deepest(
  system: Sky,
  zenith: Vector,
  eclipse: Span,
  stretches: [Stretch<Phase>],
  best: Stretch<Phase>,
) {
  require stretches.has(best), best.state.is_eclipse()
  require every stretch in stretches { stretch.state.depth <= best.state.depth }
  require every index in 1..stretches.size { stretches[index - 1].state != stretches[index].state }
  claim if is_sky(system, zenith, eclipse, stretches) {
    is_climax(system, zenith, eclipse, best.span, best.state)
  }
}

proof fn run_is_visit(
  system: Sky,
  zenith: Vector,
  eclipse: Span,
  stretches: [Stretch<Phase>],
  span: Span,
) {
  require timeline.are_in_order(stretches), spans_run(span, stretches)
  claim if is_sky(system, zenith, eclipse, stretches) { is_visit(system, zenith, eclipse, span) }
}
