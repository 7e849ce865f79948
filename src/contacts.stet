// Names the seconds at which a town's eclipse changes phase.
import ./calendar { Span }
import ./timeline { Stretch }
import ./view { Phase }

pub table Event   | label: Str {
  first_touch     | "first touch"
  sunrise         | "sunrise"
  totality_begins | "totality begins"
  ring_begins     | "ring begins"
  greatest        | "greatest"
  ring_ends       | "ring ends"
  totality_ends   | "totality ends"
  sunset          | "sunset"
  last_touch      | "last touch"
}

// A beginning is the first second of its phase, and an end is the last.
pub data Contact { event: Event, at: Int }

pub spec fn are_in_sequence(contacts: [Contact]) -> Bool {
  every later in 0..contacts.size {
    every earlier in 0..later { contacts[earlier].at <= contacts[later].at }
  }
}

// Says whether an event belongs to a second, from its phase and those a second before and after.
pub spec fn happens(event: Event, before: Phase, now: Phase, after: Phase) -> Bool {
  match event {
    :first_touch => before == :clear and now.is_eclipse()
    :sunrise => before == :sun_down and now.is_eclipse()
    :totality_begins => before != :total and now == :total
    :ring_begins => before != :annular and now == :annular
    :greatest => false
    :ring_ends => now == :annular and after != :annular
    :totality_ends => now == :total and after != :total
    :sunset => now.is_eclipse() and after == :sun_down
    :last_touch => now.is_eclipse() and after == :clear
  }
}

spec fn belongs_to(contact: Contact, stretch: Stretch<Phase>) -> Bool {
  if contact.event is :totality_begins | :totality_ends {
    stretch.state == :total
      and (contact.at == stretch.span.first or contact.at == stretch.span.last)
  } else {
    stretch.span.has(contact.at)
  }
}

// Says whether a contact happens in a stretch, given the states of the stretches on each side.
spec fn marks(contact: Contact, stretch: Stretch<Phase>, before: Phase, after: Phase) -> Bool {
  stretch.span.has(contact.at)
    and happens(
      contact.event,
      if contact.at == stretch.span.first { before } else { stretch.state },
      stretch.state,
      if contact.at == stretch.span.last { after } else { stretch.state },
    )
}

pub spec fn state_of(stretches: [Stretch<Phase>], index: Int) -> Phase {
  if 0 <= index < stretches.size { stretches[index].state } else { :clear }
}

pub spec fn marks_stretch(contact: Contact, stretches: [Stretch<Phase>], index: Int) -> Bool {
  0 <= index < stretches.size
    and marks(
      contact,
      stretches[index],
      state_of(stretches, index - 1),
      state_of(stretches, index + 1),
    )
}

pub fn list_contacts(stretches: [Stretch<Phase>], greatest: Int) -> List<Contact> {
  proved require timeline.are_in_order(stretches)
  claim are_in_sequence(result)
  claim every contact in result {
    any stretch in stretches { belongs_to(contact, stretch) }
  }

  proved require every index in 1..stretches.size {
    stretches[index - 1].state != stretches[index].state
  }

  claim every contact in result {
    if contact.event == :greatest {
      contact.at == greatest
    } else {
      any index in 0..stretches.size { marks_stretch(contact, stretches, index) }
    }
  }

  claim every index in 0..stretches.size {
    every contact: Contact {
      if marks_stretch(contact, stretches, index) { result.has(contact) }
    }
  }

  var contacts = List<Contact>()
  for index, stretch in stretches {
    invariant every contact in contacts {
      any done in 0..index { belongs_to(contact, stretches[done]) }
    }

    if not stretch.state.is_eclipse() { continue }
    before = stretches.get(index - 1)?.state else :clear
    after = stretches.get(index + 1)?.state else :clear
    contacts.append(contacts_of(stretch, before, after, greatest))
  }

  contacts
}

fn contacts_of(
  stretch: Stretch<Phase>,
  before: Phase,
  after: Phase,
  greatest: Int,
) -> List<Contact> {
  claim are_in_sequence(result)
  claim every contact in result { belongs_to(contact, stretch) }
  proved require stretch.state.is_eclipse() and before != stretch.state and after != stretch.state
  claim every contact in result {
    if contact.event == :greatest {
      contact.at == greatest
    } else {
      marks(contact, stretch, before, after)
    }
  }

  claim every contact: Contact {
    if marks(contact, stretch, before, after) { result.has(contact) }
  }

  Span { first, last } = stretch.span
  var contacts = List<Contact>()
  if before == :clear { contacts.push(Contact { event: :first_touch, at: first }) }
  if before == :sun_down { contacts.push(Contact { event: :sunrise, at: first }) }
  if stretch.state == :total {
    contacts.push(Contact { event: :totality_begins, at: first })
  }

  if stretch.state == :annular { contacts.push(Contact { event: :ring_begins, at: first }) }
  if stretch.span.has(greatest) { contacts.push(Contact { event: :greatest, at: greatest }) }
  if stretch.state == :annular { contacts.push(Contact { event: :ring_ends, at: last }) }
  if stretch.state == :total { contacts.push(Contact { event: :totality_ends, at: last }) }
  if after == :sun_down { contacts.push(Contact { event: :sunset, at: last }) }
  if after == :clear { contacts.push(Contact { event: :last_touch, at: last }) }
  contacts
}
