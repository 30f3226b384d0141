// Files each message under its inbound flight and its title, unless a correction has replaced it.
part proofs/filing

import ./flight { Flight }
import ./inbound { Inbox }
import ./message { Header, Message, PartNumber, Title }
import ./reader { Traffic }
import ./series { Series, Slot, are_one_version, says_all_of, with_copy }

pub type Inboxes = Map<Flight, Inbox>

pub fn file_traffic(traffic: [Traffic]) -> Inboxes {
  claim is_filed(result, standing_messages(traffic), all_dropped(traffic))

  // With no correction, every message counts.
  claim if (every one in all_messages(traffic) { not one.is_correction })
      and (every header in all_dropped(traffic) { not header.is_correction }) {
    is_filed(result, all_messages(traffic), all_dropped(traffic))
  }

  corrected = corrected_parts(traffic)
  var inboxes = Map<Flight, Inbox>()
  for done, batch in traffic {
    invariant is_filed(
      inboxes,
      standing(all_messages(traffic[..done]), traffic),
      all_dropped(traffic[..done]),
    )

    spec messages = standing(all_messages(traffic[..done]), traffic)
    spec dropped = all_dropped(traffic[..done])

    for at, good in batch.good {
      // The inboxes hold just what the messages so far say.
      invariant is_filed(inboxes, messages + standing(batch.messages()[..at], traffic), dropped)

      received = good.message
      is_corrected = corrected.has((received.title, received.part.number))
      if is_corrected and not received.is_correction { continue }

      spec before = inboxes
      spec filed = messages + standing(batch.messages()[..at], traffic)
      file_message(edit inboxes, received)
      proof message_is_filed(before, inboxes, filed, dropped, received)
    }

    // A dropped message still shows that its part exists, so that's now awaited.
    headers = batch.damage.filter_map(damage => damage.header)
    spec filed = messages + standing(batch.messages(), traffic)
    for at, header in headers {
      invariant is_filed(inboxes, filed, dropped + headers[..at])

      spec before = inboxes
      file_header(edit inboxes, header)
      proof header_is_filed(before, inboxes, filed, dropped + headers[..at], header)
    }
  }

  inboxes
}

// These are found before anything is filed, since a correction may overtake the copy that it
// replaces. One that was dropped still shows that its part was wrong.
pub fn corrected_parts(traffic: [Traffic]) -> Set<(Title, PartNumber)> {
  claim every title: Title, number: PartNumber {
    result.has((title, number)) == has_correction(traffic, title, number)
  }

  var parts = Set<(Title, PartNumber)>()
  for done, batch in traffic {
    invariant are_corrected(parts, all_messages(traffic[..done]), all_dropped(traffic[..done]))

    spec messages = all_messages(traffic[..done])
    spec dropped = all_dropped(traffic[..done])

    for at, good in batch.good {
      invariant are_corrected(parts, messages + batch.messages()[..at], dropped)

      received = good.message
      if received.is_correction { parts.add((received.title, received.part.number)) }
    }

    headers = batch.damage.filter_map(damage => damage.header)
    for at, header in headers {
      invariant are_corrected(parts, messages + batch.messages(), dropped + headers[..at])

      if header.is_correction { parts.add((header.title, header.number)) }
    }
  }

  parts
}

fn file_message(edit inboxes: Inboxes, received: Message) {
  claim adds_message(old inboxes, inboxes, received)

  edit series = inboxes.get_or_insert(received.title.inbound, Inbox {}).series(received.title)
  series.receive(received.part)
  if received.is_correction { series.note_correction() }
}

fn file_header(edit inboxes: Inboxes, header: Header) {
  claim adds_header(old inboxes, inboxes, header)

  edit series = inboxes.get_or_insert(header.title.inbound, Inbox {}).series(header.title)
  series.receive_garbled(header.number)
  if header.is_correction { series.note_correction() }
}

// Whatever else has come, only another correction of its part can keep a correction from being
// used.
pub proof fn correction_is_its_part(traffic: [Traffic], inboxes: Inboxes, correction: Message) {
  require is_filed(inboxes, standing_messages(traffic), all_dropped(traffic))
  require correction.is_correction, all_messages(traffic).has(correction)
  require every other in all_messages(traffic) {
    if other.is_correction and is_copy(other, correction.title, correction.part.number) {
      says_all_of(correction.part, other.part)
    }
  }

  claim slot_of(inboxes, correction.title, correction.part.number) == :received(correction.part)
}

pub proof fn dropped_correction_is_awaited(traffic: [Traffic], inboxes: Inboxes, header: Header) {
  require is_filed(inboxes, standing_messages(traffic), all_dropped(traffic))
  require header.is_correction, all_dropped(traffic).has(header)
  require every one in all_messages(traffic) {
    not (one.is_correction and is_copy(one, header.title, header.number))
  }

  claim slot_of(inboxes, header.title, header.number) == :garbled
}

// Every copy counts of a part that has no correction of its own.
pub proof fn other_parts_are_left_alone(
  traffic: [Traffic],
  inboxes: Inboxes,
  title: Title,
  number: PartNumber,
) {
  require is_filed(inboxes, standing_messages(traffic), all_dropped(traffic))
  require not has_correction(traffic, title, number)
  claim is_slot_for(
    slot_of(inboxes, title, number),
    all_messages(traffic),
    all_dropped(traffic),
    title,
    number,
  )
}

pub spec fn all_messages(traffic: [Traffic]) -> [Message] {
  traffic.flat_map(batch => batch.messages())
}

// The headers of the messages that were dropped as garbled.
pub spec fn all_dropped(traffic: [Traffic]) -> [Header] {
  traffic.flat_map(batch => batch.damage.filter_map(damage => damage.header))
}

// Whether a correction of this part has come, or at least its header.
pub spec fn has_correction(traffic: [Traffic], title: Title, number: PartNumber) -> Bool {
  (any one in all_messages(traffic) { one.is_correction and is_copy(one, title, number) })
    or all_dropped(traffic).has(Header { title, number, is_correction: true })
}

// The messages that no correction has replaced.
pub spec fn standing_messages(traffic: [Traffic]) -> [Message] {
  standing(all_messages(traffic), traffic)
}

spec fn standing(messages: [Message], traffic: [Traffic]) -> [Message] {
  messages.filter(
    one => one.is_correction or not has_correction(traffic, one.title, one.part.number)
  )
}

// Each has every message that the other has, in any order, any number of times and in any file.
pub spec fn has_same_messages(a: [Traffic], b: [Traffic]) -> Bool {
  (every received: Message {
    all_messages(a).has(received) == all_messages(b).has(received)
  }) and every header: Header { all_dropped(a).has(header) == all_dropped(b).has(header) }
}

// The same, leaving out the messages that have been replaced.
pub spec fn has_same_standing(a: [Traffic], b: [Traffic]) -> Bool {
  (every received: Message {
    standing_messages(a).has(received) == standing_messages(b).has(received)
  }) and every header: Header { all_dropped(a).has(header) == all_dropped(b).has(header) }
}

// They have the same messages, apart from readable copies of this part that aren't corrections.
pub spec fn differ_only_in_plain_copies(
  a: [Traffic],
  b: [Traffic],
  title: Title,
  number: PartNumber,
) -> Bool {
  (every one: Message {
    (is_copy(one, title, number) and not one.is_correction)
      or all_messages(a).has(one) == all_messages(b).has(one)
  }) and every header: Header { all_dropped(a).has(header) == all_dropped(b).has(header) }
}

// The inboxes hold just what these messages say. Nothing here depends on their order or number.
pub spec fn is_filed(inboxes: Inboxes, messages: [Message], dropped: [Header]) -> Bool {
  (every flight, _ in inboxes {
    any title: Title {
      title.inbound == flight and series_of(inboxes, title) is not none
    }
  })
    and (every title: Title {
      (series_of(inboxes, title) is not none)
        == ((any header in dropped { header.title == title })
          or any received in messages { received.title == title })
    })
    and (every title: Title {
      is_marked_corrected(inboxes, title)
        == ((any header in dropped { header.title == title and header.is_correction })
          or any received in messages { received.title == title and received.is_correction })
    })
    and every title: Title, number: PartNumber {
      is_slot_for(slot_of(inboxes, title, number), messages, dropped, title, number)
    }
}

spec fn is_slot_for(
  slot: Slot?,
  messages: [Message],
  dropped: [Header],
  title: Title,
  number: PartNumber,
) -> Bool {
  match slot {
    none | some(:garbled) => (every one in messages { not is_copy(one, title, number) })
      and (slot is not none)
        == (any header in dropped { header.title == title and header.number == number })
    some(:received(part)) => (any one in messages {
      is_copy(one, title, number) and one.part.follows == part.follows
    })
      and (any one in messages { is_copy(one, title, number) and one.part.seal == part.seal })
      and every one in messages {
        if is_copy(one, title, number) { says_all_of(part, one.part) }
      }
    some(:two_versions) => any one in messages {
      any other in messages {
        is_copy(one, title, number)
          and is_copy(other, title, number)
          and not are_one_version(one.part, other.part)
      }
    }
  }
}

spec fn is_copy(received: Message, title: Title, number: PartNumber) -> Bool {
  received.title == title and received.part.number == number
}

spec fn series_of(inboxes: Inboxes, title: Title) -> Series? {
  (try inboxes.get(title.inbound)).find(title)
}

spec fn is_marked_corrected(inboxes: Inboxes, title: Title) -> Bool {
  series_of(inboxes, title) is some(series) and series.is_corrected
}

pub spec fn slot_of(inboxes: Inboxes, title: Title, number: PartNumber) -> Slot? {
  (try series_of(inboxes, title)).slots.get(number)
}
