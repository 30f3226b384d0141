part of filing

spec fn are_corrected(
  parts: Set<(Title, PartNumber)>,
  messages: [Message],
  dropped: [Header],
) -> Bool {
  every title: Title, number: PartNumber {
    parts.has((title, number))
      == ((any one in messages { one.is_correction and is_copy(one, title, number) })
        or dropped.has(Header { title, number, is_correction: true }))
  }
}

spec fn adds_title(before: Inboxes, after: Inboxes, title: Title, is_correction: Bool) -> Bool {
  (every flight: Flight {
    after.has(flight) == (before.has(flight) or flight == title.inbound)
  })
    and every other: Title {
      (series_of(after, other) is not none)
          == (other == title or series_of(before, other) is not none)
        and is_marked_corrected(after, other)
          == ((other == title and is_correction) or is_marked_corrected(before, other))
    }
}

spec fn adds_message(before: Inboxes, after: Inboxes, received: Message) -> Bool {
  adds_title(before, after, received.title, received.is_correction)
    and every title: Title, number: PartNumber {
      earlier = slot_of(before, title, number)
      slot_of(after, title, number)
        == if is_copy(received, title, number) {
          with_copy(earlier, received.part)
        } else {
          earlier
        }
    }
}

spec fn adds_header(before: Inboxes, after: Inboxes, header: Header) -> Bool {
  adds_title(before, after, header.title, header.is_correction)
    and every title: Title, number: PartNumber {
      earlier = slot_of(before, title, number)
      slot_of(after, title, number)
        == if earlier is none and title == header.title and number == header.number {
          :garbled
        } else {
          earlier
        }
    }
}

proof fn message_is_filed(
  before: Inboxes,
  after: Inboxes,
  messages: [Message],
  dropped: [Header],
  received: Message,
) {
  require is_filed(before, messages, dropped), adds_message(before, after, received)
  claim is_filed(after, messages + [received], dropped)
}

proof fn header_is_filed(
  before: Inboxes,
  after: Inboxes,
  messages: [Message],
  dropped: [Header],
  header: Header,
) {
  require is_filed(before, messages, dropped), adds_header(before, after, header)
  claim is_filed(after, messages, dropped + [header])
}

pub proof fn same_messages_stand(a: [Traffic], b: [Traffic]) {
  require has_same_messages(a, b)
  claim has_same_standing(a, b)

  prove every title: Title, number: PartNumber {
    has_correction(a, title, number) == has_correction(b, title, number)
  }
}

pub proof fn replaced_copies_never_stand(
  a: [Traffic],
  b: [Traffic],
  title: Title,
  number: PartNumber,
) {
  require has_correction(a, title, number), differ_only_in_plain_copies(a, b, title, number)
  claim has_same_standing(a, b)

  prove every other: Title, part: PartNumber {
    has_correction(a, other, part) == has_correction(b, other, part)
  }
}

pub proof fn same_messages_same_inboxes(a: [Traffic], b: [Traffic], one: Inboxes, other: Inboxes) {
  require has_same_standing(a, b)
  require is_filed(one, standing_messages(a), all_dropped(a)),
    is_filed(other, standing_messages(b), all_dropped(b))
  claim every flight: Flight { one.has(flight) == other.has(flight) }
  claim every flight, inbox in one { other.get(flight) is some(twin) and inbox.is_like(twin) }

  prove every title: Title {
    series.are_alike(series_of(one, title), series_of(other, title))
  } by {
    prove every number: PartNumber {
      slot_of(one, title, number) == slot_of(other, title, number)
    } by {
      same_slot(slot_of(one, title, number), a, slot_of(other, title, number), b, title, number)
    }
  }

  prove every flight, inbox in one { inbox.is_like(other[flight]) } by {
    prove every edition: inbound.Edition {
      series.are_alike(inbox.lists.get(edition), other[flight].lists.get(edition))
    } by {
      title = Title {
        inbound: flight,
        kind: if edition.is_fresh { :fresh } else { :list },
        revision: edition.revision,
      }

      prove series.are_alike(series_of(one, title), series_of(other, title))
    }

    prove every revision: message.Revision {
      series.are_alike(inbox.amendments.get(revision), other[flight].amendments.get(revision))
    } by {
      title = Title { inbound: flight, kind: :amendment, revision }
      prove series.are_alike(series_of(one, title), series_of(other, title))
    }
  }
}

proof fn same_slot(
  one: Slot?,
  a: [Traffic],
  other: Slot?,
  b: [Traffic],
  title: Title,
  number: PartNumber,
) {
  require has_same_standing(a, b)
  require is_slot_for(one, standing_messages(a), all_dropped(a), title, number)
  require is_slot_for(other, standing_messages(b), all_dropped(b), title, number)
  claim one == other
}

pub proof fn correction_is_marked(
  traffic: [Traffic],
  inboxes: Inboxes,
  title: Title,
  number: PartNumber,
) {
  require is_filed(inboxes, standing_messages(traffic), all_dropped(traffic))
  require has_correction(traffic, title, number)
  claim is_marked_corrected(inboxes, title) and slot_of(inboxes, title, number) is not none
}
