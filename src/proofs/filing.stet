part of filing

spec fn adds_title(before: Inboxes, after: Inboxes, title: Title) -> Bool {
  (every flight: Flight {
    after.has(flight) == (before.has(flight) or flight == title.inbound)
  })
    and every other: Title {
      (series_of(after, other) is not none)
        == (other == title or series_of(before, other) is not none)
    }
}

spec fn adds_message(before: Inboxes, after: Inboxes, received: Message) -> Bool {
  adds_title(before, after, received.title) and every title: Title, number: PartNumber {
    earlier = slot_of(before, title, number)
    slot_of(after, title, number)
      == if not is_copy(received, title, number) {
        earlier
      } else if earlier is none or earlier == :received(received.part) {
        :received(received.part)
      } else {
        :two_versions
      }
  }
}

proof fn message_is_filed(
  before: Inboxes,
  after: Inboxes,
  messages: [Message],
  dropped: [Title],
  received: Message,
) {
  require is_filed(before, messages, dropped), adds_message(before, after, received)
  claim is_filed(after, messages + [received], dropped)
}

proof fn title_is_filed(
  before: Inboxes,
  after: Inboxes,
  messages: [Message],
  dropped: [Title],
  title: Title,
) {
  require is_filed(before, messages, dropped), adds_title(before, after, title)
  require every other: Title, number: PartNumber {
    slot_of(after, other, number) == slot_of(before, other, number)
  }

  claim is_filed(after, messages, dropped + [title])
}
