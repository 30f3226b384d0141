// Writes an inbound flight's amended list out as a fresh, consolidated one.
import ./desk { Arrival, Desk }
import ./flight { Flight }
import ./message { PartNumber, Revision, end_line, fresh_header_line, onward_line }
import ./tags { Range, Tag, abbreviate, tag_text }

// Why a list can't be issued.
pub type Refusal = held_up(List<Text>) | unassigned(Tag) | disputed(Tag) | limit_too_small

pub Refusal is Shown {
  fn text(self) -> Text {
    match self {
      :held_up(holdups) => holdups.join("; ")
      :unassigned(tag) => "it has no onward flight for {tag_text(tag)}"
      :disputed(tag) => "{tag_text(tag)} is listed for more than one onward flight"
      :limit_too_small => "the limit has no room for a heading and a range"
    }
  }
}

// Returns the messages of a fresh list. Whoever receives one will trust it, so a list with any
// doubt left in it is refused.
pub fn issue(desk: Desk, arrival: Arrival, limit: Size) -> List<Text> {
  claim if succeeds {
    every text in result { text.size <= limit }
  }

  claim if not arrival.holdups.is_empty() { fails }

  if not arrival.holdups.is_empty() { fail Refusal.held_up(arrival.holdups) }

  var tags_by_flight = Map<Flight, List<Tag>>()
  for tag in arrival.list.bags.onward.keys().sorted() {
    if arrival.list.bags.onward[tag].is_empty() { fail Refusal.unassigned(tag) }
    flight = desk.bags[tag].expected_on() else fail Refusal.disputed(tag)
    tags_by_flight.get_or_insert(flight, []).push(tag)
  }

  entries = tags_by_flight.keys().sorted().flat_map(flight => {
    abbreviate(tags_by_flight[flight]).map(range => (flight, range))
  })

  pack(arrival.flight, arrival.list.revision, entries, limit)
}

// Fills each part in turn. Every part repeats the heading that it begins under, so that losing one
// leaves no bag in the next unassigned.
fn pack(
  inbound: Flight,
  revision: Revision,
  entries: [(Flight, Range)],
  limit: Size,
) -> List<Text> {
  claim if succeeds {
    every text in result { text.size <= limit }
  }

  var messages = List<Text>(), number: PartNumber = 1, heading: Flight? = none
  var text = fresh_header_line(inbound, revision, number)
  if not has_room(text, "", number, limit) { fail Refusal.limit_too_small }

  for (flight, range) in entries {
    var lines = entry_lines(flight, range, heading)
    if heading is not none and not has_room(text, lines, number, limit) {
      messages.push(text + end_line(number, is_last: false))
      number += 1
      text = fresh_header_line(inbound, revision, number)
      lines = entry_lines(flight, range, heading: none)
    }

    if not has_room(text, lines, number, limit) { fail Refusal.limit_too_small }
    text.add(lines)
    heading = flight
  }

  messages.push(text + end_line(number, is_last: true))
  messages
}

fn entry_lines(flight: Flight, range: Range, heading: Flight?) -> Text {
  if heading == flight { "{range}\n" } else { "{onward_line(flight)}{range}\n" }
}

// Any part might turn out to be the last, so this leaves room for that longer end line.
fn has_room(text: Str, more: Str, number: PartNumber, limit: Size) -> Bool {
  text.size + more.size + end_line(number, is_last: true).size <= limit
}
