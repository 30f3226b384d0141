// Writes an inbound flight's amended list out as a fresh, consolidated one.
import ./check { check_size, checked_text, with_check }
import ./desk { Arrival, Desk }
import ./flight { Flight }
import ./inbound { Change }
import ./message {
  PartNumber, Revision, end_words, follows_line, fresh_header_line, onward_line, seal_line,
}
import ./seal { seal_of, seal_spec }
import ./series { Run }
import ./tags { Range, Tag, abbreviate, tag_text }

// Some bags and their onward flight.
type Entry = (Flight, Range)

// This has room for the longest header, FOLLOWS line, heading, range, end line and check together.
const ample_limit = 172

// A list has no more parts than bags, so up to this many, its part numbers leave room in less.
const usual_bags = 1_000_000
const usual_ample_limit = 150

// Why a list can't be issued.
pub type Refusal =
  | changed(first: Change, others: Size)
  | held_up(List<Text>)
  | unassigned(Tag)
  | disputed(Tag)
  | limit_too_small

pub Refusal is Shown {
  fn text(self) -> Text {
    match self {
      :changed(first, 0) => "{first}"
      :changed(first, others) => "{first}, and {others.with_noun("other bag", "other bags")}"
      :held_up(holdups) => holdups.join("; ")
      :unassigned(tag) => "it has no onward flight for {tag_text(tag)}"
      :disputed(tag) => "{tag_text(tag)} is listed for more than one onward flight"
      :limit_too_small => "the limit has no room for a heading and a range"
    }
  }
}

// Returns the messages of a fresh list. Whoever receives one will trust it, so a list with any
// doubt left in it is refused.
pub fn issue(desk: Desk, arrival: Arrival, limit: Size) -> List<Text> {
  proved require desk.holds(arrival)
  claim if succeeds {
    every text in result { text.size <= limit }
  }

  claim if not arrival.changes.is_empty() { fails }
  claim if not arrival.holdups.is_empty() { fails }
  claim if not is_beyond_doubt(desk, arrival) { fails }

  // Any other list is issued, unless the limit is very small.
  claim if arrival.changes.is_empty()
      and arrival.holdups.is_empty()
      and is_beyond_doubt(desk, arrival)
      and is_ample(limit, arrival.list.bags.onward.size) {
    succeeds
  }

  // The messages spell out the same bags on the same flights.
  claim if succeeds {
    any entries: List<Entry> {
      has_bags_of(entries, arrival)
        and spell_out(result, arrival.flight, arrival.list.revision, entries)
    }
  }

  // This comes first, so that no other refusal hides a change.
  if arrival.changes.first() is some(first) {
    changed_bags = Set.of(arrival.changes.map(change => change.tag))
    fail Refusal.changed(first, changed_bags.size - 1)
  }

  if not arrival.holdups.is_empty() { fail Refusal.held_up(arrival.holdups) }
  pack(arrival.flight, arrival.list.revision, entries_of(desk, arrival), limit)
}

spec fn is_ample(limit: Int, bags: Int) -> Bool {
  limit >= ample_limit or (limit >= usual_ample_limit and bags <= usual_bags)
}

// Returns the list's bags as ranges, in the order of their flights and tags.
fn entries_of(desk: Desk, arrival: Arrival) -> List<Entry> {
  proved require desk.holds(arrival)
  claim succeeds == is_beyond_doubt(desk, arrival)
  claim if succeeds { has_bags_of(result, arrival) }
  claim if succeeds { result.size <= arrival.list.bags.onward.size }

  var tags_by_flight = Map<Flight, List<Tag>>()
  tags = arrival.list.bags.onward.keys().sorted()
  for at, tag in tags {
    invariant every i in 0..at { is_certain(desk, arrival, tags[i]) }
    invariant tags_by_flight.values().sum(its_tags => its_tags.size) == at
    invariant every flight: Flight, bag: Tag {
      (tags_by_flight.get(flight) is some(its_tags) and its_tags.has(bag))
        == (tags[..at].has(bag) and arrival.sends(bag, flight))
    }

    if arrival.list.bags.onward[tag].is_empty() { fail Refusal.unassigned(tag) }
    flight = desk.bags[tag].expected_on() else fail Refusal.disputed(tag)
    prove arrival.sends(tag, arrival.list.bags.onward[tag][0])
    prove every other: Flight { arrival.sends(tag, other) == (other == flight) }
    tags_by_flight.get_or_insert(flight, []).push(tag)
  }

  var entries = List<Entry>()
  flights = tags_by_flight.keys().sorted()
  proof sizes_add_up(tags_by_flight, flights)
  for at, flight in flights {
    invariant entries.size <= flights[..at].sum(onward => size_at(tags_by_flight, onward))
    invariant every onward: Flight, bag: Tag {
      sends(entries, bag, onward) == (flights[..at].has(onward) and arrival.sends(bag, onward))
    }

    entries.append(entries_for(flight, tags_by_flight[flight]))
  }

  entries
}

spec fn size_at(groups: Map<Flight, List<Tag>>, flight: Flight) -> Int {
  if groups.get(flight) is some(group) { group.size } else { 0 }
}

proof fn sizes_add_up(groups: Map<Flight, List<Tag>>, flights: [Flight]) {
  require is_permutation(flights, groups.keys())
  claim flights.sum(flight => size_at(groups, flight)) == groups.values().sum(group => group.size)
}

fn entries_for(flight: Flight, tags: [Tag]) -> List<Entry> {
  claim result.size <= tags.size
  claim every other: Flight, tag: Tag {
    sends(result, tag, other) == (other == flight and tags.has(tag))
  }

  abbreviate(tags).map(range => (flight, range))
}

// The list names a flight for each of its bags, and no list names another.
pub spec fn is_beyond_doubt(desk: Desk, arrival: Arrival) -> Bool {
  every tag, _ in arrival.list.bags.onward { is_certain(desk, arrival, tag) }
}

spec fn is_certain(desk: Desk, arrival: Arrival, tag: Tag) -> Bool {
  arrival.list.bags.onward.get(tag) is some(flights)
    and flights.size > 0
    and desk.bags.get(tag) is some(bag)
    and bag.onward.size == 1
}

// They have the same bags on the same flights.
spec fn has_bags_of(entries: [Entry], arrival: Arrival) -> Bool {
  every flight: Flight, tag: Tag { sends(entries, tag, flight) == arrival.sends(tag, flight) }
}

spec fn sends(entries: [Entry], tag: Tag, flight: Flight) -> Bool {
  any (onward, range) in entries {
    onward == flight and range.first <= tag < range.first + range.count
  }
}

// Fills each part in turn. Every part repeats the heading that it begins under, so that losing one
// leaves no bag in the next unassigned, and names the tag that it follows. The last of several has
// the seal, even if that leaves it no bags.
fn pack(inbound: Flight, revision: Revision, entries: [Entry], limit: Size) -> List<Text> {
  claim if succeeds {
    every text in result { text.size <= limit }
  }

  claim if is_ample(limit, entries.size) { succeeds }
  claim if succeeds { spell_out(result, inbound, revision, entries) }

  var writer = Writer { inbound, revision, limit, text: fresh_header_line(inbound, revision, 1) }
  if not writer.has_room("") { fail Refusal.limit_too_small }

  var heading: Flight? = none
  spec var finished: [[Entry]] = []
  spec var current: [Entry] = []
  for at, (flight, range) in entries {
    invariant writer.inbound == inbound and writer.revision == revision and writer.limit == limit
    invariant finished.flat_map(part => part) + current == entries[..at]
    invariant heading == current.last()?.0 and current.last() == entries[..at].last()
    invariant writer.number <= max(at, 1)
    invariant writer.has_room("") and writer.has_written(finished, current)

    var lines = entry_lines(flight, range, heading)
    if heading is not none and not writer.has_room(lines) {
      writer.begin_next_part(follows: entries[at - 1].1.last())
      lines = entry_lines(flight, range, heading: none)
      spec finished = finished + [current]
      spec current = []
    }

    prove writer.has_written(finished, current)
    writer.add(lines)
    heading = flight
    spec current = current + [(flight, range)]
  }

  if writer.number > 1 {
    seal = seal_line(seal_of(runs_of(entries)))
    prove seal.bytes == seal_text(entries)
    if not writer.has_room(seal) {
      writer.begin_next_part(follows: entries[entries.size - 1].1.last())
      spec finished = finished + [current]
      spec current = []
    }

    prove writer.has_written(finished, current)
    writer.add(seal)
  }

  writer.finish_part(is_last: true)
  prove are_written(
    writer.messages,
    inbound,
    revision,
    Split { parts: finished + [current] },
    entries,
  )
  writer.messages
}

// A fresh list's finished messages, and the part that's being written.
type Writer {
  inbound: Flight,
  revision: Revision,
  limit: Size,
  messages: List<Text> = [],
  number: PartNumber = 1,
  text: Text,
}

// Any part might turn out to be the last, so this leaves room for that longer end line.
fn Writer.has_room(self, lines: Str) -> Bool {
  @text.size + lines.size + end_words(@number, is_last: true).size + check_size <= @limit
}

fn Writer.add(edit self, lines: Str) {
  if not @has_room(lines) { fail Refusal.limit_too_small }
  @text.add(lines)
}

fn Writer.begin_next_part(edit self, follows: Tag) {
  claim every finished: List<List<Entry>>, current: List<Entry> {
    if (old self).has_written(finished, current)
        and (old self).has_room("")
        and current.last() is some((_, range))
        and range.last() == follows {
      @has_written(finished + [current], [])
    }
  }

  @finish_part(is_last: false)
  @number += 1
  @text = fresh_header_line(@inbound, @revision, @number) + follows_line(follows)
}

fn Writer.finish_part(edit self, is_last: Bool) {
  @messages.push(with_check(@text + end_words(@number, is_last)))
}

// Its messages spell out the `finished` parts within the limit, and its text the `current` one.
spec fn Writer.has_written(self, finished: [[Entry]], current: [Entry]) -> Bool {
  @number == @messages.size + 1
    and finished.size == @messages.size
    and (every sent in @messages { sent.size <= @limit })
    and (every i, sent in @messages {
      sent.bytes
        == part_text(@inbound, @revision, i + 1, before(finished, i), finished[i], [], false)
    })
    and @text.bytes
      == header_text(@inbound, @revision, @number, before(finished, finished.size))
        + body_text(current)
}

fn runs_of(entries: [Entry]) -> List<Run> {
  claim result.size == entries.size
  claim every i, run in result {
    run.heading == :add(entries[i].0) and run.ranges == [entries[i].1]
  }

  entries.map(((flight, range)) => Run { heading: :add(flight), ranges: [range] })
}

spec data Split { parts: List<List<Entry>> }

// The messages are the parts of a fresh list, numbered from 1, that has these entries and no
// others.
spec fn spell_out(messages: [Text], inbound: Flight, revision: Revision, entries: [Entry]) -> Bool {
  any split: Split { are_written(messages, inbound, revision, split, entries) }
}

spec fn are_written(
  messages: [Text],
  inbound: Flight,
  revision: Revision,
  split: Split,
  entries: [Entry],
) -> Bool {
  split.parts.flat_map(part => part) == entries
    and messages.size == split.parts.size
    and messages.size > 0
    and every i, text in messages {
      text.bytes == part_text(
        inbound,
        revision,
        i + 1,
        before(split.parts, i),
        split.parts[i],
        if i > 0 and i + 1 == messages.size { seal_text(entries) } else { [] },
        i + 1 == messages.size,
      )
    }
}

// The entry that the part before this one ends with.
spec fn before(parts: [[Entry]], index: Int) -> Entry? { (try parts.get(index - 1)).last() }

spec fn part_text(
  inbound: Flight,
  revision: Revision,
  number: Int,
  previous: Entry?,
  entries: [Entry],
  seal: [u8],
  is_last: Bool,
) -> [u8] {
  end = if is_last { "END LAST PART {number}".bytes } else { "END PART {number}".bytes }
  checked_text(header_text(inbound, revision, number, previous) + body_text(entries) + seal + end)
}

spec fn seal_text(entries: [Entry]) -> [u8] {
  "SEAL ".bytes + zero_padded(seal_spec(runs_of(entries)), 5) + "\n".bytes
}

spec fn header_text(inbound: Flight, revision: Revision, number: Int, previous: Entry?) -> [u8] {
  header = "FRESH {inbound} AFTER {revision} PART {number}\n".bytes
  (_, range) = previous else return header
  header + "FOLLOWS {tag_text(range.first + range.count - 1)}\n".bytes
}

// Each range has a heading above it, unless the range before it in this part has the same flight.
spec fn body_text(entries: [Entry]) -> [u8] {
  (flight, range) = entries.last() else return []
  earlier = entries[..entries.size - 1]
  body_text(earlier)
    + if earlier.last()?.0 == flight {
      "{range}\n".bytes
    } else {
      "ONWARD {flight}\n{range}\n".bytes
    }
}

fn entry_lines(flight: Flight, range: Range, heading: Flight?) -> Text {
  claim result.size <= 36

  if heading == flight { "{range}\n" } else { "{onward_line(flight)}{range}\n" }
}
