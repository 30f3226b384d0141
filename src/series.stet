// Puts the parts of one list or amendment together.
import ./message { Heading, Part, PartNumber }
import ./tags { Range, Tag }

// Nothing says which of two different copies is right, so such a part counts as missing.
type Slot = received(Part) | two_versions

pub type Series { slots: Map<PartNumber, Slot> = Map() }

// Some tags and the heading that applies to them, if it's known.
pub data Run { heading: Heading?, ranges: List<Range> }

pub fn Run.tags(self) -> List<Tag> { @ranges.flat_map(range => range.tags()) }

pub fn Series.new() -> Series { Series {} }

// A part that came in two versions doesn't count.
pub fn Series.has_any_part(self) -> Bool { @slots.any((_, slot) => slot is :received(_)) }

pub fn Series.receive(edit self, part: Part) {
  edit slot = @slots.get_or_insert(part.number, :received(part))
  if slot != :received(part) { slot = :two_versions }
}

pub fn Series.is_complete(self) -> Bool {
  // The last part has come, and so has every part before it, in one version.
  claim if result {
    @slots.get(@slots.size) is some(:received(part)) and part.is_last
  }

  claim if result {
    every number: PartNumber {
      number > @slots.size or @slots.get(number) is some(:received(_))
    }
  }

  for number in 1..=@slots.size {
    some(:received(part)) = @slots.get(number) else return false
    if part.is_last != (number == @slots.size) { return false }
  }

  not @slots.is_empty()
}

// Says what keeps the series from being complete.
pub fn Series.faults(self) -> List<Text> {
  var faults = List<Text>(), previous = 0, has_ended = false
  for number in @slots.keys().sorted() {
    if has_ended {
      faults.push("part {number} is after the last part")
    } else if number - previous == 2 {
      faults.push("part {number - 1} is missing")
    } else if number - previous > 2 {
      faults.push("parts {previous + 1} to {number - 1} are missing")
    }

    match @slots[number] {
      :received(part) => has_ended = has_ended or part.is_last
      :two_versions => faults.push("part {number} came in two versions")
    }

    previous = number
  }

  if not has_ended { faults.push("the last part is missing") }
  faults
}

// Returns all the tags that have been received, in the order of their parts.
pub fn Series.runs(self) -> List<Run> {
  var parts = @slots.filter_map((_, slot) => if slot is :received(part) { part } else { none })
  parts.sort_by(part => part.number)

  var runs = List<Run>()
  for i, heading in inherited_headings(parts) {
    runs.push(Run { heading, ranges: parts[i].leading })
    for section in parts[i].sections {
      runs.push(Run { heading: section.heading, ranges: section.ranges })
    }
  }

  runs
}

// Returns, for each part, the heading that applies to the tags above its own first heading.
fn inherited_headings(parts: [Part]) -> List<Heading?> {
  claim result.size == parts.size
  claim every i in 0..parts.size { result[i] == carried_into(parts, i) }

  // A heading never crosses a missing part: it's the last one of an earlier part, and there are as
  // many parts in between as their numbers say.
  claim every i in 0..parts.size {
    if result[i] is some(heading) {
      any source in 0..i {
        parts[source].sections.last()?.heading == heading
          and parts[i].number - parts[source].number == i - source
      }
    }
  }

  var headings = List<Heading?>(), current: Heading? = none
  for i, part in parts {
    if i > 0 and not continues(parts[i - 1], part) { current = none }
    headings.push(current)
    if part.sections.last() is some(section) { current = section.heading }
  }

  headings
}

fn continues(earlier: Part, later: Part) -> Bool {
  later.number - earlier.number == 1 and not earlier.is_last
}

// Looks back from a part for the nearest heading, and gives up at a gap.
spec fn carried_into(parts: [Part], i: Int) -> Heading? {
  if not (0 < i < parts.size) { return none }
  previous = parts[i - 1]
  if previous.is_last or parts[i].number != previous.number + 1 { return none }
  if previous.sections.last() is some(section) {
    section.heading
  } else {
    carried_into(parts, i - 1)
  }
}
