// Puts the parts of one list or amendment together.
part proofs/series

import ./message { Heading, Part, PartNumber, Section }
import ./seal { seal_of, seal_spec }
import ./tags { Range, Tag, spelled_out }

// Nothing says which of two different copies is right, so such a part counts as missing. So does
// one that has only come garbled.
pub type Slot = received(Part) | two_versions | garbled

pub type Series {
  pub readonly slots: Map<PartNumber, Slot> = Map(),
  pub readonly is_corrected: Bool = false,  // whether any part has a correction, even a dropped one
}
  claim every number, slot in @slots {
    if slot is :received(part) { part.number == number }
  }

// Some tags and the heading that applies to them, if it's known.
pub data Run { heading: Heading?, ranges: List<Range> }

pub spec fn Run.covers(self, tag: Tag) -> Bool {
  any range in @ranges { range.first <= tag < range.first + range.count }
}

pub fn Run.tags(self) -> List<Tag> {
  claim every tag: Tag { result.has(tag) == @covers(tag) }
  claim result == spelled_out(@ranges)

  @ranges.flat_map(range => range.tags())
}

pub fn Series.new() -> Series { Series {} }

// A part that came garbled or in two versions doesn't count.
pub fn Series.has_any_part(self) -> Bool {
  claim result == any _, slot in @slots { slot is :received(_) }

  @slots.any((_, slot) => slot is :received(_))
}

pub fn Series.receive(edit self, part: Part) {
  claim @slots.get(part.number) == with_copy((old @slots).get(part.number), part)
  claim every other: PartNumber {
    other == part.number or @slots.get(other) == (old @slots).get(other)
  }

  edit slot = @slots.get_or_insert(part.number, :received(part))
  match slot {
    :garbled => slot = :received(part)
    :two_versions => {}
    :received(held) => if not is_resend(held, part) {
      slot = :two_versions
    } else if held.follows != part.follows or held.seal != part.seal {
      slot = :received(Part {
        ..held,
        follows: held.follows else part.follows,
        seal: held.seal else part.seal,
      })
    }
  }
}

fn is_resend(held: Part, part: Part) -> Bool {
  if held.follows is some(one) and part.follows is some(other) and one != other { return false }
  if held.seal is some(one) and part.seal is some(other) and one != other { return false }
  held.is_last == part.is_last and held.leading == part.leading and held.sections == part.sections
}

// A copy of the same version can only add its FOLLOWS line and its seal, and any other spoils its
// part for good.
pub spec fn with_copy(slot: Slot?, part: Part) -> Slot {
  match slot {
    none | some(:garbled) => :received(part)
    some(:received(held)) if are_one_version(held, part) => :received(Part {
      ..part,
      follows: part.follows else held.follows,
      seal: part.seal else held.seal,
    })
    else => :two_versions
  }
}

// They're the same, except that either may lack the FOLLOWS line or the seal.
pub spec fn are_one_version(one: Part, other: Part) -> Bool {
  other == Part { ..one, follows: other.follows, seal: other.seal }
    and (one.follows is none or other.follows is none or one.follows == other.follows)
    and (one.seal is none or other.seal is none or one.seal == other.seal)
}

// They're the same, except that `other` may lack the FOLLOWS line or the seal.
pub spec fn says_all_of(part: Part, other: Part) -> Bool {
  other == Part { ..part, follows: other.follows, seal: other.seal }
    and (other.follows is none or other.follows == part.follows)
    and (other.seal is none or other.seal == part.seal)
}

// Every tag keeps its heading, and a complete series stays complete.
pub proof fn resend_loses_nothing(before: Series, held: Part, resent: Part, after: Series) {
  require before.slots.get(resent.number) == :received(held)
  require are_one_version(held, resent)
  require not before.has_break_before(resent), before.fits_seal_of(resent)
  require after.is_corrected == before.is_corrected
  require every number: PartNumber {
    slot = before.slots.get(number)
    after.slots.get(number) == if number == resent.number { with_copy(slot, resent) } else { slot }
  }

  claim after.all_runs() == before.all_runs()
  claim after.is_whole() == before.is_whole()

  same_meaning_same_runs(before, after, Int.max_value())
  prove every last: PartNumber { after.ends_at(last) == before.ends_at(last) }
}

pub fn Series.receive_garbled(edit self, number: PartNumber) {
  // It shows that its part exists, and spoils no readable copy.
  claim @slots.get(number) == ((old @slots).get(number) else :garbled)
  claim every other: PartNumber {
    other == number or @slots.get(other) == (old @slots).get(other)
  }

  if not @slots.has(number) { @slots[number] = :garbled }
}

pub fn Series.note_correction(edit self) { @is_corrected = true }

// The last part has come, and so has every part before it, in one version, and no other. Each
// takes up where the one before it left off.
pub spec fn Series.ends_at(self, last: PartNumber) -> Bool {
  every number: PartNumber {
    if number <= last {
      @slots.get(number) is some(:received(part))
        and part.is_last == (number == last)
        and not @has_break_before(part)
    } else {
      not @slots.has(number)
    }
  }
}

// It has every part, and they fit the seal. This is the spec of `is_complete`. Throughout the
// program, a name with "whole" is a spec, and the code says "complete" for the same thing.
pub spec fn Series.is_whole(self) -> Bool {
  any last: PartNumber {
    @ends_at(last) and @part(last) is some(part) and @fits_seal_of(part)
  }
}

// It has every part, so nothing but its seal can keep it from being whole, and that does.
pub spec fn Series.fails_only_its_seal(self) -> Bool {
  (any last: PartNumber { @ends_at(last) }) and not @is_whole()
}

// A correction changes the bags that were sealed, so the seal isn't checked after one.
spec fn Series.fits_seal_of(self, part: Part) -> Bool {
  seal = part.seal else return true
  @is_corrected or seal == seal_spec(@all_runs())
}

// Whether every part has come, and they fit any seal.
pub fn Series.is_complete(self) -> Bool {
  claim result == @is_whole()

  @has_every_part() and not @has_wrong_seal()
}

// Whether it's complete, leaving its seal aside.
pub fn Series.has_every_part(self) -> Bool {
  claim result == any last: PartNumber { @ends_at(last) }
  claim if result { @ends_at(@slots.size) }

  prove every last: PartNumber {
    if @ends_at(last) { last == @slots.size }
  } by {
    counts_its_parts(self, last)
  }

  for number in 1..=@slots.size {
    some(:received(part)) = @slots.get(number) else return false
    if part.is_last != (number == @slots.size) or @has_break_before(part) { return false }
  }

  proof has_room_for(self, @slots.size)
  not @slots.is_empty()
}

// This is for a series that has every part.
fn Series.has_wrong_seal(self) -> Bool {
  claim result == (@part(@slots.size) is some(last) and not @fits_seal_of(last))

  not @is_corrected
    and @slots.get(@slots.size) is some(:received(last))
    and last.seal is some(seal)
    and seal != seal_of(@runs())
}

fn Series.has_break_before(self, part: Part) -> Bool {
  claim result == (@part(part.number - 1) is some(earlier) and not joins(earlier, part))

  part.number > 1
    and @slots.get(part.number - 1) is some(:received(earlier))
    and not follows_on(earlier, part)
}

fn follows_on(earlier: Part, later: Part) -> Bool {
  claim result == joins(earlier, later)

  tag = later.follows else return true
  ending = if earlier.sections.last() is some(section) { section.tags } else { earlier.leading }
  ending.ranges.last() is some(range) and range.last() == tag
}

// If the later part names a tag, the earlier one's last line ends with that tag.
spec fn joins(earlier: Part, later: Part) -> Bool {
  tag = later.follows else return true
  ending = earlier.sections.last()?.tags else earlier.leading
  ending.ranges.last() is some(range) and range.first + range.count == tag + 1
}

// Says what keeps the series from being complete.
pub fn Series.faults(self) -> List<Text> {
  claim result.is_empty() == @is_whole()

  var faults = List<Text>(), previous = 0, has_ended = false
  numbers = @slots.keys().sorted()
  spec count = max(numbers.size, 1)
  proof numbers_in_order(self, numbers)
  for at, number in numbers {
    invariant previous == if at == 0 { 0 } else { numbers[at - 1] }
    invariant if faults.is_empty() {
      previous == at and (at > 0 or not has_ended) and every n in 1..=previous {
        @slots.get(n) is some(:received(part))
          and part.is_last == (has_ended and n == previous)
          and not @has_break_before(part)
      }
    }

    invariant if @ends_at(count) { faults.is_empty() }

    if has_ended {
      faults.push("part {number} is after the last part")
    } else if number - previous == 2 {
      faults.push("part {number - 1} is missing")
    } else if number - previous > 2 {
      faults.push("parts {previous + 1} to {number - 1} are missing")
    }

    match @slots[number] {
      :received(part) => {
        if @has_break_before(part) {
          faults.push("part {number} doesn't follow on from part {number - 1}")
        }

        has_ended = has_ended or part.is_last
      }
      :two_versions => faults.push("part {number} came in two versions")
      :garbled => faults.push("part {number} is missing")
    }

    previous = number
  }

  prove if faults.is_empty() and has_ended { @ends_at(count) }
  if not has_ended { faults.push("the last part is missing") }
  if faults.is_empty() and @has_wrong_seal() { faults.push("its seal doesn't match") }
  faults
}

// Returns all the tags that have been received, in the order of their parts.
pub fn Series.runs(self) -> List<Run> {
  claim result == @all_runs()

  parts = @parts()
  var runs = List<Run>()
  for i, heading in inherited_headings(parts) {
    invariant runs == @runs_up_to(if i == 0 { 0 } else { parts[i - 1].number })

    proof next_part(self, parts, i)
    spec earlier = runs

    runs.push(Run { heading, ranges: parts[i].leading.ranges })
    for at, section in parts[i].sections {
      invariant runs
        == earlier
          + [Run { heading, ranges: parts[i].leading.ranges }]
          + section_runs(parts[i].sections[..at])

      runs.push(Run { heading: section.heading, ranges: section.tags.ranges })
    }
  }

  proof gap_adds_nothing(
    self,
    if parts.size == 0 { 0 } else { parts[parts.size - 1].number },
    Int.max_value(),
  )
  runs
}

pub spec fn Series.all_runs(self) -> [Run] {
  opaque
  @runs_up_to(Int.max_value())
}

// Every tag of every part from 1 to `number` that has come, under the heading that applies to it.
spec fn Series.runs_up_to(self, number: Int) -> [Run] {
  if number < 1 { return [] }
  part = @part(number) else return @runs_up_to(number - 1)
  @runs_up_to(number - 1)
    + [Run { heading: @heading_above(number), ranges: part.leading.ranges }]
    + section_runs(part.sections)
}

spec fn section_runs(sections: [Section]) -> [Run] {
  sections.map(section => Run { heading: section.heading, ranges: section.tags.ranges })
}

// The nearest heading in the parts before this one, unless something is missing on the way to it.
spec fn Series.heading_above(self, number: Int) -> Heading? {
  if number <= 1 { return none }
  previous = try @part(number - 1)
  if previous.is_last or (@part(number) is some(part) and not joins(previous, part)) { return none }
  section = previous.sections.last() else return @heading_above(number - 1)
  section.heading
}

spec fn Series.part(self, number: Int) -> Part? {
  if 1 <= number <= Int.max_value() and @slots.get(number) is some(:received(part)) {
    part
  } else {
    none
  }
}

fn Series.parts(self) -> List<Part> {
  claim @has_in_order(result)

  var parts = @slots.filter_map((_, slot) => if slot is :received(part) { part } else { none })
  parts.sort_by(part => part.number)
  parts
}

spec fn Series.has_in_order(self, parts: [Part]) -> Bool {
  (every j in 0..parts.size {
    every i in 0..j { parts[i].number < parts[j].number }
  })
    and (every part in parts { @part(part.number) == part })
    and every number, slot in @slots {
      slot is not :received(_) or any part in parts { part.number == number }
    }
}

// Returns, for each part, the heading that applies to the tags above its own first heading.
fn inherited_headings(parts: [Part]) -> List<Heading?> {
  claim result.size == parts.size
  claim every i in 0..parts.size { result[i] == carried_into(parts, i) }

  // A heading never crosses a missing part: it's the last one of an earlier part, and there are as
  // many parts in between as their numbers say.
  claim every i in 0..parts.size {
    if result[i] is some(heading) {
      any source in 0..i {
        parts[source].sections.last()?.heading == heading
          and parts[i].number - parts[source].number == i - source
      }
    }
  }

  var headings = List<Heading?>(), current: Heading? = none
  for i, part in parts {
    if i > 0 and not continues(parts[i - 1], part) { current = none }
    headings.push(current)
    if part.sections.last() is some(section) { current = section.heading }
  }

  headings
}

fn continues(earlier: Part, later: Part) -> Bool {
  later.number - earlier.number == 1 and not earlier.is_last and follows_on(earlier, later)
}

// Looks back from a part for the nearest heading, and gives up at a gap.
spec fn carried_into(parts: [Part], i: Int) -> Heading? {
  if not (0 < i < parts.size) { return none }
  previous = parts[i - 1]
  if previous.is_last or parts[i].number != previous.number + 1 { return none }
  if not joins(previous, parts[i]) { return none }
  if previous.sections.last() is some(section) {
    section.heading
  } else {
    carried_into(parts, i - 1)
  }
}
