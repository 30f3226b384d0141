part of series

proof fn counts_its_parts(series: Series, last: PartNumber) {
  require series.ends_at(last)
  claim last == series.slots.size

  pigeonhole_in_range(series.slots.keys(), number => number, 1, last + 1)
  has_room_for(series, last)
}

// A series that has parts 1 to `count` has at least that many, and if it has no more, no others.
proof fn has_room_for(series: Series, count: Int) {
  require count >= 0, every number in 1..=count { series.slots.has(number) }
  claim count <= series.slots.size
  claim if count == series.slots.size {
    every number, _ in series.slots { number <= count }
  }

  keys = series.slots.keys().map(number => Int(number))
  prove every number in 1..=count { keys.has(number) }

  pigeonhole(range_list(1, count + 1), number => number, keys)
}

proof fn numbers_in_order(series: Series, numbers: [PartNumber]) {
  require numbers == series.slots.keys().sorted()
  claim every last: PartNumber {
    if series.ends_at(last) {
      last == numbers.size and every i, number in numbers { number == i + 1 }
    }
  }

  prove every last: PartNumber {
    if series.ends_at(last) {
      last == numbers.size and every i, number in numbers { number == i + 1 }
    }
  } by {
    counts_its_parts(series, last)
    rises(numbers)
  }
}

proof fn rises(numbers: [PartNumber]) {
  require every i in 1..numbers.size { numbers[i - 1] < numbers[i] }
  require every number in numbers { number <= numbers.size }
  claim every i, number in numbers { number == i + 1 }
}

proof fn gap_adds_nothing(series: Series, from: Int, to: Int) {
  require 0 <= from <= to
  require every number in from + 1..=to { series.part(number) is none }
  decreases to - from
  claim series.runs_up_to(to) == series.runs_up_to(from)

  if from < to { gap_adds_nothing(series, from, to - 1) }
}

proof fn next_part(series: Series, parts: [Part], i: Int) {
  require series.has_in_order(parts), 0 <= i < parts.size
  claim series.runs_up_to(parts[i].number)
    == series.runs_up_to(if i == 0 { 0 } else { parts[i - 1].number })
      + [Run { heading: carried_into(parts, i), ranges: parts[i].leading.ranges }]
      + section_runs(parts[i].sections)

  gap_adds_nothing(series, if i == 0 { 0 } else { parts[i - 1].number }, parts[i].number - 1)
}

pub proof fn same_parts_same_runs(a: Series, b: Series) {
  require a.is_like(b)
  claim a.all_runs() == b.all_runs()
  claim a.is_whole() == b.is_whole() and a.has_any_part() == b.has_any_part()

  same_meaning_same_runs(a, b, Int.max_value())
}

// The parts may differ in their seals, and in their FOLLOWS lines if those show the same breaks.
proof fn same_meaning_same_runs(a: Series, b: Series, last: Int) {
  require every number: PartNumber {
    match (a.part(number), b.part(number)) {
      (some(one), some(other)) => one == Part { ..other, follows: one.follows, seal: one.seal }
        and a.has_break_before(one) == b.has_break_before(other)
      (none, none) => true
      else => false
    }
  }

  claim a.runs_up_to(last) == b.runs_up_to(last)
  claim a.heading_above(last) == b.heading_above(last)

  if last > 0 { same_meaning_same_runs(a, b, last - 1) }
}

pub spec fn Series.is_like(self, other: Series) -> Bool {
  @is_corrected == other.is_corrected
    and every number: PartNumber { @slots.get(number) == other.slots.get(number) }
}

pub spec fn are_alike(a: Series?, b: Series?) -> Bool {
  if a is some(one) { b is some(other) and one.is_like(other) } else { b is none }
}
