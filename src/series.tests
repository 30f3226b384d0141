import ./helpers { flight }

// Each part begins with one tag. Part n may end with a heading for flight n.
fn part(number: PartNumber, has_heading: Bool = false, is_last: Bool = false) -> Part {
  Part {
    number,
    is_last,
    leading: [Range { first: 1, count: 1 }],
    sections: if has_heading { [Section { heading: heading(number), ranges: [] }] } else { [] },
  }
}

fn heading(number: Int) -> Heading { :add(flight("EK{number}/08JAN")) }

fn series_of(parts: [Part]) -> Series {
  var series = Series()
  for each_part in parts { series.receive(each_part) }
  series
}

// The heading that applies to the first tag of each part.
fn headings(parts: [Part]) -> List<Heading?> {
  series_of(parts).runs().filter(run => not run.ranges.is_empty()).map(run => run.heading)
}

test "a heading carries through the parts that follow it, in whatever order they come" {
  expect headings([part(3), part(1, has_heading: true), part(2)]) == [none, heading(1), heading(1)]
}

test "tags after a missing part have no heading until a new one appears" {
  expect headings([part(1, has_heading: true), part(3), part(4, has_heading: true), part(5)])
    == [none, none, none, heading(4)]
}

test "a heading doesn't carry past the last part" {
  expect headings([part(1, has_heading: true, is_last: true), part(2)]) == [none, none]
}

test "a part that names another tag than the one before it ends with doesn't follow on" {
  var first = part(1, has_heading: true)
  first.sections[0].ranges = [Range { first: 5, count: 3 }]
  second = Part { ..part(2, is_last: true), follows: 7 }
  expect series_of([first, second]).is_complete()
  expect headings([first, second]) == [none, heading(1), heading(1)]

  stray = Part { ..second, follows: each(1, 5, 6, 8) }
  expect series_of([first, stray]).faults() == ["part 2 doesn't follow on from part 1"]
  expect headings([first, stray]) == [none, heading(1), none]
  expect series_of([stray]).faults() == ["part 1 is missing"]
}

test "a repeated part counts once" {
  series = series_of([part(1), part(2, is_last: true), part(1)])
  expect series.is_complete()
  expect series.runs().size == 2
}

test "a part that comes in two versions counts as missing, even if one is repeated" {
  parts = [part(1, has_heading: true), part(2), part(2, has_heading: true), part(2), part(3)]
  expect headings(parts) == [none, none]
  expect series_of(parts).faults() == ["part 2 came in two versions", "the last part is missing"]
}

test "each fault is named" {
  expect series_of([part(2), part(Int.max_value() - 1, is_last: true), part(Int.max_value())])
      .faults()
    == [
      "part 1 is missing",
      "parts 3 to 9223372036854775805 are missing",
      "part 9223372036854775807 is after the last part",
    ]
}

type SmallNumber = Int where 1 <= it <= 3

test "a series is complete exactly when it has no faults" (parts: List<(SmallNumber, Bool)>) {
  series = series_of(parts.map(((number, is_last)) => part(number, is_last: is_last)))
  expect series.is_complete() == series.faults().is_empty()
}
