import random
import ./helpers { check_digits, flight, message, tags_of }
import ./reader

// Each part begins with one tag. Part n may end with a heading for flight n.
fn part(number: PartNumber, has_heading: Bool = false, is_last: Bool = false) -> Part {
  Part {
    number,
    is_last,
    leading: tags_of("0000000001"),
    sections: if has_heading { [Section { heading: heading(number) }] } else { [] },
  }
}

fn heading(number: Int) -> Heading { :add(flight("EK{number}/08JAN")) }

fn series_of(parts: [Part]) -> Series {
  var series = Series()
  for each_part in parts { series.receive(each_part) }
  series
}

// The heading that applies to the first tag of each part.
fn headings(parts: [Part]) -> List<Heading?> {
  series_of(parts).runs().filter(run => not run.ranges.is_empty()).map(run => run.heading)
}

test "a heading carries through the parts that follow it, in whatever order they come" {
  expect headings([part(3), part(1, has_heading: true), part(2)]) == [none, heading(1), heading(1)]
}

test "tags after a missing part have no heading until a new one appears" {
  expect headings([part(1, has_heading: true), part(3), part(4, has_heading: true), part(5)])
    == [none, none, none, heading(4)]
}

test "a heading doesn't carry past the last part" {
  expect headings([part(1, has_heading: true, is_last: true), part(2)]) == [none, none]
}

test "a part that names another tag than the one before it ends with doesn't follow on" {
  var first = part(1, has_heading: true)
  first.sections[0].tags = tags_of("0000000005/3")
  second = Part { ..part(2, is_last: true), follows: 7 }
  expect series_of([first, second]).is_complete()
  expect headings([first, second]) == [none, heading(1), heading(1)]

  stray = Part { ..second, follows: each(1, 5, 6, 8) }
  expect series_of([first, stray]).faults() == ["part 2 doesn't follow on from part 1"]
  expect headings([first, stray]) == [none, heading(1), none]
  expect series_of([stray]).faults() == ["part 1 is missing"]
}

test "a repeated part counts once" {
  series = series_of([part(1), part(2, is_last: true), part(1)])
  expect series.is_complete()
  expect series.runs().size == 2
}

test "a part that comes in two versions counts as missing, even if one is repeated" {
  parts = [part(1, has_heading: true), part(2), part(2, has_heading: true), part(2), part(3)]
  expect headings(parts) == [none, none]
  expect series_of(parts).faults() == ["part 2 came in two versions", "the last part is missing"]
}

test "one copy can give a part its FOLLOWS line and another its seal, but two seals are two versions" {
  plain = part(2, is_last: true)
  copies: List<Part> = [Part { ..plain, follows: 1 }, plain, Part { ..plain, seal: 4711 }]
  ordered = each(copies, copies.reversed())
  expect series_of(ordered).slots[2] == :received(Part { ..plain, follows: 1, seal: 4711 })
  expect series_of(ordered + [Part { ..plain, seal: 4712 }]).slots[2] == :two_versions
}

fn sealed_parts(words: Str) -> List<Part> {
  first = message("FRESH AFTER 0", "1", "0000000009, ONWARD ek0051/08jan, 0000000002/2")
  last = "0000000001, ONWARD EK2/08JAN, ONWARD EK1/08JAN, 0000000001, SEAL {check_digits(words)}"
  reader.read_traffic(first + message("FRESH AFTER 0", "2 LAST", last)).good
    .map(one => one.message.part)
}

test "a seal covers the tags in the order sent, each with any flight as show writes it" {
  words = "0000000009 0000000002 EK051/08JAN 0000000003 EK051/08JAN 0000000001 EK051/08JAN "
    + "0000000001 EK001/08JAN"
  expect series_of(sealed_parts(words)).is_complete()
  expect series_of([Part { number: 1, is_last: true, seal: 0 }]).is_complete()

  wrong = series_of(sealed_parts(words.replace("EK051", "EK0051")))
  expect not wrong.is_complete()
  expect wrong.faults() == ["its seal doesn't match"]
  expect wrong.runs() == series_of(sealed_parts(words)).runs()
}

test "a seal isn't checked while anything else is wrong, or after a correction" {
  parts = sealed_parts("")
  expect series_of(parts[1..]).faults() == ["part 1 is missing"]

  var corrected = series_of(parts)
  corrected.note_correction()
  expect corrected.is_complete() and corrected.faults() == []
}

test "each fault is named" {
  expect series_of([part(2), part(Int.max_value() - 1, is_last: true), part(Int.max_value())])
      .faults()
    == [
      "part 1 is missing",
      "parts 3 to 9223372036854775805 are missing",
      "part 9223372036854775807 is after the last part",
    ]
}

type SmallNumber = Int where 1 <= it <= 3

test "a series is complete exactly when it has no faults" (parts: List<(SmallNumber, Bool)>) {
  series = series_of(parts.map(((number, is_last)) => part(number, is_last: is_last)))
  expect series.is_complete() == series.faults().is_empty()
}

// What a part says, however it's written: its leading tags, and those under one heading.
type Meaning { leading: List<Tag>, onward: Int, headed: List<Tag>, is_last: Bool }

// Some of these runs are too long for one range, and some cross into another issuer's tags.
fn random_tags(edit rng: random.Rng) -> List<Tag> {
  var drawn = List<Tag>()
  for _ in 0..rng.below(3) {
    first = [998_999, 999_997][rng.below(2)] + rng.below(3)
    for offset in 0..[1, 2, 3, 1002][rng.below(4)] { drawn.push(first + offset) }
  }

  drawn
}

fn grouped_at_random(edit rng: random.Rng, written: [Tag]) -> Text {
  odds = [1, 3, 1000][rng.below(3)]
  var text = "", start = 0
  for at, tag in written {
    count = at + 1 - start
    can_go_on = written.get(at + 1) == tag + 1 and tag != 999_999 and count < 999
    if can_go_on and rng.below(odds) > 0 { continue }
    text.add("{written[start].zero_pad(10)}/{count}{[" ", ","][rng.below(2)]}")
    start = at + 1
  }

  text
}

fn random_copy(edit rng: random.Rng, meaning: Meaning, follows: Tag?) -> Part {
  top = if follows is some(tag) { "FOLLOWS {tag.zero_pad(10)}" } else { "" }
  leading = grouped_at_random(edit rng, meaning.leading)
  headed = grouped_at_random(edit rng, meaning.headed)
  body = "{top}, {leading}, ONWARD EK{meaning.onward}/08JAN, {headed}"
  text = message("FRESH AFTER 0", if meaning.is_last { "2 LAST" } else { "2" }, body)
  reader.read_traffic(text).good[0].message.part
}

fn sometimes_altered(edit rng: random.Rng, meaning: Meaning) -> Meaning {
  match rng.below(20) {
    0 => Meaning { ..meaning, leading: random_tags(edit rng) }
    1 => Meaning { ..meaning, headed: meaning.headed.reversed() }
    2 => Meaning { ..meaning, headed: meaning.headed + meaning.headed }
    3 => Meaning { ..meaning, leading: [], headed: meaning.leading + meaning.headed }
    4 => Meaning { ..meaning, onward: meaning.onward + 1 }
    5 => Meaning { ..meaning, is_last: not meaning.is_last }
    else => meaning
  }
}

test "copies are one version exactly when they say the same" (seed: u64) {
  var rng = random.new(seed)
  (leading, headed) = (random_tags(edit rng), random_tags(edit rng))
  meaning = Meaning { leading, onward: 2, headed, is_last: true }
  var meanings = List.filled_by(1 + rng.below(3), _ => sometimes_altered(edit rng, meaning))
  meanings.insert(rng.below(meanings.size + 1), meaning)

  first = reader.read_traffic(message("FRESH AFTER 0", "1", "ONWARD EK1/08JAN, 0000000007"))
  var series = series_of([first.good[0].message.part]), named = Set<Tag>()
  for one in meanings {
    follows: Tag? = match rng.below(5) {
      0 => 8
      1 | 2 => 7
      else => none
    }

    if follows is some(tag) { named.add(tag) }
    series.receive(random_copy(edit rng, one, follows))
  }

  if named.size > 1 or meanings.any(one => one != meaning) {
    expect series.faults() == ["part 2 came in two versions", "the last part is missing"]
  } else if named.has(8) {
    expect series.faults() == ["part 2 doesn't follow on from part 1"]
  } else {
    expect series.is_complete()
    expect series.runs()[2..].map(run => (run.heading, run.tags()))
      == [(heading(1), leading), (heading(2), headed)]
  }
}
