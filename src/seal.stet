// The five digits that tie a fresh list's parts together. FOLLOWS shows only that two parts meet at
// the same tag, which parts of two different lists may do.
import ./check { Check, check_of, checksum }
import ./series { Run }
import ./tags { spelled_out, tag_text }

// Returns the check of the tags in order, each followed by its flight, if it has one.
pub fn seal_of(runs: [Run]) -> Check {
  claim result == seal_spec(runs)

  var text = ""
  for run in runs {
    flight = if run.heading is some(:add(onward)) { " {onward}" } else { "" }
    for tag in run.tags() { text.add(" {tag_text(tag)}{flight}") }
  }

  if text.is_empty() { 0 } else { check_of(text.bytes[1..]) }
}

// The spec of `seal_of`, which claims use in its place.
pub spec fn seal_spec(runs: [Run]) -> Int {
  text = runs.flat_map(run => run_words(run))
  if text.size == 0 { 0 } else { checksum(text[1..]) }
}

spec fn run_words(run: Run) -> [u8] {
  flight = if run.heading is some(:add(onward)) { " {onward}".bytes } else { [] }
  spelled_out(run.ranges).flat_map(tag => " ".bytes + zero_padded(tag, 10) + flight)
}
