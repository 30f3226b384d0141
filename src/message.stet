// What a teletype message holds, and how its header, headings and end line are written.
import ./check { Check, parse_check }
import ./flight { Flight, ends_with_date }
import ./tags { Tag, Tags, tag_text }

pub type Kind =
  | list   // an inbound flight's original list
  | fresh  // a consolidated list, which stands for the original and its first amendments
  | amendment

// Names a list or an amendment. All of its parts have the same title.
pub data Title {
  inbound: Flight,
  kind: Kind,
  revision: Revision,  // an amendment's number, or how many amendments a list includes
}

// Names one part of a list or an amendment, and says whether the message corrects that part.
pub data Header { title: Title, number: PartNumber, is_correction: Bool }

pub type Revision = Int where it >= 0
pub type PartNumber = Int where it >= 1

// A list's ONWARD heading is `add`, since a list adds its bags to nothing.
pub type Heading = add(Flight) | delete | reroute(Flight)

pub data Section { heading: Heading, tags: Tags = Tags() }

pub data Part {
  number: PartNumber,
  is_last: Bool,
  follows: Tag? = none,    // the tag that the part before should end with, if this one says
  leading: Tags = Tags(),  // the tags above this part's first heading
  sections: List<Section> = [],
  seal: Check? = none,  // the check of the whole list's bags, if this is its last part and says
}

pub data Message { title: Title, part: Part, is_correction: Bool = false }

// An end line repeats its part's number, so that the start of one part and the end of another can't
// pass for a whole part.
pub data End { number: PartNumber, is_last: Bool, check: Check? }

// A header whose keyword is garbled is still recognized by how it ends. Otherwise it could be
// skipped, unreported, as the rest of a broken message before it.
pub fn is_header(words: [Str]) -> Bool {
  match words {
    ["LIST" | "FRESH" | "AMEND", ..] => true
    [.., inbound, "NO" | "AFTER", _, "PART", _] => ends_with_date(inbound)
    [.., inbound, "NO" | "AFTER", _, "PART", _, "COR"] => ends_with_date(inbound)
    [.., inbound, "PART", _] => ends_with_date(inbound)
    [.., inbound, "PART", _, "COR"] => ends_with_date(inbound)
    else => false
  }
}

pub fn parse_header(words: [Str]) -> Header? {
  is_correction = words is [.., "COR"]
  name = if is_correction { words[..words.size - 1] } else { words }
  [keyword, inbound, .., "PART", part] = name else return none
  (kind, revision) = match (keyword, name[2..name.size - 2]) {
    ("LIST", []) => (Kind.list, 0)
    ("FRESH", ["AFTER", number]) => (Kind.fresh, try parse_number(number))
    ("AMEND", ["NO", number]) => (Kind.amendment, try parse_ordinal(number))
    else => return none
  }

  title = Title { inbound: try Flight.parse(inbound), kind, revision }
  Header { title, number: try parse_ordinal(part), is_correction }
}

pub fn fresh_header_line(inbound: Flight, revision: Revision, number: PartNumber) -> Text {
  claim result.size <= 71
  claim if number <= 1_000_000 { result.size <= 59 }

  prove if number <= 1_000_000 { "{number}".size <= 7 }
  "FRESH {inbound} AFTER {revision} PART {number}\n"
}

// Where a list is split depends on the limit, so part numbers alone can't show that no bag lies
// between two parts.
pub fn follows_line(tag: Tag) -> Text {
  claim result.size == 19

  "FOLLOWS {tag_text(tag)}\n"
}

pub fn parse_follows(words: [Str]) -> Tag? {
  ["FOLLOWS", word] = words else return none
  tags.parse_tag(word)
}

pub fn seal_line(seal: Check) -> Text {
  claim result.size == 11

  "SEAL {seal.zero_pad(5)}\n"
}

pub fn parse_seal(words: [Str]) -> Check? {
  ["SEAL", digits] = words else return none
  parse_check(digits)
}

pub fn onward_line(flight: Flight) -> Text { "ONWARD {flight}\n" }

pub fn parse_heading(words: [Str], kind: Kind) -> Heading? {
  match (kind, words) {
    (:list | :fresh, ["ONWARD", flight]) => :add(try Flight.parse(flight))
    (:amendment, ["ADD", flight]) => :add(try Flight.parse(flight))
    (:amendment, ["DELETE"]) => :delete
    (:amendment, ["REROUTE", flight]) => :reroute(try Flight.parse(flight))
    else => none
  }
}

pub fn parse_end(words: [Str]) -> End? {
  (number, is_last) = match before_check(words) {
    ["END", "PART", number] => (number, false)
    ["END", "LAST", "PART", number] => (number, true)
    else => return none
  }

  End { number: try parse_ordinal(number), is_last, check: stated_check(words) }
}

// The check that an end line finishes with, even if the rest of the line is garbled.
pub fn stated_check(words: [Str]) -> Check? {
  ["END", .., "CHECK", digits] = words else return none
  parse_check(digits)
}

pub fn before_check(words: [Str]) -> [Str] {
  if stated_check(words) is none { words } else { words[..words.size - 2] }
}

// An end line as far as its check.
pub fn end_words(number: PartNumber, is_last: Bool) -> Text {
  claim result.size <= 33
  claim if number <= 1_000_000 { result.size <= 21 }

  if is_last { "END LAST PART {number}" } else { "END PART {number}" }
}

fn parse_number(word: Str) -> Revision? { Revision.of(try word.parse_digits(10)) }

fn parse_ordinal(word: Str) -> PartNumber? { PartNumber.of(try word.parse_digits(10)) }
