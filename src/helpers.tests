import ./flight { Flight }

pub fn flight(word: Str) -> Flight { Flight.parse(word) else panic("{word} isn't a flight") }

// Writes a message in short, as in `message("AMEND NO 1", "2 LAST", "DELETE")`.
// The body's lines are separated by commas.
pub fn message(title: Str, part: Str, body: Str, inbound: Str = "EK202/07JAN") -> Text {
  (keyword, revision) = title.cut(' ')
  (number, last) = part.cut(' ')
  header = "{keyword} {inbound} {revision else ""} PART {number}"
  "{header}\n{body.replace(",", "\n")}\nEND {last else ""} PART {number}\n"
}
