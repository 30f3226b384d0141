// What the tests of several modules share.
import ./desk { Desk }
import ./flight { Flight }
import ./reader
import ./tags { Range, Tags }

pub fn flight(word: Str) -> Flight { Flight.parse(word) else panic("{word} isn't a flight") }

pub fn tags_of(line: Str) -> Tags {
  var written = Tags()
  for word in line.words() { written.add(Range.parse(word)) }
  written
}

// Writes a message in short, as in `message("AMEND NO 1", "2 LAST", "DELETE")`.
// The body's lines are separated by commas.
pub fn message(title: Str, part: Str, body: Str, inbound: Str = "EK202/07JAN") -> Text {
  (keyword, revision) = title.cut(' ')
  (number, last) = part.cut(' ')
  header = "{keyword} {inbound} {revision else ""} PART {number}"
  "{header}\n{body.replace(",", "\n")}\nEND {last else ""} PART {number}\n"
}

pub fn one_part_list(body: Str, inbound: Str = "EK202/07JAN") -> Text {
  message("LIST", "1 LAST", body, inbound)
}

// Works out a check as README.md says to, and without the program's code.
pub fn check_digits(text: Str) -> Text {
  var sum = 0
  words = text.upper_ascii().words().list().join(" ")
  for byte in words.bytes { sum = (sum * 256 + Int(byte)) % 99991 }
  sum.zero_pad(5)
}

// Adds a check to one message.
pub fn checked(text: Str) -> Text { "{text.trim_end()} CHECK {check_digits(text)}\n" }

// No message's words give this check.
pub fn with_wrong_check(text: Str) -> Text { "{text.trim_end()} CHECK 99999\n" }

// Marks one message as a correction.
pub fn correction(text: Str) -> Text {
  (header, rest) = text.cut('\n')
  "{header} COR\n{rest else ""}"
}

// Each text is read as a file of its own.
pub fn desk_of(files: [Text]) -> Desk { Desk(files.map(text => reader.read_traffic(text))) }
