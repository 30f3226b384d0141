// Splits teletype traffic into messages.
//
// A message with any unreadable line is dropped whole. That line might have been a heading, and
// keeping the tags below it would send them to the flight above it.
import ./check { Check, check_of }
import ./flight { Flight }
import ./message { Header, Message, Part, PartNumber, Section, Title }
import ./tags { Range, RangeError }

// A message that was dropped. It has no header if that was unreadable too.
pub data Damage { line_number: Int, header: Header?, reason: Text, checked: Checked? = none }

// The check in a dropped message's end line, and the words that came before it.
pub data Checked { words: Text, check: Check }

// A good message's words, as a check covers them.
pub data Wording { inbound: Flight, words: Text }

pub data Traffic {
  messages: List<Message> = [],
  wordings: List<Wording> = [],
  damage: List<Damage> = [],
}

// A dropped message that has a header holds up its list until it's replaced. Nothing can tell
// whether one without a header has been.
pub fn has_nameless_damage(traffic: [Traffic]) -> Bool {
  traffic.any(batch => batch.damage.any(damage => damage.header is none))
}

type State =
  | between_messages
  | reading(Draft)
  | skipping_damage(PartNumber?)  // with the number in its header, if that was readable

type Draft { title: Title, part: Part, is_correction: Bool, header_line: Int }

type Unreadable { reason: Text }

const misplaced_seal = "a seal comes just before END LAST"

type Reader {
  state: State = :between_messages,
  text: Text = "",  // the words from the last header on, as a check covers them
  traffic: Traffic = Traffic {},
}

pub fn read_traffic(input: [u8]) -> Traffic {
  var reader = Reader {}
  text = input.utf8_lossy().trim_prefix("\u{feff}").upper_ascii()
  for index, line in text.lines() { reader.read_line(line.words().list(), index + 1) }
  reader.drop_unfinished()
  reader.traffic
}

fn Reader.read_line(edit self, words: [Str], line_number: Int) {
  if words.is_empty() { return }
  if message.is_header(words) { return @start_message(words, line_number) }

  @add_text(message.before_check(words))
  open = @open_part()
  is_end = words[0] == "END"
  match replace(edit @state, if is_end { :between_messages } else { :skipping_damage(open) }) {
    :between_messages => @report(line_number, none, "this line isn't a header")
    :skipping_damage(number) => if number is not none { @note_check(words) }
    :reading(draft) => @continue_message(draft, words, line_number)
  }

  // This may be all that shows of a second message, which resending the first wouldn't replace.
  if open is some(begun) and message.parse_end(words) is some(end) and end.number != begun {
    @report(line_number, none, "part {end.number} ends here, but has no header")
  }
}

fn Reader.open_part(self) -> PartNumber? {
  match @state {
    :between_messages => none
    :reading(draft) => draft.part.number
    :skipping_damage(number) => number
  }
}

fn Reader.start_message(edit self, words: [Str], line_number: Int) {
  @drop_unfinished()
  Header { title, number, is_correction } = message.parse_header(words) else {
    @state = :skipping_damage(none)
    return @report(line_number, none, "the header is garbled")
  }

  part = Part { number, is_last: false }
  @text = words.join(" ")
  @state = :reading(Draft { title, part, is_correction, header_line: line_number })
}

// The caller has set the state that follows if this line ends the message or spoils it.
fn Reader.continue_message(edit self, take draft: Draft, words: [Str], line_number: Int) {
  is_finished = draft.read_line(words, @text) catch e {
    @report(line_number, draft.header(), e.reason)
    return @note_check(words)
  }

  if is_finished {
    Draft { title, part, is_correction, .. } = take draft
    @traffic.wordings.push(Wording { inbound: title.inbound, words: replace(edit @text, "") })
    @traffic.messages.push(Message { title, part, is_correction })
  } else {
    @state = :reading(draft)
  }
}

fn Reader.drop_unfinished(edit self) {
  if replace(edit @state, :between_messages) is :reading(draft) {
    @report(draft.header_line, draft.header(), "this message has no end line")
  }
}

fn Reader.report(edit self, line_number: Int, header: Header?, reason: Str) {
  @traffic.damage.push(Damage { line_number, header, reason })
}

// This line is part of the message that was dropped last.
fn Reader.note_check(edit self, words: [Str]) {
  stated = message.stated_check(words) else return
  @traffic.damage[@traffic.damage.size - 1].checked = Checked { words: @text, check: stated }
}

fn Reader.add_text(edit self, words: [Str]) {
  for word in words {
    @text.push(' ')
    @text.add(word)
  }
}

fn Draft.header(self) -> Header {
  Header { title: @title, number: @part.number, is_correction: @is_correction }
}

// Returns true if this line ends the message, whose words so far are `text`.
fn Draft.read_line(edit self, words: [Str], text: Str) -> Bool {
  if words[0] == "END" {
    @read_end(words, text)
    return true
  }

  if @part.seal is not none { fail Unreadable { reason: misplaced_seal } }
  if words[0][0].is_digit() {
    for word in words {
      @add_range(Range.parse(word) catch e { fail Unreadable { reason: e.message } })
    }
  } else if @may_say_what_it_follows() and message.parse_follows(words) is some(tag) {
    @part.follows = tag
  } else if @title.kind == :fresh and message.parse_seal(words) is some(seal) {
    @part.seal = seal
  } else {
    heading = message.parse_heading(words, @title.kind)
      else fail Unreadable { reason: "this isn't a heading for this kind of message" }
    @part.sections.push(Section { heading })
  }

  false
}

fn Draft.read_end(edit self, words: [Str], text: Str) {
  end = message.parse_end(words) else fail Unreadable { reason: "the end line is garbled" }
  if end.number != @part.number {
    // Either number may be the garbled one, so only the lower part is sure to exist. But a
    // correction keeps its header's, or it would replace another part and leave its own in use.
    if not @is_correction { @part.number = min(@part.number, end.number) }
    fail Unreadable { reason: "the end line is another part's" }
  }

  if @part.seal is not none and not end.is_last { fail Unreadable { reason: misplaced_seal } }
  if end.check is some(stated) and stated != check_of(text) {
    fail Unreadable { reason: "the check doesn't match" }
  }

  @part.is_last = end.is_last
}

// That line comes straight after the header, in a fresh list's later parts.
fn Draft.may_say_what_it_follows(self) -> Bool {
  @title.kind == :fresh
    and @part.number > 1
    and @part == Part { number: @part.number, is_last: false }
}

fn Draft.add_range(edit self, range: Range) {
  if edit @part.sections.last() is some(section) {
    section.tags.add(range)
  } else {
    @part.leading.add(range)
  }
}
