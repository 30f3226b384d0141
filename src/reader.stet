// Splits teletype traffic into messages.
//
// A message with any unreadable line is dropped whole. That line might have been a heading, and
// keeping the tags below it would send them to the flight above it.
import ./check { Check, check_of }
import ./message { Header, Message, Part, Section }
import ./tags { Range, RangeError }

// A message that was dropped. It has no header if that was unreadable too.
pub data Damage { line_number: Int, header: Header?, reason: Text, checked: Checked? = none }

// The check in a dropped message's end line, and the words that came before it.
pub data Checked { words: Text, check: Check }

// What a message says, and its words as a check covers them. The words aren't in `Message`, so that
// copies which say the same in other words are equal.
pub data GoodMessage { message: Message, words: Text }

pub data Traffic { good: List<GoodMessage> = [], damage: List<Damage> = [] }

pub spec fn Traffic.messages(self) -> [Message] { @good.map(one => one.message) }

// A dropped message that has a header holds up its list until it's replaced. Nothing can tell
// whether one without a header has been.
pub fn has_nameless_damage(traffic: [Traffic]) -> Bool {
  traffic.any(batch => batch.damage.any(damage => damage.header is none))
}

type State =
  | between_messages
  | reading(Draft)
  | skipping_nameless  // the rest of a message that was reported for having no readable header

// A message whose header has been read. Even a damaged one is followed to its end, for its check.
type Draft {
  header: Header,
  header_line: Int,
  words: Text,  // from the header on, as a check covers them
  part: Part,
  damage: Damage? = none,  // the first fault, after which `part` is left as it is
}

type Unreadable { reason: Text }

const misplaced_seal = "a seal comes just before END LAST"

type Reader { state: State = :between_messages, traffic: Traffic = Traffic {} }

pub fn read_traffic(input: [u8]) -> Traffic {
  var reader = Reader {}
  text = input.utf8_lossy().trim_prefix("\u{feff}").upper_ascii()
  for index, line in text.lines() { reader.read_line(line.words().list(), index + 1) }
  reader.drop_unfinished()
  reader.traffic
}

fn Reader.read_line(edit self, words: [Str], line_number: Int) {
  if words.is_empty() { return }
  if message.is_header(words) { return @start_message(words, line_number) }

  match edit @state {
    :between_messages => @skip_nameless(line_number, "this line isn't a header")
    :reading(draft) => draft.read_line(words, line_number)
    :skipping_nameless => {}
  }

  if is_end_line(words) { @end_message(words, line_number) }
}

// It ends its message even if the rest of it is garbled.
fn is_end_line(words: [Str]) -> Bool { words is ["END", ..] }

fn Reader.start_message(edit self, words: [Str], line_number: Int) {
  @drop_unfinished()
  header =
    message.parse_header(words) else return @skip_nameless(line_number, "the header is garbled")
  part = Part { number: header.number, is_last: false }
  @state = :reading(Draft { header, header_line: line_number, words: words.join(" "), part })
}

fn Reader.end_message(edit self, end_line: [Str], line_number: Int) {
  :reading(draft) = replace(edit @state, :between_messages) else return
  Draft { header, words, part, damage, .. } = take draft
  Header { title, number, is_correction } = header
  if damage is some(found) {
    checked = message.stated_check(end_line).map(stated => Checked { words, check: stated })
    @traffic.damage.push(Damage { ..found, checked })
  } else {
    @traffic.good.push(GoodMessage { message: Message { title, part, is_correction }, words })
  }

  // This may be all that shows of a second message, which resending the first wouldn't replace.
  if message.parse_end(end_line) is some(end) and end.number != number {
    @report_nameless(line_number, "part {end.number} ends here, but has no header")
  }
}

fn Reader.drop_unfinished(edit self) {
  :reading(draft) = replace(edit @state, :between_messages) else return
  @traffic.damage.push(
    draft.damage else draft.damage_at(draft.header_line, "this message has no end line")
  )
}

fn Reader.skip_nameless(edit self, line_number: Int, reason: Str) {
  @report_nameless(line_number, reason)
  @state = :skipping_nameless
}

fn Reader.report_nameless(edit self, line_number: Int, reason: Str) {
  @traffic.damage.push(Damage { line_number, header: none, reason })
}

fn Draft.read_line(edit self, words: [Str], line_number: Int) {
  for word in message.before_check(words) {
    @words.push(' ')
    @words.add(word)
  }

  if @damage is not none { return }
  (if is_end_line(words) { @read_end(words) } else { @read_body_line(words) }) catch e {
    @damage = @damage_at(line_number, e.reason)
  }
}

// It counts against the number in `part`, which `read_end` may have lowered.
fn Draft.damage_at(self, line_number: Int, reason: Str) -> Damage {
  Damage { line_number, header: Header { ..@header, number: @part.number }, reason }
}

fn Draft.read_body_line(edit self, words: [Str]) {
  if @part.seal is not none { fail Unreadable { reason: misplaced_seal } }
  if words[0][0].is_digit() {
    for word in words {
      @add_range(Range.parse(word) catch e { fail Unreadable { reason: e.message } })
    }
  } else if @may_say_what_it_follows() and message.parse_follows(words) is some(tag) {
    @part.follows = tag
  } else if @header.title.kind == :fresh and message.parse_seal(words) is some(seal) {
    @part.seal = seal
  } else {
    heading = message.parse_heading(words, @header.title.kind)
      else fail Unreadable { reason: "this isn't a heading for this kind of message" }
    @part.sections.push(Section { heading })
  }
}

fn Draft.read_end(edit self, words: [Str]) {
  end = message.parse_end(words) else fail Unreadable { reason: "the end line is garbled" }
  if end.number != @part.number {
    // Either number may be the garbled one, so only the lower part is sure to exist. But a
    // correction keeps its header's, or it would replace another part and leave its own in use.
    if not @header.is_correction { @part.number = min(@part.number, end.number) }
    fail Unreadable { reason: "the end line is another part's" }
  }

  if @part.seal is not none and not end.is_last { fail Unreadable { reason: misplaced_seal } }
  if end.check is some(stated) and stated != check_of(@words) {
    fail Unreadable { reason: "the check doesn't match" }
  }

  @part.is_last = end.is_last
}

// That line comes straight after the header, in a fresh list's later parts.
fn Draft.may_say_what_it_follows(self) -> Bool {
  @header.title.kind == :fresh
    and @part.number > 1
    and @part == Part { number: @part.number, is_last: false }
}

fn Draft.add_range(edit self, range: Range) {
  if edit @part.sections.last() is some(section) {
    section.tags.add(range)
  } else {
    @part.leading.add(range)
  }
}
