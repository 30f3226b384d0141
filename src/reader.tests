import ./helpers { checked, correction, flight, message, tags_of }

const good = "LIST EK202/07JAN PART 9\n0176100001\nEND PART 9\n"

// What was read and what was dropped, whatever words it came in.
fn meaning_of(input: Str) -> (List<Message>, List<Damage>) {
  traffic = read_traffic(input)
  (traffic.good.map(one => one.message), traffic.damage)
}

test "a message has a title, leading tags and sections" {
  meaning = meaning_of("""
    LIST EK202/07JAN PART 2
    0176100001/2
    ONWARD EK510/08JAN
    0176100005 0176100007/3
    END LAST PART 2
    """)
  headed = tags_of("0176100005 0176100007/3")
  part = Part {
    number: 2,
    is_last: true,
    leading: tags_of("0176100001/2"),
    sections: [Section { heading: :add(flight("EK510/08JAN")), tags: headed }],
  }

  title = message.Title { inbound: flight("EK202/07JAN"), kind: :list, revision: 0 }
  expect meaning == ([Message { title, part }], [])
}

test "an amendment has three kinds of heading" {
  traffic = read_traffic("""
    AMEND EK202/07JAN NO 3 PART 1
    ADD EK510/08JAN
    DELETE
    REROUTE EK600/08JAN
    END PART 1
    """)
  expect traffic.good[0].message.title
    == message.Title { inbound: flight("EK202/07JAN"), kind: :amendment, revision: 3 }
  expect traffic.good[0].message.part.sections.map(section => section.heading)
    == [:add(flight("EK510/08JAN")), :delete, :reroute(flight("EK600/08JAN"))]
}

test "case, spacing, blank lines and teletype line ends don't matter" {
  input = "\u{feff}list  ek202/07jan part 09\r\r\n\r\n\t0176100001 \r\nEnd Part 9"
  expect meaning_of(input) == meaning_of(good)
}

test "a garbled line drops its whole message, and no other" {
  line = each("ONWRAD EK600/08JAN", "ONWARD EK600", "DELETE", "017610000", "0176100002 X", "É")
  traffic = read_traffic("LIST EK202/07JAN PART 1\n{line}\n0176100003\nEND PART 1\n{good}")
  expect traffic.good == read_traffic(good).good
  expect traffic.damage is [Damage { line_number: 2, header: some(_), .. }]
}

test "a heading is read only in its own kind of message, and with nothing after it" {
  title = each("LIST EK202/07JAN", "FRESH EK202/07JAN AFTER 1", "AMEND EK202/07JAN NO 1")
  heading = each("ONWARD EK510/08JAN", "ADD EK510/08JAN", "DELETE", "REROUTE EK510/08JAN")
  more = each("", " 0176100001")
  traffic = read_traffic("{title} PART 1\n{heading}{more}\n0176100003\nEND PART 1\n")
  belongs = title.starts_with("AMEND") != heading.starts_with("ONWARD") and more == ""
  expect (traffic.good.size, traffic.damage.size) == if belongs { (1, 0) } else { (0, 1) }
}

test "only a fresh list's later part can say which tag it follows, and only at its top" {
  line = "FOLLOWS 0176100001"
  expect read_traffic(message("FRESH AFTER 1", "2", line)).good[0].message.part.follows == 176100001

  misplaced = each(
    message("FRESH AFTER 1", "1", line),
    message(each("LIST", "AMEND NO 1"), "2", line),
    message("FRESH AFTER 1", "2", "{each(line, "0176100003", "ONWARD EK510/08JAN")}, {line}"),
    message("FRESH AFTER 1", "2", each("FOLLOWS", "FOLLOWS 176100001", "{line}/2", "{line} 1")),
  )
  expect read_traffic(misplaced) is Traffic { good: [], damage: [_], .. }
}

test "only a fresh list can have a seal, and only just before END LAST" {
  sealed =
    message("FRESH AFTER 1", each("1 LAST", "2 LAST"), "{each("", "0176100001")}, seal 04711")
  expect read_traffic(each(sealed, checked(sealed), correction(sealed))).good[0].message.part.seal
    == 4711

  line = "SEAL 04711"
  below = each(line, "0176100003", "ONWARD EK510/08JAN", "FOLLOWS 0176100001")
  misplaced = each(
    message("FRESH AFTER 1", "2", line),
    message(each("LIST", "AMEND NO 1"), "2 LAST", line),
    message("FRESH AFTER 1", "2 LAST", "{line}, {below}"),
    message("FRESH AFTER 1", "2 LAST", each("SEAL", "SEAL 4711", "{line}0", "{line} 1")),
  )
  expect read_traffic(misplaced) is Traffic { good: [], damage: [_], .. }
}

test "a message is dropped without its own end line" {
  end = each("", "END", "END LAST PART", "END LSAT PART 1")
  cut_off = "LIST EK202/07JAN PART 1\n0176100003\n{end}\n"
  traffic = read_traffic(each(cut_off + good, good + cut_off))
  expect traffic.good == read_traffic(good).good
  expect traffic.damage is [Damage { header: some(_), .. }]
}

test "another part's end line drops the message, and is reported by itself too" {
  cut_off = "LIST EK202/07JAN PART 1\n0176100003\n{each("END PART 2", "END LAST PART 12")}\n"
  traffic = read_traffic(each(cut_off + good, good + cut_off))
  expect traffic.good == read_traffic(good).good
  expect traffic.damage is [Damage { header: some(_), .. }, Damage { header: none, .. }]
}

test "each message with a garbled header is reported once" {
  header = each(
    "LSIT EK202/07JAN PART 1",
    "LIST",
    "LIST EK202/07JAN PART 0",
    "LIST EK202/07JAN NO 1 PART 1",
    "AMEND EK202/07JAN NO 0 PART 1",
    "LIST EK202/07JAN PART 99999999999999999999",
    "LSIT EK202/07JAN PART 1 COR",
    "LIST EK202/07JAN PART COR",
    "LIST EK202/07JAN COR PART 1",
    "LIST EK202/07JAN PART 1{each("COR", " CORR", " CO", " COR COR", " COR 2", " X COR")}",
  )
  garbled = "{header}\n0176100003\nEND PART 1\n"
  traffic = read_traffic(garbled + garbled + good)
  expect traffic.good == read_traffic(good).good
  expect traffic.damage.map(damage => (damage.line_number, damage.header)) == [(1, none), (4, none)]
}

test "a garbled header is reported even if the message before it has no readable end" {
  broken = "LIST EK202/07JAN PART 1\n0176100003\n{each("", "EDN PART 1")}\n"
  header = each("AMNED EK202/07JAN NO 1 PART 1", "1IST EK202/07JAN PART 2", "EK202/07JAN PART 2")
  traffic = read_traffic("{broken}{header}\n0176100004\nEND PART 2\n{good}")
  expect traffic.good == read_traffic(good).good
  expect traffic.damage
    is [Damage { header: some(_), .. }, Damage { line_number: 4, header: none, .. }]
}

test "whatever happens to one byte of such a header, its message is kept or reported" {
  broken = "LIST EK202/07JAN PART 1\n0176100003\n{each("", "EDN PART 1")}\n"
  title = each("LIST EK2/07JAN", "AMEND EK2/07JAN NO 1", "FRESH EK2/07JAN AFTER 1")
  header = "{title} PART 1{each("", " COR")}"
  for position in 0..header.size {
    for byte in " \n/?0AE".bytes {
      var input = concat([broken, header, "\n0176100004\nEND PART 1\n"])
      input[broken.size + position] = byte
      traffic = read_traffic(input)
      expect traffic.good.size == 1 or traffic.damage.size >= 2
    }
  }
}

test "an end line that has run into the line above it isn't taken for a header" {
  line = each("ONWARD EK510/08JAN END PART 1", "0176100001/2?END PART 1")
  expect read_traffic("LIST EK202/07JAN PART 1\n{line}\n").damage
    is [Damage { header: some(_), .. }]
}

test "whatever happens to one byte, the message is kept or reported" (position: u8, byte: u8) {
  var input = copy "AMEND EK2/07JAN NO 1 PART 1\nADD EK5/08JAN\n0176100001/2\nEND PART 1".bytes
  input[Int(position) % input.size] = byte
  traffic = read_traffic(input)
  expect traffic.good.size == 1 or not traffic.damage.is_empty()
}

test "a check covers the words as written, but not their case or spacing" {
  plain = "LIST EK202/07JAN PART 1\nONWARD EK510/08JAN\n0176100001/3\nEND LAST PART 1"
  sent = "{plain} CHECK 02631\n"
  respaced = sent.lower_ascii().replace(" ", " \t").replace("\n", " \r\n\r\n")
  expect read_traffic(each(sent, respaced)) == read_traffic(plain)

  respelled = each(sent.replace("EK510", "EK0510"), sent.replace("/3", "/03"))
  expect read_traffic(respelled).good == []
  expect meaning_of(checked(respelled.cut_text(" CHECK").0)) == meaning_of(plain)
}

test "a wrong or malformed check drops its message, and no other" {
  (ending, reason) = each(
    (each("02632", "00000", "99999"), "the check doesn't match"),
    (
      each("", "2631", "002631", "+2631", "O2631", "02631 1", "02631 CHECK 02631"),
      "the end line is garbled",
    ),
  )
  sent = "LIST EK202/07JAN PART 1\nONWARD EK510/08JAN\n0176100001/3\nEND LAST PART 1 CHECK"
  traffic = read_traffic("{sent} {ending}\n{checked(good)}")
  expect traffic.good == read_traffic(good).good
  expect traffic.damage is [Damage { line_number: 4, header: some(_), .. }]
  expect traffic.damage[0].reason == reason
}

test "a good message's words are kept, without its check" {
  words = "LIST EK202/07JAN PART 9 0176100001 END PART 9"
  traffic = read_traffic("hello\n" + each(good.lower_ascii(), checked(good)))
  expect traffic.good.map(one => (one.message.title.inbound, one.words))
    == [(flight("EK202/07JAN"), words)]
}

test "a dropped message keeps its words and its check, wherever it was garbled" {
  rest = each("END PART 1", "COR\n#?#\nEND PART 1", "END LSAT PART 1", "#?#\nEND PART 2")
  sent = "LIST EK202/07JAN PART 1\n0176100001\n{rest}"
  expect read_traffic("{good}{sent} CHECK 04711\n{good}").damage[0].checked
    == Checked { words: sent.replace("\n", " "), check: 4711 }

  // A check that's malformed, or is another message's, isn't kept.
  ending = each(" CHECK 4711", " X\nEND PART 1 CHECK 04711", " X\nLIST\nEND PART 1 CHECK 04711")
  expect read_traffic(sent + ending).damage.all(damage => damage.checked is none)
}

test "any header may end with COR, and its message is otherwise read as usual" {
  plain = each(
    message("LIST", "1", "ONWARD EK510/08JAN, 0176100001"),
    message("AMEND NO 1", "1 LAST", "DELETE, 0176100001"),
    message("FRESH AFTER 1", "2", "FOLLOWS 0176100001, 0176100002"),
  )
  sent = correction(plain)
  usual = read_traffic(plain).good[0].message
  expect not usual.is_correction
  expect meaning_of(each(sent, checked(sent), checked(sent).replace(" COR", "\t cor \r")))
    == ([Message { ..usual, is_correction: true }], [])
}

test "a check covers the word COR" {
  gained_or_lost = each(correction(checked(good)), checked(correction(good)).replace(" COR", ""))
  traffic = read_traffic(gained_or_lost)
  expect traffic.good == []
  expect traffic.damage.map(damage => damage.reason) == ["the check doesn't match"]
}

test "a dropped correction names the part in its header, whatever its end line says" {
  ending = each("", "#?#\nEND PART 2", "END PART 2 CHECK 00000", "END PART 1", "END PART 3")
  traffic = read_traffic("LIST EK202/07JAN PART 2 COR\n0176100001\n{ending}")
  title = message.Title { inbound: flight("EK202/07JAN"), kind: :list, revision: 0 }
  expect traffic.good == []
  expect traffic.damage.filter_map(damage => damage.header)
    == [Header { title, number: 2, is_correction: true }]
}

fn checked_samples() -> List<Text> {
  [
    message("LIST", "01", "0176100001/003,ONWARD 6E0051/08JAN,0176100007 0176100009"),
    message("FRESH AFTER 12", "2 LAST", "FOLLOWS 0176100002,ONWARD EK600/08JAN,0176100007/25"),
    message("AMEND NO 3", "10 LAST", "DELETE,0176100001,REROUTE EK600/18JAN,0176100002"),
    correction(message("AMEND NO 3", "2", "DELETE,0176100001")),
  ].map(text => checked(text))
}

test "a checked message with one digit changed is never used" {
  sent = each(checked_samples())
  expect read_traffic(sent) is Traffic { good: [_], damage: [], .. }
  for at, byte in sent.bytes {
    for digit in "0123456789".bytes {
      if not byte.is_digit() or digit == byte { continue }
      traffic = read_traffic(concat([sent.bytes[..at], [digit], sent.bytes[at + 1..]]))
      expect traffic.good == [] and not traffic.damage.is_empty()
    }
  }
}

test "a checked message that has lost a line is dropped" {
  sent = each(checked_samples())
  line = each(sent.lines())
  expect read_traffic(sent.replace("{line}\n", "")) is Traffic { good: [], damage: [_], .. }
}

type LineFate = intact | lost | noise
type SmallNumber = Int where 1 <= it <= 3
type Spoiled { number: SmallNumber, header: LineFate, body: LineFate, end: LineFate }

fn as_received(line: Str, fate: LineFate) -> Text {
  match fate {
    :intact => "{line}\n"
    :lost => ""
    :noise => "#?#\n"
  }
}

test "an end line that no header accounts for is reported as nameless" (sent: List<Spoiled>) {
  var input = "", unended: Int? = none, is_any_unaccounted = false
  for one in sent {
    input.add(as_received("LIST EK202/07JAN PART {one.number}", one.header))
    input.add(as_received("0176100001", one.body))
    input.add(as_received("END PART {one.number}", one.end))

    if one.header == :intact { unended = one.number }
    if one.end == :intact {
      if unended != one.number { is_any_unaccounted = true }
      unended = none
    }

    is_reported = read_traffic(input).damage.any(damage => damage.header is none)
    if is_any_unaccounted { expect is_reported }
  }

  if sent.all(one => one.header == :intact) {
    expect read_traffic(input).damage.all(damage => damage.header is not none)
  }
}
