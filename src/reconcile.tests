import ./helpers { checked, correction, desk_of, flight, message, one_part_list, with_wrong_check }
import ./reader
import ./scans

// Tag 1 is expected on EK510, and tag 2 on EK600.
fn reconciled(more_messages: Str, scanned: Str, wanted: Flight? = none) -> Reconciliation {
  list = one_part_list("ONWARD EK600/08JAN, 0000000002, ONWARD EK510/08JAN, 0000000001")
  reconcile([reader.read_traffic(list + more_messages)], scans.read_scans("{scanned}\n"), wanted)
}

fn statuses(result: Reconciliation) -> List<Text> {
  result.blocks.map(block => "{block.flight} {block.status.name} {block.loaded}/{block.expected}")
}

const both_loaded = "LOAD EK510/08JAN 0000000001\nLOAD EK600/08JAN 0000000002\n"

test "flights that have just their bags are clear, unless something is outstanding" {
  result = reconciled("", both_loaded)
  expect statuses(result) == ["EK510/08JAN clear 1/1", "EK600/08JAN clear 1/1"]
  expect result.is_clear()

  doubtful = reconciled("hello", both_loaded)
  expect statuses(doubtful) == ["EK510/08JAN provisional 1/1", "EK600/08JAN provisional 1/1"]
  expect not doubtful.is_clear()
}

test "a bag gets the first finding that fits" {
  (ek510, ek600) = (flight("EK510/08JAN"), flight("EK600/08JAN"))
  inbound = flight("EK202/07JAN")
  dispute = one_part_list("ONWARD EK600/08JAN, 0000000001", "EK30/07JAN")
  waiting = message("AMEND NO 2", "1 LAST", "DELETE, 0000000001")
  (messages, scanned, tag, finding): (Text, Str, Tag, Finding) = each(
    (dispute + waiting, "", 1, :named_by(AmendmentId { inbound, number: 2 })),
    (dispute, "", 1, :disputed([ek600, ek510])),
    (one_part_list("0000000003", "EK30/07JAN"), "LOAD EK510/08JAN 0000000003", 3, :unassigned),
    ("hello", "LOAD EK510/08JAN 0000000003", 3, :not_listed_yet),
    ("", "LOAD EK510/08JAN 0000000003", 3, :not_listed),
    ("", "LOAD EK510/08JAN 0000000002", 2, :expected_on(ek600)),
    ("", "LOAD EK600/08JAN 0000000001", 1, :aboard(ek600)),
    ("", "OFFLOAD EK510/08JAN 0000000001", 1, :not_loaded([inbound])),
  )

  block = reconciled(messages, both_loaded + scanned).blocks[0]
  expect block.lines == [Line { tag, finding }]
  expect block.status == :hold
}

test "two bags that have changed places hold both flights, though each has as many as it expects" {
  expect statuses(reconciled("", "LOAD EK510/08JAN 0000000002\nLOAD EK600/08JAN 0000000001"))
    == ["EK510/08JAN hold 0/1", "EK600/08JAN hold 0/1"]
}

test "a waiting amendment's bag still counts, and its flight gets no block" {
  waiting = message("AMEND NO 2", "1 LAST", "REROUTE EK700/08JAN, 0000000001 0000000009")
  expect statuses(reconciled(waiting, both_loaded))
    == ["EK510/08JAN hold 1/1", "EK600/08JAN provisional 1/1"]
}

test "only the flight that's wanted decides whether all is clear" {
  scanned = "LOAD EK600/08JAN 0000000002"
  expect not reconciled("", scanned).is_clear()
  expect reconciled("", scanned, flight("EK600/08JAN")).is_clear()

  unknown = reconciled("", both_loaded, flight("EK600/09JAN"))
  expect unknown.blocks.is_empty()
  expect not unknown.is_clear()
}

// A station's lists and amendments, which all agree: amendment n adds bag n to the original's
// bag 0.
fn agreeing_documents() -> List<(Text, Text)> {
  var documents: List<(Text, Text)> = [("LIST", "ONWARD EK510/08JAN, 0000000000")]
  for n in 0..=2 {
    if n > 0 {
      documents.push(("AMEND NO {n}", "ADD EK510/08JAN, 000000000{n}"))
    }

    documents.push(("FRESH AFTER {n}", "ONWARD EK510/08JAN, 0000000000/{n + 1}"))
  }

  documents
}

// Whether the flight is clear once just the bags that `show` expects have been loaded.
fn can_be_cleared(input: Str) -> Bool {
  traffic = [reader.read_traffic(input)]
  scanned = Desk(traffic).bags.keys().map(tag => "LOAD EK510/08JAN {tag.zero_pad(10)}\n")
  reconcile(traffic, scans.read_scans(scanned.join("")), none).is_clear()
}

test "no flight is clear without a bag that a correction adds, whatever else has come" {
  documents = agreeing_documents()
  (title, body) = each(documents)
  sent = correction(message(title, "1 LAST", "{body} 0000000099"))
  corrections = each(
    sent,
    sent.replace("LAST", ""),
    sent.replace("PART 1", "PART 2"),
    sent.replace("0099", "00?9"),
    sent.replace("END", "EDN"),
    with_wrong_check(sent),
    sent + sent.replace("0099", "0099/2"),
    sent + message(title, "2", ""),
  )

  for arrived in 0..1 << documents.size {
    var input = copy corrections
    for at, (other_title, other_body) in documents {
      if (arrived >> at) % 2 == 1 { input.add(message(other_title, "1 LAST", other_body)) }
    }

    if can_be_cleared(input) { expect desk_of([input]).bags.has(99) }
  }

  // Only the correction is in the way.
  expect can_be_cleared(documents.map(((name, lines)) => message(name, "1 LAST", lines)).join(""))
}

// Every way to lose a word, change a digit or break a line in one message.
fn damaged_copies(sent: Str) -> List<Text> {
  var copies = sent.words().map(word => sent.replace(" {word}", "").replace("\n{word}", "\n"))
  for at, byte in sent.bytes {
    others = if byte.is_digit() { "0123456789" } else if byte == ' ' { "\n" } else { "" }
    for other in others.chars { copies.push("{sent[..at]}{other}{sent[at + 1..]}") }
  }

  copies
}

test "no flight is clear with the wrong bags because a checked message was damaged" {
  sent: List<Text> = [
    message("LIST", "1", "ONWARD EK510/08JAN,0000000001"),
    message("LIST", "2 LAST", "0000000002"),
    correction(message("LIST", "2 LAST", "0000000003")),
    message("AMEND NO 1", "1 LAST", "ADD EK510/08JAN,0000000004"),
    message("AMEND NO 2", "1 LAST", "DELETE,0000000001"),
  ].map(text => checked(text))
  expect can_be_cleared(sent.join(""))

  at = each(0..sent.size)
  others = sent[..at].join("") + sent[at + 1..].join("")

  // A dropout joins its end to the header of another message, which is then resent.
  joined = sent.map(other => "{other.cut('\n').0}\n{sent[at].cut('\n').1 else ""}")
  for damaged in damaged_copies(sent[at]) + joined {
    input = others + damaged
    if can_be_cleared(input) { expect desk_of([input]).bags.keys().sorted() == [3, 4] }
  }
}
