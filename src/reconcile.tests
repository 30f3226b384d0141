import ./helpers { flight, message }
import ./reader
import ./scans

// Tag 1 is expected on EK510, and tag 2 on EK600.
fn reconciled(more_messages: Str, scanned: Str, wanted: Flight? = none) -> Reconciliation {
  list = message("LIST", "1 LAST", "ONWARD EK600/08JAN, 0000000002, ONWARD EK510/08JAN, 0000000001")
  reconcile([reader.read_traffic(list + more_messages)], scans.read_scans(scanned), wanted)
}

fn other_list(body: Str) -> Text { message("LIST", "1 LAST", body, "EK30/07JAN") }

fn statuses(result: Reconciliation) -> List<Text> {
  result.blocks.map(block => "{block.flight} {block.status.name} {block.loaded}/{block.expected}")
}

const both_loaded = "LOAD EK510/08JAN 0000000001\nLOAD EK600/08JAN 0000000002\n"

test "flights that have just their bags are clear, unless something is outstanding" {
  result = reconciled("", both_loaded)
  expect statuses(result) == ["EK510/08JAN clear 1/1", "EK600/08JAN clear 1/1"]
  expect result.is_clear()

  doubtful = reconciled("hello", both_loaded)
  expect statuses(doubtful) == ["EK510/08JAN provisional 1/1", "EK600/08JAN provisional 1/1"]
  expect not doubtful.is_clear()
}

test "a bag gets the first finding that fits" {
  (ek510, ek600) = (flight("EK510/08JAN"), flight("EK600/08JAN"))
  inbound = flight("EK202/07JAN")
  dispute = other_list("ONWARD EK600/08JAN, 0000000001")
  waiting = message("AMEND NO 2", "1 LAST", "DELETE, 0000000001")
  (messages, scanned, tag, finding): (Text, Str, Tag, Finding) = each(
    (dispute + waiting, "", 1, :named_by(AmendmentId { inbound, number: 2 })),
    (dispute, "", 1, :disputed([ek600, ek510])),
    (other_list("0000000003"), "LOAD EK510/08JAN 0000000003", 3, :unassigned),
    ("hello", "LOAD EK510/08JAN 0000000003", 3, :not_listed_yet),
    ("", "LOAD EK510/08JAN 0000000003", 3, :not_listed),
    ("", "LOAD EK510/08JAN 0000000002", 2, :expected_on(ek600)),
    ("", "LOAD EK600/08JAN 0000000001", 1, :aboard(ek600)),
    ("", "OFFLOAD EK510/08JAN 0000000001", 1, :not_loaded([inbound])),
  )

  block = reconciled(messages, both_loaded + scanned).blocks[0]
  expect block.lines == [Line { tag, finding }]
  expect block.status == :hold
}

test "two bags that have changed places hold both flights, though each has as many as it expects" {
  expect statuses(reconciled("", "LOAD EK510/08JAN 0000000002\nLOAD EK600/08JAN 0000000001"))
    == ["EK510/08JAN hold 0/1", "EK600/08JAN hold 0/1"]
}

test "a waiting amendment's bag still counts, and its flight gets no block" {
  waiting = message("AMEND NO 2", "1 LAST", "REROUTE EK700/08JAN, 0000000001 0000000009")
  expect statuses(reconciled(waiting, both_loaded))
    == ["EK510/08JAN hold 1/1", "EK600/08JAN provisional 1/1"]
}

test "only the flight that's wanted decides whether all is clear" {
  scanned = "LOAD EK600/08JAN 0000000002"
  expect not reconciled("", scanned).is_clear()
  expect reconciled("", scanned, flight("EK600/08JAN")).is_clear()

  unknown = reconciled("", both_loaded, flight("EK600/09JAN"))
  expect unknown.blocks.is_empty()
  expect not unknown.is_clear()
}
