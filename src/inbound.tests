import ./filing { file_traffic }
import ./helpers { correction, message, one_part_list }
import ./reader

fn part_1() -> Text { message("LIST", "1", "ONWARD EK510/08JAN, 0000000001") }
fn part_2() -> Text { message("LIST", "2 LAST", "0000000002") }
fn delete_1() -> Text { message("AMEND NO 1", "1 LAST", "DELETE, 0000000001") }

fn add_1() -> Text {
  message("AMEND NO 2", "1 LAST", "ADD EK600/08JAN, 0000000001")
}

fn inbox_of(messages: [Text]) -> Inbox {
  file_traffic([reader.read_traffic(messages.join(""))])[helpers.flight("EK202/07JAN")]
}

// Returns each bag with its flights, and then what's awaited and what was skipped.
fn outcome(messages: [Text]) -> List<Text> {
  inbox = inbox_of(messages)
  list = inbox.assemble()
  bags = list.bags.onward.map((tag, flights) => "{tag} {flights}")
  bags.sorted() + inbox.awaited(list) + list.skipped
}

test "an amendment waits until its list is complete" {
  expect outcome([delete_1()]) == ["the list hasn't come", "amendment 1 is waiting"]
  expect outcome([delete_1(), part_1()])
    == ["1 [EK510/08JAN]", "list: the last part is missing", "amendment 1 is waiting"]
  expect outcome([delete_1(), part_1(), part_2()]) == ["2 [EK510/08JAN]"]
}

test "amendments apply in the order of their numbers" {
  expect outcome([part_1(), part_2(), add_1()])
    == ["1 [EK510/08JAN]", "2 [EK510/08JAN]", "amendment 1 is missing", "amendment 2 is waiting"]
  expect outcome([part_1(), part_2(), add_1(), delete_1()])
    == ["1 [EK600/08JAN]", "2 [EK510/08JAN]"]
}

test "each gap between amendments is named once" {
  later = [2, 3, 6].map(number => message("AMEND NO {number}", "1 LAST", ""))
  expect outcome([one_part_list("")] + later) == [
    "amendment 1 is missing",
    "amendment 2 is waiting",
    "amendment 3 is waiting",
    "amendments 4 to 5 are missing",
    "amendment 6 is waiting",
  ]
}

test "an amendment applies whole, and its heading carries across its parts" {
  first = message("AMEND NO 1", "1", "REROUTE EK600/08JAN, 0000000001")
  second = message("AMEND NO 1", "2 LAST", "0000000002")
  expect outcome([part_1(), part_2(), first])
    == ["1 [EK510/08JAN]", "2 [EK510/08JAN]", "amendment 1: the last part is missing"]
  expect outcome([part_1(), part_2(), second, first]) == ["1 [EK600/08JAN]", "2 [EK600/08JAN]"]
}

test "what an amendment can't do is reported, and the rest is done" {
  amendment = message("AMEND NO 1", "1 LAST", "0000000001, DELETE, 0000000002/2")
  expect outcome([part_1(), part_2(), amendment]) == [
    "1 [EK510/08JAN]",
    "amendment 1 has no heading for 0000000001",
    "amendment 1 changes 0000000003, which isn't on the list",
  ]
}

test "a fresh list replaces what it includes, and later amendments apply to it" {
  fresh = message("FRESH AFTER 1", "1 LAST", "ONWARD EK510/08JAN, 0000000002")
  earlier = each("", part_1(), part_1() + part_2(), delete_1())
  expect outcome([earlier, fresh, add_1()]) == ["1 [EK600/08JAN]", "2 [EK510/08JAN]"]
}

test "an incomplete fresh list doesn't replace a complete list" {
  fresh = message("FRESH AFTER 1", "2 LAST", "0000000002")
  expect outcome([part_1(), part_2(), fresh])
    == ["1 [EK510/08JAN]", "2 [EK510/08JAN]", "fresh list after 1: part 1 is missing"]
  expect outcome([part_1(), part_2(), fresh, delete_1()]) == ["2 [EK510/08JAN]"]
}

test "whatever is incomplete and has a correction is awaited, even if the list includes it" {
  fresh = message("FRESH AFTER 2", "1 LAST", "")
  others = ["AMEND NO 4", "AMEND NO 2", "FRESH AFTER 1", "LIST"].map(t => message(t, "1", ""))
  later: List<Text> = ["amendment 3 is missing", "amendment 4: the last part is missing"]
  expect outcome(others + [fresh]) == later
  expect outcome(others.map(text => correction(text)) + [fresh])
    == ["list", "fresh list after 1", "amendment 2"].map(name => "{name}: the last part is missing")
      + later
}

test "a fresh list after no amendments replaces the original" {
  fresh = message("FRESH AFTER 0", "1 LAST", "ONWARD EK600/08JAN, 0000000002")
  original = part_1() + part_2()
  expect outcome([each(original + fresh, fresh + original)]) == ["2 [EK600/08JAN]"]
}

test "if no list is complete, the latest of which a part has come is shown" {
  fresh = message("FRESH AFTER 1", "1", "ONWARD EK600/08JAN, 0000000002")
  expect outcome([each(part_1() + fresh, fresh + part_1())]) == [
    "2 [EK600/08JAN]",
    "list: the last part is missing",
    "fresh list after 1: the last part is missing",
  ]
}

test "an amendment's number can be as large as any" {
  largest = Int.max_value()
  expect outcome([message("FRESH AFTER {largest}", "1 LAST", "")]) == []
  expect outcome([one_part_list(""), message("AMEND NO {largest}", "1 LAST", "")])
    == ["amendments 1 to {largest - 1} are missing", "amendment {largest} is waiting"]
}

fn changes(messages: [Text]) -> List<Text> {
  inbox = inbox_of(messages)
  inbox.changes(inbox.assemble()).map(change => "{change}")
}

fn uncompared(messages: [Text]) -> List<Text> {
  inbox = inbox_of(messages)
  inbox.uncompared(inbox.assemble())
}

fn fresh_after(revision: Int, tags: Str) -> Text {
  message("FRESH AFTER {revision}", "1 LAST", "ONWARD EK510/08JAN, {tags}")
}

test "a fresh list is compared with the earliest list that can be brought as far" {
  wrong = fresh_after(0, "0000000001/3")
  latest = fresh_after(1, "0000000002")
  expect changes([part_1(), part_2(), wrong, delete_1(), latest]) == []
  expect changes([part_1(), wrong, delete_1(), latest])
    == ["fresh list after 1 changes 0000000003 from EK510/08JAN to unlisted"]
  expect changes([part_1(), part_2(), wrong, latest]) == []
}

test "a bag's flights are compared in any order, and named in order" {
  (early, late) = ("ONWARD EK510/08JAN, 0000000002", "ONWARD EK600/08JAN, 0000000002")
  original = one_part_list("0000000001, {late}, {early}")
  expect changes([original, message("FRESH AFTER 0", "1 LAST", "0000000001, {early}, {late}")])
    == []
  expect changes([original, message("FRESH AFTER 0", "1 LAST", "0000000002")]) == [
    "fresh list after 0 changes 0000000001 from unassigned to unlisted",
    "fresh list after 0 changes 0000000002 from EK510/08JAN and EK600/08JAN to unassigned",
  ]
}

test "each distinct change is given once, by tag and then from the earliest list" {
  (early, late) = ("ONWARD EK600/08JAN, 0000000003", "ONWARD EK700/08JAN, 0000000003")
  expect changes([
    correction(message("FRESH AFTER 1", "1 LAST", "ONWARD EK600/08JAN, 0000000001/2")),
    correction(message("FRESH AFTER 0", "1 LAST", "{late}, {early}")),
    one_part_list("{early}, {late}, 0000000002"),
    message("AMEND NO 1", "1 LAST", ""),
    message("AMEND NO 2", "1 LAST", ""),
    fresh_after(2, "0000000002"),
  ])
    == [
      "0000000001 from EK600/08JAN to unlisted",
      "0000000002 from EK700/08JAN to EK510/08JAN",
      "0000000002 from unlisted to EK510/08JAN",
      "0000000002 from EK600/08JAN to EK510/08JAN",
      "0000000003 from EK600/08JAN and EK700/08JAN to unlisted",
    ].map(change => "fresh list after 2 changes {change}")
}

test "corrections can't be compared across a missing amendment" {
  corrected = ["AMEND NO 3", "AMEND NO 2", "FRESH AFTER 0", "LIST"].map(
    title => correction(message(title, "1 LAST", ""))
  )
  latest = message("FRESH AFTER 3", "1 LAST", "")
  remarks = ["list", "fresh list after 0", "amendment 2", "amendment 3"].map(
    name => "{name}: its correction can't be compared"
  )
  expect uncompared(corrected + [latest]) == remarks
  expect uncompared(corrected + [latest, fresh_after(2, "")]) == remarks[..3]
  expect uncompared(corrected + [latest, delete_1()]) == []
}
