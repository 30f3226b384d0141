import ./helpers { message, one_part_list }
import ./reader
import ./scans

fn outstanding_in(messages: Str, scanned: Str = "") -> Outstanding {
  traffic = [reader.read_traffic(messages)]
  Outstanding(Desk(traffic), traffic, scans.read_scans(scanned))
}

const complete = one_part_list("ONWARD EK510/08JAN, 0176100001")

test "a list that isn't up to date, or that a fresh list changes, is outstanding" {
  other = one_part_list("", "EK30/07JAN")
  outstanding = outstanding_in(
    other + each(
      message("LIST", "1", "ONWARD EK510/08JAN, 0176100001"),
      message("AMEND NO 1", "1 LAST", ""),
      complete + message("AMEND NO 2", "1 LAST", ""),
      complete + message("AMEND NO 1", "1 LAST", "DELTE"),
      complete + message("FRESH AFTER 1", "1", ""),
      complete + message("FRESH AFTER 0", "1 LAST", ""),
    )
  )
  expect outstanding.lists.map(arrival => "{arrival.flight}") == ["EK202/07JAN"]
  expect not outstanding.is_empty()
}

test "so is an unassigned bag, a message with no readable header or a dropped scan" {
  (messages, scanned, expected) = each(
    (one_part_list("0176100001/3", "EK30/07JAN"), "", (2, false, false)),
    ("hello", "", (0, true, false)),
    ("", "hello", (0, false, true)),
  )

  found = outstanding_in(complete + messages, scanned)
  expect found.lists.is_empty()
  expect (found.unassigned_bags, found.has_nameless_message, found.has_dropped_scan) == expected
  expect not found.is_empty()
}

test "a disputed bag, a skipped tag or a garbled message that's been replaced isn't" {
  expect outstanding_in(
    complete + each(
      one_part_list("ONWARD EK600/08JAN, 0176100001", "EK30/07JAN"),
      message("AMEND NO 1", "1 LAST", "0176100001, DELETE, 0176100002"),
      one_part_list("ONWRAD EK510/08JAN"),
    )
  ).is_empty()
}
