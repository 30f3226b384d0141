// What `show` prints, and when it exits with 1.
import server/scenarios { CommandResult, run_command, write_file }
import ../helpers { correction, message, one_part_list }
import ../main { with_tool }
import ./samples { first_part, last_part, reroute, second_part }

test "shows the bags by flight, from several files" with scenarios {
  stdout = """
    EK510/08JAN: 3 bags
      0176100002 from EK202/07JAN
      0176100009 from EK202/07JAN
      0176100010 from EK202/07JAN

    EK600/08JAN: 2 bags
      0176100001 from EK202/07JAN
      0176100003 from EK202/07JAN

    Lists
      EK202/07JAN: complete, with 1 amendment

    """
  with_tool(() => {
    write_file("rest", last_part() + second_part())
    expect run_command("show - rest first", input: reroute()) == CommandResult { stdout }
  })
}

test "shows what's unassigned, disputed and awaited" with scenarios {
  other = one_part_list("ONWARD EK380/08JAN, 0176100003", "EK30/07JAN")
  stdout = """
    EK600/08JAN: 2 bags
      0176100001 from EK202/07JAN
      0176100002 from EK202/07JAN

    Unassigned: 1 bag
      0176100010 from EK202/07JAN

    Disputed: 1 bag
      0176100003 from EK030/07JAN and EK202/07JAN, listed for EK380/08JAN and EK600/08JAN

    Lists
      EK030/07JAN: complete
      EK202/07JAN: incomplete
        list: part 2 is missing
        amendment 1 is waiting

    """
  with_tool(() => {
    expect run_command("show", input: first_part + last_part() + reroute() + other)
      == CommandResult { exit_code: 1, stdout }
  })
}

test "anything awaited or skipped is shown, and is enough for exit code 1" with scenarios {
  whole = one_part_list("ONWARD EK510/08JAN, 0176100001")
  (input, remarks) = each(
    (
      message("LIST", "1", "ONWARD EK510/08JAN, 0176100001"),
      "incomplete\n    list: the last part is missing",
    ),
    (
      whole + message("AMEND NO 2", "1 LAST", "DELETE, 0176100001"),
      "complete\n    amendment 1 is missing\n    amendment 2 is waiting",
    ),
    (
      whole + message("FRESH AFTER 1", "2 LAST", ""),
      "complete\n    fresh list after 1: part 1 is missing",
    ),
    (
      whole + message("AMEND NO 1", "1 LAST", "DELETE, 0176100002"),
      "complete, with 1 amendment\n    amendment 1 changes 0176100002, which isn't on the list",
    ),
    (
      whole + message("AMEND NO 1", "1 LAST", "0176100001"),
      "complete, with 1 amendment\n    amendment 1 has no heading for 0176100001",
    ),
  )

  stdout = "EK510/08JAN: 1 bag\n  0176100001 from EK202/07JAN\n\nLists\n  EK202/07JAN: {remarks}\n"
  with_tool(() => {
    expect run_command("show", input: input) == CommandResult { exit_code: 1, stdout }
  })
}

test "an unassigned or disputed bag is enough for exit code 1" with scenarios {
  body = each("0176100001", "ONWARD EK510/08JAN, 0176100001, ONWARD EK600/08JAN, 0176100001")
  command = each("show", "issue")
  with_tool(() => {
    expect run_command(command, input: one_part_list(body)).exit_code == 1
  })
}

test "each fault of a list is shown, with the bags that have come" with scenarios {
  input = message("LIST", "1", "ONWARD EK510/08JAN, 0176100001")
    + message("LIST", "4", "0176100004")
    + message("LIST", "4", "0176100044")
    + message("LIST", "5 LAST", "0176100005, ONWARD EK600/08JAN, 0176100006")
    + message("LIST", "6", "0176100007")
  stdout = """
    EK510/08JAN: 1 bag
      0176100001 from EK202/07JAN

    EK600/08JAN: 1 bag
      0176100006 from EK202/07JAN

    Unassigned: 2 bags
      0176100005 from EK202/07JAN
      0176100007 from EK202/07JAN

    Lists
      EK202/07JAN: incomplete
        list: parts 2 to 3 are missing
        list: part 4 came in two versions
        list: part 6 is after the last part

    """
  with_tool(() => {
    expect run_command("show", input: input) == CommandResult { exit_code: 1, stdout }
  })
}

test "every kind of remark is given in order" with scenarios {
  input = correction(one_part_list("ONWARD EK510/08JAN, 0176100001"))
    + correction(message("AMEND NO 1", "1", "ADD EK510/08JAN, 0176100002"))
    + message("FRESH AFTER 1", "1 LAST", "ONWARD EK510/08JAN, 0176100001/2")
    + message("AMEND NO 2", "1 LAST", "ADD EK510/08JAN, 0176100003")
    + message("AMEND NO 3", "1 LAST", "0176100008, DELETE, 0176100009")
    + "AMEND EK202/07JAN NO 3 PART 1\nDELETE\n0176100001\nEND LAST PART 1 CHECK 04711\n"
    + message("FRESH AFTER 3", "1 LAST", "ONWARD EK510/08JAN, 0176100001/2, SEAL 04711")
    + message("AMEND NO 6", "1 LAST", "DELETE, 0176100002")
    + message("FRESH AFTER 2", "1 LAST", "ONWARD EK510/08JAN, 0176100001/2")
  stdout = """
    EK510/08JAN: 2 bags
      0176100001 from EK202/07JAN
      0176100002 from EK202/07JAN

    Lists
      EK202/07JAN: complete, with 3 amendments
        fresh list after 3: its seal doesn't match
        amendment 1: the last part is missing
        amendments 4 to 5 are missing
        amendment 6 is waiting
        list: its correction can't be compared
        amendment 3: a dropped copy of part 1 may be another message
        amendment 3 has no heading for 0176100008
        amendment 3 changes 0176100009, which isn't on the list
        fresh list after 2 changes 0176100003 from EK510/08JAN to unlisted

    """
  stderr = "baglist: -:25: message dropped: the check doesn't match\n"
  with_tool(() => {
    expect run_command("show", input: input) == CommandResult { exit_code: 1, stdout, stderr }
  })
}

test "a break between parts and a list that hasn't come are shown" with scenarios {
  input = message("FRESH AFTER 0", "1", "ONWARD EK510/08JAN, 0176100001/2")
    + message("FRESH AFTER 0", "2 LAST", "FOLLOWS 0176100003, 0176100004")
    + message("AMEND NO 1", "1 LAST", "ADD EK510/08JAN, 0157200001", "QR1002/07JAN")
  stdout = """
    EK510/08JAN: 2 bags
      0176100001 from EK202/07JAN
      0176100002 from EK202/07JAN

    Unassigned: 1 bag
      0176100004 from EK202/07JAN

    Lists
      EK202/07JAN: incomplete
        fresh list after 0: part 2 doesn't follow on from part 1
      QR1002/07JAN: incomplete
        the list hasn't come
        amendment 1 is waiting

    """
  with_tool(() => {
    expect run_command("show", input: input) == CommandResult { exit_code: 1, stdout }
  })
}
