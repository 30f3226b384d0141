// What `show` prints, and when it exits with 1.
import server/scenarios { CommandResult, run_command, write_file }
import ../helpers { message, one_part_list }
import ../main { with_tool }
import ./samples { first_part, last_part, reroute, second_part }

test "shows the bags by flight, from several files" with scenarios {
  stdout = """
    EK510/08JAN: 3 bags
      0176100002 from EK202/07JAN
      0176100009 from EK202/07JAN
      0176100010 from EK202/07JAN

    EK600/08JAN: 2 bags
      0176100001 from EK202/07JAN
      0176100003 from EK202/07JAN

    Lists
      EK202/07JAN: complete, with 1 amendment

    """
  with_tool(() => {
    write_file("rest", last_part() + second_part())
    expect run_command("show - rest first", input: reroute()) == CommandResult { stdout }
  })
}

test "shows what's unassigned, disputed and awaited" with scenarios {
  other = one_part_list("ONWARD EK380/08JAN, 0176100003", "EK30/07JAN")
  stdout = """
    EK600/08JAN: 2 bags
      0176100001 from EK202/07JAN
      0176100002 from EK202/07JAN

    Unassigned: 1 bag
      0176100010 from EK202/07JAN

    Disputed: 1 bag
      0176100003 from EK030/07JAN and EK202/07JAN, listed for EK380/08JAN and EK600/08JAN

    Lists
      EK030/07JAN: complete
      EK202/07JAN: incomplete
        list: part 2 is missing
        amendment 1 is waiting

    """
  with_tool(() => {
    expect run_command("show", input: first_part + last_part() + reroute() + other)
      == CommandResult { exit_code: 1, stdout }
  })
}

test "anything awaited or skipped is shown, and is enough for exit code 1" with scenarios {
  whole = one_part_list("ONWARD EK510/08JAN, 0176100001")
  (input, remarks) = each(
    (
      message("LIST", "1", "ONWARD EK510/08JAN, 0176100001"),
      "incomplete\n    list: the last part is missing",
    ),
    (
      whole + message("AMEND NO 2", "1 LAST", "DELETE, 0176100001"),
      "complete\n    amendment 1 is missing\n    amendment 2 is waiting",
    ),
    (
      whole + message("FRESH AFTER 1", "2 LAST", ""),
      "complete\n    fresh list after 1: part 1 is missing",
    ),
    (
      whole + message("AMEND NO 1", "1 LAST", "DELETE, 0176100002"),
      "complete, with 1 amendment\n    amendment 1 changes 0176100002, which isn't on the list",
    ),
    (
      whole + message("AMEND NO 1", "1 LAST", "0176100001"),
      "complete, with 1 amendment\n    amendment 1 has no heading for 0176100001",
    ),
  )

  stdout = "EK510/08JAN: 1 bag\n  0176100001 from EK202/07JAN\n\nLists\n  EK202/07JAN: {remarks}\n"
  with_tool(() => {
    expect run_command("show", input: input) == CommandResult { exit_code: 1, stdout }
  })
}

test "an unassigned or disputed bag is enough for exit code 1" with scenarios {
  body = each("0176100001", "ONWARD EK510/08JAN, 0176100001, ONWARD EK600/08JAN, 0176100001")
  command = each("show", "issue")
  with_tool(() => {
    expect run_command(command, input: one_part_list(body)).exit_code == 1
  })
}
