// What the commands make of corrections, alone and beside a fresh list.
import server/scenarios { CommandResult, run_command, write_file }
import ../helpers { checked, correction, message, one_part_list }
import ../main { with_tool }
import ./samples { two_bags }

fn list_with_slip() -> Text {
  message("LIST", "1", "ONWARD EK510/08JAN, 0176100001/2") + message("LIST", "2 LAST", "0176100020")
}

const first_corrected = "LIST EK202/07JAN PART 1 COR\nONWARD EK600/08JAN\n0176100001\nEND PART 1"

const shown_corrected = """
  EK600/08JAN: 2 bags
    0176100001 from EK202/07JAN
    0176100020 from EK202/07JAN

  Lists
    EK202/07JAN: complete

  """

fn two_bags_issued() -> Text {
  checked(message("FRESH AFTER 0", "1 LAST", "ONWARD EK510/08JAN, 0176100001/2"))
}

fn issued_after_1() -> Text {
  body = "ONWARD EK510/08JAN, 0176100001/2, ONWARD EK700/08JAN, 0176100009"
  checked(message("FRESH AFTER 1", "1 LAST", body))
}

test "a correction replaces a part's tags, and the heading that it hands on" with scenarios {
  with_tool(() => {
    expect run_command("show", input: list_with_slip() + first_corrected)
      == CommandResult { stdout: shown_corrected }
  })
}

test "a correction of a part that came in two versions clears its flight" with scenarios {
  with_tool(() => {
    write_file("scans.txt", "LOAD EK510/08JAN 0176100001/2 0176100022\n")
    write_file("early.txt", list_with_slip() + message("LIST", "2 LAST", "0176100021"))
    write_file("late.txt", correction(message("LIST", "2 LAST", "0176100022")))
    expect run_command("reconcile --scans scans.txt early.txt late.txt")
      == CommandResult { stdout: "EK510/08JAN: clear, 3 of 3 loaded\n" }
  })
}

test "an amendment can be corrected, and so can which part is its last" with scenarios {
  input = one_part_list("ONWARD EK510/08JAN, 0176100001/3")
    + message("AMEND NO 1", "1", "DELETE, 0176100001")
    + correction(message("AMEND NO 1", "1 LAST", "DELETE, 0176100002"))
  stdout = """
    EK510/08JAN: 2 bags
      0176100001 from EK202/07JAN
      0176100003 from EK202/07JAN

    Lists
      EK202/07JAN: complete, with 1 amendment

    """
  with_tool(() => {
    expect run_command("show", input: input) == CommandResult { stdout }
  })
}

test "a correction with no other copy is simply that part, and is issued without COR"
    with scenarios {
  input = """
    list ek202/07jan part 1  cor
    ONWARD EK510/08JAN
    0176100001 0176100002
    END LAST PART 1 CHECK 28443

    """
  stdout = """
    FRESH EK202/07JAN AFTER 0 PART 1
    ONWARD EK510/08JAN
    0176100001/2
    END LAST PART 1 CHECK 24878

    """
  with_tool(() => {
    expect run_command("issue", input: input) == CommandResult { stdout }
  })
}

test "a garbled correction leaves its part missing" with scenarios {
  input = list_with_slip() + first_corrected.replace("0176100001", "01761X0001")
  stdout = """
    No bags are expected on any flight.

    Unassigned: 1 bag
      0176100020 from EK202/07JAN

    Lists
      EK202/07JAN: incomplete
        list: part 1 is missing

    """
  stderr = "baglist: -:10: message dropped: a tag has ten digits\n"
  with_tool(() => {
    expect run_command("show", input: input) == CommandResult { exit_code: 1, stdout, stderr }
  })
}

test "a correction with a wrong check can be sent again" with scenarios {
  input = "{list_with_slip()}{first_corrected} CHECK 14752\n{first_corrected} CHECK 69095\n"
  stderr = "baglist: -:11: message dropped: the check doesn't match\n"
  with_tool(() => {
    expect run_command("show", input: input) == CommandResult { stdout: shown_corrected, stderr }
  })
}

test "a replaced copy's FOLLOWS line no longer counts" with scenarios {
  input = one_part_list("ONWARD EK510/08JAN, 0176100001/3")
    + message("FRESH AFTER 0", "1", "ONWARD EK510/08JAN, 0176100001/2")
    + message("FRESH AFTER 0", "2 LAST", "FOLLOWS 0176100009, ONWARD EK600/08JAN, 0176100003")
    + correction(message("FRESH AFTER 0", "2 LAST", "ONWARD EK510/08JAN, 0176100003"))
  stdout = """
    EK510/08JAN: 3 bags
      0176100001 from EK202/07JAN
      0176100002 from EK202/07JAN
      0176100003 from EK202/07JAN

    Lists
      EK202/07JAN: complete

    """
  with_tool(() => {
    expect run_command("show", input: input) == CommandResult { stdout }

    // The original list would give that answer too, if the fresh one were incomplete.
    fresh_only = "FRESH{input.cut_text("FRESH").1 else ""}"
    expect run_command("show", input: fresh_only) == CommandResult { stdout }
  })
}

test "any other word after the part number garbles the header" with scenarios {
  input = list_with_slip() + first_corrected.replace("COR", "CORR")
  stdout = """
    EK510/08JAN: 3 bags
      0176100001 from EK202/07JAN
      0176100002 from EK202/07JAN
      0176100020 from EK202/07JAN

    Lists
      EK202/07JAN: complete

    """
  stderr = "baglist: -:8: message dropped: the header is garbled\n"
  with_tool(() => {
    expect run_command("show", input: input) == CommandResult { exit_code: 1, stdout, stderr }
  })
}

test "a fresh list that was issued before a correction is reported as differing" with scenarios {
  changes = """
        fresh list after 0 changes 0176100001 from EK600/08JAN to EK510/08JAN
        fresh list after 0 changes 0176100002 from unlisted to EK510/08JAN
        fresh list after 0 changes 0176100020 from EK600/08JAN to EK510/08JAN

    """
  with_tool(() => {
    issued = run_command("issue", input: list_with_slip()).stdout
    result = run_command("show", input: list_with_slip() + issued + first_corrected)
    expect result.exit_code == 1
    expect result.stdout.ends_with(changes)
  })
}

test "a fresh list doesn't hide a correction that leaves its list incomplete" with scenarios {
  moved = correction(two_bags.replace("EK510", "EK600"))
  (corrections, fault) = each(
    (moved.replace("LAST ", ""), ""),
    (moved.replace("ONWARD", "ONWRAD"), "    list: part 1 is missing\n"),
    (moved + moved.replace("/2", "/3"), "    list: part 1 came in two versions\n"),
  )

  stdout = "EK510/08JAN: provisional, 2 of 2 loaded\n\nOutstanding\n  EK202/07JAN: complete\n"
    + "{fault}    list: the last part is missing\n"
  input = two_bags + two_bags_issued() + corrections
  with_tool(() => {
    write_file("scans.txt", "LOAD EK510/08JAN 0176100001/2\n")
    result = run_command("reconcile --scans scans.txt", input: input)
    expect (result.exit_code, result.stdout) == (1, stdout)
    expect run_command("show", input: input).exit_code == 1
  })
}

test "a list with a dropped correction isn't issued again from its fresh list" with scenarios {
  input = message("LIST", "1", "ONWARD EK510/08JAN, 0176100001/2")
    + message("LIST", "2 LAST", "0176100003")
    + checked(message("FRESH AFTER 0", "1 LAST", "ONWARD EK510/08JAN, 0176100001/3"))
    + correction(message("LIST", "2 LAST", "01761X0004"))
  stderr = """
    baglist: -:13: message dropped: a tag has ten digits
    baglist: EK202/07JAN isn't issued: list: part 2 is missing; list: the last part is missing

    """
  with_tool(() => {
    expect run_command("issue", input: input) == CommandResult { exit_code: 1, stderr }
  })
}

test "a corrected fresh list is compared with a later one, as well as the original" with scenarios {
  input = two_bags
    + two_bags_issued()
    + message("AMEND NO 1", "1 LAST", "ADD EK700/08JAN, 0176100009")
    + issued_after_1()
    + correction(message("FRESH AFTER 0", "1 LAST", "ONWARD EK600/08JAN, 0176100001/2"))
  stdout = """
    EK510/08JAN: provisional, 2 of 2 loaded

    Outstanding
      EK202/07JAN: complete, with 1 amendment
        fresh list after 1 changes 0176100001 from EK600/08JAN to EK510/08JAN
        fresh list after 1 changes 0176100002 from EK600/08JAN to EK510/08JAN

    """
  with_tool(() => {
    write_file("scans.txt", "LOAD EK510/08JAN 0176100001/2\n")
    expect run_command("reconcile --scans scans.txt --onward EK510/08JAN", input: input)
      == CommandResult { exit_code: 1, stdout }
  })
}

test "a correction that no comparison takes in is remarked on" with scenarios {
  input =
    issued_after_1() + correction(message("AMEND NO 1", "1 LAST", "ADD EK510/08JAN, 0176100009"))
  remark = "amendment 1: its correction can't be compared"
  stdout = """
    EK510/08JAN: 2 bags
      0176100001 from EK202/07JAN
      0176100002 from EK202/07JAN

    EK700/08JAN: 1 bag
      0176100009 from EK202/07JAN

    Lists
      EK202/07JAN: complete, with 1 amendment
        {remark}

    """
  with_tool(() => {
    expect run_command("show", input: input) == CommandResult { exit_code: 1, stdout }
    expect run_command("issue", input: input)
      == CommandResult { exit_code: 1, stderr: "baglist: EK202/07JAN isn't issued: {remark}\n" }
  })
}
