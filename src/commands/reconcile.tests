// What `reconcile` prints, and which scan files it refuses or distrusts.
import server/scenarios { CommandResult, run_command, write_file }
import ../helpers { message, one_part_list }
import ../main { with_tool }
import ./samples { two_bags }

test "flights are clear once the scans leave just their bags aboard" with scenarios {
  input = message("LIST", "1", "ONWARD EK510/08JAN, 0176100001/3, ONWARD EK600/08JAN")
    + message("LIST", "2 LAST", "0176100020, 0176200001/999 0176201000/201")
    + message("AMEND NO 1", "1 LAST", "REROUTE EK600/08JAN, 0176100002, DELETE, 0176100077")
  scanned = """
    LOAD EK510/08JAN 0176100001/3 0176100050

    load ek0600/08jan  0176100002 0176100020\r
    OFFLOAD EK510/08JAN 0176100002 0176100050
    LOAD EK600/08JAN 0176200001/600 0176200601/600
    LOAD EK510/08JAN 0176100001

    """
  stdout = """
    EK510/08JAN: clear, 2 of 2 loaded

    EK600/08JAN: clear, 1,202 of 1,202 loaded

    """
  with_tool(() => {
    write_file("scans.txt", scanned)
    write_file("traffic.txt", input)
    expect run_command("reconcile --scans scans.txt traffic.txt") == CommandResult { stdout }
  })
}

test "missing and stray bags hold their flights" with scenarios {
  input = one_part_list("ONWARD EK510/08JAN, 0176100001/5, ONWARD EK600/08JAN, 0176100020")
    + message("AMEND NO 1", "1 LAST", "DELETE, 0176100004")
    + one_part_list("ONWARD EK510/08JAN, 0176100005", "EK030/07JAN")
  scanned = """
    LOAD EK510/08JAN 0176100001/2 0176100004
    LOAD EK600/08JAN 0176100020 0176100003
    OFFLOAD EK510/08JAN 0176100002
    LOAD FZ1/08JAN 0125000001

    """
  stdout = """
    EK510/08JAN: hold, 1 of 4 loaded
      0176100002 missing, from EK202/07JAN
      0176100003 missing, aboard EK600/08JAN
      0176100004 offload, not listed
      0176100005 missing, from EK030/07JAN and EK202/07JAN

    EK600/08JAN: hold, 1 of 1 loaded
      0176100003 offload, expected on EK510/08JAN

    FZ001/08JAN: hold, 0 of 0 loaded
      0125000001 offload, not listed

    """
  with_tool(() => {
    write_file("scans.txt", scanned)
    expect run_command("reconcile --scans scans.txt", input: input)
      == CommandResult { exit_code: 1, stdout }
  })
}

test "a missing part makes every flight provisional at best" with scenarios {
  input = message("LIST", "1", "ONWARD EK510/08JAN, 0176100001/2")
    + message("LIST", "3 LAST", "0176100010/2")
    + one_part_list("ONWARD EK600/08JAN, 0157200001", "QR1002/07JAN")
  scanned = """
    LOAD EK510/08JAN 0176100001/2 0176100005 0176100010
    LOAD EK600/08JAN 0157200001

    """
  stdout = """
    EK510/08JAN: hold, 2 of 2 loaded
      0176100005 query, not listed yet
      0176100010 query, unassigned

    EK600/08JAN: provisional, 1 of 1 loaded

    Outstanding
      EK202/07JAN: incomplete
        list: part 2 is missing
      2 unassigned bags

    """
  with_tool(() => {
    write_file("scans.txt", scanned)
    expect run_command("reconcile --scans scans.txt", input: input)
      == CommandResult { exit_code: 1, stdout }
  })
}

test "a bag that a waiting amendment names is queried, loaded or not" with scenarios {
  input = one_part_list("ONWARD EK510/08JAN, 0176100001/4")
    + message("AMEND NO 1", "1 LAST", "ADD EK510/08JAN, 0176100005")
    + message(
      "AMEND NO 3",
      "1 LAST",
      "REROUTE EK600/08JAN, 0176100002/2, ADD EK510/08JAN, 0176100009 0176100030",
    )
    + message("AMEND NO 2", "2 LAST", "0176100003")
  scanned = """
    LOAD EK510/08JAN 0176100001/2 0176100004/2 0176100009

    """
  stdout = """
    EK510/08JAN: hold, 4 of 5 loaded
      0176100002 query, amendment 3 of EK202/07JAN is waiting
      0176100003 query, amendment 2 of EK202/07JAN is waiting
      0176100009 query, amendment 3 of EK202/07JAN is waiting

    Outstanding
      EK202/07JAN: complete, with 1 amendment
        amendment 2: part 1 is missing
        amendment 3 is waiting

    """
  with_tool(() => {
    write_file("scans.txt", scanned)
    expect run_command("reconcile --scans scans.txt", input: input)
      == CommandResult { exit_code: 1, stdout }
  })
}

test "a disputed bag holds the flights that it's listed for or aboard, and no other"
    with scenarios {
  input = one_part_list("ONWARD EK510/08JAN, 0176100001/2, ONWARD EK700/08JAN, 0176100040")
    + one_part_list("ONWARD EK600/08JAN, 0176100002", "QR1002/07JAN")
  scanned = """
    LOAD EK510/08JAN 0176100001
    LOAD FZ1/08JAN 0176100002
    LOAD EK700/08JAN 0176100040

    """
  stdout = """
    EK510/08JAN: hold, 1 of 1 loaded
      0176100002 query, listed for EK510/08JAN and EK600/08JAN

    EK600/08JAN: hold, 0 of 0 loaded
      0176100002 query, listed for EK510/08JAN and EK600/08JAN

    EK700/08JAN: clear, 1 of 1 loaded

    FZ001/08JAN: hold, 0 of 0 loaded
      0176100002 query, listed for EK510/08JAN and EK600/08JAN

    """
  with_tool(() => {
    write_file("scans.txt", scanned)
    expect run_command("reconcile --scans scans.txt", input: input)
      == CommandResult { exit_code: 1, stdout }
  })
}

test "one flight can be asked for, and a garbled message that's been replaced doesn't hold it"
    with scenarios {
  input = one_part_list("ONWARD EK600/08JAN, 01761X0002", "QR1002/07JAN")
    + one_part_list("ONWARD EK510/08JAN, 0176100001/2, ONWARD EK700/08JAN, 0176100040")
    + one_part_list("ONWARD EK600/08JAN, 0176100002", "QR1002/07JAN")
  scanned = """
    LOAD EK510/08JAN 0176100001
    LOAD FZ1/08JAN 0176100002
    LOAD EK700/08JAN 0176100040

    """
  stdout = "EK700/08JAN: clear, 1 of 1 loaded\n"
  stderr = "baglist: -:3: message dropped: a tag has ten digits\n"
  with_tool(() => {
    write_file("scans.txt", scanned)
    expect run_command("reconcile --scans scans.txt --onward ek700/08jan", input: input)
      == CommandResult { stdout, stderr }
  })
}

test "everything that's outstanding is given in order" with scenarios {
  input = one_part_list("ONWARD EK510/08JAN, 0176100001/3")
    + message("FRESH AFTER 0", "1 LAST", "ONWARD EK510/08JAN, 0176100001/2")
    + one_part_list("0157200001", "QR1002/07JAN")
    + one_part_list("ONWARD EK510/08JAN, 0176300001", "EK030/37JAN")
  scanned = """
    LOAD EK510/08JAN 0176100001/2
    OFFLOAD EK510/08JAN 0176100001 017610002

    """
  stdout = """
    EK510/08JAN: provisional, 2 of 2 loaded

    Outstanding
      EK202/07JAN: complete
        fresh list after 0 changes 0176100003 from EK510/08JAN to unlisted
      1 unassigned bag
      a message has no readable header
      a scan was dropped

    """
  stderr = """
    baglist: scans.txt:2: scan dropped: a tag has ten digits
    baglist: -:12: message dropped: the header is garbled

    """
  with_tool(() => {
    write_file("scans.txt", scanned)
    expect run_command("reconcile --scans scans.txt", input: input)
      == CommandResult { exit_code: 1, stdout, stderr }
  })
}

test "a flight with no bags isn't clear" with scenarios {
  input = one_part_list("ONWARD EK510/08JAN, 0176100001")
  scanned = """
    LOAD EK510/09JAN 0176100001
    OFFLOAD EK510/09JAN 0176100001

    """
  stdout = "No bags are expected or loaded.\n"
  with_tool(() => {
    write_file("scans.txt", scanned)
    expect run_command("reconcile --scans scans.txt --onward EK510/09JAN", input: input)
      == CommandResult { exit_code: 1, stdout }
  })
}

test "a scan file that's cut short doesn't clear a flight" with scenarios {
  stdout = """
    EK510/08JAN: hold, 0 of 2 loaded
      0176100001 missing, from EK202/07JAN
      0176100002 missing, from EK202/07JAN

    Outstanding
      a scan was dropped

    """
  stderr = "baglist: scans.txt:1: scan dropped: it has no line end, so it may be cut short\n"
  with_tool(() => {
    write_file("scans.txt", "LOAD EK510/08JAN 0176100001/2")
    expect run_command("reconcile --scans scans.txt", input: two_bags)
      == CommandResult { exit_code: 1, stdout, stderr }
  })
}

test "a second scan file is refused, and doesn't hide the first one's stray bag" with scenarios {
  input = one_part_list("ONWARD EK510/08JAN, 0176100001")
  with_tool(() => {
    write_file("early", "LOAD EK510/08JAN 0176100099\n")
    write_file("late", "LOAD EK510/08JAN 0176100001\n")
    result = run_command("reconcile --scans early --scans late", input: input)
    expect (result.exit_code, result.stdout) == (2, "")
  })
}

test "reconcile stops if it has no scans, a file can't be read or the flight is wrong"
    with scenarios {
  stderr = "baglist: \"x\": no such file or folder\n"
  with_tool(() => {
    write_file("empty", "")
    expect run_command("reconcile --scans x first") == CommandResult { exit_code: 2, stderr }
    expect run_command("reconcile --scans empty first x") == CommandResult { exit_code: 2, stderr }
    for options in ["", "--scans -", "--scans empty --onward EK510"] {
      result = run_command("reconcile first {options}")
      expect (result.exit_code, result.stdout) == (2, "")
    }
  })
}

test "a bag is to be offloaded if there's no traffic, or by a list that's in doubt" with scenarios {
  (input, lines) = each(
    ("", "not listed\n"),
    (
      message("LIST", "1", "ONWARD EK600/08JAN, 0176100001"),
      "expected on EK600/08JAN\n\nOutstanding\n  EK202/07JAN: incomplete\n"
        + "    list: the last part is missing\n",
    ),
  )

  stdout = "EK510/08JAN: hold, 0 of 0 loaded\n  0176100001 offload, {lines}"
  with_tool(() => {
    write_file("scans.txt", "LOAD EK510/08JAN 0176100001\n")
    expect run_command("reconcile --scans scans.txt --onward EK510/08JAN", input: input)
      == CommandResult { exit_code: 1, stdout }
  })
}
