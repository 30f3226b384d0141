// What the commands make of messages that are garbled, wrongly checked or resent.
import server/scenarios { CommandResult, run_command, write_file }
import ../helpers { checked, correction, message, one_part_list }
import ../main { with_tool }
import ./samples { first_part, last_part, reroute, second_part, two_bags }

test "a garbled part counts as missing until it's sent again" with scenarios {
  input = message("LIST", "2", "017610009") + last_part()
  stderr = "baglist: -:2: message dropped: a tag has ten digits\n"
  with_tool(() => {
    missing = run_command("show first -", input: last_part()).stdout
    expect run_command("show first -", input: input)
      == CommandResult { exit_code: 1, stdout: missing, stderr }

    whole = run_command("show first -", input: second_part() + last_part()).stdout
    expect run_command("show first -", input: input + second_part())
      == CommandResult { stdout: whole, stderr }
  })
}

test "a garbled part that's numbered after the last one hasn't been replaced" with scenarios {
  whole = first_part + second_part() + last_part() + reroute()
  garbled = message(each("LIST", "AMEND NO 1"), "4 LAST", "017610002")
  with_tool(() => {
    shown = run_command("show", input: whole + garbled)
    expect shown.exit_code == 1 and shown.stdout.contains("part 4 is after the last part")
    expect run_command("issue", input: whole + garbled).stdout == ""
  })
}

test "an unreadable header in any file gives exit code 1, and holds up no list" with scenarios {
  command = each("show", "issue", "issue --inbound EK202/07JAN")
  files = each("first rest garbled", "garbled first rest")
  stderr = "baglist: garbled:1: message dropped: the header is garbled\n"
  with_tool(() => {
    write_file("rest", second_part() + last_part())
    write_file("garbled", reroute().replace("NO 1", "NO I"))
    clean = run_command("{command} first rest")
    expect clean.exit_code == 0 and clean.stdout.contains("0176100009")
    expect run_command("{command} {files}")
      == CommandResult { exit_code: 1, stdout: clean.stdout, stderr }
  })
}

test "resending a part doesn't hide that the next message lost its header" with scenarios {
  // The line dropped out from the middle of the last part to the middle of the amendment.
  cut_off = "LIST EK202/07JAN PART 3\n0176100010\n{each("", "ONW\n")}"
  headless = "REROUTE EK510/08JAN\n".repeat(each(0, 1)) + "0176100002\nEND LAST PART 1\n"
  command = each("show", "issue")
  with_tool(() => {
    input = first_part + second_part() + cut_off + headless + last_part()
    expect run_command(command, input: input).exit_code == 1
  })
}

test "a part with a wrong check counts as missing" with scenarios {
  input = "LIST EK202/07JAN PART 1\nONWARD EK510/08JAN\n0176100001\nEND PART 1 CHECK 02995\n"
    + "LIST EK202/07JAN PART 2\n0176100002\n0176100003\nEND PART 2 CHECK 30170\n"
    + "LIST EK202/07JAN PART 3\n0176100004\nEND LAST PART 3 CHECK 62225\n"
  stdout = """
    EK510/08JAN: 1 bag
      0176100001 from EK202/07JAN

    Unassigned: 1 bag
      0176100004 from EK202/07JAN

    Lists
      EK202/07JAN: incomplete
        list: part 2 is missing

    """
  stderr = "baglist: -:8: message dropped: the check doesn't match\n"
  with_tool(() => {
    expect run_command("show", input: input) == CommandResult { exit_code: 1, stdout, stderr }
  })
}

test "a resend replaces a part with a wrong check" with scenarios {
  list = one_part_list("ONWARD EK510/08JAN, 0176100001/3")
  amendment = "AMEND EK202/07JAN NO 1 PART 1\nREROUTE EK600/08JAN\n0176100002\nEND LAST PART 1"
  sent = "{amendment} CHECK 20563\n"
  input = list
    + sent.replace("0176100002", "0176100003")
    + sent.lower_ascii().replace(" ", "  ").replace("\n", " \r\n\r\n")
  stderr = "baglist: -:8: message dropped: the check doesn't match\n"
  with_tool(() => {
    stdout = run_command("show", input: list + amendment).stdout
    expect run_command("show", input: input) == CommandResult { stdout, stderr }
  })
}

test "a damaged message isn't taken for a bad copy of another, until it's resent" with scenarios {
  third = message("LIST", "2 LAST", "0176100003")
  var input = message("LIST", "1", "ONWARD EK510/08JAN, 0176100001/2") + third
  input.add(checked(correction(third.replace("0003", "0004"))).replace(" COR", ""))
  for (inbound, serial) in [("QR1002/07JAN", "01572"), ("QR1004/07JAN", "01573")] {
    second = checked(message("AMEND NO 2", "1 LAST", "DELETE, {serial}00001", inbound))
    input.add(one_part_list("ONWARD EK600/08JAN, {serial}00001", inbound))
    input.add(checked(message("AMEND NO 1", "1 LAST", "ADD EK600/08JAN, {serial}00002", inbound)))
    input.add(second.replace("NO 2", "NO 1"))
    if inbound == "QR1004/07JAN" { input.add(second) }
  }

  stdout = """
    EK510/08JAN: provisional, 3 of 3 loaded

    EK600/08JAN: provisional, 3 of 3 loaded

    Outstanding
      EK202/07JAN: complete
        list: a dropped copy of part 2 may be another message
      QR1002/07JAN: complete, with 1 amendment
        amendment 1: a dropped copy of part 1 may be another message

    """
  stderr = [10, 22, 34]
    .map(line => "baglist: -:{line}: message dropped: the check doesn't match\n")
    .join("")
  with_tool(() => {
    write_file(
      "scans.txt",
      "LOAD EK510/08JAN 0176100001/3\nLOAD EK600/08JAN 0157200001/2 0157300002\n",
    )
    expect run_command("reconcile --scans scans.txt", input: input)
      == CommandResult { exit_code: 1, stdout, stderr }
    expect run_command("show", input: input).exit_code == 1

    issued = run_command("issue", input: input)
    expect issued.exit_code == 1 and issued.stdout.starts_with("FRESH QR1004/07JAN AFTER 2")
  })
}

test "a part that's resent another way keeps its bags" with scenarios {
  first = message("FRESH AFTER 0", "1", "ONWARD EK510/08JAN, 0176100001/3")
  second = message("FRESH AFTER 0", "2 LAST", "ONWARD EK600/08JAN, 0176100007")
  resent = each(
    first.replace("0176100001/3", "0176100001 0176100002\n0176100003"),
    second.replace("ONWARD", "FOLLOWS 0176100003\nONWARD"),
  )
  with_tool(() => {
    stdout = run_command("show", input: first + second).stdout
    expect run_command("show", input: first + second + resent) == CommandResult { stdout }
  })
}

test "copies of a part may differ in their checks" with scenarios {
  one_range = "LIST EK202/07JAN PART 1\nONWARD EK510/08JAN\n0176100001/3\nEND LAST PART 1"
  in_full = one_range.replace("/3", " 0176100002\n0176100003")
  first = "FRESH EK202/07JAN AFTER 0 PART 1\nONWARD EK510/08JAN\n0176100001/2\nEND PART 1"
  second = "FRESH EK202/07JAN AFTER 0 PART 2\nONWARD EK600/08JAN\n0176100007\nEND LAST PART 2"
  following = second.replace("ONWARD", "FOLLOWS 0176100002\nONWARD")
  (once, input) = each(
    (one_range, "{one_range} CHECK 02631\n{in_full} CHECK 21027\n"),
    ("{first}\n{second}", "{second}\n{first} CHECK 59204\n{following} CHECK 98217\n"),
  )
  with_tool(() => {
    stdout = run_command("show", input: once).stdout
    expect run_command("show", input: input) == CommandResult { stdout }
  })
}

test "a resend accounts for a garbled, checked copy only if it gives that check" with scenarios {
  input = """
    LIST EK202/07JAN PART 1
    ONWARD EK510/08JAN
    0176100001/2
    END LAST PART 1
    AMEND EK202/07JAN NO 1 PART 1
    DELTE
    0176100002
    END LAST PART 1 CHECK 62754
    AMEND EK202/07JAN NO 1 PART 1
    DELETE
    0176100002
    END LAST PART 1 CHECK 62754
    LIST QR1002/07JAN PART 1
    ONWRAD EK510/08JAN
    0157200001/2
    END LAST PART 1 CHECK 72555
    LIST QR1002/07JAN PART 1
    ONWARD EK510/08JAN
    0157200001 0157200002
    END LAST PART 1

    """
  stdout = """
    EK510/08JAN: provisional, 3 of 3 loaded

    Outstanding
      QR1002/07JAN: complete
        list: a dropped copy of part 1 may be another message

    """
  stderr = """
    baglist: -:6: message dropped: this isn't a heading for this kind of message
    baglist: -:14: message dropped: this isn't a heading for this kind of message

    """
  with_tool(() => {
    write_file("scans.txt", "LOAD EK510/08JAN 0176100001 0157200001/2\n")
    expect run_command("reconcile --scans scans.txt", input: input)
      == CommandResult { exit_code: 1, stdout, stderr }
  })
}

test "an end line with another part's number stays outstanding after a resend" with scenarios {
  input = """
    LIST EK202/07JAN PART 1
    ONWARD EK510/08JAN
    0176100001/2
    END LAST PART 7
    LIST EK202/07JAN PART 1
    ONWARD EK510/08JAN
    0176100001/2
    END LAST PART 1

    """
  stdout = """
    EK510/08JAN: provisional, 2 of 2 loaded

    Outstanding
      a message has no readable header

    """
  stderr = """
    baglist: -:4: message dropped: the end line is another part's
    baglist: -:4: message dropped: part 7 ends here, but has no header

    """
  with_tool(() => {
    write_file("scans.txt", "LOAD EK510/08JAN 0176100001/2\n")
    expect run_command("reconcile --scans scans.txt", input: input)
      == CommandResult { exit_code: 1, stdout, stderr }
  })
}

test "teletype framing is taken for messages with no header" with scenarios {
  stderr =
    [1, 6].map(line => "baglist: -:{line}: message dropped: this line isn't a header\n").join("")
  with_tool(() => {
    stdout = run_command("show", input: two_bags).stdout
    expect run_command("show", input: "ZCZC\n{two_bags}NNNN\n")
      == CommandResult { exit_code: 1, stdout, stderr }
  })
}
