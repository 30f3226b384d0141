// These tests run the real main on a simulated machine.
import server/scenarios { CommandResult, run_command, start_command, write_file }
import ./helpers { message }

const first_part = """
  LIST EK202/07JAN PART 1
  ONWARD EK600/08JAN
  0176100001/2
  ONWARD EK510/08JAN
  END PART 1

  """

fn second_part() -> Text { message("LIST", "2", "0176100009") }

fn last_part() -> Text {
  message("LIST", "3 LAST", "0176100010, ONWARD EK600/08JAN, 0176100003")
}

fn reroute() -> Text {
  message("AMEND NO 1", "1 LAST", "REROUTE EK510/08JAN, 0176100002")
}

fn with_tool(scene: fn()) {
  scenarios.run(main, autostart: false, files: [("first", first_part)], scene)
}

test "shows the bags by flight, from several files" with scenarios {
  stdout = """
    EK510/08JAN: 3 bags
      0176100002 from EK202/07JAN
      0176100009 from EK202/07JAN
      0176100010 from EK202/07JAN

    EK600/08JAN: 2 bags
      0176100001 from EK202/07JAN
      0176100003 from EK202/07JAN

    Lists
      EK202/07JAN: complete, with 1 amendment

    """
  with_tool(() => {
    write_file("rest", last_part() + second_part())
    expect run_command("show - rest first", input: reroute()) == CommandResult { stdout }
  })
}

test "shows what's unassigned, disputed and awaited" with scenarios {
  other = message("LIST", "1 LAST", "ONWARD EK380/08JAN, 0176100003", "EK30/07JAN")
  stdout = """
    EK600/08JAN: 2 bags
      0176100001 from EK202/07JAN
      0176100002 from EK202/07JAN

    Unassigned: 1 bag
      0176100010 from EK202/07JAN

    Disputed: 1 bag
      0176100003 from EK030/07JAN and EK202/07JAN, listed for EK380/08JAN and EK600/08JAN

    Lists
      EK030/07JAN: complete
      EK202/07JAN: incomplete
        list: part 2 is missing
        amendment 1 is waiting

    """
  with_tool(() => {
    expect run_command("show", input: first_part + last_part() + reroute() + other)
      == CommandResult { exit_code: 1, stdout }
  })
}

test "a garbled part counts as missing until it's sent again" with scenarios {
  input = message("LIST", "2", "017610009") + last_part()
  stderr = "baglist: -:2: message dropped: a tag has ten digits\n"
  with_tool(() => {
    missing = run_command("show first -", input: last_part()).stdout
    expect run_command("show first -", input: input)
      == CommandResult { exit_code: 1, stdout: missing, stderr }

    whole = run_command("show first -", input: second_part() + last_part()).stdout
    expect run_command("show first -", input: input + second_part())
      == CommandResult { stdout: whole, stderr }
  })
}

test "a fresh list is issued within the limit, and shows the same bags" with scenarios {
  input = first_part + second_part() + last_part() + reroute()
  stdout = """
    FRESH EK202/07JAN AFTER 1 PART 1
    ONWARD EK510/08JAN
    0176100002
    0176100009/2
    END PART 1

    FRESH EK202/07JAN AFTER 1 PART 2
    ONWARD EK600/08JAN
    0176100001
    0176100003
    END LAST PART 2

    """
  with_tool(() => {
    expect run_command("issue --limit 100", input: input) == CommandResult { stdout }
    expect run_command("show", input: stdout) == run_command("show", input: input)
    expect run_command("show", input: input + stdout) == run_command("show", input: input)
  })
}

test "a list that's refused doesn't hold back the others" with scenarios {
  input = first_part + message("LIST", "1 LAST", "", "EK30/07JAN")
  stdout = "FRESH EK030/07JAN AFTER 0 PART 1\nEND LAST PART 1\n"
  stderr = "baglist: EK202/07JAN isn't issued: list: the last part is missing\n"
  with_tool(() => {
    expect run_command("issue", input: input) == CommandResult { exit_code: 1, stdout, stderr }
    expect run_command("issue --inbound ek30/07jan", input: input) == CommandResult { stdout }
    expect run_command("issue --inbound EK31/07JAN", input: input)
      == CommandResult { exit_code: 1, stderr: "baglist: there's no list to issue\n" }
    expect run_command("issue --inbound EK30").exit_code == 2
    expect run_command("issue --limit -1").exit_code == 2
  })
}

test "issuing a list doesn't hide what an amendment skipped" with scenarios {
  input = message("LIST", "1 LAST", "") + message("AMEND NO 1", "1 LAST", "DELETE, 0176100001")
  stdout = "FRESH EK202/07JAN AFTER 1 PART 1\nEND LAST PART 1\n"
  stderr = "baglist: EK202/07JAN: amendment 1 changes 0176100001, which isn't on the list\n"
  with_tool(() => {
    expect run_command("issue", input: input) == CommandResult { exit_code: 1, stdout, stderr }
  })
}

test "input with no messages" with scenarios {
  stdout = "No bags are expected on any flight.\n"
  stderr = "baglist: -:1: message dropped: this line isn't a header\n"
  with_tool(() => {
    expect run_command("show") == CommandResult { stdout }
    expect run_command("show", input: "hello") == CommandResult { exit_code: 1, stdout, stderr }
  })
}

test "a missing file or command stops the tool" with scenarios {
  with_tool(() => {
    expect run_command("show first x")
      == CommandResult { exit_code: 2, stderr: "baglist: \"x\": no such file or folder\n" }
    expect run_command("first").exit_code == 2
  })
}

test "a reader that goes away ends the tool with 141" with scenarios {
  with_tool(() => {
    process = start_command("show first")
    process.close_output()
    expect process.wait_for_exit(1m) == 141
  })
}
