// What the commands make of a fresh list that differs from the list that it replaces.
import server/scenarios { CommandResult, run_command }
import ../helpers { message, one_part_list }
import ../main { with_tool }

test "a fresh list that has lost a bag is reported, and isn't issued" with scenarios {
  input = one_part_list("ONWARD EK510/08JAN, 0176100001/3")
    + message("FRESH AFTER 0", "1 LAST", "ONWARD EK510/08JAN, 0176100001/2")
  remark = "fresh list after 0 changes 0176100003 from EK510/08JAN to unlisted"
  with_tool(() => {
    shown = run_command("show", input: input)
    expect shown.exit_code == 1 and shown.stdout.ends_with("complete\n    {remark}\n")
    expect run_command("issue", input: input)
      == CommandResult { exit_code: 1, stderr: "baglist: EK202/07JAN isn't issued: {remark}\n" }
  })
}

test "a fresh list that differs still decides the bags, and is amended" with scenarios {
  input = one_part_list("ONWARD EK510/08JAN, 0176100001/3")
    + message("AMEND NO 1", "1 LAST", "REROUTE EK600/08JAN, 0176100002")
    + message("FRESH AFTER 1", "1 LAST", "ONWARD EK510/08JAN, 0176100001/2, 0176100009")
    + message("AMEND NO 2", "1 LAST", "ADD EK600/08JAN, 0176100020")
  stdout = """
    EK510/08JAN: 3 bags
      0176100001 from EK202/07JAN
      0176100002 from EK202/07JAN
      0176100009 from EK202/07JAN

    EK600/08JAN: 1 bag
      0176100020 from EK202/07JAN

    Lists
      EK202/07JAN: complete, with 2 amendments
        fresh list after 1 changes 0176100002 from EK600/08JAN to EK510/08JAN
        fresh list after 1 changes 0176100003 from EK510/08JAN to unlisted
        fresh list after 1 changes 0176100009 from unlisted to EK510/08JAN

    """
  first = "fresh list after 1 changes 0176100002 from EK600/08JAN to EK510/08JAN"
  stderr = "baglist: EK202/07JAN isn't issued: {first}, and 2 other bags\n"
  with_tool(() => {
    expect run_command("show", input: input) == CommandResult { exit_code: 1, stdout }
    expect run_command("issue", input: input) == CommandResult { exit_code: 1, stderr }
  })
}

test "a fresh list that differs doesn't hold back another flight's" with scenarios {
  input = one_part_list("ONWARD EK510/08JAN, 0176100001/3")
    + message("FRESH AFTER 0", "1 LAST", "ONWARD EK510/08JAN, 0176100001/2")
    + one_part_list("ONWARD EK600/08JAN, 0157200001", "QR1002/07JAN")
  with_tool(() => {
    issued = run_command("issue", input: input)
    expect issued.exit_code == 1 and issued.stderr.contains("EK202/07JAN isn't issued")
    expect issued.stdout == """
      FRESH QR1002/07JAN AFTER 0 PART 1
      ONWARD EK600/08JAN
      0157200001
      END LAST PART 1 CHECK 32501

      """
  })
}
