// What `issue` writes, and for which lists.
import server/scenarios { CommandResult, run_command }
import ../helpers { checked, correction, message, one_part_list }
import ../main { with_tool }
import ./samples { first_part, last_part, reroute, second_part }

test "a fresh list is issued within the limit, and shows the same bags" with scenarios {
  input = first_part + second_part() + last_part() + reroute()
  stdout = """
    FRESH EK202/07JAN AFTER 1 PART 1
    ONWARD EK510/08JAN
    0176100002
    0176100009/2
    END PART 1 CHECK 34691

    FRESH EK202/07JAN AFTER 1 PART 2
    FOLLOWS 0176100010
    ONWARD EK600/08JAN
    0176100001
    0176100003
    END PART 2 CHECK 30948

    FRESH EK202/07JAN AFTER 1 PART 3
    FOLLOWS 0176100003
    SEAL 69097
    END LAST PART 3 CHECK 45063

    """
  with_tool(() => {
    expect run_command("issue --limit 131", input: input) == CommandResult { stdout }
    expect run_command("show", input: stdout) == run_command("show", input: input)
    expect run_command("show", input: input + stdout) == run_command("show", input: input)
  })
}

test "every part is issued with a check, within the limit" with scenarios {
  body = "ONWARD EK510/08JAN, 0176100001/2, ONWARD EK600/08JAN, 0176100007"
  stdout = """
    FRESH EK202/07JAN AFTER 0 PART 1
    ONWARD EK510/08JAN
    0176100001/2
    END PART 1 CHECK 59204

    FRESH EK202/07JAN AFTER 0 PART 2
    FOLLOWS 0176100002
    ONWARD EK600/08JAN
    0176100007
    END PART 2 CHECK 84062

    FRESH EK202/07JAN AFTER 0 PART 3
    FOLLOWS 0176100007
    SEAL 56593
    END LAST PART 3 CHECK 61837

    """
  with_tool(() => {
    expect run_command("issue --limit 115", input: one_part_list(body)) == CommandResult { stdout }
  })
}

test "the limit is 1,000 characters unless another is given" with scenarios {
  singles = List.filled_by(79, i => "{1_000_000_000 + i * 2}").join(" ")
  body = "ONWARD EK510/08JAN, {singles} 2000000000 3000000000/20 4000000000/2 5000000000/2"
  with_tool(() => {
    full = run_command("issue", input: one_part_list(body))
    expect full.stdout.size == 1000 and not full.stdout.contains("PART 2")

    // This makes the last range's count one digit longer.
    expect run_command("issue", input: one_part_list(body + "0")).stdout.contains("PART 2")
  })
}

test "every list is issued, unless one is asked for" with scenarios {
  one = checked("FRESH EK030/07JAN AFTER 0 PART 1\nONWARD EK510/08JAN\n0176100001\nEND LAST PART 1")
  other =
    checked("FRESH EK202/07JAN AFTER 0 PART 1\nONWARD EK600/08JAN\n0176100002\nEND LAST PART 1")
  with_tool(() => {
    expect run_command("issue", input: other + one) == CommandResult { stdout: "{one}\n{other}" }
    expect run_command("issue --inbound EK202/07JAN", input: other + one)
      == CommandResult { stdout: other }
  })
}

test "a list that's refused doesn't hold back the others" with scenarios {
  input = first_part + one_part_list("", "EK30/07JAN")
  stdout = checked("FRESH EK030/07JAN AFTER 0 PART 1\nEND LAST PART 1")
  stderr = "baglist: EK202/07JAN isn't issued: list: the last part is missing\n"
  with_tool(() => {
    expect run_command("issue", input: input) == CommandResult { exit_code: 1, stdout, stderr }
    expect run_command("issue --inbound ek30/07jan", input: input) == CommandResult { stdout }
    expect run_command("issue --inbound EK31/07JAN", input: input)
      == CommandResult { exit_code: 1, stderr: "baglist: there's no list to issue\n" }
    expect run_command("issue --inbound EK30").exit_code == 2
    expect run_command("issue --limit -1").exit_code == 2
  })
}

test "asking for one list doesn't hide that another disputes its bag" with scenarios {
  input = one_part_list("ONWARD EK510/08JAN, 0176100001")
    + message("LIST", "1", "ONWARD EK600/08JAN, 0176100001", "EK30/07JAN")
  reason = "0176100001 is listed for more than one onward flight"
  with_tool(() => {
    expect run_command("issue --inbound EK202/07JAN", input: input)
      == CommandResult { exit_code: 1, stderr: "baglist: EK202/07JAN isn't issued: {reason}\n" }
  })
}

test "issuing a list doesn't hide what an amendment skipped" with scenarios {
  input = one_part_list("") + message("AMEND NO 1", "1 LAST", "DELETE, 0176100001")
  stdout = checked("FRESH EK202/07JAN AFTER 1 PART 1\nEND LAST PART 1")
  stderr = "baglist: EK202/07JAN: amendment 1 changes 0176100001, which isn't on the list\n"
  with_tool(() => {
    expect run_command("issue", input: input) == CommandResult { exit_code: 1, stdout, stderr }
  })
}

test "an issued range stops at 999 tags, and at its issuer's last serial number" with scenarios {
  input = """
    LIST EK030/07JAN PART 1
    ONWARD EK510/08JAN
    0177000000 0176999998/2
    0176100601/401 0176100001/600
    END LAST PART 1
    AMEND EK030/07JAN NO 1 PART 1
    REROUTE EK600/08JAN
    0176200001
    END LAST PART 1
    LIST QR1002/07JAN PART 1
    ONWARD EK600/08JAN
    0157200001
    END LAST PART 1

    """
  stdout = """
    FRESH EK030/07JAN AFTER 1 PART 1
    ONWARD EK510/08JAN
    0176100001/999
    0176101000/2
    0176999998/2
    0177000000
    END LAST PART 1 CHECK 55041

    """
  stderr = "baglist: EK030/07JAN: amendment 1 changes 0176200001, which isn't on the list\n"
  with_tool(() => {
    expect run_command("issue --inbound ek30/07jan", input: input)
      == CommandResult { exit_code: 1, stdout, stderr }
  })
}

test "a seal may fill its part to the limit, and a limit that's too small is refused"
    with scenarios {
  input = one_part_list("ONWARD EK510/08JAN, 0176100001 0176100003, ONWARD EK600/08JAN, 0176100006")
  reason = "the limit has no room for a heading and a range"
  stdout = """
    FRESH EK202/07JAN AFTER 0 PART 1
    ONWARD EK510/08JAN
    0176100001
    0176100003
    END PART 1 CHECK 95195

    FRESH EK202/07JAN AFTER 0 PART 2
    FOLLOWS 0176100003
    ONWARD EK600/08JAN
    0176100006
    SEAL 59918
    END LAST PART 2 CHECK 97179

    """
  with_tool(() => {
    expect run_command("issue --limit 121", input: input) == CommandResult { stdout }
    expect run_command("issue --limit 109", input: input)
      == CommandResult { exit_code: 1, stderr: "baglist: EK202/07JAN isn't issued: {reason}\n" }
  })
}

test "the last of two --inbound options is taken" with scenarios {
  input = one_part_list("") + one_part_list("", "EK30/07JAN")
  stdout = checked("FRESH EK030/07JAN AFTER 0 PART 1\nEND LAST PART 1")
  with_tool(() => {
    expect run_command("issue --inbound EK202/07JAN --inbound EK30/07JAN", input: input)
      == CommandResult { stdout }
  })
}

test "a list that's issued again after a correction is a second version to its receiver"
    with scenarios {
  list = one_part_list("ONWARD EK510/08JAN, 0176100001")
  with_tool(() => {
    before = run_command("issue", input: list).stdout
    after = run_command("issue", input: list + correction(list.replace("EK510", "EK600"))).stdout
    shown = run_command("show", input: before + after)
    expect shown.exit_code == 1 and shown.stdout.contains("part 1 came in two versions")
  })
}
