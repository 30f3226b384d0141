// Tests the command line, its files and its output. What the commands answer is tested in
// commands/.
import server/scenarios { CommandResult, run_command, start_command, write_file }
import ./commands/samples { first_part, two_bags }
import ./helpers { checked, correction, message, one_part_list }

// Runs the real main on a simulated machine, which has `first_part` in a file named "first".
pub fn with_tool(scene: fn()) {
  scenarios.run(main, autostart: false, files: [("first", first_part)], scene)
}

fn list_with_slip() -> Text {
  message("LIST", "1", "ONWARD EK510/08JAN, 0176100001/2") + message("LIST", "2 LAST", "0176100020")
}

const first_corrected = "LIST EK202/07JAN PART 1 COR\nONWARD EK600/08JAN\n0176100001\nEND PART 1"

const shown_corrected = """
  EK600/08JAN: 2 bags
    0176100001 from EK202/07JAN
    0176100020 from EK202/07JAN

  Lists
    EK202/07JAN: complete

  """

fn two_bags_issued() -> Text {
  checked(message("FRESH AFTER 0", "1 LAST", "ONWARD EK510/08JAN, 0176100001/2"))
}

fn issued_after_1() -> Text {
  body = "ONWARD EK510/08JAN, 0176100001/2, ONWARD EK700/08JAN, 0176100009"
  checked(message("FRESH AFTER 1", "1 LAST", body))
}

// It has 0176100002 on EK600/08JAN. A correction that moves it to EK510/08JAN never comes.
fn stale_original() -> Text {
  early = "0176100001 0176100003 0176100005, 0176100007 0176100009 0176100011"
  late = "0176100002 0176100020"
  one_part_list("ONWARD EK510/08JAN, {early}, ONWARD EK600/08JAN, {late}")
}

const part_1_before_correction = """
  FRESH EK202/07JAN AFTER 0 PART 1
  ONWARD EK510/08JAN
  0176100001
  0176100003
  0176100005
  0176100007
  0176100009
  0176100011
  END PART 1 CHECK 20981

  """

const part_2_after_correction = """
  FRESH EK202/07JAN AFTER 0 PART 2
  FOLLOWS 0176100011
  ONWARD EK600/08JAN
  0176100020
  SEAL 69109
  END LAST PART 2 CHECK 25554

  """

fn mixed_issues() -> Text { part_1_before_correction + part_2_after_correction }

// What `show` prints for these bags on EK510/08JAN and on EK600/08JAN, given the lines of `Lists`.
fn shown_with(early: [Int], late: [Int], lists: [Str]) -> Text {
  blocks = [("EK510/08JAN", early), ("EK600/08JAN", late)].map(((flight, serials)) => {
    lines = serials.map(serial => "  01761000{serial.zero_pad(2)} from EK202/07JAN\n")
    "{flight}: {serials.size.with_noun("bag", "bags")}\n{lines.join("")}\n"
  })

  "{blocks.join("")}Lists\n  EK202/07JAN: {lists.join("\n    ")}\n"
}

const wrong_seal = "fresh list after 0: its seal doesn't match"

fn part_1_after_correction() -> Text {
  tags = "0176100001/3 0176100005 0176100007 0176100009 0176100011"
  message("FRESH AFTER 0", "1", "ONWARD EK510/08JAN, {tags}")
}

test "a message can't begin in one file and end in the next" with scenarios {
  stdout = """
    No bags are expected on any flight.

    Lists
      EK202/07JAN: incomplete
        list: part 1 is missing
        list: the last part is missing

    """
  stderr = """
    baglist: start:1: message dropped: this message has no end line
    baglist: end:1: message dropped: this line isn't a header

    """
  with_tool(() => {
    write_file("start", "LIST EK202/07JAN PART 1\nONWARD EK510/08JAN\n")
    write_file("end", "0176100001\nEND LAST PART 1\n")
    expect run_command("show start end") == CommandResult { exit_code: 1, stdout, stderr }
  })
}

test "a fresh list that has lost a bag is reported, and isn't issued" with scenarios {
  input = one_part_list("ONWARD EK510/08JAN, 0176100001/3")
    + message("FRESH AFTER 0", "1 LAST", "ONWARD EK510/08JAN, 0176100001/2")
  remark = "fresh list after 0 changes 0176100003 from EK510/08JAN to unlisted"
  with_tool(() => {
    shown = run_command("show", input: input)
    expect shown.exit_code == 1 and shown.stdout.ends_with("complete\n    {remark}\n")
    expect run_command("issue", input: input)
      == CommandResult { exit_code: 1, stderr: "baglist: EK202/07JAN isn't issued: {remark}\n" }
  })
}

test "a fresh list that differs still decides the bags, and is amended" with scenarios {
  input = one_part_list("ONWARD EK510/08JAN, 0176100001/3")
    + message("AMEND NO 1", "1 LAST", "REROUTE EK600/08JAN, 0176100002")
    + message("FRESH AFTER 1", "1 LAST", "ONWARD EK510/08JAN, 0176100001/2, 0176100009")
    + message("AMEND NO 2", "1 LAST", "ADD EK600/08JAN, 0176100020")
  stdout = """
    EK510/08JAN: 3 bags
      0176100001 from EK202/07JAN
      0176100002 from EK202/07JAN
      0176100009 from EK202/07JAN

    EK600/08JAN: 1 bag
      0176100020 from EK202/07JAN

    Lists
      EK202/07JAN: complete, with 2 amendments
        fresh list after 1 changes 0176100002 from EK600/08JAN to EK510/08JAN
        fresh list after 1 changes 0176100003 from EK510/08JAN to unlisted
        fresh list after 1 changes 0176100009 from unlisted to EK510/08JAN

    """
  first = "fresh list after 1 changes 0176100002 from EK600/08JAN to EK510/08JAN"
  stderr = "baglist: EK202/07JAN isn't issued: {first}, and 2 other bags\n"
  with_tool(() => {
    expect run_command("show", input: input) == CommandResult { exit_code: 1, stdout }
    expect run_command("issue", input: input) == CommandResult { exit_code: 1, stderr }
  })
}

test "a fresh list that differs doesn't hold back another flight's" with scenarios {
  input = one_part_list("ONWARD EK510/08JAN, 0176100001/3")
    + message("FRESH AFTER 0", "1 LAST", "ONWARD EK510/08JAN, 0176100001/2")
    + one_part_list("ONWARD EK600/08JAN, 0157200001", "QR1002/07JAN")
  with_tool(() => {
    issued = run_command("issue", input: input)
    expect issued.exit_code == 1 and issued.stderr.contains("EK202/07JAN isn't issued")
    expect issued.stdout == """
      FRESH QR1002/07JAN AFTER 0 PART 1
      ONWARD EK600/08JAN
      0157200001
      END LAST PART 1 CHECK 32501

      """
  })
}

test "parts that were issued at two limits don't pass for a whole list" with scenarios {
  tags = List.filled_by(6, i => "{1_000_000_000 + i * 2}").join(" ")
  input = one_part_list("ONWARD EK510/08JAN, {tags}")
  with_tool(() => {
    // Part 1 has four bags at one limit and five at the other, so neither part here has the fifth.
    shorter = run_command("issue --limit 124", input: input).stdout
    longer = run_command("issue --limit 135", input: input).stdout
    (first, _) = shorter.cut_text("\n\n")
    (_, some(second)) = longer.cut_text("\n\n") else panic("there are two parts")
    mixed = "{first}\n{second}"

    shown = run_command("show", input: mixed)
    expect shown.exit_code == 1 and shown.stdout.contains("EK202/07JAN: incomplete")
    expect run_command("issue", input: mixed).stdout == ""
    expect run_command("show", input: input + mixed) == run_command("show", input: input)
  })
}

test "input with no messages" with scenarios {
  stdout = "No bags are expected on any flight.\n"
  stderr = "baglist: -:1: message dropped: this line isn't a header\n"
  with_tool(() => {
    expect run_command("show") == CommandResult { stdout }
    expect run_command("show", input: "hello") == CommandResult { exit_code: 1, stdout, stderr }
  })
}

test "a missing file or command stops the tool" with scenarios {
  with_tool(() => {
    expect run_command("show first x")
      == CommandResult { exit_code: 2, stderr: "baglist: \"x\": no such file or folder\n" }
    expect run_command("first").exit_code == 2
  })
}

test "a reader that goes away ends the tool with 141" with scenarios {
  command = each("show first", "reconcile --scans empty first")
  with_tool(() => {
    write_file("empty", "")
    process = start_command(command)
    process.close_output()
    expect process.wait_for_exit(1m) == 141
  })
}

test "a correction replaces a part's tags, and the heading that it hands on" with scenarios {
  with_tool(() => {
    expect run_command("show", input: list_with_slip() + first_corrected)
      == CommandResult { stdout: shown_corrected }
  })
}

test "a correction of a part that came in two versions clears its flight" with scenarios {
  with_tool(() => {
    write_file("scans.txt", "LOAD EK510/08JAN 0176100001/2 0176100022\n")
    write_file("early.txt", list_with_slip() + message("LIST", "2 LAST", "0176100021"))
    write_file("late.txt", correction(message("LIST", "2 LAST", "0176100022")))
    expect run_command("reconcile --scans scans.txt early.txt late.txt")
      == CommandResult { stdout: "EK510/08JAN: clear, 3 of 3 loaded\n" }
  })
}

test "an amendment can be corrected, and so can which part is its last" with scenarios {
  input = one_part_list("ONWARD EK510/08JAN, 0176100001/3")
    + message("AMEND NO 1", "1", "DELETE, 0176100001")
    + correction(message("AMEND NO 1", "1 LAST", "DELETE, 0176100002"))
  stdout = """
    EK510/08JAN: 2 bags
      0176100001 from EK202/07JAN
      0176100003 from EK202/07JAN

    Lists
      EK202/07JAN: complete, with 1 amendment

    """
  with_tool(() => {
    expect run_command("show", input: input) == CommandResult { stdout }
  })
}

test "a correction with no other copy is simply that part, and is issued without COR"
    with scenarios {
  input = """
    list ek202/07jan part 1  cor
    ONWARD EK510/08JAN
    0176100001 0176100002
    END LAST PART 1 CHECK 28443

    """
  stdout = """
    FRESH EK202/07JAN AFTER 0 PART 1
    ONWARD EK510/08JAN
    0176100001/2
    END LAST PART 1 CHECK 24878

    """
  with_tool(() => {
    expect run_command("issue", input: input) == CommandResult { stdout }
  })
}

test "a garbled correction leaves its part missing" with scenarios {
  input = list_with_slip() + first_corrected.replace("0176100001", "01761X0001")
  stdout = """
    No bags are expected on any flight.

    Unassigned: 1 bag
      0176100020 from EK202/07JAN

    Lists
      EK202/07JAN: incomplete
        list: part 1 is missing

    """
  stderr = "baglist: -:10: message dropped: a tag has ten digits\n"
  with_tool(() => {
    expect run_command("show", input: input) == CommandResult { exit_code: 1, stdout, stderr }
  })
}

test "a correction with a wrong check can be sent again" with scenarios {
  input = "{list_with_slip()}{first_corrected} CHECK 14752\n{first_corrected} CHECK 69095\n"
  stderr = "baglist: -:11: message dropped: the check doesn't match\n"
  with_tool(() => {
    expect run_command("show", input: input) == CommandResult { stdout: shown_corrected, stderr }
  })
}

test "a replaced copy's FOLLOWS line no longer counts" with scenarios {
  input = one_part_list("ONWARD EK510/08JAN, 0176100001/3")
    + message("FRESH AFTER 0", "1", "ONWARD EK510/08JAN, 0176100001/2")
    + message("FRESH AFTER 0", "2 LAST", "FOLLOWS 0176100009, ONWARD EK600/08JAN, 0176100003")
    + correction(message("FRESH AFTER 0", "2 LAST", "ONWARD EK510/08JAN, 0176100003"))
  stdout = """
    EK510/08JAN: 3 bags
      0176100001 from EK202/07JAN
      0176100002 from EK202/07JAN
      0176100003 from EK202/07JAN

    Lists
      EK202/07JAN: complete

    """
  with_tool(() => {
    expect run_command("show", input: input) == CommandResult { stdout }

    // The original list would give that answer too, if the fresh one were incomplete.
    fresh_only = "FRESH{input.cut_text("FRESH").1 else ""}"
    expect run_command("show", input: fresh_only) == CommandResult { stdout }
  })
}

test "any other word after the part number garbles the header" with scenarios {
  input = list_with_slip() + first_corrected.replace("COR", "CORR")
  stdout = """
    EK510/08JAN: 3 bags
      0176100001 from EK202/07JAN
      0176100002 from EK202/07JAN
      0176100020 from EK202/07JAN

    Lists
      EK202/07JAN: complete

    """
  stderr = "baglist: -:8: message dropped: the header is garbled\n"
  with_tool(() => {
    expect run_command("show", input: input) == CommandResult { exit_code: 1, stdout, stderr }
  })
}

test "a fresh list that was issued before a correction is reported as differing" with scenarios {
  changes = """
        fresh list after 0 changes 0176100001 from EK600/08JAN to EK510/08JAN
        fresh list after 0 changes 0176100002 from unlisted to EK510/08JAN
        fresh list after 0 changes 0176100020 from EK600/08JAN to EK510/08JAN

    """
  with_tool(() => {
    issued = run_command("issue", input: list_with_slip()).stdout
    result = run_command("show", input: list_with_slip() + issued + first_corrected)
    expect result.exit_code == 1
    expect result.stdout.ends_with(changes)
  })
}

test "a fresh list doesn't hide a correction that leaves its list incomplete" with scenarios {
  moved = correction(two_bags.replace("EK510", "EK600"))
  (corrections, fault) = each(
    (moved.replace("LAST ", ""), ""),
    (moved.replace("ONWARD", "ONWRAD"), "    list: part 1 is missing\n"),
    (moved + moved.replace("/2", "/3"), "    list: part 1 came in two versions\n"),
  )

  stdout = "EK510/08JAN: provisional, 2 of 2 loaded\n\nOutstanding\n  EK202/07JAN: complete\n"
    + "{fault}    list: the last part is missing\n"
  input = two_bags + two_bags_issued() + corrections
  with_tool(() => {
    write_file("scans.txt", "LOAD EK510/08JAN 0176100001/2\n")
    result = run_command("reconcile --scans scans.txt", input: input)
    expect (result.exit_code, result.stdout) == (1, stdout)
    expect run_command("show", input: input).exit_code == 1
  })
}

test "a list with a dropped correction isn't issued again from its fresh list" with scenarios {
  input = message("LIST", "1", "ONWARD EK510/08JAN, 0176100001/2")
    + message("LIST", "2 LAST", "0176100003")
    + checked(message("FRESH AFTER 0", "1 LAST", "ONWARD EK510/08JAN, 0176100001/3"))
    + correction(message("LIST", "2 LAST", "01761X0004"))
  stderr = """
    baglist: -:13: message dropped: a tag has ten digits
    baglist: EK202/07JAN isn't issued: list: part 2 is missing; list: the last part is missing

    """
  with_tool(() => {
    expect run_command("issue", input: input) == CommandResult { exit_code: 1, stderr }
  })
}

test "a corrected fresh list is compared with a later one, as well as the original" with scenarios {
  input = two_bags
    + two_bags_issued()
    + message("AMEND NO 1", "1 LAST", "ADD EK700/08JAN, 0176100009")
    + issued_after_1()
    + correction(message("FRESH AFTER 0", "1 LAST", "ONWARD EK600/08JAN, 0176100001/2"))
  stdout = """
    EK510/08JAN: provisional, 2 of 2 loaded

    Outstanding
      EK202/07JAN: complete, with 1 amendment
        fresh list after 1 changes 0176100001 from EK600/08JAN to EK510/08JAN
        fresh list after 1 changes 0176100002 from EK600/08JAN to EK510/08JAN

    """
  with_tool(() => {
    write_file("scans.txt", "LOAD EK510/08JAN 0176100001/2\n")
    expect run_command("reconcile --scans scans.txt --onward EK510/08JAN", input: input)
      == CommandResult { exit_code: 1, stdout }
  })
}

test "a correction that no comparison takes in is remarked on" with scenarios {
  input =
    issued_after_1() + correction(message("AMEND NO 1", "1 LAST", "ADD EK510/08JAN, 0176100009"))
  remark = "amendment 1: its correction can't be compared"
  stdout = """
    EK510/08JAN: 2 bags
      0176100001 from EK202/07JAN
      0176100002 from EK202/07JAN

    EK700/08JAN: 1 bag
      0176100009 from EK202/07JAN

    Lists
      EK202/07JAN: complete, with 1 amendment
        {remark}

    """
  with_tool(() => {
    expect run_command("show", input: input) == CommandResult { exit_code: 1, stdout }
    expect run_command("issue", input: input)
      == CommandResult { exit_code: 1, stderr: "baglist: EK202/07JAN isn't issued: {remark}\n" }
  })
}

test "parts that were issued before and after a correction don't pass for a whole list"
    with scenarios {
  both = "ONWARD EK510/08JAN, 0176100001 0176100003 0176100005 0176100007 0176100009 0176100011"
  first = one_part_list("{both}, ONWARD EK600/08JAN, 0176100002 0176100020")
  moved = correction(one_part_list("{both} 0176100002, ONWARD EK600/08JAN, 0176100020"))
  stdout = """
    EK510/08JAN: 6 bags
      0176100001 from EK202/07JAN
      0176100003 from EK202/07JAN
      0176100005 from EK202/07JAN
      0176100007 from EK202/07JAN
      0176100009 from EK202/07JAN
      0176100011 from EK202/07JAN

    EK600/08JAN: 1 bag
      0176100020 from EK202/07JAN

    Lists
      EK202/07JAN: incomplete
        fresh list after 0: its seal doesn't match

    """
  with_tool(() => {
    before = run_command("issue --limit 150", input: first).stdout.split_text("\n\n").list()
    after = run_command("issue --limit 160", input: first + moved).stdout.split_text("\n\n").list()
    expect run_command("show", input: "{before[0]}\n{after[1]}")
      == CommandResult { exit_code: 1, stdout }
    expect before[0].ends_with("END PART 1 CHECK 20981")
    expect after[0].ends_with("END PART 1 CHECK 83736")
    expect after[1] == """
      FRESH EK202/07JAN AFTER 0 PART 2
      FOLLOWS 0176100011
      ONWARD EK600/08JAN
      0176100020
      SEAL 69109
      END LAST PART 2 CHECK 25554

      """
  })
}

test "a wrong seal beside a complete list keeps flights from being clear" with scenarios {
  scanned = """
    LOAD EK510/08JAN 0176100001 0176100003 0176100005 0176100007 0176100009 0176100011
    LOAD EK600/08JAN 0176100002 0176100020

    """
  stdout = """
    EK510/08JAN: provisional, 6 of 6 loaded

    EK600/08JAN: provisional, 2 of 2 loaded

    Outstanding
      EK202/07JAN: complete
        fresh list after 0: its seal doesn't match

    """
  with_tool(() => {
    write_file("scans.txt", scanned)
    expect run_command("reconcile --scans scans.txt", input: stale_original() + mixed_issues())
      == CommandResult { exit_code: 1, stdout }
  })
}

test "a list isn't issued beside a wrong seal" with scenarios {
  input = part_2_after_correction + stale_original() + part_1_before_correction
  stderr = "baglist: EK202/07JAN isn't issued: {wrong_seal}\n"
  with_tool(() => {
    expect run_command("issue", input: input) == CommandResult { exit_code: 1, stderr }
  })
}

test "a wrong seal is remarked on though amendments have taken the list further" with scenarios {
  input = stale_original() + mixed_issues() + message("AMEND NO 1", "1 LAST", "DELETE, 0176100011")
  stdout = shown_with([1, 3, 5, 7, 9], [2, 20], ["complete, with 1 amendment", wrong_seal])
  with_tool(() => {
    expect run_command("show", input: input) == CommandResult { exit_code: 1, stdout }
  })
}

test "a wrong seal is remarked on beside an earlier fresh list, ahead of amendments"
    with scenarios {
  input = message("FRESH AFTER 0", "1 LAST", "ONWARD EK510/08JAN, 0176100001 0176100011")
    + message("AMEND NO 1", "1 LAST", "DELETE, 0176100011")
    + message("FRESH AFTER 1", "1 LAST", "ONWARD EK510/08JAN, 0176100001, SEAL 04711")
    + message("AMEND NO 3", "1 LAST", "DELETE, 0176100001")
  stdout = """
    EK510/08JAN: 1 bag
      0176100001 from EK202/07JAN

    Lists
      EK202/07JAN: complete, with 1 amendment
        fresh list after 1: its seal doesn't match
        amendment 2 is missing
        amendment 3 is waiting

    """
  with_tool(() => {
    expect run_command("show", input: input) == CommandResult { exit_code: 1, stdout }
  })
}

test "a later complete fresh list replaces one with a wrong seal" with scenarios {
  early = "ONWARD EK510/08JAN, 0176100001/3 0176100005 0176100007 0176100009"
  later = message("FRESH AFTER 1", "1 LAST", "{early}, ONWARD EK600/08JAN, 0176100020")
  stdout = shown_with([1, 2, 3, 5, 7, 9], [20], ["complete, with 1 amendment"])
  with_tool(() => {
    expect run_command("show", input: mixed_issues() + later) == CommandResult { stdout }
  })
}

test "a fresh list with a wrong seal is used and compared once it's corrected" with scenarios {
  input = stale_original() + mixed_issues() + correction(part_1_after_correction())
  change = "fresh list after 0 changes 0176100002 from EK600/08JAN to EK510/08JAN"
  stdout = shown_with([1, 2, 3, 5, 7, 9, 11], [20], ["complete", change])
  with_tool(() => {
    expect run_command("show", input: input) == CommandResult { exit_code: 1, stdout }
  })
}

test "a seal's remark outlasts the lost correction, and goes once the stray part is swapped"
    with scenarios {
  corrected =
    correction(stale_original().replace("0176100002 ", "").replace("0176100003", "0176100002/2"))
  bags = [1, 2, 3, 5, 7, 9, 11]
  with_tool(() => {
    expect run_command("show", input: stale_original() + corrected + mixed_issues())
      == CommandResult { exit_code: 1, stdout: shown_with(bags, [20], ["complete", wrong_seal]) }

    one_issue = part_1_after_correction() + part_2_after_correction
    expect run_command("show", input: stale_original() + corrected + one_issue)
      == CommandResult { stdout: shown_with(bags, [20], ["complete"]) }
  })
}

test "beside a complete list, a part that's missing, in two versions or broken off gets no remark"
    with scenarios {
  part_1 = each(
    "",
    part_1_before_correction + part_1_after_correction(),
    message("FRESH AFTER 0", "1", "ONWARD EK510/08JAN, 0176100001"),
  )

  stdout = shown_with([1, 3, 5, 7, 9, 11], [2, 20], ["complete"])
  with_tool(() => {
    expect run_command("show", input: stale_original() + part_1 + part_2_after_correction)
      == CommandResult { stdout }
  })
}
