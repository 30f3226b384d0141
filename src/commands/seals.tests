// What the commands make of a fresh list whose parts come from different issues.
import server/scenarios { CommandResult, run_command, write_file }
import ../helpers { correction, message, one_part_list }
import ../main { with_tool }

// It has 0176100002 on EK600/08JAN. A correction that moves it to EK510/08JAN never comes.
fn stale_original() -> Text {
  early = "0176100001 0176100003 0176100005, 0176100007 0176100009 0176100011"
  late = "0176100002 0176100020"
  one_part_list("ONWARD EK510/08JAN, {early}, ONWARD EK600/08JAN, {late}")
}

const part_1_before_correction = """
  FRESH EK202/07JAN AFTER 0 PART 1
  ONWARD EK510/08JAN
  0176100001
  0176100003
  0176100005
  0176100007
  0176100009
  0176100011
  END PART 1 CHECK 20981

  """

const part_2_after_correction = """
  FRESH EK202/07JAN AFTER 0 PART 2
  FOLLOWS 0176100011
  ONWARD EK600/08JAN
  0176100020
  SEAL 69109
  END LAST PART 2 CHECK 25554

  """

fn mixed_issues() -> Text { part_1_before_correction + part_2_after_correction }

// What `show` prints for these bags on EK510/08JAN and on EK600/08JAN, given the lines of `Lists`.
fn shown_with(early: [Int], late: [Int], lists: [Str]) -> Text {
  blocks = [("EK510/08JAN", early), ("EK600/08JAN", late)].map(((flight, serials)) => {
    lines = serials.map(serial => "  01761000{serial.zero_pad(2)} from EK202/07JAN\n")
    "{flight}: {serials.size.with_noun("bag", "bags")}\n{lines.join("")}\n"
  })

  "{blocks.join("")}Lists\n  EK202/07JAN: {lists.join("\n    ")}\n"
}

const wrong_seal = "fresh list after 0: its seal doesn't match"

fn part_1_after_correction() -> Text {
  tags = "0176100001/3 0176100005 0176100007 0176100009 0176100011"
  message("FRESH AFTER 0", "1", "ONWARD EK510/08JAN, {tags}")
}

test "parts that were issued at two limits don't pass for a whole list" with scenarios {
  tags = List.filled_by(6, i => "{1_000_000_000 + i * 2}").join(" ")
  input = one_part_list("ONWARD EK510/08JAN, {tags}")
  with_tool(() => {
    // Part 1 has four bags at one limit and five at the other, so neither part here has the fifth.
    shorter = run_command("issue --limit 124", input: input).stdout
    longer = run_command("issue --limit 135", input: input).stdout
    (first, _) = shorter.cut_text("\n\n")
    (_, some(second)) = longer.cut_text("\n\n") else panic("there are two parts")
    mixed = "{first}\n{second}"

    shown = run_command("show", input: mixed)
    expect shown.exit_code == 1 and shown.stdout.contains("EK202/07JAN: incomplete")
    expect run_command("issue", input: mixed).stdout == ""
    expect run_command("show", input: input + mixed) == run_command("show", input: input)
  })
}

test "parts that were issued before and after a correction don't pass for a whole list"
    with scenarios {
  both = "ONWARD EK510/08JAN, 0176100001 0176100003 0176100005 0176100007 0176100009 0176100011"
  first = one_part_list("{both}, ONWARD EK600/08JAN, 0176100002 0176100020")
  moved = correction(one_part_list("{both} 0176100002, ONWARD EK600/08JAN, 0176100020"))
  stdout = """
    EK510/08JAN: 6 bags
      0176100001 from EK202/07JAN
      0176100003 from EK202/07JAN
      0176100005 from EK202/07JAN
      0176100007 from EK202/07JAN
      0176100009 from EK202/07JAN
      0176100011 from EK202/07JAN

    EK600/08JAN: 1 bag
      0176100020 from EK202/07JAN

    Lists
      EK202/07JAN: incomplete
        fresh list after 0: its seal doesn't match

    """
  with_tool(() => {
    before = run_command("issue --limit 150", input: first).stdout.split_text("\n\n").list()
    after = run_command("issue --limit 160", input: first + moved).stdout.split_text("\n\n").list()
    expect run_command("show", input: "{before[0]}\n{after[1]}")
      == CommandResult { exit_code: 1, stdout }
    expect before[0].ends_with("END PART 1 CHECK 20981")
    expect after[0].ends_with("END PART 1 CHECK 83736")
    expect after[1] == """
      FRESH EK202/07JAN AFTER 0 PART 2
      FOLLOWS 0176100011
      ONWARD EK600/08JAN
      0176100020
      SEAL 69109
      END LAST PART 2 CHECK 25554

      """
  })
}

test "a wrong seal beside a complete list keeps flights from being clear" with scenarios {
  scanned = """
    LOAD EK510/08JAN 0176100001 0176100003 0176100005 0176100007 0176100009 0176100011
    LOAD EK600/08JAN 0176100002 0176100020

    """
  stdout = """
    EK510/08JAN: provisional, 6 of 6 loaded

    EK600/08JAN: provisional, 2 of 2 loaded

    Outstanding
      EK202/07JAN: complete
        fresh list after 0: its seal doesn't match

    """
  with_tool(() => {
    write_file("scans.txt", scanned)
    expect run_command("reconcile --scans scans.txt", input: stale_original() + mixed_issues())
      == CommandResult { exit_code: 1, stdout }
  })
}

test "a list isn't issued beside a wrong seal" with scenarios {
  input = part_2_after_correction + stale_original() + part_1_before_correction
  stderr = "baglist: EK202/07JAN isn't issued: {wrong_seal}\n"
  with_tool(() => {
    expect run_command("issue", input: input) == CommandResult { exit_code: 1, stderr }
  })
}

test "a wrong seal is remarked on though amendments have taken the list further" with scenarios {
  input = stale_original() + mixed_issues() + message("AMEND NO 1", "1 LAST", "DELETE, 0176100011")
  stdout = shown_with([1, 3, 5, 7, 9], [2, 20], ["complete, with 1 amendment", wrong_seal])
  with_tool(() => {
    expect run_command("show", input: input) == CommandResult { exit_code: 1, stdout }
  })
}

test "a wrong seal is remarked on beside an earlier fresh list, ahead of amendments"
    with scenarios {
  input = message("FRESH AFTER 0", "1 LAST", "ONWARD EK510/08JAN, 0176100001 0176100011")
    + message("AMEND NO 1", "1 LAST", "DELETE, 0176100011")
    + message("FRESH AFTER 1", "1 LAST", "ONWARD EK510/08JAN, 0176100001, SEAL 04711")
    + message("AMEND NO 3", "1 LAST", "DELETE, 0176100001")
  stdout = """
    EK510/08JAN: 1 bag
      0176100001 from EK202/07JAN

    Lists
      EK202/07JAN: complete, with 1 amendment
        fresh list after 1: its seal doesn't match
        amendment 2 is missing
        amendment 3 is waiting

    """
  with_tool(() => {
    expect run_command("show", input: input) == CommandResult { exit_code: 1, stdout }
  })
}

test "a later complete fresh list replaces one with a wrong seal" with scenarios {
  early = "ONWARD EK510/08JAN, 0176100001/3 0176100005 0176100007 0176100009"
  later = message("FRESH AFTER 1", "1 LAST", "{early}, ONWARD EK600/08JAN, 0176100020")
  stdout = shown_with([1, 2, 3, 5, 7, 9], [20], ["complete, with 1 amendment"])
  with_tool(() => {
    expect run_command("show", input: mixed_issues() + later) == CommandResult { stdout }
  })
}

test "a fresh list with a wrong seal is used and compared once it's corrected" with scenarios {
  input = stale_original() + mixed_issues() + correction(part_1_after_correction())
  change = "fresh list after 0 changes 0176100002 from EK600/08JAN to EK510/08JAN"
  stdout = shown_with([1, 2, 3, 5, 7, 9, 11], [20], ["complete", change])
  with_tool(() => {
    expect run_command("show", input: input) == CommandResult { exit_code: 1, stdout }
  })
}

test "a seal's remark outlasts the lost correction, and goes once the stray part is swapped"
    with scenarios {
  corrected =
    correction(stale_original().replace("0176100002 ", "").replace("0176100003", "0176100002/2"))
  bags = [1, 2, 3, 5, 7, 9, 11]
  with_tool(() => {
    expect run_command("show", input: stale_original() + corrected + mixed_issues())
      == CommandResult { exit_code: 1, stdout: shown_with(bags, [20], ["complete", wrong_seal]) }

    one_issue = part_1_after_correction() + part_2_after_correction
    expect run_command("show", input: stale_original() + corrected + one_issue)
      == CommandResult { stdout: shown_with(bags, [20], ["complete"]) }
  })
}

test "beside a complete list, a part that's missing, in two versions or broken off gets no remark"
    with scenarios {
  part_1 = each(
    "",
    part_1_before_correction + part_1_after_correction(),
    message("FRESH AFTER 0", "1", "ONWARD EK510/08JAN, 0176100001"),
  )

  stdout = shown_with([1, 3, 5, 7, 9, 11], [2, 20], ["complete"])
  with_tool(() => {
    expect run_command("show", input: stale_original() + part_1 + part_2_after_correction)
      == CommandResult { stdout }
  })
}
