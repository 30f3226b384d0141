// Tests the command line, its files and its output. What the commands answer is tested in
// commands/.
import server/scenarios { CommandResult, run_command, start_command, write_file }
import ./commands/samples { first_part }

// Runs the real main on a simulated machine, which has `first_part` in a file named "first".
pub fn with_tool(scene: fn()) {
  scenarios.run(main, autostart: false, files: [("first", first_part)], scene)
}

test "a message can't begin in one file and end in the next" with scenarios {
  stdout = """
    No bags are expected on any flight.

    Lists
      EK202/07JAN: incomplete
        list: part 1 is missing
        list: the last part is missing

    """
  stderr = """
    baglist: start:1: message dropped: this message has no end line
    baglist: end:1: message dropped: this line isn't a header

    """
  with_tool(() => {
    write_file("start", "LIST EK202/07JAN PART 1\nONWARD EK510/08JAN\n")
    write_file("end", "0176100001\nEND LAST PART 1\n")
    expect run_command("show start end") == CommandResult { exit_code: 1, stdout, stderr }
  })
}

test "input with no messages" with scenarios {
  stdout = "No bags are expected on any flight.\n"
  stderr = "baglist: -:1: message dropped: this line isn't a header\n"
  with_tool(() => {
    expect run_command("show") == CommandResult { stdout }
    expect run_command("show", input: "hello") == CommandResult { exit_code: 1, stdout, stderr }
  })
}

test "a missing file or command stops the tool" with scenarios {
  with_tool(() => {
    expect run_command("show first x")
      == CommandResult { exit_code: 2, stderr: "baglist: \"x\": no such file or folder\n" }
    expect run_command("first").exit_code == 2
  })
}

test "a reader that goes away ends the tool with 141" with scenarios {
  command = each("show first", "reconcile --scans empty first")
  with_tool(() => {
    write_file("empty", "")
    process = start_command(command)
    process.close_output()
    expect process.wait_for_exit(1m) == 141
  })
}
