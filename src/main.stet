// The baglist command: reads teletype traffic from files or standard input, and prints the result.
import cli
import io
import system
import ./desk { Desk }
import ./flight { Flight }
import ./fresh
import ./reader { Traffic, has_nameless_damage }
import ./reconcile { reconcile }
import ./report { loading_report, report }
import ./scans { ScanLog }

// Assembles multipart teletype bag lists and their amendments.
type Command =
  | show(Show)            // print the bags expected on each onward flight
  | issue(Issue)          // print a fresh, consolidated list for each inbound flight
  | reconcile(Reconcile)  // compare the bags that were loaded with those expected

data Show {
  files: List<cli.FileOrDash>,  // teletype messages, or standard input if there are no files
}

data Issue {
  files: List<cli.FileOrDash>,  // teletype messages, or standard input if there are no files
  inbound: Flight?,             // issue only this flight's list
  limit: Size = 1000,           // the most characters in a message
}

data Reconcile {
  files: List<cli.FileOrDash>,  // teletype messages, or standard input if there are no files
  scans: cli.File,              // the LOAD and OFFLOAD scans, in time order
  onward: Flight?,              // print only this flight's block
}

Command is cli.Cli
Show is cli.Cli { files as "FILE" }
Issue is cli.Cli { files as "FILE", inbound as "--inbound FLIGHT" }

Reconcile is cli.Cli {
  files as "FILE", scans as "--scans SCANS", onward as "--onward FLIGHT"
}

table Outcome      | exit_code: u8 {
  settled          | 0
  needs_attention  | 1
  unreadable_input | 2
  lost_output      | 3
}

fn warn(message: Str) { _ = io.report(1, "baglist: {system.unquoted_line(message)}") }

// Each file is read by itself, so a message can't begin in one and end in the next.
fn read_files(files: [cli.FileOrDash]) -> List<Traffic> {
  if files.is_empty() { return [read_source(none, "-")] }
  files.map(file => read_source(file.path(), file.text()))
}

fn read_source(path: Path?, name: Str) -> Traffic {
  source = io.reader_or_stdin(path)
  traffic = reader.read_traffic(source.read_all())
  for damage in traffic.damage {
    warn("{name}:{damage.line_number}: message dropped: {damage.reason}")
  }

  traffic
}

fn read_scan_file(file: cli.File) -> ScanLog {
  source = io.reader(file.path())
  log = scans.read_scans(source.read_all())
  for dropped in log.dropped {
    warn("{file.text()}:{dropped.line_number}: scan dropped: {dropped.reason}")
  }

  log
}

fn print_output(output: Str) {
  io.with_stdout(add => add(output)) catch e {
    warn("the output is incomplete: {e}")
    fail Outcome.lost_output
  }
}

fn show(options: Show) -> Outcome {
  traffic = read_files(options.files)
  desk = Desk(traffic)
  print_output(report(desk))
  if desk.is_settled() and not has_nameless_damage(traffic) { :settled } else { :needs_attention }
}

// A list that's refused doesn't hold back the others.
fn issue(options: Issue) -> Outcome {
  traffic = read_files(options.files)
  desk = Desk(traffic)
  var messages = List<Text>(), problems = List<Text>()

  for arrival in desk.arrivals {
    if options.inbound is some(wanted) and arrival.flight != wanted { continue }
    for remark in arrival.list.skipped { problems.push("{arrival.flight}: {remark}") }
    parts = fresh.issue(desk, arrival, options.limit) catch refusal {
      problems.push("{arrival.flight} isn't issued: {refusal}")
      continue
    }

    messages.append(parts)
  }

  if messages.is_empty() and problems.is_empty() { problems.push("there's no list to issue") }
  for problem in problems { warn(problem) }
  print_output(messages.join("\n"))
  if problems.is_empty() and not has_nameless_damage(traffic) { :settled } else { :needs_attention }
}

fn reconcile_scans(options: Reconcile) -> Outcome {
  log = read_scan_file(options.scans)
  result = reconcile(read_files(options.files), log, options.onward)
  print_output(loading_report(result))
  if result.is_clear() { :settled } else { :needs_attention }
}

// A repeated option normally takes its last value. For --scans, that could clear a flight without
// some of its scans.
fn read_command() -> Command {
  command = cli.read<Command>("baglist")
  if command is :reconcile(_) {
    cli.read<Command>("baglist", reject_repeats: true)
  } else {
    command
  }
}

fn main() -> u8 {
  command = read_command() catch e { return cli.report(e) }
  outcome = match command {
    :show(options) => show(options)
    :issue(options) => issue(options)
    :reconcile(options) => reconcile_scans(options)
  } catch e {
    match e {
      Outcome(outcome) => outcome
      io.Error(reason) => {
        warn("{reason}")
        Outcome.unreadable_input
      }
    }
  }

  outcome.exit_code
}
