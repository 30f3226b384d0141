// The baglist command: reads teletype traffic from files or standard input, and prints the result.
import cli
import io
import system
import ./desk { Desk }
import ./reader { Traffic }
import ./report { report }

// Assembles multipart teletype bag lists and their amendments.
type Command =
  | show(Show)  // print the bags expected on each onward flight

data Show {
  files: List<cli.FileOrDash>,  // teletype messages, or standard input if there are no files
}

Command is cli.Cli
Show is cli.Cli { files as "FILE" }

table Outcome      | exit_code: u8 {
  settled          | 0
  needs_attention  | 1
  unreadable_input | 2
  lost_output      | 3
}

fn warn(message: Str) { _ = io.report(1, "baglist: {system.unquoted_line(message)}") }

// Each file is read by itself, so a message can't begin in one and end in the next.
fn read_files(files: [cli.FileOrDash]) -> List<Traffic> {
  if files.is_empty() { return [read_source(none, "-")] }
  files.map(file => read_source(file.path(), file.text()))
}

fn read_source(path: Path?, name: Str) -> Traffic {
  source = io.reader_or_stdin(path)
  traffic = reader.read_traffic(source.read_all())
  for damage in traffic.damage {
    warn("{name}:{damage.line_number}: message dropped: {damage.reason}")
  }

  traffic
}

// A dropped message that has a title holds up its list until it's replaced. Nothing can tell
// whether one without a title has been.
fn has_nameless_damage(traffic: [Traffic]) -> Bool {
  traffic.any(batch => batch.damage.any(damage => damage.title is none))
}

fn print_output(output: Str) {
  io.with_stdout(add => add(output)) catch e {
    warn("the output is incomplete: {e}")
    fail Outcome.lost_output
  }
}

fn show(options: Show) -> Outcome {
  traffic = read_files(options.files)
  desk = Desk(traffic)
  print_output(report(desk))
  if desk.is_settled() and not has_nameless_damage(traffic) { :settled } else { :needs_attention }
}

fn main() -> u8 {
  command = cli.read<Command>("baglist") catch e { return cli.report(e) }
  outcome = match command {
    :show(options) => show(options)
  } catch e {
    match e {
      Outcome(outcome) => outcome
      io.Error(reason) => {
        warn("{reason}")
        Outcome.unreadable_input
      }
    }
  }

  outcome.exit_code
}
