// maypole: reads a machine's file, and prints what that machine braids.
import big { Nat }
import cli
import io
import system
import ./layout { LayoutError }
import ./machine { Machine, Rejection }
import ./machine_file { LineError, Mistake }
import ./plan { Plan }
import ./report

// Simulates a maypole braiding machine. FILE describes it, and - is standard input.
data Options {
  switches: List<Text>,  // set a switch, as in A-B=keep or all=pass
  command: Command,
}

type Command =
  | braid(file: cli.FileOrDash)               // report the repeat
  | tracks(file: cli.FileOrDash)              // list the wheels, switches and tracks
  | bobbins(file: cli.FileOrDash, step: Nat)  // say where each bobbin is after STEP steps

Options is cli.Cli { switches as "-s --switch SETTING", command as "COMMAND" }

const rejected: u8 = 1
const bad_input: u8 = 2

fn read_plan(file: cli.FileOrDash, switches: [Text]) -> Plan {
  bytes = io.reader_or_stdin(file.path()).read_all()
  var plan = machine_file.parse(bytes.utf8_lossy())
  machine_file.set_switches(edit plan, switches)
  plan
}

fn run(options: Options) {
  switches = options.switches
  io.with_stdout(write => match options.command {
    :braid(file) => write(report.summary(Machine(read_plan(file, switches))))
    :tracks(file) => write(report.track_list(read_plan(file, switches)))
    :bobbins(file, step) => write(report.positions(Machine(read_plan(file, switches)), step))
  })
}

fn main() -> u8 {
  options = cli.read<Options>("maypole") catch e { return cli.report(e) }
  run(options) catch failure {
    (code, message) = match failure {
      Rejection(collision) => (rejected, report.rejection(collision))
      LineError(e) => (bad_input, "line {e.line_number}: {e.message}")
      Mistake(e) => (bad_input, "--switch: {e.message}")
      LayoutError(e) => (bad_input, e.message())
      io.Error(e) => (bad_input, "{e}")
    }

    return io.report(code, "maypole: {system.unquoted_line(message)}")
  }

  0
}
