// maypole: reads a machine's file, and prints what that machine braids.
import big { Nat }
import cli
import io
import system
import terminal
import ./buffers { BufferSizes }
import ./cord { CordSteps, TooLarge }
import ./diagram { Diagram }
import ./groups { groups_of }
import ./layout { LayoutError }
import ./listing
import ./load_command { KeptCollide, loaded_file }
import ./loader { Misfit }
import ./machine { Machine, Rejection }
import ./machine_file { LineError, Mistake, plan_of }
import ./pattern { BadPattern, Pattern }
import ./picture
import ./plan { Plan }
import ./report
import ./survey { SurveyError, Varied }

// Simulates a maypole braiding machine. FILE describes it, and - is standard input.
data Options {
  switches: List<Text>,  // set switches, as in A-B=keep or "all=pass A-B=keep"
  command: Command,
}

type Command =
  | braid(file: cli.FileOrDash, Span)         // report the repeat and draw the braid
  | picture(file: cli.FileOrDash, Length)     // print an SVG of the machine and its cord
  | crossings(file: cli.FileOrDash, Span)     // list what goes over what
  | tracks(file: cli.FileOrDash)              // list the wheels, switches and tracks
  | bobbins(file: cli.FileOrDash, step: Nat)  // say where each bobbin is after STEP steps
  // print the file with bobbins in PATTERN: x.. or auto
  | load(file: cli.FileOrDash, pattern: Text, Fill)
  // try every setting of these switches, or of all
  | settings(file: cli.FileOrDash, switch: List<Text>, Reload)

data Span {
  steps: Size?,  // steps to run (default: one repeat, up to 48)
}

data Length {
  steps: CordSteps = 48,  // steps of cord to show
}

data Fill {
  add: Bool,  // keep the file's bobbins, and fill just the empty tracks
}

data Reload {
  pattern: Text?,  // load each setting afresh, as load would
}

Span is cli.Cli { steps as "-n --steps N" }
Length is cli.Cli { steps as "-n --steps N" }
Fill is cli.Cli { add as "-a --add" }
Reload is cli.Cli { pattern as "-l --load PATTERN" }
Options is cli.Cli { switches as "-s --switch SETTING", command as "COMMAND" }

const max_default_steps = 48
const rejected: u8 = 1
const bad_input: u8 = 2

fn read_file(file: cli.FileOrDash) -> List<u8> { io.reader_or_stdin(file.path()).read_all() }
fn read_plan(file: cli.FileOrDash, switches: [Text]) -> Plan { plan_of(read_file(file), switches) }

fn Span.steps_for(self, machine: Machine) -> Size {
  if @steps is some(steps) { return steps }
  if machine.repeat().to_u64() is some(repeat) and repeat < max_default_steps {
    return Size(repeat)
  }

  max_default_steps
}

fn run(options: Options) {
  switches = options.switches
  io.with_stdout(write => match options.command {
    :braid(file, span) => {
      machine = Machine(read_plan(file, switches))
      write(report.summary(machine, groups_of(machine)))
      steps = span.steps_for(machine)
      write("\nafter {steps.with_noun("step", "steps")}:\n")
      Diagram(machine, steps)
        .write(machine.plan.colors, terminal.palette(:output), BufferSizes {}, write)
    }
    :picture(file, length) => {
      plan = read_plan(file, switches)
      cord.check_size(length.steps, plan.starts.size)
      machine = Machine(plan)
      groups = groups_of(machine)
      shape = cord.shape(machine, groups, length.steps)
      picture.draw(machine, shape, report.summary(machine, groups).lines().first_items(3), write)
    }
    :crossings(file, span) => {
      machine = Machine(read_plan(file, switches))
      listing.write_crossings(machine, span.steps_for(machine), BufferSizes {}, write)
    }
    :tracks(file) => write(report.track_list(read_plan(file, switches)))
    :bobbins(file, step) => write(report.positions(Machine(read_plan(file, switches)), step))
    :load(file, text, fill) => {
      patterns = pattern.choices(text)
      (lines, added) = loaded_file(read_file(file), switches, patterns, keeps_bobbins: fill.add)
      write(lines)
      write(added)
    }
    :settings(file, names, reload) => {
      patterns: List<Pattern> = if reload.pattern is some(text) {
        pattern.choices(text)
      } else {
        []
      }

      plan = read_plan(file, switches)
      varied = Varied(plan.layout, names)
      report.write_survey(plan.layout, varied, survey.survey(plan, varied, patterns), write)
    }
  })
}

fn main() -> u8 {
  options = cli.read<Options>("maypole") catch e { return cli.report(e) }
  run(options) catch failure {
    (code, message) = match failure {
      Rejection(collision) => (rejected, report.rejection(collision))
      KeptCollide(e) => (rejected, "{report.rejection(e.rejection)}, even without the pattern")
      Misfit(misfit) => (rejected, "{misfit.message}")
      BadPattern(e) => (bad_input, e.message())
      LineError(e) => (bad_input, "line {e.line_number}: {e.message}")
      Mistake(e) => (bad_input, "--switch: {e.message}")
      LayoutError(e) => (bad_input, e.message())
      SurveyError(e) => (bad_input, e.message())
      TooLarge(e) => (bad_input, e.message())
      io.Error(e) => (bad_input, "{e}")
    }

    return io.report(code, "maypole: {system.unquoted_line(message)}")
  }

  0
}
