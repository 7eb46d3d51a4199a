// The `load` command, which prints a machine's file with new bobbins.
import cores
import tasks
import ./loader { Loader }
import ./machine { Machine, Rejection }
import ./machine_file
import ./pattern { Pattern }
import ./report

const long_search = 5s

// The bobbins that --add has to keep collide with each other.
pub data KeptCollide { rejection: Rejection }

// The file's lines that `load` prints, and those that it adds. If they take long to find, it says
// so once on standard error.
pub fn loaded_file(
  file: [u8],
  switches: [Text],
  patterns: [Pattern],
  keeps_bobbins: Bool,
) -> (List<u8>, Text) {
  tasks.cancel_when(() => search(file, switches, patterns, keeps_bobbins), note_long_search)
}

fn search(
  file: [u8],
  switches: [Text],
  patterns: [Pattern],
  keeps_bobbins: Bool,
) -> (List<u8>, Text) {
  plan = machine_file.plan_of(file, switches)
  (lines, loader) = if keeps_bobbins {
    machine = Machine(plan) catch rejection { fail KeptCollide { rejection } }
    (machine_file.all_lines(file), Loader.adding_to(machine))
  } else {
    (machine_file.without_bobbins(file), Loader.afresh(plan))
  }

  // This runs on another thread, so that this one can keep an eye on the time.
  added = cores.compute(() => {
    load = loader.best_load(patterns)
    report.load_lines(loader.plan.layout, switches, loader.kept, load)
  })

  (lines, added else panic("nothing cancels a search"))
}

// It waits until it's canceled, since returning would cancel the search.
fn note_long_search() {
  if tasks.sleep(long_search) is not :woke { return }
  Log.line(
    "maypole: still searching, which may take very long; naming a longer pattern may be quicker"
  )
  _ = tasks.sleep(forever)
}
