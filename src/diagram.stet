// Draws a braid in text, from the top down.
import colors { ColorSupport }
import io
import ./crossings { Bobbin, Recorder }
import ./machine { Machine }
import ./paths { Paths }
import ./pen { Pen }
import ./permutation { Notch }
import ./plan { Yarn }
import ./weave { Weave, cell_at, each_crossing }

// `top` has the bobbin that starts in each lane.
pub type Diagram { top: List<Bobbin>, weave: Weave, motif: Motif = Motif {} }

// The rows `first..end`, which stand for this many copies of themselves.
data Motif { first: Size = 0, end: Size = 0, copies: Int = 0 }

// The rows `first..end` that a diagram ended in at some step. `highest` is the highest row that a
// crossing has come up against since, or -1 for the top of the diagram.
data Snapshot {
  step: Int,
  notches: List<Notch>,
  first: Size,
  end: Size,
  rows: List<u64>,
  highest: Int,
}

// Most braids settle into a motif. Once it's found, the steps that would only add copies of it are
// skipped. Snapshots are taken further and further apart, to find a motif of any length.
pub fn Diagram.new(machine: Machine, steps: Size) -> Diagram {
  paths = Paths(machine.plan)
  var recorder = Recorder(paths, machine.plan.starts)
  var diagram = Diagram.blank(recorder.order())
  var earlier = diagram.snapshot(0, recorder, 0), step = 0
  while step < steps {
    recorder.advance(machine.tracks.step, paths, crossing => {
      earlier.highest = min(earlier.highest, diagram.weave.add(crossing))
    })

    step += 1
    if diagram.motif.copies > 0 { continue }

    if recorder.has_lanes_at(earlier.notches) and diagram.motif_since(earlier) is some(motif) {
      period = step - earlier.step
      skipped = (steps - step) / period
      diagram.motif = Motif { ..motif, copies: 1 + skipped }
      step += skipped * period
    } else if step > earlier.step + earlier.step / 4 {
      earlier = diagram.snapshot(step, recorder, earlier.highest)
    }
  }

  diagram
}

fn Diagram.blank(take top: List<Bobbin>) -> Diagram { Diagram { weave: Weave(top.size), top } }

// The next steps will probably reach no higher than the last ones did.
fn Diagram.snapshot(self, step: Int, recorder: Recorder, reached: Int) -> Snapshot {
  end = @weave.height()
  first = Size(reached.clamp(0, end))
  rows = copy @weave.rows(first, end)
  Snapshot { step, notches: recorder.lane_notches(), first, end, rows, highest: end }
}

// The steps since the snapshot depended only on its rows from `highest` down. If the diagram ends
// in those same rows now, the same crossings will do the same again, and the rows that they've left
// above are final.
fn Diagram.motif_since(self, earlier: Snapshot) -> Motif? {
  growth = @weave.height() - earlier.end
  first = Size(max(earlier.highest, 0))
  if growth < 0 or (growth > 0 and earlier.highest < 0) or first < earlier.first { return none }
  depended_on = earlier.rows[(first - earlier.first) * @weave.row_words..]
  if @weave.rows(first + growth, earlier.end + growth) != depended_on { return none }
  Motif { first, end: Size(first + growth), copies: 1 }
}

// Each strand is labeled with its bobbin's number between one row of crossings and the next.
pub fn Diagram.write(self, yarns: [Yarn], palette: ColorSupport, write: fn([u8]) fails io.Error) {
  pen = Pen(yarns, palette)
  var lanes = @top
  write(pen.labels(lanes))
  @write_rows(pen, edit lanes, 0, @motif.first, write)
  if @motif.end > @motif.first {
    for _ in 0..@motif.copies {
      @write_rows(pen, edit lanes, @motif.first, @motif.end, write)
    }
  }

  @write_rows(pen, edit lanes, @motif.end, @weave.height(), write)
}

fn Diagram.write_rows(
  self,
  pen: Pen,
  edit lanes: [Bobbin],
  first: Size,
  end: Size,
  write: fn([u8]) fails io.Error,
) {
  for index in first..end {
    row = @weave.rows(index, index + 1)
    write(pen.crossings(lanes, List.filled_by(lanes.size, lane => cell_at(row, lane))))
    each_crossing(row, (lane, _) => lanes.swap(lane, lane + 1))
    write(pen.labels(lanes))
  }
}
