// Draws a braid in text, from the top down.
import colors { ColorSupport }
import io
import ./crossings { Bobbin, Crossing, Recorder }
import ./machine { Machine }
import ./paths { Paths }
import ./pen { Cell, Pen }
import ./permutation { Notch }
import ./plan { Yarn }

// A braid that's been pulled tight. Each crossing is in the highest row that it can reach, and two
// that undo each other are both gone. `crossed` has, for each lane, the rows in which it crosses.
pub type Diagram {
  top: List<Bobbin>,
  rows: List<List<Cell>> = [],
  crossed: List<List<Size>>,
  motif: Motif = Motif {},
}

// The rows `first..end`, which stand for this many copies of themselves.
data Motif { first: Size = 0, end: Size = 0, copies: Int = 0 }

// The diagram as it was at some step. `highest` is the highest row that a crossing has come up
// against since, or -1 for the top of the diagram.
data Snapshot { step: Int, notches: List<Notch>, rows: List<List<Cell>>, highest: Int }

// Most braids settle into a motif. Once it's found, the steps that would only add copies of it are
// skipped. Snapshots are taken further and further apart, to find a motif of any length.
pub fn Diagram.new(machine: Machine, steps: Size) -> Diagram {
  paths = Paths(machine.plan)
  var recorder = Recorder(paths, machine.plan.starts)
  var diagram = Diagram.blank(recorder.order())
  var earlier = diagram.snapshot(0, recorder), step = 0
  while step < steps {
    recorder.advance(machine.tracks.step, paths, crossing => {
      earlier.highest = min(earlier.highest, diagram.add(crossing))
    })

    step += 1
    if diagram.motif.copies > 0 { continue }

    if recorder.has_lanes_at(earlier.notches) and diagram.motif_since(earlier) is some(motif) {
      period = step - earlier.step
      skipped = (steps - step) / period
      diagram.motif = Motif { ..motif, copies: 1 + skipped }
      step += skipped * period
    } else if step > 2 * earlier.step and step <= steps / 2 {
      earlier = diagram.snapshot(step, recorder)
    }
  }

  diagram
}

fn Diagram.blank(take top: List<Bobbin>) -> Diagram {
  Diagram { crossed: List.filled(top.size, List<Size>()), top }
}

fn Diagram.snapshot(self, step: Int, recorder: Recorder) -> Snapshot {
  rows = copy @rows[..@height()]
  Snapshot { step, notches: recorder.lane_notches(), highest: rows.size, rows }
}

// The steps since the snapshot depended only on its rows from `highest` down. If the diagram ends
// in those same rows now, the same crossings will do the same again, and the rows that they've left
// above are final.
fn Diagram.motif_since(self, earlier: Snapshot) -> Motif? {
  growth = @height() - earlier.rows.size
  if growth < 0 or (growth > 0 and earlier.highest < 0) { return none }
  first = Size(max(earlier.highest, 0))
  if @rows[first + growth..earlier.rows.size + growth] != earlier.rows[first..] { return none }
  Motif { first, end: Size(first + growth), copies: 1 }
}

// Returns the row that the crossing came up against, or -1 if there was none.
fn Diagram.add(edit self, crossing: Crossing) -> Int {
  lane = Int(crossing.lane)
  (cell, opposite) = if crossing.is_left_over {
    (Cell.left_over, Cell.right_over)
  } else {
    (Cell.right_over, Cell.left_over)
  }

  last = max(@crossed[lane].last() else -1, @crossed[lane + 1].last() else -1)
  if last >= 0 and @rows[last][lane] == opposite {
    @rows[last][lane] = :straight
    for edit rows in @crossed[lane..=lane + 1] { _ = rows.pop() }
  } else {
    if last + 1 == @rows.size { @rows.push(List.filled(@top.size, Cell.straight)) }
    @rows[last + 1][lane] = cell
    for edit rows in @crossed[lane..=lane + 1] { rows.push(last + 1) }
  }

  last
}

// Each strand is labeled with its bobbin's number between one row of crossings and the next.
pub fn Diagram.write(self, yarns: [Yarn], palette: ColorSupport, write: fn([u8]) fails io.Error) {
  pen = Pen(yarns, palette)
  var lanes = @top
  write(pen.labels(lanes))
  write_rows(pen, edit lanes, @rows[..@motif.first], write)
  if @motif.end > @motif.first {
    for _ in 0..@motif.copies {
      write_rows(pen, edit lanes, @rows[@motif.first..@motif.end], write)
    }
  }

  write_rows(pen, edit lanes, @rows[@motif.end..@height()], write)
}

fn write_rows(pen: Pen, edit lanes: [Bobbin], rows: [List<Cell>], write: fn([u8]) fails io.Error) {
  for row in rows {
    write(pen.crossings(lanes, row))
    for lane, cell in row {
      if cell is not :straight { lanes.swap(lane, lane + 1) }
    }

    write(pen.labels(lanes))
  }
}

// Crossings that were undone can leave empty rows at the bottom.
fn Diagram.height(self) -> Size { @crossed.map(rows => (rows.last() else -1) + 1).max() else 0 }
