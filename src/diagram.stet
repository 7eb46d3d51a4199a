// Draws a braid in text, from the top down.
import colors { Color, ColorSupport }
import io
import parallel
import ./buffers { BufferSizes }
import ./crossings { Bobbin, Recorder, left_to_right }
import ./machine { Machine }
import ./paths { Paths, last_sample, point_on_way }
import ./pen { Pen }
import ./permutation { Notch }
import ./stencil { Stencil }
import ./rows as rows { Rows, cell_at, each_crossing }

// `top` has the bobbin that starts in each lane.
pub type Diagram { top: List<Bobbin>, rows: Rows, motif: Motif = Motif {} }

// The rows `first..end`, which stand for this many copies of themselves.
data Motif { first: Size = 0, end: Size = 0, copies: Int = 0 }

// The rows `first..end` that a diagram ended in at some step. `highest` is the highest row that a
// crossing has come up against since, or -1 for the top of the diagram.
data Snapshot {
  step: Int,
  notches: List<Notch>,
  first: Size,
  end: Size,
  words: List<u64>,
  highest: Int,
}

// Most braids settle into a motif. Once it's found, the steps that would only add copies of it are
// skipped. Snapshots are taken further and further apart, to find a motif of any length.
pub fn Diagram.new(machine: Machine, steps: Size) -> Diagram {
  plan = machine.plan
  if steps == 0 {
    // With no crossings, it needs no table of paths.
    points = parallel.map(plan.starts, start => point_on_way(plan, start, last_sample))
    return Diagram { top: left_to_right(points), rows: Rows(0) }
  }

  paths = Paths(plan)
  var recorder = Recorder(paths, plan.starts)
  var diagram = Diagram { top: recorder.order(), rows: Rows(plan.starts.size) }
  var earlier = diagram.snapshot(0, recorder, 0), step = 0
  while step < steps {
    recorder.advance(machine.tracks.step, paths, crossing => {
      earlier.highest = min(earlier.highest, diagram.rows.add(crossing))
    })

    step += 1
    if diagram.motif.copies > 0 { continue }

    if recorder.has_lanes_at(earlier.notches) and diagram.motif_since(earlier) is some(motif) {
      period = step - earlier.step
      skipped = (steps - step) / period
      diagram.motif = Motif { ..motif, copies: 1 + skipped }
      step += skipped * period
    } else if step > earlier.step + earlier.step / 4 {
      earlier = diagram.snapshot(step, recorder, earlier.highest)
    }
  }

  diagram
}

// The next steps will probably reach no higher than the last ones did.
fn Diagram.snapshot(self, step: Int, recorder: Recorder, reached: Int) -> Snapshot {
  end = @rows.height()
  first = Size(reached.clamp(0, end))
  words = copy @rows.words_of(first, end)
  Snapshot { step, notches: recorder.lane_notches(), first, end, words, highest: end }
}

// The steps since the snapshot depended only on its rows from `highest` down. If the diagram ends
// in those same rows now, the same crossings will do the same again, and the rows that they've left
// above are final.
fn Diagram.motif_since(self, earlier: Snapshot) -> Motif? {
  growth = @rows.height() - earlier.end
  first = Size(max(earlier.highest, 0))
  if growth < 0 or (growth > 0 and earlier.highest < 0) or first < earlier.first { return none }
  depended_on = earlier.words[(first - earlier.first) * @rows.row_words..]
  if @rows.words_of(first + growth, earlier.end + growth) != depended_on { return none }
  Motif { first, end: Size(first + growth), copies: 1 }
}

// Each strand is labeled with its bobbin's number between one row of crossings and the next.
pub fn Diagram.write(
  self,
  yarns: [Color],
  palette: ColorSupport,
  sizes: BufferSizes,
  write: fn([u8]) fails io.Error,
) {
  var scroll = Scroll { tool: Tool(yarns, palette), lanes: @top }
  scroll.add_labels()
  _ = scroll.add_rows(@rows, 0, @motif.first, sizes.chunk, write)
  if @motif.end > @motif.first { scroll.add_motif(@rows, @motif, sizes, write) }
  _ = scroll.add_rows(@rows, @motif.end, @rows.height(), sizes.chunk, write)
  scroll.print(write)
}

type Tool = pen(Pen) | stencil(Stencil)

fn Tool.new(yarns: [Color], palette: ColorSupport) -> Tool {
  if palette is :plain and Stencil.of(yarns.size) is some(stencil) { return :stencil(stencil) }
  :pen(Pen(yarns, palette))
}

// The text that's been drawn but not printed, and the bobbin in each lane at its end.
type Scroll { tool: Tool, lanes: List<Bobbin>, text: List<u8> = [] }

fn Scroll.print(edit self, write: fn([u8]) fails io.Error) {
  write(@text)
  @text.clear()
}

fn Scroll.add_labels(edit self) {
  match @tool {
    :pen(pen) => @text.extend(pen.labels(@lanes))
    :stencil(stencil) => stencil.add_labels(@lanes, edit @text)
  }
}

// The text is printed whenever it reaches the limit. Returns false if it ever did.
fn Scroll.add_rows(
  edit self,
  rows: Rows,
  first: Size,
  end: Size,
  limit: Size,
  write: fn([u8]) fails io.Error,
) -> Bool {
  var is_whole = true
  for index in first..end {
    row = rows.words_of(index, index + 1)
    match @tool {
      :pen(pen) =>
        @text.extend(pen.crossings(@lanes, List.filled_by(@lanes.size, lane => cell_at(row, lane))))
      :stencil(stencil) => stencil.add_crossings(row, edit @text)
    }

    each_crossing(row, (lane, _) => @lanes.swap(lane, lane + 1))
    @add_labels()
    if @text.size >= limit {
      @print(write)
      is_whole = false
    }
  }

  is_whole
}

// After some copies of the motif, each strand is back in its lane, and so the text repeats too.
fn Scroll.add_motif(
  edit self,
  rows: Rows,
  motif: Motif,
  sizes: BufferSizes,
  write: fn([u8]) fails io.Error,
) {
  @print(write)
  start = copy @lanes
  var left = motif.copies
  while left > 0 {
    left -= 1
    if not @add_rows(rows, motif.first, motif.end, sizes.kept, write) { break }
    if @text.size >= sizes.chunk and @lanes == start {
      drawn = motif.copies - left
      for _ in 0..left / drawn { write(@text) }
      @print(write)
      left %= drawn
      break
    }
  }

  for _ in 0..left {
    _ = @add_rows(rows, motif.first, motif.end, sizes.chunk, write)
  }
}
