// Draws a braid in text, from the top down.
import colors { ColorSupport }
import io
import extra/tui
import ./crossings { Bobbin, Crossing, Recorder }
import ./machine { Machine }
import ./paths { Paths }
import ./plan { Yarn }

// The box-drawing characters that look like \, / and |.
const to_right: Str = "\u{2572}"
const to_left: Str = "\u{2571}"
const downward: Str = "\u{2502}"

// What happens between a lane and the next.
type Cell = straight | left_over | right_over

// A braid that's been pulled tight. Each crossing is in the highest row that it can reach, and two
// that undo each other are both gone. `crossed` has, for each lane, the rows in which it crosses.
pub type Diagram { top: List<Bobbin>, rows: List<List<Cell>>, crossed: List<List<Size>> }

pub fn Diagram.new(machine: Machine, steps: Size) -> Diagram {
  paths = Paths(machine.plan)
  var recorder = Recorder(paths, machine.plan.starts)
  top = recorder.order()
  var diagram = Diagram { crossed: List.filled(top.size, List<Size>()), top, rows: [] }
  for _ in 0..steps {
    recorder.advance(machine.tracks.step, paths, crossing => diagram.add(crossing))
  }

  diagram
}

fn Diagram.add(edit self, crossing: Crossing) {
  lane = Int(crossing.lane)
  (cell, opposite) = if crossing.is_left_over {
    (Cell.left_over, Cell.right_over)
  } else {
    (Cell.right_over, Cell.left_over)
  }

  last = max(@crossed[lane].last() else -1, @crossed[lane + 1].last() else -1)
  if last >= 0 and @rows[last][lane] == opposite {
    @rows[last][lane] = :straight
    for edit rows in @crossed[lane..=lane + 1] { _ = rows.pop() }
  } else {
    if last + 1 == @rows.size { @rows.push(List.filled(@top.size, Cell.straight)) }
    @rows[last + 1][lane] = cell
    for edit rows in @crossed[lane..=lane + 1] { rows.push(last + 1) }
  }
}

// Each strand is labeled with its bobbin's number between one row of crossings and the next.
pub fn Diagram.write(self, yarns: [Yarn], palette: ColorSupport, write: fn([u8]) fails io.Error) {
  pen = Pen(yarns, palette)
  var lanes = @top
  write(pen.labels(lanes))
  for row in @rows[..@height()] {
    write(pen.crossings(lanes, row))
    for lane, cell in row {
      if cell is not :straight { lanes.swap(lane, lane + 1) }
    }

    write(pen.labels(lanes))
  }
}

// Crossings that were undone can leave empty rows at the bottom.
fn Diagram.height(self) -> Size { @crossed.map(rows => (rows.last() else -1) + 1).max() else 0 }

// The pieces that one strand is drawn with, already in its color.
data Strokes { label: Text, label_width: Size, downward: Text, to_left: Text, to_right: Text }

fn Strokes.new(bobbin: Size, yarn: Yarn, palette: ColorSupport) -> Strokes {
  style = tui.Style { color: :rgb(yarn.color.red(), yarn.color.green(), yarn.color.blue()) }
  label = "{bobbin + 1}"
  Strokes {
    label: colored(label, style, palette),
    label_width: label.size,
    downward: colored(downward, style, palette),
    to_left: colored(to_left, style, palette),
    to_right: colored(to_right, style, palette),
  }
}

fn colored(text: Str, style: tui.Style, palette: ColorSupport) -> Text {
  tui.format_runs([tui.Run { text, style }], palette)
}

// A lane is four columns wide, or more if the labels need it.
type Pen { strokes: List<Strokes>, lane_width: Size }

fn Pen.new(yarns: [Yarn], palette: ColorSupport) -> Pen {
  strokes = List.filled_by(yarns.size, bobbin => Strokes(bobbin, yarns[bobbin], palette))
  Pen { strokes, lane_width: max(4, ("{yarns.size}".size + 1).round_up(2)) }
}

fn Pen.labels(self, lanes: [Bobbin]) -> Text {
  var page = Page {}
  for lane, bobbin in lanes {
    page.put(lane * @lane_width, @strokes[bobbin].label, @strokes[bobbin].label_width)
  }

  page.end_line()
  page.text
}

// Strands that cross move one column on each line. Halfway, only the one on top shows.
fn Pen.crossings(self, lanes: [Bobbin], row: [Cell]) -> Text {
  var page = Page {}
  for moved in 1..@lane_width {
    var lane = 0
    while lane < lanes.size {
      (column, left) = (lane * @lane_width, @strokes[lanes[lane]])
      if row[lane] is :straight {
        page.put(column, left.downward)
        lane += 1
        continue
      }

      right = @strokes[lanes[lane + 1]]
      (left_column, right_column) = (column + moved, column + @lane_width - moved)
      if left_column < right_column {
        page.put(left_column, left.to_right)
        page.put(right_column, right.to_left)
      } else if left_column > right_column {
        page.put(right_column, right.to_left)
        page.put(left_column, left.to_right)
      } else {
        page.put(left_column, if row[lane] is :left_over { left.to_right } else { right.to_left })
      }

      lane += 2
    }

    page.end_line()
  }

  page.text
}

// Lines that are filled in from left to right.
type Page { text: Text = "", column: Int = 0 }

fn Page.put(edit self, column: Int, stroke: Str, width: Size = 1) {
  for _ in @column..column { @text.push(' ') }
  @text.add(stroke)
  @column = column + width
}

fn Page.end_line(edit self) {
  @text.push('\n')
  @column = 0
}
