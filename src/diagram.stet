// Draws a braid in text, from the top down.
import colors { ColorSupport }
import io
import extra/tui
import ./crossings { Bobbin, Crossing, Recorder }
import ./machine { Machine }
import ./paths { Paths }
import ./plan { Yarn }

// The box-drawing characters that look like \, / and |.
const to_right: Str = "\u{2572}"
const to_left: Str = "\u{2571}"
const downward: Str = "\u{2502}"

// What happens between a lane and the next.
type Cell = straight | left_over | right_over

// A braid that's been pulled tight. Each crossing is in the highest row that it can reach, and two
// that undo each other are both gone. `crossed` has, for each lane, the rows in which it crosses.
pub type Diagram { top: List<Bobbin>, rows: List<List<Cell>>, crossed: List<List<Size>> }

pub fn Diagram.new(machine: Machine, steps: Size) -> Diagram {
  paths = Paths(machine.plan)
  var recorder = Recorder(paths, machine.plan.starts)
  top = recorder.order()
  var diagram = Diagram { crossed: List.filled(top.size, List<Size>()), top, rows: [] }
  for _ in 0..steps {
    recorder.advance(machine.tracks.step, paths, crossing => diagram.add(crossing))
  }

  diagram
}

fn Diagram.add(edit self, crossing: Crossing) {
  lane = Int(crossing.lane)
  (cell, opposite) = if crossing.is_left_over {
    (Cell.left_over, Cell.right_over)
  } else {
    (Cell.right_over, Cell.left_over)
  }

  last = max(@crossed[lane].last() else -1, @crossed[lane + 1].last() else -1)
  if last >= 0 and @rows[last][lane] == opposite {
    @rows[last][lane] = :straight
    for edit rows in @crossed[lane..=lane + 1] { _ = rows.pop() }
  } else {
    if last + 1 == @rows.size { @rows.push(List.filled(@top.size, Cell.straight)) }
    @rows[last + 1][lane] = cell
    for edit rows in @crossed[lane..=lane + 1] { rows.push(last + 1) }
  }
}

// Each strand is labeled with its bobbin's number between one row of crossings and the next.
pub fn Diagram.write(self, yarns: [Yarn], palette: ColorSupport, write: fn([u8]) fails io.Error) {
  pen = Pen(yarns, palette)
  var lanes = @top
  write(pen.labels(lanes))
  for row in @rows[..@height()] {
    write(pen.crossings(lanes, row))
    for lane, cell in row {
      if cell is not :straight { lanes.swap(lane, lane + 1) }
    }

    write(pen.labels(lanes))
  }
}

// Crossings that were undone can leave empty rows at the bottom.
fn Diagram.height(self) -> Size { @crossed.map(rows => (rows.last() else -1) + 1).max() else 0 }

// A lane is four columns wide, or more if the labels need it.
type Pen { styles: List<tui.Style>, palette: ColorSupport, lane_width: Size }

fn Pen.new(yarns: [Yarn], palette: ColorSupport) -> Pen {
  styles = yarns.map(yarn => tui.Style {
    color: :rgb(yarn.color.red(), yarn.color.green(), yarn.color.blue()),
  })

  Pen { styles, palette, lane_width: max(4, ("{yarns.size}".size + 1).round_up(2)) }
}

// A bobbin's part of a line of text, which starts at this column.
data Mark { column: Size, text: Text, bobbin: Bobbin }

fn Pen.labels(self, lanes: [Bobbin]) -> Text {
  @line(List.filled_by(lanes.size, lane => Mark {
    column: lane * @lane_width,
    text: "{lanes[lane] + 1}",
    bobbin: lanes[lane],
  }))
}

// Strands that cross move one column on each line, and meet halfway.
fn Pen.crossings(self, lanes: [Bobbin], row: [Cell]) -> Text {
  var text = ""
  for moved in 1..@lane_width {
    var marks = List<Mark>()
    for lane, bobbin in lanes {
      is_left = row[lane] is not :straight
      is_right = lane > 0 and row[lane - 1] is not :straight
      is_under =
        (is_left and row[lane] is :right_over) or (is_right and row[lane - 1] is :left_over)
      if is_under and 2 * moved == @lane_width { continue }
      (shift, glyph) = if is_left {
        (moved, to_right)
      } else if is_right {
        (-moved, to_left)
      } else {
        (0, downward)
      }

      marks.push(Mark { column: lane * @lane_width + shift, text: glyph, bobbin })
    }

    marks.sort_by_int(mark => mark.column)
    text.add(@line(marks))
  }

  text
}

fn Pen.line(self, marks: [Mark]) -> Text {
  var runs = List<tui.Run>(), column = 0
  for mark in marks {
    runs.push(tui.Run {
      text: " ".repeat(mark.column - column) + mark.text,
      style: @styles[mark.bobbin],
    })

    column = mark.column + mark.text.char_count()
  }

  tui.format_runs(runs, @palette) + "\n"
}
