// Draws the lines of a diagram: the strands' labels, and the crossings between them.
import colors { Color, ColorSupport }
import extra/tui
import ./crossings { Bobbin }
import ./rows { Cell }

// The box-drawing characters that look like \, / and |.
pub const to_right: Str = "\u{2572}"
pub const to_left: Str = "\u{2571}"
pub const downward: Str = "\u{2502}"

// The pieces that one strand is drawn with, already in its color.
data Strokes { label: Text, label_width: Size, downward: Text, to_left: Text, to_right: Text }

fn Strokes.new(bobbin: Size, yarn: Color, palette: ColorSupport) -> Strokes {
  style = tui.Style { color: :rgb(yarn.red(), yarn.green(), yarn.blue()) }
  label = "{bobbin + 1}"
  Strokes {
    label: colored(label, style, palette),
    label_width: label.size,
    downward: colored(downward, style, palette),
    to_left: colored(to_left, style, palette),
    to_right: colored(to_right, style, palette),
  }
}

fn colored(text: Str, style: tui.Style, palette: ColorSupport) -> Text {
  tui.format_runs([tui.Run { text, style }], palette)
}

// A lane is four columns wide, or more if the labels need it.
pub fn lane_width_for(lanes: Size) -> Size { max(4, ("{lanes}".size + 1).round_up(2)) }

pub type Pen { strokes: List<Strokes>, lane_width: Size }

pub fn Pen.new(yarns: [Color], palette: ColorSupport) -> Pen {
  strokes = List.filled_by(yarns.size, bobbin => Strokes(bobbin, yarns[bobbin], palette))
  Pen { strokes, lane_width: lane_width_for(yarns.size) }
}

pub fn Pen.labels(self, lanes: [Bobbin]) -> Text {
  var page = Page {}
  for lane, bobbin in lanes {
    page.put(lane * @lane_width, @strokes[bobbin].label, @strokes[bobbin].label_width)
  }

  page.end_line()
  page.text
}

// Strands that cross move one column on each line. Halfway, only the one on top shows.
pub fn Pen.crossings(self, lanes: [Bobbin], row: [Cell]) -> Text {
  var page = Page {}
  for moved in 1..@lane_width {
    var lane = 0
    while lane < lanes.size {
      (column, left) = (lane * @lane_width, @strokes[lanes[lane]])
      if row[lane] is :straight {
        page.put(column, left.downward)
        lane += 1
        continue
      }

      right = @strokes[lanes[lane + 1]]
      (left_column, right_column) = (column + moved, column + @lane_width - moved)
      if left_column < right_column {
        page.put(left_column, left.to_right)
        page.put(right_column, right.to_left)
      } else if left_column > right_column {
        page.put(right_column, right.to_left)
        page.put(left_column, left.to_right)
      } else {
        page.put(left_column, if row[lane] is :left_over { left.to_right } else { right.to_left })
      }

      lane += 2
    }

    page.end_line()
  }

  page.text
}

// Lines that are filled in from left to right.
type Page { text: Text = "", column: Int = 0 }

fn Page.put(edit self, column: Int, stroke: Str, width: Size = 1) {
  for _ in @column..column { @text.push(' ') }
  @text.add(stroke)
  @column = column + width
}

fn Page.end_line(edit self) {
  @text.push('\n')
  @column = 0
}
