// Lists the crossings, one to a line.
//
// Each repeat has the same lines as the last, apart from their step numbers. So if a repeat's lines
// fit in memory, they're kept, and printed again and again with new numbers.
import io
import ./buffers { BufferSizes }
import ./crossings { Crossing, Recorder }
import ./digits { digits_word }
import ./machine { Machine }
import ./paths { Paths }
import ./plan { Plan }
import ./report { bobbin_name }

const before_number: Str = "step "
const after_number: Str = ", lane "

pub fn write_crossings(
  machine: Machine,
  steps: Size,
  sizes: BufferSizes,
  write: fn([u8]) fails io.Error,
) {
  plan = machine.plan
  paths = Paths(plan)
  phrases = Phrases(plan)
  start = Recorder(paths, plan.starts)
  var recorder = copy start, sheet = Sheet(sizes), kept = List<Sheet>(), printed = 0
  is_worth_keeping = machine.repeat().to_u64() is some(repeat) and repeat < u64(steps)
  room = if is_worth_keeping { sizes.kept } else { 0 }
  for step in 1..=steps {
    opening = opening_of(step)
    recorder.advance(machine.tracks.step, paths, crossing => {
      sheet.begin_line(step, opening)
      phrases.describe(crossing, edit sheet.text)
      if sheet.text.size >= sizes.chunk {
        write(sheet.text)
        printed += sheet.text.size
        if printed <= room {
          kept.push(replace(edit sheet, Sheet(sizes)))
        } else {
          kept.clear()
          sheet.clear()
        }
      }
    })

    // Short repeats are taken several at a time, until they've filled a sheet.
    if printed <= room and (printed > 0 or sheet.text.is_empty()) and recorder.is_back_at(start) {
      write(sheet.text)
      kept.push(sheet)
      return write_again(edit kept, step, steps, write)
    }
  }

  write(sheet.text)
}

// The sheets have the first `period` steps, which have been printed.
fn write_again(edit sheets: [Sheet], period: Int, steps: Size, write: fn([u8]) fails io.Error) {
  require period > 0

  if sheets.all(sheet => sheet.text.is_empty()) { return }
  for _ in period..steps by period {
    sheets.parallel_each((_, edit sheet) => sheet.renumber(period))
    for sheet in sheets { write(sheet.text_through(steps)) }
  }
}

fn opening_of(step: Int) -> Text { "{before_number}{step}{after_number}" }

// The name of each lane and each bobbin.
type Phrases { lanes: List<Text>, bobbins: List<Text> }

fn Phrases.new(plan: Plan) -> Phrases {
  Phrases {
    lanes: List.filled_by(plan.starts.size, lane => "{lane + 1}: "),
    bobbins: List.filled_by(plan.starts.size, bobbin => bobbin_name(plan, bobbin)),
  }
}

// Adds the part of a line that comes after its opening.
inline fn Phrases.describe(self, crossing: Crossing, edit text: List<u8>) {
  text.extend(@lanes[crossing.lane])
  text.extend(@bobbins[crossing.over()])
  text.extend(if crossing.is_left_over { " goes right over " } else { " goes left over " })
  text.extend(@bobbins[crossing.under()])
  text.push('\n')
}

// A chunk of the listing's lines. `starts` has where each is in the text.
type Sheet { text: List<u8> = [], starts: List<u32> = [], by_step: List<StepLines> = [] }

// The lines `first..end` of a sheet, which are all of one step.
data StepLines { step: Int, first: Size, end: Size }

// It has room for the lines' numbers to grow.
fn Sheet.new(sizes: BufferSizes) -> Sheet {
  var sheet = Sheet {}
  sheet.text.reserve_exact(sizes.chunk + sizes.chunk / 2)
  sheet
}

inline fn Sheet.begin_line(edit self, step: Int, opening: Str) {
  line = @starts.size
  if edit @by_step.last() is some(lines) and lines.step == step {
    lines.end = line + 1
  } else {
    @by_step.push(StepLines { step, first: line, end: line + 1 })
  }

  @starts.push(u32(@text.size))
  @text.extend(opening)
}

fn Sheet.clear(edit self) {
  @text.clear()
  @starts.clear()
  @by_step.clear()
}

// Makes each line's step this much later.
fn Sheet.renumber(edit self, later: Int) {
  if @by_step.all(lines => fits_in_place(lines.step, lines.step + later)) {
    for lines in @by_step {
      stamp(edit @text, @starts[lines.first..lines.end], lines.step + later)
    }
  } else {
    @widen(later)
  }

  for edit lines in @by_step { lines.step += later }
}

// Whether both numbers have the same number of digits, and that's at most eight.
fn fits_in_place(step: Int, later_step: Int) -> Bool {
  var limit = 10
  while limit <= step and limit < 100_000_000 { limit *= 10 }
  later_step < limit
}

// Writes this step over each line's number, along with the rest of the eight bytes that start
// there.
fn stamp(edit text: [u8], starts: [u32], step: Int) {
  word = digits_word(step, after: after_number.bytes.load_le64_padded())
  for start in starts { text.store_le64(Int(start) + before_number.size, word) }
}

// Moves the lines to make room for longer numbers, starting with the last.
fn Sheet.widen(edit self, later: Int) {
  var end = @text.size
  @text.grow_by(
    @by_step.sum(
      lines => (lines.end - lines.first)
        * (digit_count(lines.step + later) - digit_count(lines.step))
    ),
    0,
  )
  var new_end = @text.size
  for lines in reverse @by_step {
    (old_size, opening) = (opening_of(lines.step).size, opening_of(lines.step + later))
    for line in reverse lines.first..lines.end {
      rest = end - @starts[line] - old_size
      @text.copy_items(end - rest, new_end - rest, rest)
      new_end -= rest + opening.size
      @text[new_end..new_end + opening.size].copy_from(opening)
      end = @starts[line]
      @starts[line] = u32(new_end)
    }
  }
}

fn digit_count(n: Int) -> Size { "{n}".size }

// The lines of the steps up to this one.
fn Sheet.text_through(self, step: Int) -> [u8] {
  lines = @by_step.get(@by_step.partition_point(lines => lines.step <= step)) else return @text
  @text[..@starts[lines.first]]
}
