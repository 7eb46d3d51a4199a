// The rows of a diagram, which show a braid that's been pulled tight. Each crossing is in the
// highest row that it can reach, and two that undo each other are both gone.
import ./crossings { Crossing }

// What happens between a lane and the next.
pub type Cell = straight | left_over | right_over

// A cell is two bits. The low one says that its lanes cross, and the high one that the left strand
// is on top.
const cells_per_word = 32
const low_bits: u64 = 0x5555_5555_5555_5555

// When a crossing is undone, this many rows are searched for its lanes' previous crossings.
const near_rows = 32

// `words` has the rows one after another, and `lasts` the last row in which each lane crosses, or
// -1. For each lane, `far` has the rows that are too far above its next crossing to search for.
pub type Rows {
  pub readonly row_words: Size,
  words: List<u64> = [],
  lasts: List<Int>,
  far: Map<Size, List<Int>> = Map(),
}

pub fn Rows.new(lanes: Size) -> Rows {
  Rows { row_words: lanes.ceil_div(cells_per_word), lasts: List.filled(lanes, -1) }
}

// Crossings that were undone can leave empty rows below these.
pub fn Rows.height(self) -> Size { (@lasts.max() else -1) + 1 }

pub fn Rows.words_of(self, first: Size, end: Size) -> [u64] {
  @words[first * @row_words..end * @row_words]
}

// Returns the row that the crossing came up against, or -1 if there was none.
pub inline fn Rows.add(edit self, crossing: Crossing) -> Int {
  lane = Int(crossing.lane)
  cell: u64 = if crossing.is_left_over { 0b11 } else { 0b01 }
  last = max(@lasts[lane], @lasts[lane + 1])
  if last >= 0 and @bits_at(last, lane) == cell ^ 0b10 {
    @flip(last, lane, cell ^ 0b10)
    for side in lane..=lane + 1 { @step_back(side) }
  } else {
    if (last + 1) * @row_words == @words.size { @words.grow_by(@row_words, 0) }
    @flip(last + 1, lane, cell)
    for side in lane..=lane + 1 {
      if last - @lasts[side] >= near_rows { @far.get_or_insert(side, []).push(@lasts[side]) }
      @lasts[side] = last + 1
    }
  }

  last
}

inline fn Rows.bits_at(self, row: Size, lane: Size) -> u64 {
  bits_of(@words[row * @row_words..], lane)
}

inline fn bits_of(row: [u64], lane: Size) -> u64 {
  (row[lane / cells_per_word] >> (lane % cells_per_word * 2)) & 0b11
}

inline fn Rows.flip(edit self, row: Size, lane: Size, bits: u64) {
  @words[row * @row_words + lane / cells_per_word] ^= bits << (lane % cells_per_word * 2)
}

fn Rows.step_back(edit self, lane: Size) {
  for row in reverse max(-1, @lasts[lane] - near_rows)..@lasts[lane] {
    if row < 0 or @bits_at(row, lane) != 0 or (lane > 0 and @bits_at(row, lane - 1) != 0) {
      @lasts[lane] = row
      return
    }
  }

  @lasts[lane] = @far.get_or_insert(lane, []).pop() else panic("a row that isn't near was saved")
}

pub fn cell_at(row: [u64], lane: Size) -> Cell {
  match bits_of(row, lane) {
    0 => :straight
    0b11 => :left_over
    else => :right_over
  }
}

// Passes on each crossing's left lane, and whether that strand is on top.
pub inline fn each_crossing(row: [u64], visit: fn(Size, Bool)) {
  for index, word in row {
    var crossing = word & low_bits
    while crossing != 0 {
      bit = crossing.trailing_zeros()
      visit(index * cells_per_word + bit / 2, (word >> bit) & 0b10 != 0)
      crossing &= crossing - 1
    }
  }
}
