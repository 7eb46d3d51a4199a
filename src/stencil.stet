// Draws the same lines as a pen without colors does, by copying pieces that were drawn beforehand.
import ./crossings { Bobbin }
import ./digits { digits_word }
import ./pen { downward, lane_width_for, to_left, to_right }
import ./rows { each_crossing }

// Text is copied this many bytes at a time, and what runs past its end is written over later.
const block = 32

// A label and the spaces after it have to fit in a word.
const max_lane_width = 8
const spaces: u64 = 0x2020_2020_2020_2020

// What two lanes that cross look like on one line, with the right strand on top and with the left.
data Piece { texts: [[u8; block]; 2], size: Size }

// Lanes that don't cross. The first `size` bytes are a whole number of them.
data Straight { text: [u8; 2 * block], size: Size }

// `pieces` has one for each line of a row.
pub type Stencil { lane_width: Size, labels: List<u64>, straight: Straight, pieces: List<Piece> }

// It's none if the labels are too long.
pub fn Stencil.of(lanes: Size) -> Stencil? {
  lane_width = lane_width_for(lanes)
  if lane_width > max_lane_width { return none }
  Stencil {
    lane_width,
    labels: List.filled_by(lanes, bobbin => digits_word(bobbin + 1, after: spaces)),
    straight: Straight(lane_width),
    pieces: List.filled_by(lane_width - 1, line => Piece(lane_width, line + 1)),
  }
}

fn Straight.new(lane_width: Size) -> Straight {
  lane = downward.pad_end(lane_width)
  var text = [u8(0); 2 * block]
  for at, edit byte in text { byte = lane.bytes[at % lane.size] }
  Straight { text, size: text.size - text.size % lane.size }
}

fn Piece.new(lane_width: Size, moved: Size) -> Piece {
  var piece = Piece { texts: [[0; block]; 2], size: 0 }
  for on_top in 0..2 {
    var columns = List.filled(2 * lane_width, " "[..])
    columns[moved] = to_right
    if 2 * moved != lane_width or on_top == 0 { columns[lane_width - moved] = to_left }
    text = columns.join("")
    piece.texts[on_top][..text.size].copy_from(text)
    piece.size = text.size
  }

  piece
}

pub fn Stencil.add_labels(self, lanes: [Bobbin], edit text: List<u8>) {
  var at = text.size
  text.grow_by(lanes.size * @lane_width + 8, 0)
  for bobbin in lanes {
    text.store_le64(at, @labels[bobbin])
    at += @lane_width
  }

  text.truncate(if lanes.is_empty() { at } else { without_spaces(text, at) })
  text.push('\n')
}

pub simd fn Stencil.add_crossings(self, row: [u64], edit text: List<u8>) {
  (lanes, lane_size) = (@labels.size, downward.size + @lane_width - 1)
  var at = text.size
  text.grow_by(@pieces.size * lanes * lane_size + 2 * block, 0)
  edit room = text[..]
  for piece in @pieces {
    var next_lane = 0
    each_crossing(row, (lane, is_left_over) => {
      at = put(edit room, at, @straight, (lane - next_lane) * lane_size)
      room[at..at + block].copy_from(piece.texts[Int(is_left_over)])
      at += piece.size
      next_lane = lane + 2
    })

    at = put(edit room, at, @straight, (lanes - next_lane) * lane_size)
    at = without_spaces(room, at)
    room[at] = '\n'
    at += 1
  }

  text.truncate(at)
}

// Copies at least `size` bytes of straight lanes, and returns where that many end.
inline fn put(edit room: [u8], at: Size, straight: Straight, size: Size) -> Size {
  var done = 0
  loop {
    room[at + done..at + done + 2 * block].copy_from(straight.text)
    done += straight.size
    if done >= size { return at + size }
  }
}

inline fn without_spaces(text: [u8], end: Size) -> Size {
  var at = end
  while text[at - 1] == ' ' { at -= 1 }
  at
}
