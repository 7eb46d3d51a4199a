// Paints the cord's strands in short pieces, from the back to the front. Those at the back are in
// shadow. The pieces are nearly all of a picture, so they're written straight into bytes.
import colors { Color }
import io
import parallel
import ./cord { Cord, fan_slices }
import ./crossings { Bobbin }
import ./slice { Points, block, thickness }
import ./svg { Frame, ink, short }

// A piece overlaps its neighbors, so that no joint shows. Its outline leaves out both its ends.
const span = 6
const slices_before_middle = 3

// A strand shades those that are behind it, and less than this many thicknesses to one side.
const shadow_width = 1.6

const batches = 16

// A piece of one bobbin's strand, around the slice `middle`.
data Piece { middle: Size, bobbin: Bobbin }

// `heights` has one for each slice after the top fan.
pub fn paint(
  cord: Cord,
  yarns: [Color],
  heights: [F64],
  frame: Frame,
  write: fn([u8]) fails io.Error,
  batch_size: Size = 512,
) {
  require batch_size > 0

  brush = Brush(yarns, heights, frame)
  var markups = List.filled(batches, Markup {})
  back_to_front(cord, batches * batch_size, pieces => {
    edit used = markups[..pieces.size.ceil_div(batch_size)]
    used.parallel_each(
      (index, edit markup) => brush.paint(
        cord,
        pieces[index * batch_size..].first_items(batch_size),
        edit markup,
      )
    )
    for markup in used { write(markup.room[..markup.size]) }
  })
}

// Passes on the pieces, at most this many at a time. Those at the same depth are in the order of
// their slices, and then of their bobbins. A hidden slice's pieces are as deep as the stored ones,
// so only those need sorting.
fn back_to_front(cord: Cord, most: Size, visit: fn([Piece]) fails io.Error) {
  require most > 0

  count = cord.strand_count()
  var stored = List.filled_by((cord.stored.size - fan_slices - 1) / 2 * count, i => {
    (index, strand) = (fan_slices + 1 + i / count * 2, i % count)
    (depth_key(cord.stored[index].ys[strand]), u32(index), Bobbin(strand))
  })

  parallel.sort_by_int(edit stored, piece => piece.0)
  var pieces = List<Piece>()
  for level in stored.chunks_by(piece => piece.0) {
    first = pieces.size
    for (_, index, strand) in level {
      cord.each_copy(index, strand, (middle, bobbin) => pieces.push(Piece { middle, bobbin }))
    }

    if level.size > 1 {
      pieces[first..].sort_by(piece => (piece.middle, piece.bobbin))
    }

    ready = pieces.size - pieces.size % most
    if ready == 0 { continue }
    for some_pieces in pieces[..ready].chunks(most) { visit(some_pieces) }
    pieces.remove_range(0, ready)
  }

  visit(pieces)
}

// It's in the same order as the depths, and the same for both zeros.
fn depth_key(depth: F64) -> Int {
  size = Int(depth.abs().bits())
  if depth < 0.0 { -size } else { size }
}

// A short text, with room after it so that it can be copied in one move.
data Snippet<n> { bytes: [u8; n], size: Size }

inline fn snippet<n>(text: Str) -> Snippet<n> {
  var bytes: [u8; n] = [0; n]
  bytes[..text.size].copy_from(text)
  Snippet { bytes, size: text.size }
}

// The SVG for a batch of pieces, in the first `size` bytes of the room.
type Markup { room: List<u8> = [], size: Size = 0 }

inline fn put<n>(edit room: [u8], at: Size, text: Snippet<n>) -> Size {
  room[at..at + n].copy_from(text.bytes)
  at + text.size
}

// More than any piece takes, with all its snippets at their full length.
const piece_room = 1024

// A yarn's color in Oklab, and as it looks with no shadow on it.
data Dye { color: Color, oklab: (F64, F64, F64), unshaded: Color }

fn Dye.new(color: Color) -> Dye {
  oklab = color.to_oklab()
  Dye { color, oklab, unshaded: colors.oklab(oklab.0, oklab.1, oklab.2) }
}

// `cover` says how much of other strands stands close in front of it.
fn Dye.shaded(self, cover: F64) -> Color {
  if cover == 0.0 { return @unshaded }
  light = 1.0 - 0.3 * min(cover, 1.5)
  colors.oklab(@oklab.0 * light, @oklab.1 * light, @oklab.2 * light)
}

// `heights` has the text that follows an x in each slice.
type Brush {
  frame: Frame,
  dyes: List<Dye>,
  heights: List<Snippet<32>>,
  opening: Snippet<16>,
  after_outline: Snippet<96>,
  before_color: Snippet<32>,
  after_color: Snippet<32>,
}

fn Brush.new(yarns: [Color], heights: [F64], frame: Frame) -> Brush {
  width = 0.85 * thickness * frame.scale
  Brush {
    frame,
    dyes: yarns.map(yarn => Dye(yarn)),
    heights: heights.map(height => snippet(",{short(height)} ")),
    opening: snippet("<path d='M"),
    after_outline: snippet(
      "' fill='none' stroke='{ink}' stroke-width='{short(width + 1.0)}'/>\n<path d='M"
    ),
    before_color: snippet("' fill='none' stroke='#"),
    after_color: snippet("' stroke-width='{short(width - 1.5)}'/>\n"),
  }
}

// A piece is usually followed by its copies in other laps, so what's worked out for one is kept.
simd fn Brush.paint(self, cord: Cord, pieces: [Piece], edit markup: Markup) {
  markup.size = 0
  var shadow = Shadow {}, rows = [0; span]
  var xs = [F64.nan(); span], x_texts = [Snippet<16> { bytes: [0; 16], size: 0 }; span]
  for piece in pieces {
    for k in 0..span {
      rows[k] = (piece.middle - fan_slices - slices_before_middle + k).clamp(0, @heights.size - 1)
      x = cord.x_at(fan_slices + rows[k], piece.bobbin)
      if x != xs[k] { (xs[k], x_texts[k]) = (x, short_text(@frame.place_x(x))) }
    }

    color = shadow.color_of(cord, piece, @dyes[piece.bobbin])
    if markup.room.size < markup.size + piece_room { markup.room.grow_by(16 * piece_room, 0) }
    edit room = markup.room[markup.size..markup.size + piece_room]
    var at = put(edit room, 0, @opening)
    for k in 1..span - 1 {
      at = put(edit room, at, x_texts[k])
      at = put(edit room, at, @heights[rows[k]])
    }

    // Each path's last space is written over.
    at = put(edit room, at - 1, @after_outline)
    for k in 0..span {
      at = put(edit room, at, x_texts[k])
      at = put(edit room, at, @heights[rows[k]])
    }

    at = put(edit room, at - 1, @before_color)
    room.store_le64(at, color)
    markup.size += put(edit room, at + 6, @after_color)
  }
}

// The same text as `svg.short` gives.
inline fn short_text(n: F64) -> Snippet<16> {
  tenths = (n * 10.0).round().to_int(1, 9_999_999) else return snippet("{short(n)}")
  var word: u64 = 0, size = 0, whole = tenths / 10
  if tenths % 10 != 0 { (word, size) = (u64('.') | (u64('0' + tenths % 10) << 8), 2) }
  loop {
    (word, size) = ((word <<% 8) | u64('0' + whole % 10), size + 1)
    whole /= 10
    if whole == 0 { break }
  }

  var bytes = [u8(0); 16]
  bytes.store_le64(0, word)
  Snippet { bytes, size }
}

// The shadow on one strand in one stored slice, and the last color that it gave. `covers` has the
// strands that cast it, with how much each does.
type Shadow {
  strand: (Int, Bobbin) = (-1, 0),
  covers: List<(Bobbin, F64)> = [],
  shaded: (F64, Color) = (F64.nan(), ink),
  digits: u64 = 0,
}

// The six hex digits of the piece's color.
inline fn Shadow.color_of(edit self, cord: Cord, piece: Piece, dye: Dye) -> u64 {
  place = cord.places[piece.middle]
  strand = (Int(place.index), cord.strand_in(place, piece.bobbin))
  if strand != @strand {
    @strand = strand
    find_covers(cord.stored[strand.0], strand.1, edit @covers)
  }

  // The order of a sum can change its last bit, so it's always that of the bobbins.
  if @covers.size > 2 {
    @covers.sort_with((a, b) => cord.bobbin_in(place, a.0) < cord.bobbin_in(place, b.0))
  }

  var cover = 0.0
  for (_, part) in @covers { cover += part }
  if (cover, dye.color) != @shaded {
    @shaded = (cover, dye.color)
    @digits = hex_digits(dye.shaded(cover))
  }

  @digits
}

simd fn find_covers(slice: Points, strand: Bobbin, edit covers: List<(Bobbin, F64)>) {
  covers.clear()
  (xs, ys, own) = (slice.xs[..], slice.ys[..slice.xs.size], slice.at(strand))
  var at: Size = 0
  while at + block <= xs.size {
    var close: u32 = 0
    for k in 0..block {
      is_close = ((xs[at + k] - own.x).abs() < shadow_width * thickness) & (ys[at + k] > own.y)
      close |= if is_close { u32(1) << k } else { 0 }
    }

    while close != 0 {
      other = at + close.trailing_zeros()
      close &= close - 1
      if other >= slice.count { break }
      offset = (slice.at(other) - own).scale(1.0 / thickness)
      covers.push((Bobbin(other), (1.0 - offset.x.abs() / shadow_width) * min(offset.y, 1.0)))
    }

    at += block
  }
}

fn hex_digits(color: Color) -> u64 {
  var word: u64 = 0
  for channel in [color.blue(), color.green(), color.red()] {
    for digit in [channel % 16, channel / 16] {
      word = (word <<% 8) | u64("0123456789abcdef".bytes[digit])
    }
  }

  word
}
