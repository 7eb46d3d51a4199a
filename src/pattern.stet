// A pattern of bobbins and empty notches, which repeats along a track.
import ./occupancy { has_period, repeated, shortest_period }

const max_length = 24

// A mark says whether its notch has a bobbin. Shifts that are `period` apart fill the same notches.
pub type Pattern { pub readonly marks: List<Bool>, pub readonly period: Size }
  claim has_period(@marks, @period) and @marks.has(true)

pub data BadPattern { text: Text }

pub fn BadPattern.message(self) -> Text {
  "expected auto or a pattern of 1 to {max_length} x's and dots with at least one x, not \"{@text}\""
}

pub fn Pattern.new(text: Str) -> Pattern {
  if text.size > max_length or not text.has('x') or not text.bytes.all(c => c is 'x' | '.') {
    fail BadPattern { text }
  }

  marks = text.bytes.map(c => c == 'x')
  Pattern { period: shortest_period(marks), marks }
}

// The patterns that a PATTERN on the command line asks to try, from the shortest up.
pub fn choices(text: Str) -> List<Pattern> {
  if text != "auto" { return [Pattern(text)] }
  List.filled_by(max_length, dots => Pattern("x{".".repeat(dots)}"))
}

pub fn Pattern.fits(self, track_length: Size) -> Bool { track_length % @marks.size == 0 }

pub fn Pattern.bobbins_on(self, track_length: Size) -> Size {
  if @fits(track_length) { track_length / @marks.size * @marks.count(mark => mark) } else { 0 }
}

// Whether there's a bobbin this many notches from where the pattern begins.
pub fn Pattern.has_bobbin(self, at: Int) -> Bool {
  claim result == repeated(@marks, at)

  @marks[at.floor_mod(@period)]
}

// Whether two bobbins, or one and itself, are this many notches apart.
pub spec fn Pattern.is_paired(self, apart: Int) -> Bool {
  any at in 0..@period { repeated(@marks, at) and repeated(@marks, at + apart) }
}

pub spec fn Pattern.has_distances(self, distances: [Size]) -> Bool {
  (every apart in distances { apart < @period })
    and every apart in 0..@period { distances.has(apart) == @is_paired(apart) }
}

// How far apart its bobbins are, modulo the period.
pub fn Pattern.distances(self) -> List<Size> {
  claim @has_distances(result)

  List.filled_by(@period, apart => Size(apart)).filter(apart => @has_pair(apart))
}

fn Pattern.has_pair(self, apart: Int) -> Bool {
  claim result == @is_paired(apart)

  for at in 0..@period {
    if @has_bobbin(at) and @has_bobbin(at + apart) { return true }
  }

  false
}

test "a pattern has 1 to 24 characters, and at least one is a bobbin" {
  expect Pattern("x").marks == [true] and Pattern(".x.").marks == [false, true, false]
  expect Pattern("x.".repeat(12)).period == 2
  expect Pattern(each("", ".", "...", "X", "x x", "xo", "x…", "x".repeat(25))) fails BadPattern {
    ..,
  }
}
