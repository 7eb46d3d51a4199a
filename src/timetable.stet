// The steps at which something happens, over and over, packed one step to a bit.

pub const window_steps = 64

// The bits go on for a window past the period, so that no window has to wrap around.
pub type Timetable { pub readonly period: Size, words: List<u64> }
  where period > 0 and words.size == period.ceil_div(64) + 1

// It happens at each of these steps, and at any whole number of periods from one.
pub fn Timetable.new(period: Size, steps: [Int]) -> Timetable {
  require period > 0

  var words = List.filled(period.ceil_div(64) + 1, u64(0))
  for step in steps {
    var bit = step.floor_mod(period)
    while bit < 64 * words.size {
      words[bit / 64] |= u64(1) << (bit % 64)
      bit += period
    }
  }

  Timetable { period, words }
}

// Bit i says whether it happens at step `first + i`.
pub inline fn Timetable.window(self, first: Int) -> u64 {
  bit = first.floor_mod(@period)
  (word, shift) = (bit / 64, bit % 64)

  // The second word is shifted twice, since one shift can't be by 64.
  (@words[word] >> shift) | ((@words[word + 1] <<% 1) <<% (63 - shift))
}

test "a window shows 64 steps, whatever the period" (size: u8, steps: List<i16>, first: i16) {
  period = Int(size) + 1
  window = Timetable(period, steps.map(step => Int(step))).window(first)
  for i in 0..window_steps {
    expect ((window >> i) & 1 == 1) == steps.any(step => (Int(first) + i - step) % period == 0)
  }
}
