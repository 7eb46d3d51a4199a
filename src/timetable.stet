// The steps at which something happens, over and over, packed one step to a bit.

pub const window_steps = 64

// The bits go on for a window past the period, so that no window has to wrap around. For each
// word, `blanks` says how many in a row are 0, starting with that one.
pub type Timetable { pub readonly period: Size, words: List<u64>, blanks: List<Size> }
  where period > 0 and words.size == period.ceil_div(64) + 1
  claim every bit in 0..64 * @words.size { is_set(@words, bit) == is_set(@words, bit % @period) }
  claim @blanks.size == @words.size
  claim every first, count in @blanks { are_blank(@words, first, count) }

spec fn are_blank(words: [u64], first: Int, count: Int) -> Bool {
  0 <= first and first + count <= words.size and every at in first..first + count { words[at] == 0 }
}

spec fn is_set(words: [u64], bit: Int) -> Bool {
  0 <= bit < 64 * words.size and has_bit(words[bit / 64], bit % 64)
}

pub spec fn Timetable.happens_at(self, step: Int) -> Bool {
  is_set(@words, step.floor_mod(@period))
}

// Whether the step is a whole number of periods from one of these.
pub spec fn is_among(steps: [Int], period: Int, step: Int) -> Bool {
  period > 0 and any other in steps { other.floor_mod(period) == step.floor_mod(period) }
}

// It happens at each of these steps, and at any whole number of periods from one.
pub fn Timetable.new(period: Size, steps: [Int]) -> Timetable {
  require period > 0
  claim result.period == period
  claim every step in 0..period { result.happens_at(step) == is_among(steps, period, step) }

  var words = List.filled(period.ceil_div(64) + 1, u64(0))
  for done, step in steps {
    invariant every n in 0..64 * words.size {
      is_set(words, n) == is_among(steps[..done], period, n)
    }

    var bit = step.floor_mod(period)
    while bit < 64 * words.size {
      invariant bit >= 0 and bit % period == step.floor_mod(period)
      invariant every n in 0..64 * words.size {
        is_set(words, n)
          == (is_among(steps[..done], period, n) or (n < bit and n % period == bit % period))
      }

      set(edit words, bit)
      bit += period
    }
  }

  Timetable { period, blanks: blanks_in(words), words }
}

fn blanks_in(words: [u64]) -> List<Size> {
  claim result.size == words.size
  claim every first, count in result { are_blank(words, first, count) }

  var blanks = List.filled(words.size, Size(0)), count: Size = 0
  for at in reverse 0..words.size {
    invariant are_blank(words, at, count)

    count = if words[at] == 0 { count + 1 } else { 0 }
    blanks[at] = count
  }

  blanks
}

inline fn set(edit words: [u64], bit: Int) {
  require 0 <= bit < 64 * words.size
  claim every n in 0..64 * words.size { is_set(words, n) == (n == bit or is_set(old words, n)) }

  words[bit / 64] |= u64(1) << (bit % 64)
}

// Bit i says whether it happens at step `first + i`.
pub inline fn Timetable.window(self, first: Int) -> u64 {
  claim every i in 0..window_steps { has_bit(result, i) == @happens_at(first + i) }

  bit = first.floor_mod(@period)
  (word, shift) = (bit / 64, bit % 64)
  bits = straddling(@words[word], @words[word + 1], shift)
  prove every i in 0..window_steps { has_bit(bits, i) == is_set(@words, bit + i) }
  prove every i in 0..window_steps { (bit + i) % @period == (first + i).floor_mod(@period) }
  bits
}

// It doesn't happen from step `first` until the step that this returns, though it may not then
// either.
pub inline fn Timetable.quiet_until(self, first: Int) -> Int {
  claim result >= first
  claim every step in first..result { not @happens_at(step) }

  bit = first.floor_mod(@period)
  wait = max(0, 64 * @blanks[bit / 64] - bit % 64)
  prove every i in 0..wait { not is_set(@words, bit + i) }
  prove every i in 0..wait { (bit + i) % @period == (first + i).floor_mod(@period) }
  first + wait
}

// The 64 bits that start `shift` bits into the low word.
inline fn straddling(low: u64, high: u64, shift: Int) -> u64 {
  require 0 <= shift < 64
  claim every i in 0..64 {
    has_bit(result, i)
      == if shift + i < 64 { has_bit(low, shift + i) } else { has_bit(high, shift + i - 64) }
  }

  // The second word is shifted twice, since one shift can't be by 64.
  (low >> shift) | ((high <<% 1) <<% (63 - shift))
}

test "a window shows 64 steps, whatever the period" (size: u8, steps: List<i16>, first: i16) {
  period = Int(size) + 1
  window = Timetable(period, steps.map(step => Int(step))).window(first)
  for i in 0..window_steps {
    expect ((window >> i) & 1 == 1) == steps.any(step => (Int(first) + i - step) % period == 0)
  }
}
