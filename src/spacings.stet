// How far apart two bobbins are along their tracks, and sets of such spacings.
part proofs/spacings

import ./permutation { Notch }
import ./proofs/remainders { coincidence, coincides, wraps_within }
import ./tracks { Steps, Tracks, comes_from_behind }

// Two tracks, and how far a bobbin on the first is ahead of one on the second, modulo the greatest
// common divisor of their lengths. A step never changes that, and two bobbins sooner or later stand
// in every pair of notches that has their spacing.
pub type Spacing = (u32, u32, u32)

pub fn spacing(tracks: Tracks, a: Notch, b: Notch) -> Spacing {
  require a < tracks.step.size(), b < tracks.step.size()
  claim never panics

  (first, second) = (tracks.seats[a], tracks.seats[b])
  period = tracks.length_at(a).gcd(tracks.length_at(b))
  (first.track, second.track, u32((Int(first.offset) - second.offset).floor_mod(period)))
}

// Two bobbins stand in two notches after some number of steps just if those have their spacing.
pub proof fn spacing_decides(tracks: Tracks, a: Notch, b: Notch, to_a: Notch, to_b: Notch) {
  require a < tracks.step.size(), b < tracks.step.size()
  require to_a < tracks.step.size(), to_b < tracks.step.size()
  claim (spacing(tracks, a, b) == spacing(tracks, to_a, to_b))
    == any steps: Steps { brings(tracks, steps, a, b, to_a, to_b) }

  prove every steps: Steps {
    if brings(tracks, steps, a, b, to_a, to_b) {
      spacing(tracks, a, b) == spacing(tracks, to_a, to_b)
    }
  } by {
    keeps_spacing(tracks, steps, a, b, to_a, to_b)
  }

  if spacing(tracks, a, b) == spacing(tracks, to_a, to_b) {
    reaches_spacing(tracks, a, b, to_a, to_b)
  }
}

spec fn brings(tracks: Tracks, steps: Steps, a: Notch, b: Notch, to_a: Notch, to_b: Notch) -> Bool {
  steps.count >= 0
    and tracks.step.after(a, steps.count) == to_a
    and tracks.step.after(b, steps.count) == to_b
}

// A set of spacings. Those of a large wheel come in long runs, so they're packed 64 to a word.
pub type Spacings { words: Map<(u32, u32, u32), u64> }

pub fn Spacings.new() -> Spacings { Spacings { words: Map() } }

pub fn Spacings.add(edit self, spacing: Spacing) {
  (first, second, lead) = spacing
  @words.get_or_insert((first, second, lead / 64), 0) |= u64(1) << (lead % 64)
}

pub fn Spacings.has(self, spacing: Spacing) -> Bool {
  (first, second, lead) = spacing
  @words.get((first, second, lead / 64)) is some(word) and (word >> (lead % 64)) & 1 == 1
}

pub fn Spacings.list(self) -> List<Spacing> {
  var spacings = List<Spacing>()
  for (first, second, index), word in @words {
    var bits = word
    while bits != 0 {
      spacings.push((first, second, 64 * index + u32(bits.trailing_zeros())))
      bits &= bits - 1
    }
  }

  spacings
}

// The spacings of two tracks whose leads are from `first` up to `end`.
pub data SpacingRun { over: u32, under: u32, first: u32, end: u32 }

// The spacings in order, with those that follow on from each other as one run.
pub fn Spacings.runs(self) -> List<SpacingRun> {
  var runs = List<SpacingRun>()
  for entry in @words.entry_list().sorted_by(entry => entry.key) {
    (over, under, index) = entry.key
    var bits = entry.value
    while bits != 0 {
      low = bits.trailing_zeros()
      (first, count) = (64 * index + u32(low), u32((~(bits >> low)).trailing_zeros()))
      bits &= bits +% (u64(1) << low)  // The carry clears the lowest run of ones.
      if runs.last() is some(last) and (last.over, last.under, last.end) == (over, under, first) {
        runs[runs.size - 1].end += count
      } else {
        runs.push(SpacingRun { over, under, first, end: first + count })
      }
    }
  }

  runs
}

test "a set's runs have the same spacings as its list, in order" (stretches: List<(Bool, u8, u8)>) {
  var spacings = Spacings(), listed = List<Spacing>()
  for (track, first, count) in stretches {
    for lead in u32(first)..u32(first) + count { spacings.add((u32(Int(track)), 0, lead)) }
  }

  for run in spacings.runs() {
    expect listed.last() != (run.over, run.under, run.first -% 1)
    for lead in run.first..run.end { listed.push((run.over, run.under, lead)) }
  }

  expect listed == spacings.list().sorted()
}

test "a set of spacings holds just what a plain set does" (
  rows: List<(Bool, Bool, u8)>,
  start: u32,
) {
  added =
    rows.map(((first, second, lead)) => (u32(Int(first)), u32(Int(second)), start +% u32(lead)))
  var spacings = Spacings()
  for spacing in added { spacings.add(spacing) }
  expect spacings.list().sorted() == Set.of(added).keys().sorted()
  for lead in 0..256 {
    for (first, second) in [(0, 0), (0, 1), (1, 0), (1, 1)] {
      spacing = (u32(first), u32(second), start +% u32(lead))
      expect spacings.has(spacing) == added.has(spacing)
    }
  }
}
