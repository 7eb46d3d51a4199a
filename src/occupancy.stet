// Which notches of each track start with a bobbin. A track is usually loaded evenly, so that a
// short pattern says it all.
part proofs/occupancy

import ./permutation { Notch }
import ./proofs/remainders { wraps_within }
import ./tracks { Seat, Steps, Tracks, comes_from_behind }

// Each track has its pattern over and over, from its first notch, and no shorter one would do.
pub type Occupancy { pub readonly patterns: List<List<Bool>> }
  claim every pattern in @patterns { pattern.size == 1 or pattern.has(true) }

// Whether the patterns put a bobbin in this seat after this many steps.
pub spec fn Occupancy.fills(self, seat: Seat, steps: Int) -> Bool {
  seat.track < @patterns.size and repeated(@patterns[seat.track], seat.offset - steps)
}

// An item of a pattern that goes on forever, in both directions.
pub spec fn repeated(pattern: [Bool], at: Int) -> Bool {
  pattern.size > 0 and pattern[at.floor_mod(pattern.size)]
}

// The patterns say just which notches these bobbins are in, after any number of steps.
pub spec fn Occupancy.describes(self, tracks: Tracks, starts: [Notch]) -> Bool {
  @patterns.size == tracks.cycles.size and every notch, seat in tracks.seats {
    every steps: Steps {
      if steps.count >= 0 {
        @fills(seat, steps.count) == tracks.step.fills(starts, notch, steps.count)
      }
    }
  }
}

pub fn Occupancy.new(tracks: Tracks, starts: [Notch]) -> Occupancy {
  proved require every start in starts { start < tracks.step.size() }
  claim result.describes(tracks, starts)

  var patterns = tracks.cycles.map(cycle => List.filled(cycle.size, false))
  for start in starts {
    patterns[tracks.seats[start].track][tracks.seats[start].offset] = true
  }

  spec full = patterns
  for done, edit pattern in patterns {
    invariant every track in 0..done { is_motif_of(patterns[track], full[track]) }

    pattern = copy pattern[..shortest_period(pattern)]
  }

  occupancy = Occupancy { patterns }
  prove every notch, seat in tracks.seats {
    every steps: Steps {
      if steps.count >= 0 {
        occupancy.fills(seat, steps.count) == tracks.step.fills(starts, notch, steps.count)
      }
    }
  } by {
    marks_go_around(full, tracks, starts, Notch(notch), steps.count)
  }

  occupancy
}

pub inline fn Occupancy.is_loaded(self, track: Size) -> Bool {
  claim result == @patterns[track].has(true)

  @patterns[track].size > 1 or @patterns[track][0]
}

// The shortest period divides every other, so it's reached by dividing by one prime at a time.
pub fn shortest_period(pattern: [Bool]) -> Size {
  proved require pattern.size > 0
  claim has_period(pattern, result)
  claim result == 1 or pattern.has(true)

  var period = pattern.size, untried = pattern.size, prime = 2
  while untried > 1 {
    // `untried` is the part of the period whose primes have yet to be tried.
    invariant has_period(pattern, period) and untried > 0 and period % untried == 0

    if prime * prime > untried { prime = untried }
    if untried % prime != 0 {
      prime += 1
      continue
    }

    proof shares_factor(period, untried, prime)
    untried /= prime
    shorter = period / prime
    if pattern[shorter..period] == pattern[..period - shorter] {
      proof shortens(pattern, period, shorter)
      period = shorter
    }
  }

  period
}

test "the period is the shortest turn that leaves the pattern as it was" (
  part: List<Bool>,
  copies: u8,
) {
  var pattern = List<Bool>()
  for _ in 0..=copies % 12 { pattern.append([true] + part) }
  turns = List.filled_by(pattern.size, i => i + 1)
  expect shortest_period(pattern)
    == turns.first_where(turn => pattern[turn..] + pattern[..turn] == pattern)
}
