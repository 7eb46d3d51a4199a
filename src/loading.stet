// Which notches of each track start with a bobbin. A track is usually loaded evenly, so that a
// short pattern says it all.
import ./permutation { Notch }
import ./tracks { Tracks }

// Each track has its pattern over and over, from its first notch, and no shorter one would do.
pub type Loading { pub readonly patterns: List<List<Bool>> }

pub fn Loading.new(tracks: Tracks, starts: [Notch]) -> Loading {
  var patterns = tracks.cycles.map(cycle => List.filled(cycle.size, false))
  for start in starts {
    patterns[tracks.seats[start].track][tracks.seats[start].offset] = true
  }

  for edit pattern in patterns { pattern = copy pattern[..shortest_period(pattern)] }
  Loading { patterns }
}

pub inline fn Loading.is_loaded(self, track: Size) -> Bool {
  @patterns[track].size > 1 or @patterns[track][0]
}

// The shortest period divides every other, so it's reached by dividing by one prime at a time.
fn shortest_period(pattern: [Bool]) -> Size {
  var period = pattern.size, untried = pattern.size, prime = 2
  while untried > 1 {
    if prime * prime > untried { prime = untried }
    if untried % prime != 0 {
      prime += 1
      continue
    }

    untried /= prime
    shorter = period / prime
    if pattern[shorter..period] == pattern[..period - shorter] { period = shorter }
  }

  period
}

test "the period is the shortest turn that leaves the pattern as it was" (
  part: List<Bool>,
  copies: u8,
) {
  var pattern = List<Bool>()
  for _ in 0..=copies % 12 { pattern.append([true] + part) }
  turns = List.filled_by(pattern.size, i => i + 1)
  expect shortest_period(pattern)
    == turns.first_where(turn => pattern[turn..] + pattern[..turn] == pattern)
}
