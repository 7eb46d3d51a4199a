part of occupancy

// There's a mark for each notch of each track, which says whether a bobbin starts there.
spec fn are_marked(marks: [List<Bool>], tracks: Tracks, starts: [Notch]) -> Bool {
  marks.size == tracks.cycles.size and every track, cycle in tracks.cycles {
    marks[track].size == cycle.size
      and every offset, notch in cycle { marks[track][offset] == starts.has(notch) }
  }
}

proof fn marks_go_around(
  marks: [List<Bool>],
  tracks: Tracks,
  starts: [Notch],
  notch: Notch,
  steps: Int,
) {
  require are_marked(marks, tracks, starts), notch < tracks.step.size(), steps >= 0
  require every start in starts { start < tracks.step.size() }
  claim repeated(marks[tracks.seats[notch].track], tracks.seats[notch].offset - steps)
    == tracks.step.fills(starts, notch, steps)

  seat = tracks.seats[notch]
  cycle = tracks.cycles[seat.track]
  source = cycle[(seat.offset - steps).floor_mod(cycle.size)]
  prove every start in starts {
    (tracks.step.after(start, steps) == notch) == (start == source)
  } by {
    comes_from_behind(tracks, start, notch, steps)
  }
}

pub spec fn has_period(pattern: [Bool], period: Int) -> Bool {
  0 < period <= pattern.size
    and pattern.size % period == 0
    and every i in 0..pattern.size { pattern[i] == pattern[i % period] }
}

// The whole is some copies of the motif, which is a single item if none is true.
spec fn is_motif_of(motif: [Bool], whole: [Bool]) -> Bool {
  has_period(whole, motif.size)
    and motif == whole[..motif.size]
    and (motif.size == 1 or motif.has(true))
}

proof fn shares_factor(period: Int, untried: Int, prime: Int) {
  require period > 0, untried > 0, prime > 0, period % untried == 0, untried % prime == 0
  claim period / prime > 0 and untried / prime > 0 and period % (period / prime) == 0
  claim period % (untried / prime) == 0 and period / prime % (untried / prime) == 0

  prove period == period / untried * (untried / prime) * prime
}

proof fn shortens(pattern: [Bool], period: Int, shorter: Int) {
  require has_period(pattern, period), shorter > 0, period % shorter == 0
  require pattern[shorter..period] == pattern[..period - shorter]
  claim has_period(pattern, shorter)

  prove every i in 0..pattern.size { pattern[i] == pattern[i % shorter] } by {
    slides_back(pattern, period, shorter, i % period)
  }
}

proof fn slides_back(pattern: [Bool], end: Int, shift: Int, at: Int) {
  require 0 < shift <= end <= pattern.size, 0 <= at < end
  require pattern[shift..end] == pattern[..end - shift]
  decreases at
  claim pattern[at] == pattern[at % shift]

  if at >= shift { slides_back(pattern, end, shift, at - shift) }
}
