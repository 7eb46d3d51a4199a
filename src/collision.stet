// Finds the first step at which two bobbins meet, without running the machine.
part proofs/collision

import ./occupancy { Occupancy, repeated }
import ./permutation { Notch }
import ./proofs/remainders { coincidence, coincides, wraps_within }
import ./timetable { Timetable, is_among, window_steps }
import ./tracks { Seat, Steps, Tracks }

// During each step, two notches close into one where their wheels mesh. Their bobbins end that step
// in `left` and `right`. If the notches still face each other then, they did at the start too,
// which is step 0.
pub data Meeting { left: Notch, right: Notch, faces_at_rest: Bool }

// `meeting` is an index. If several collisions tie for first, it's the lowest.
pub data Collision { step: Int, meeting: Size }

// Whether the occupancy has a bobbin in both of the meeting's notches after this many steps.
pub spec fn is_hit(tracks: Tracks, occupancy: Occupancy, meeting: Meeting, step: Int) -> Bool {
  (step > 0 or (step == 0 and meeting.faces_at_rest))
    and meeting.left < tracks.seats.size
    and meeting.right < tracks.seats.size
    and occupancy.fills(tracks.seats[meeting.left], step)
    and occupancy.fills(tracks.seats[meeting.right], step)
}

pub spec fn is_doomed(tracks: Tracks, occupancy: Occupancy, meeting: Meeting) -> Bool {
  any step: Steps { is_hit(tracks, occupancy, meeting, step.count) }
}

// No meeting is hit before this step.
pub spec fn is_clear_until(
  tracks: Tracks,
  occupancy: Occupancy,
  meetings: [Meeting],
  end: Int,
) -> Bool {
  every meeting in meetings {
    every step in 0..end { not is_hit(tracks, occupancy, meeting, step) }
  }
}

pub fn first_collision(tracks: Tracks, meetings: [Meeting], occupancy: Occupancy) -> Collision? {
  claim if result is none {
    every meeting in meetings { not is_doomed(tracks, occupancy, meeting) }
  }

  claim if result is some(found) { is_first(tracks, occupancy, meetings, found) }

  doomed = doomed_meetings(tracks, meetings, occupancy)
  if doomed.is_empty() { return none }
  search(tracks, meetings, occupancy, doomed)
}

pub spec fn is_first(
  tracks: Tracks,
  occupancy: Occupancy,
  meetings: [Meeting],
  found: Collision,
) -> Bool {
  found.meeting < meetings.size
    and is_hit(tracks, occupancy, meetings[found.meeting], found.step)
    and is_clear_until(tracks, occupancy, meetings, found.step)
    and every meeting in meetings[..found.meeting] {
      not is_hit(tracks, occupancy, meeting, found.step)
    }
}

// Looks at a window of steps at a time, so it has to be known that there's a collision to find.
fn search(tracks: Tracks, meetings: [Meeting], occupancy: Occupancy, doomed: [Size]) -> Collision {
  proved require lists_doomed(doomed, tracks, occupancy, meetings, meetings.size)
  proved require any meeting in meetings { is_doomed(tracks, occupancy, meeting) }
  claim is_first(tracks, occupancy, meetings, result)

  timetables = occupancy.patterns.map(pattern => arrivals(pattern, pattern.size))
  var first_step = 0
  loop {
    invariant first_step >= 0 and is_clear_until(tracks, occupancy, meetings, first_step)

    var earliest: Collision? = none
    for done, index in doomed {
      invariant if earliest is some(found) {
        first_step <= found.step < first_step + window_steps
          and found.meeting < meetings.size
          and doomed[..done].has(found.meeting)
          and is_hit(tracks, occupancy, meetings[found.meeting], found.step)
      }

      invariant every other in doomed[..done] {
        every step in first_step..first_step + window_steps {
          if is_hit(tracks, occupancy, meetings[other], step) {
            earliest is some(found)
              and (found.step < step or (found.step == step and found.meeting <= other))
          }
        }
      }

      steps = hits(tracks, occupancy, timetables, meetings[index], first_step)
      if steps == 0 { continue }
      step = first_step + steps.trailing_zeros()
      if earliest is some(found) and found.step <= step { continue }
      earliest = Collision { step, meeting: index }
    }

    prove every index in 0..meetings.size {
      every step in first_step..first_step + window_steps {
        if is_hit(tracks, occupancy, meetings[index], step) { doomed.has(index) }
      }
    }

    if earliest is some(found) { return found }
    first_step =
      next_chance(tracks, occupancy, timetables, meetings, doomed, first_step + window_steps)
  }
}

// Skips the steps from `first` on in which each doomed meeting is still waiting for a bobbin. On
// long tracks with few bobbins, that's nearly all of them.
fn next_chance(
  tracks: Tracks,
  occupancy: Occupancy,
  timetables: [Timetable],
  meetings: [Meeting],
  doomed: [Size],
  first: Int,
) -> Int {
  proved require lists_doomed(doomed, tracks, occupancy, meetings, meetings.size)
  proved require not doomed.is_empty() and are_unfolded(timetables, occupancy)
  claim result >= first
  claim every meeting in meetings {
    every step in first..result { not is_hit(tracks, occupancy, meeting, step) }
  }

  var next = Int.max_value()
  for done, index in doomed {
    invariant every other in doomed[..done] {
      every step in first..next { not is_hit(tracks, occupancy, meetings[other], step) }
    }

    left = empty_until(occupancy, timetables, tracks.seats[meetings[index].left], first)
    right = empty_until(occupancy, timetables, tracks.seats[meetings[index].right], first)
    next = min(next, max(left, right))
    if next == first { return first }
  }

  next
}

inline fn empty_until(
  occupancy: Occupancy,
  timetables: [Timetable],
  seat: Seat,
  first: Int,
) -> Int {
  proved require are_unfolded(timetables, occupancy)
  claim result >= first
  claim every step in first..result { not occupancy.fills(seat, step) }

  end = timetables[seat.track].quiet_until(first - seat.offset) + seat.offset
  prove every step in first..end { not occupancy.fills(seat, step) } by {
    unfolded_is_exact(timetables[seat.track], occupancy.patterns[seat.track], seat.offset - step)
  }

  end
}

// Bit i says whether the meeting is hit at step `first + i`. There's a timetable for each track.
inline fn hits(
  tracks: Tracks,
  occupancy: Occupancy,
  timetables: [Timetable],
  meeting: Meeting,
  first: Int,
) -> u64 {
  proved require first >= 0 and are_unfolded(timetables, occupancy)
  claim every i in 0..window_steps {
    has_bit(result, i) == is_hit(tracks, occupancy, meeting, first + i)
  }

  (left, right) = (tracks.seats[meeting.left], tracks.seats[meeting.right])
  steps = both_filled(timetables[left.track], left, timetables[right.track], right, first)
  prove every i in 0..window_steps {
    has_bit(steps, i) == (occupancy.fills(left, first + i) and occupancy.fills(right, first + i))
  } by {
    unfolded_is_exact(
      timetables[left.track],
      occupancy.patterns[left.track],
      left.offset - (first + i),
    )

    // The same goes for the right.
    unfolded_is_exact(
      timetables[right.track],
      occupancy.patterns[right.track],
      right.offset - (first + i),
    )
  }

  if first == 0 and not meeting.faces_at_rest { steps & ~u64(1) } else { steps }
}

// The steps at which a track with this pattern has a bobbin in its first notch, folded to a period.
fn arrivals(pattern: [Bool], period: Size) -> Timetable {
  claim is_folding(result, pattern, period)

  var steps = List<Int>()
  for offset, is_filled in pattern {
    invariant every step in steps { 0 <= -step < offset and pattern[-step] }
    invariant every earlier in 0..offset {
      if pattern[earlier] { steps.has(-earlier) }
    }

    if is_filled { steps.push(-offset) }
  }

  Timetable(period, steps)
}

// The meetings that have a collision sooner or later. By the Chinese remainder theorem, two
// arrivals coincide at some step just if they agree modulo the greatest common divisor of their
// patterns' lengths, so it's enough to compare timetables that are folded to that period.
fn doomed_meetings(tracks: Tracks, meetings: [Meeting], occupancy: Occupancy) -> List<Size> {
  claim lists_doomed(result, tracks, occupancy, meetings, meetings.size)

  var folded = Map<(u32, Size), Timetable>(), doomed = List<Size>(), index = 0
  while index < meetings.size {
    invariant 0 <= index <= meetings.size
      and lists_doomed(doomed, tracks, occupancy, meetings, index)
    invariant are_foldings(folded, occupancy)

    pair = track_pair(tracks, meetings[index])
    period = occupancy.patterns[pair.0].size.gcd(occupancy.patterns[pair.1].size)
    for track in [pair.0, pair.1] {
      _ = folded.get_or_insert_by(
        (track, period),
        () => arrivals(occupancy.patterns[track], period),
      )
    }

    lower_table = folded.get((pair.0, period)) else panic("it was just added")
    higher_table = folded.get((pair.1, period)) else panic("it was just added")

    // Two tracks that are braided together meet again and again.
    while index < meetings.size and track_pair(tracks, meetings[index]) == pair {
      (lower, higher) = seats_of(tracks, meetings[index])
      proof folding_decides(
        tracks,
        occupancy,
        meetings[index],
        lower,
        lower_table,
        higher,
        higher_table,
      )
      if overlap(lower_table, lower, higher_table, higher) { doomed.push(index) }
      index += 1
    }
  }

  doomed
}

// Whether there's a step at which both seats are filled, by two timetables of the same period.
inline fn overlap(
  first_table: Timetable,
  first: Seat,
  second_table: Timetable,
  second: Seat,
) -> Bool {
  proved require first_table.period == second_table.period
  claim result == any step in 0..first_table.period {
    both_happen(first_table, first, second_table, second, step)
  }

  for step in 0..first_table.period by window_steps {
    steps = both_filled(first_table, first, second_table, second, step)
    if steps != 0 {
      proof same_a_period_on(
        first_table,
        first,
        second_table,
        second,
        step + steps.trailing_zeros(),
      )
      return true
    }
  }

  false
}

// The seat on the track with the lower number comes first.
pub inline fn seats_of(tracks: Tracks, meeting: Meeting) -> (Seat, Seat) {
  (left, right) = (tracks.seats[meeting.left], tracks.seats[meeting.right])
  if left.track <= right.track { (left, right) } else { (right, left) }
}

inline fn track_pair(tracks: Tracks, meeting: Meeting) -> (u32, u32) {
  (lower, higher) = seats_of(tracks, meeting)
  (lower.track, higher.track)
}

// Bit i says whether both seats have a bobbin after `step + i` steps, given their tracks'
// timetables.
inline fn both_filled(
  first_table: Timetable,
  first: Seat,
  second_table: Timetable,
  second: Seat,
  step: Int,
) -> u64 {
  claim every i in 0..window_steps {
    has_bit(result, i) == both_happen(first_table, first, second_table, second, step + i)
  }

  first_table.window(step - first.offset) & second_table.window(step - second.offset)
}
