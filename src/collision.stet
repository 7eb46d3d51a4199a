// Finds the first step at which two bobbins meet, without running the machine.
import ./loading { Loading }
import ./permutation { Notch }
import ./timetable { Timetable, window_steps }
import ./tracks { Seat, Tracks }

// During each step, two notches close into one where their wheels mesh. Their bobbins end that step
// in `left` and `right`. If the notches still face each other then, they did at the start too,
// which is step 0.
pub data Meeting { left: Notch, right: Notch, faces_at_rest: Bool }

// `meeting` is an index. If several collisions tie for first, it's the lowest.
pub data Collision { step: Int, meeting: Size }

pub fn first_collision(tracks: Tracks, meetings: [Meeting], loading: Loading) -> Collision? {
  doomed = doomed_meetings(tracks, meetings, loading)
  if doomed.is_empty() { return none }

  timetables = loading.patterns.map(pattern => arrivals(pattern, pattern.size))
  var first_step = 0
  loop {
    var earliest: Collision? = none
    for index in doomed {
      meeting = meetings[index]
      (left, right) = (tracks.seats[meeting.left], tracks.seats[meeting.right])
      var steps = filled(timetables[left.track], left, first_step)
        & filled(timetables[right.track], right, first_step)
      if first_step == 0 and not meeting.faces_at_rest { steps &= ~u64(1) }
      if steps == 0 { continue }
      step = first_step + steps.trailing_zeros()
      if earliest is some(found) and found.step <= step { continue }
      earliest = Collision { step, meeting: index }
    }

    if earliest is not none { return earliest }
    first_step += window_steps
  }
}

// The steps at which a track with this pattern has a bobbin in its first notch, folded to a period.
fn arrivals(pattern: [Bool], period: Size) -> Timetable {
  var steps = List<Int>()
  for offset, is_filled in pattern {
    if is_filled { steps.push(-offset) }
  }

  Timetable(period, steps)
}

// The meetings that have a collision sooner or later. By the Chinese remainder theorem, two
// arrivals coincide at some step just if they agree modulo the greatest common divisor of their
// patterns' lengths, so it's enough to compare timetables that are folded to that period.
fn doomed_meetings(tracks: Tracks, meetings: [Meeting], loading: Loading) -> List<Size> {
  var folded = Map<(u32, Size), Timetable>(), doomed = List<Size>(), index = 0
  while index < meetings.size {
    pair = track_pair(tracks, meetings[index])
    period = loading.patterns[pair.0].size.gcd(loading.patterns[pair.1].size)
    for track in [pair.0, pair.1] {
      _ = folded.get_or_insert_by((track, period), () => arrivals(loading.patterns[track], period))
    }

    lower_table = folded.get((pair.0, period)) else panic("it was just added")
    higher_table = folded.get((pair.1, period)) else panic("it was just added")

    // Two tracks that are braided together meet again and again.
    while index < meetings.size and track_pair(tracks, meetings[index]) == pair {
      (lower, higher) = seats_of(tracks, meetings[index])
      for step in 0..period by window_steps {
        if filled(lower_table, lower, step) & filled(higher_table, higher, step) != 0 {
          doomed.push(index)
          break
        }
      }

      index += 1
    }
  }

  doomed
}

// The seat on the track with the lower number comes first.
inline fn seats_of(tracks: Tracks, meeting: Meeting) -> (Seat, Seat) {
  (left, right) = (tracks.seats[meeting.left], tracks.seats[meeting.right])
  if left.track <= right.track { (left, right) } else { (right, left) }
}

inline fn track_pair(tracks: Tracks, meeting: Meeting) -> (u32, u32) {
  (lower, higher) = seats_of(tracks, meeting)
  (lower.track, higher.track)
}

// Bit i says whether this seat has a bobbin after `step + i` steps, given its track's timetable.
inline fn filled(timetable: Timetable, seat: Seat, step: Int) -> u64 {
  timetable.window(step - seat.offset)
}
