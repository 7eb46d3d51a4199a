// Finds the first step at which two bobbins meet, without running the machine.
import ./permutation { Notch }
import ./timetable { Timetable, window_steps }
import ./tracks { Seat, Tracks }

// During each step, two notches close into one where their wheels mesh. Their bobbins end that step
// in `left` and `right`. If the notches still face each other then, they did at the start too,
// which is step 0.
pub data Meeting { left: Notch, right: Notch, faces_at_rest: Bool }

// `meeting` is an index. If several collisions tie for first, it's the lowest.
pub data Collision { step: Int, meeting: Size }

pub fn first_collision(tracks: Tracks, meetings: [Meeting], starts: [Notch]) -> Collision? {
  arrivals = arrivals_by_track(tracks, starts)
  doomed = doomed_meetings(tracks, meetings, arrivals)
  if doomed.is_empty() { return none }

  timetables =
    List.filled_by(arrivals.size, track => Timetable(tracks.cycles[track].size, arrivals[track]))
  var first_step = 0
  loop {
    var earliest: Collision? = none
    for index in doomed {
      meeting = meetings[index]
      (left, right) = (tracks.seats[meeting.left], tracks.seats[meeting.right])
      var steps = filled(timetables[left.track], left, first_step)
        & filled(timetables[right.track], right, first_step)
      if first_step == 0 and not meeting.faces_at_rest { steps &= ~u64(1) }
      if steps == 0 { continue }
      step = first_step + steps.trailing_zeros()
      if earliest is some(found) and found.step <= step { continue }
      earliest = Collision { step, meeting: index }
    }

    if earliest is not none { return earliest }
    first_step += window_steps
  }
}

// For each track, a step at which each of its bobbins is in the track's first notch.
fn arrivals_by_track(tracks: Tracks, starts: [Notch]) -> List<List<Int>> {
  var arrivals = List.filled(tracks.cycles.size, List<Int>())
  for start in starts {
    seat = tracks.seats[start]
    arrivals[seat.track].push(-Int(seat.offset))
  }

  arrivals
}

// The meetings that have a collision sooner or later. By the Chinese remainder theorem, two
// arrivals coincide at some step just if they agree modulo the greatest common divisor of their
// tracks' lengths, so it's enough to compare timetables that are folded to that period.
fn doomed_meetings(tracks: Tracks, meetings: [Meeting], arrivals: [List<Int>]) -> List<Size> {
  var folded = Map<(u32, Size), Timetable>(), doomed = List<Size>()
  for index, meeting in meetings {
    (left, right) = (tracks.seats[meeting.left], tracks.seats[meeting.right])
    period = tracks.length_at(meeting.left).gcd(tracks.length_at(meeting.right))
    for track in [left.track, right.track] {
      _ = folded.get_or_insert_by((track, period), () => Timetable(period, arrivals[track]))
    }

    left_table = folded.get((left.track, period)) else panic("it was just added")
    right_table = folded.get((right.track, period)) else panic("it was just added")
    for step in 0..period by window_steps {
      if filled(left_table, left, step) & filled(right_table, right, step) != 0 {
        doomed.push(index)
        break
      }
    }
  }

  doomed
}

// Bit i says whether this seat has a bobbin after `step + i` steps, given its track's timetable.
inline fn filled(timetable: Timetable, seat: Seat, step: Int) -> u64 {
  timetable.window(step - seat.offset)
}
