part of collision

// Whether some bobbin reaches its track's first notch a whole number of periods from this step.
spec fn arrives(pattern: [Bool], period: Int, step: Int) -> Bool {
  period > 0 and any offset in 0..pattern.size { pattern[offset] and (offset + step) % period == 0 }
}

spec fn is_folding(timetable: Timetable, pattern: [Bool], period: Int) -> Bool {
  timetable.period == period
    and every step in 0..period { timetable.happens_at(step) == arrives(pattern, period, step) }
}

spec fn are_foldings(folded: Map<(u32, Size), Timetable>, occupancy: Occupancy) -> Bool {
  every key, timetable in folded {
    key.0 < occupancy.patterns.size and is_folding(timetable, occupancy.patterns[key.0], key.1)
  }
}

// Each track has a timetable that's as long as its pattern.
spec fn are_unfolded(timetables: [Timetable], occupancy: Occupancy) -> Bool {
  timetables.size == occupancy.patterns.size and every track, pattern in occupancy.patterns {
    is_folding(timetables[track], pattern, pattern.size)
  }
}

spec fn both_happen(
  first_table: Timetable,
  first: Seat,
  second_table: Timetable,
  second: Seat,
  step: Int,
) -> Bool {
  first_table.happens_at(step - first.offset) and second_table.happens_at(step - second.offset)
}

// These are just the doomed meetings among the first `count`, in order.
spec fn lists_doomed(
  indexes: [Size],
  tracks: Tracks,
  occupancy: Occupancy,
  meetings: [Meeting],
  count: Int,
) -> Bool {
  count <= meetings.size
    and (every index in indexes {
      index < count and is_doomed(tracks, occupancy, meetings[index])
    })
    and (every index in 0..count {
      if is_doomed(tracks, occupancy, meetings[index]) { indexes.has(index) }
    })
    and every j in 0..indexes.size {
      every i in 0..j { indexes[i] < indexes[j] }
    }
}

proof fn same_a_period_on(
  first_table: Timetable,
  first: Seat,
  second_table: Timetable,
  second: Seat,
  step: Int,
) {
  require first_table.period == second_table.period, step >= 0
  claim both_happen(first_table, first, second_table, second, step)
    == both_happen(first_table, first, second_table, second, step % first_table.period)

  period = first_table.period
  prove (step - first.offset).floor_mod(period) == (step % period - first.offset).floor_mod(period)
  prove (step - second.offset).floor_mod(period)
    == (step % period - second.offset).floor_mod(period)
}

// Folding loses no arrival.
proof fn filled_is_shown(timetable: Timetable, pattern: [Bool], at: Int) {
  require is_folding(timetable, pattern, timetable.period), pattern.size % timetable.period == 0
  require repeated(pattern, at)
  claim timetable.happens_at(-at)

  period = timetable.period
  prove arrives(pattern, period, (-at).floor_mod(period))
}

// A bobbin that accounts for an arrival.
spec fn arriver(pattern: [Bool], period: Int, step: Int) -> Int {
  claim if arrives(pattern, period, step) {
    0 <= result < pattern.size and pattern[result] and (result + step) % period == 0
  }

  if period <= 0 { return 0 }
  range_list(0, pattern.size)
      .first_where(offset => (pattern.get(offset) else false) and (offset + step) % period == 0)
    else 0
}

proof fn shown_is_arrival(timetable: Timetable, pattern: [Bool], step: Int) {
  require is_folding(timetable, pattern, timetable.period), timetable.happens_at(step)
  claim arrives(pattern, timetable.period, step)

  prove timetable.happens_at(step.floor_mod(timetable.period))
}

proof fn fills_in_step(pattern: [Bool], offset: Int, at: Int) {
  require 0 <= offset < pattern.size, pattern[offset], (offset - at) % pattern.size == 0
  claim repeated(pattern, at)
}

// A timetable that's as long as its pattern shows nothing more.
proof fn unfolded_is_exact(timetable: Timetable, pattern: [Bool], at: Int) {
  require is_folding(timetable, pattern, pattern.size)
  claim timetable.happens_at(-at) == repeated(pattern, at)

  if repeated(pattern, at) { filled_is_shown(timetable, pattern, at) }
  if timetable.happens_at(-at) { shown_is_arrival(timetable, pattern, -at) }
}

// A meeting is doomed just if its tracks' timetables overlap, once they're folded to the greatest
// common divisor of their patterns' lengths.
proof fn folding_decides(
  tracks: Tracks,
  occupancy: Occupancy,
  meeting: Meeting,
  first: Seat,
  first_table: Timetable,
  second: Seat,
  second_table: Timetable,
) {
  require meeting.left < tracks.seats.size, meeting.right < tracks.seats.size
  require (first == tracks.seats[meeting.left] and second == tracks.seats[meeting.right])
    or (second == tracks.seats[meeting.left] and first == tracks.seats[meeting.right])
  require first.track < occupancy.patterns.size, second.track < occupancy.patterns.size
  require first_table.period
    == occupancy.patterns[first.track].size.gcd(occupancy.patterns[second.track].size)
  require is_folding(first_table, occupancy.patterns[first.track], first_table.period)
  require is_folding(second_table, occupancy.patterns[second.track], first_table.period)
  claim is_doomed(tracks, occupancy, meeting) == any step in 0..first_table.period {
    both_happen(first_table, first, second_table, second, step)
  }

  (a, b, period) =
    (occupancy.patterns[first.track], occupancy.patterns[second.track], first_table.period)
  prove every step: Steps {
    if is_hit(tracks, occupancy, meeting, step.count) {
      both_happen(first_table, first, second_table, second, step.count % period)
    }
  } by {
    if is_hit(tracks, occupancy, meeting, step.count) {
      filled_is_shown(first_table, a, first.offset - step.count)
      filled_is_shown(second_table, b, second.offset - step.count)
    }
  }

  prove every step in 0..period {
    if both_happen(first_table, first, second_table, second, step) {
      is_doomed(tracks, occupancy, meeting)
    }
  } by {
    // Each track has a bobbin that accounts for its part, and those two meet sooner or later.
    shown_is_arrival(first_table, a, step - first.offset)
    shown_is_arrival(second_table, b, step - second.offset)
    (i, j) = (arriver(a, period, step - first.offset), arriver(b, period, step - second.offset))
    coincides(first.offset - i, a.size, second.offset - j, b.size)
    hit = Steps { count: coincidence(first.offset - i, a.size, second.offset - j, b.size) }
    fills_in_step(a, i, first.offset - hit.count)
    fills_in_step(b, j, second.offset - hit.count)
  }
}
