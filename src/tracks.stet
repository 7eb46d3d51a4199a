// The cycles of the machine's permutation. Each is a closed track, along which its bobbins follow
// one another, so any step of a run can be found without taking the steps before it.
part proofs/tracks

import big { Nat }
import ./permutation { Notch, Permutation }

// A notch is `offset` steps from the first notch of its track.
pub data Seat { track: u32, offset: u32 }

// Each cycle lists its notches in the order that a bobbin visits them, starting at the lowest.
pub type Tracks {
  pub readonly step: Permutation,
  pub readonly cycles: List<List<Notch>>,
  pub readonly seats: List<Seat>,
}
  claim @seats.size == @step.size()
  claim every cycle in @cycles { is_cycle(@step, cycle) }
  claim every n in 0..@seats.size { is_seated(@cycles, @seats[n], n) }
  claim every track, cycle in @cycles { has_seats(@seats, cycle, track) }

spec fn is_cycle(step: Permutation, cycle: [Notch]) -> Bool {
  is_path(step, cycle) and step.targets[cycle[cycle.size - 1]] == cycle[0]
}

// Each notch leads to the next, and none comes twice.
spec fn is_path(step: Permutation, path: [Notch]) -> Bool {
  0 < path.size <= step.targets.size
    and (every notch in path { notch < step.targets.size })
    and (every i in 1..path.size { step.targets[path[i - 1]] == path[i] })
    and permutation.are_apart(path)
}

spec fn is_seated(cycles: [List<Notch>], seat: Seat, notch: Int) -> Bool {
  seat.track < cycles.size
    and seat.offset < cycles[seat.track].size
    and cycles[seat.track][seat.offset] == notch
}

// Each of these notches has its seat on this track, and so is on no other.
spec fn has_seats(seats: [Seat], path: [Notch], track: Int) -> Bool {
  every offset, notch in path {
    notch < seats.size and seats[notch].track == track and seats[notch].offset == offset
  }
}

pub fn Tracks.new(take step: Permutation) -> Tracks {
  claim result.step == old step

  var cycles = List<List<Notch>>()
  var seats = List.filled(step.size(), Seat { track: 0, offset: 0 })
  var is_found = List.filled(step.size(), false)
  for start in 0..step.size() {
    invariant every n in 0..step.size() {
      if is_found[n] { is_seated(cycles, seats[n], n) }
    }

    invariant every track, cycle in cycles { has_seats(seats, cycle, track) }
    invariant every cycle in cycles {
      every notch in cycle { is_found[notch] }
    }

    if is_found[start] { continue }
    track = cycles.size
    prove every n in 0..step.size() {
      if is_found[n] { is_found[step.targets[n]] }
    }

    cycles.push(cycle_from(step, Notch(start)))
    prove every offset, notch in cycles[track] { not is_found[notch] } by {
      leads_back_to_start(step, cycles[track], is_found, offset)
    }

    spec was_found = is_found
    spec old_seats = seats
    for offset, notch in cycles[track] {
      invariant every n in 0..step.size() {
        if was_found[n] { is_found[n] and seats[n] == old_seats[n] }
      }

      invariant every n in cycles[track][..offset] { is_found[n] }

      seats[notch] = Seat { track: u32(track), offset: u32(offset) }
      is_found[notch] = true
    }
  }

  Tracks { step, cycles, seats }
}

fn cycle_from(step: Permutation, start: Notch) -> List<Notch> {
  require start < step.size()
  claim is_cycle(step, result) and result[0] == start

  var path: List<Notch> = [start], next = step.targets[start]
  while next != start {
    invariant next == step.targets[path[path.size - 1]]

    path.push(next)
    proof pigeonhole_in_range(path, notch => Int(notch), 0, step.size())
    next = step.targets[next]
  }

  path
}

// The number of notches on this notch's track.
pub fn Tracks.length_at(self, notch: Notch) -> Size {
  require notch < @step.size()
  claim 0 < result <= @step.size()

  @cycles[@seats[notch].track].size
}

// Where the bobbin that starts in `start` is after this many steps.
pub fn Tracks.jump(self, start: Notch, steps: Nat) -> Notch {
  require start < @step.size()
  claim result == @step.after(start, steps.value())

  seat = @seats[start]
  cycle = @cycles[seat.track]
  proof goes_around(@step, cycle, seat.offset, steps.value())
  cycle[(seat.offset + remainder(steps, cycle.size)) % cycle.size]
}

// The fewest steps that bring all of these bobbins home, which is the least common multiple of
// their tracks' lengths. A few tracks of different lengths take it past 64 bits.
pub fn Tracks.repeat(self, starts: [Notch]) -> Nat {
  require every start in starts { start < @step.size() }
  claim result.value() > 0
  claim all_home(@step, starts, result.value())
  claim every sooner: Steps {
    if 0 < sooner.count < result.value() { not all_home(@step, starts, sooner.count) }
  }

  var steps = Nat.from_u64(1)
  for done, start in starts {
    // The bobbins so far are all home at the multiples of `steps`, and at no other step.
    invariant every n: Steps {
      if n.count >= 0 {
        divides(steps.value(), n.count) == all_home(@step, starts[..done], n.count)
      }
    }

    // Most bobbins are on the same track as the one before, and so add nothing.
    before = starts[max(done - 1, 0)]
    if done == 0 or @length_at(start) != @length_at(before) {
      steps = least_common_multiple(steps, @length_at(start))
    }

    prove every n: Steps {
      if n.count >= 0 {
        divides(steps.value(), n.count) == all_home(@step, starts[..done + 1], n.count)
      }
    } by {
      home_after_whole_laps(self, start, n.count)
    }
  }

  steps
}

// A number of steps, with no upper limit.
pub spec data Steps { count: Int }

pub spec fn all_home(step: Permutation, starts: [Notch], steps: Int) -> Bool {
  every start in starts { step.after(start, steps) == start }
}

spec fn divides(divisor: Int, n: Int) -> Bool { divisor > 0 and n % divisor == 0 }

fn least_common_multiple(a: Nat, b: Size) -> Nat {
  require not a.is_zero(), b > 0
  claim result.value() > 0
  claim every n: Steps {
    if n.count >= 0 {
      divides(result.value(), n.count) == (divides(a.value(), n.count) and divides(b, n.count))
    }
  }

  common = b.gcd(remainder(a, b))
  prove every n: Steps {
    if n.count >= 0 {
      divides(a.value() * (b / common), n.count)
        == (divides(a.value(), n.count) and divides(b, n.count))
    }
  } by {
    common_multiples(a.value(), b, common, n.count)
  }

  a.mul(Nat.from_u64(u64(b / common)))
}

fn remainder(n: Nat, divisor: Size) -> Size {
  require divisor > 0
  claim result == n.value() % divisor

  division = n.div_rem(Nat.from_u64(u64(divisor))) else panic("the divisor isn't 0")
  Size(division.remainder.to_u64() else panic("a remainder is less than its divisor"))
}
