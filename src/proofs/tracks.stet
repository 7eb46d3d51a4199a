part of tracks

// Each step takes a bobbin one place around its cycle.
proof fn goes_around(step: Permutation, cycle: [Notch], offset: Int, steps: Int) {
  require is_cycle(step, cycle), 0 <= offset < cycle.size, steps >= 0
  claim step.after(cycle[offset], steps) == cycle[(offset + steps) % cycle.size]

  if steps > 0 { goes_around(step, cycle, offset, steps - 1) }
}

// If a step never leaves the notches that have been found, finding any of a cycle finds its start.
proof fn leads_back_to_start(step: Permutation, cycle: [Notch], is_found: [Bool], offset: Int) {
  require is_cycle(step, cycle), 0 <= offset < cycle.size, is_found.size == step.size()
  require every n in 0..step.size() {
    if is_found[n] { is_found[step.targets[n]] }
  }

  decreases cycle.size - offset
  claim if is_found[cycle[offset]] { is_found[cycle[0]] }

  if offset + 1 < cycle.size { leads_back_to_start(step, cycle, is_found, offset + 1) }
}

// A bobbin comes to a notch just if it started that many places before it, on the same track.
pub proof fn comes_from_behind(tracks: Tracks, start: Notch, notch: Notch, steps: Int) {
  require start < tracks.step.size(), notch < tracks.step.size(), steps >= 0
  claim (tracks.step.after(start, steps) == notch)
    == (tracks.seats[start].track == tracks.seats[notch].track
      and tracks.seats[start].offset
        == (tracks.seats[notch].offset - steps).floor_mod(tracks.length_at(notch)))

  seat = tracks.seats[start]
  cycle = tracks.cycles[seat.track]
  goes_around(tracks.step, cycle, seat.offset, steps)
  if tracks.seats[notch].track == seat.track {
    offset = tracks.seats[notch].offset
    prove ((seat.offset + steps) % cycle.size == offset)
      == (seat.offset == (offset - steps).floor_mod(cycle.size))
  }
}

proof fn home_after_whole_laps(tracks: Tracks, start: Notch, steps: Int) {
  require start < tracks.step.size(), steps >= 0
  claim (tracks.step.after(start, steps) == start) == divides(tracks.length_at(start), steps)

  seat = tracks.seats[start]
  cycle = tracks.cycles[seat.track]
  goes_around(tracks.step, cycle, seat.offset, steps)
  prove ((seat.offset + steps) % cycle.size == seat.offset) == divides(cycle.size, steps)
}

// The greatest common divisor, by Euclid's algorithm.
spec fn euclid(a: Int, b: Int) -> Int {
  decreases max(b, 0)
  claim if a > 0 and b >= 0 { result <= a and divides(result, a) and divides(result, b) }

  if b <= 0 or a <= 0 { a } else { euclid(b, a % b) }
}

proof fn divides_along_euclid(d: Int, q: Int, a: Int, b: Int) {
  require q >= 0, a > 0, b >= 0, divides(d, q * a), divides(d, q * b)
  decreases b
  claim divides(d, q * euclid(a, b))

  if b > 0 { divides_along_euclid(d, q, b, a % b) }
}

// If `common` is the greatest common divisor of a and b, then a * (b / common) is their least
// common multiple.
proof fn common_multiples(a: Int, b: Int, common: Int, n: Int) {
  require a > 0, b > 0, n >= 0
  require divides(common, b), divides(common, a % b), divides(euclid(b, a % b), common)
  claim divides(a * (b / common), n) == (divides(a, n) and divides(b, n))

  factor = b / common
  prove b == factor * common

  if divides(a, n) and divides(b, n) {
    q = n / a
    divides_along_euclid(b, q, a, b)
    e = euclid(a, b)
    prove q * common == b * (q * e / b * (common / e))
    prove q == factor * (q * e / b * (common / e))
  }
}
