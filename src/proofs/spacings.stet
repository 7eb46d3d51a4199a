part of spacings

proof fn keeps_spacing(tracks: Tracks, steps: Steps, a: Notch, b: Notch, to_a: Notch, to_b: Notch) {
  require a < tracks.step.size(), b < tracks.step.size(), brings(tracks, steps, a, b, to_a, to_b)
  claim spacing(tracks, a, b) == spacing(tracks, to_a, to_b)

  comes_from_behind(tracks, a, to_a, steps.count)
  comes_from_behind(tracks, b, to_b, steps.count)
  period = tracks.length_at(a).gcd(tracks.length_at(b))
  (x, y) = (tracks.seats[to_a].offset - steps.count, tracks.seats[to_b].offset - steps.count)
  wraps_within(x, tracks.length_at(a), period)
  wraps_within(y, tracks.length_at(b), period)
  same_difference(tracks.seats[a].offset, tracks.seats[b].offset, x, y, period)
}

proof fn same_difference(a: Int, b: Int, x: Int, y: Int, period: Int) {
  require period > 0,
    a.floor_mod(period) == x.floor_mod(period),
    b.floor_mod(period) == y.floor_mod(period)
  claim (a - b).floor_mod(period) == (x - y).floor_mod(period)
}

proof fn reaches_spacing(tracks: Tracks, a: Notch, b: Notch, to_a: Notch, to_b: Notch) {
  require a < tracks.step.size(), b < tracks.step.size()
  require to_a < tracks.step.size(), to_b < tracks.step.size()
  require spacing(tracks, a, b) == spacing(tracks, to_a, to_b)
  claim any steps: Steps { brings(tracks, steps, a, b, to_a, to_b) }

  (first, second) = (tracks.length_at(a), tracks.length_at(b))
  x = Int(tracks.seats[to_a].offset) - tracks.seats[a].offset
  y = Int(tracks.seats[to_b].offset) - tracks.seats[b].offset
  coincides(x, first, y, second)
  steps = Steps { count: coincidence(x, first, y, second) }
  prove (tracks.seats[to_a].offset - steps.count).floor_mod(first) == tracks.seats[a].offset
  prove (tracks.seats[to_b].offset - steps.count).floor_mod(second) == tracks.seats[b].offset
  comes_from_behind(tracks, a, to_a, steps.count)
  comes_from_behind(tracks, b, to_b, steps.count)
  prove brings(tracks, steps, a, b, to_a, to_b)
}
