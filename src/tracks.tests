type Small = u32 where it < 12

fn shuffled(exchanges: [(Small, Small)]) -> Permutation {
  var step = Permutation.identity(12)
  for (a, b) in exchanges { step.exchange(a, b) }
  step
}

test "jumps and the repeat agree with taking each step" (
  exchanges: List<(Small, Small)>,
  bobbins: List<Small>,
) {
  tracks = Tracks(shuffled(exchanges))
  starts = bobbins.map(notch => Notch(notch))
  var notches = copy starts, steps: u64 = 0
  loop {
    tracks.step.advance(edit notches)
    steps += 1
    expect notches == starts.map(start => tracks.jump(start, Nat.from_u64(steps)))
    if notches == starts { break }
  }

  expect tracks.repeat(starts) == Nat.from_u64(steps)
}

test "each notch is on just one track" (exchanges: List<(Small, Small)>) {
  notches = Tracks(shuffled(exchanges)).cycles.flat_map(cycle => copy cycle)
  expect notches.sorted() == List.filled_by(12, n => Notch(n))
}

test "a repeat can be too long for 64 bits" {
  lengths = [2, 3, 5, 7, 11, 13, 17, 19, 23, 29, 31, 37, 41, 43, 47, 53]
  var step = Permutation.identity(lengths.sum()), starts = List<Notch>(), first = 0
  for length in lengths {
    for n in 1..length { step.exchange(Notch(first), Notch(first + n)) }
    starts.push(Notch(first))
    first += length
  }

  tracks = Tracks(step)
  repeat = tracks.repeat(starts)
  expect repeat.decimal() == "32589158477190044730"
  expect starts.map(start => tracks.jump(start, repeat)) == starts
}
