import random
import ./machine_file
import ./plan { Plan }
import ./shapes { grid, random_discs, wheel_lines }
import ./test_machines { with_bobbins }

// The plain version tries every shift of each track in turn, from the least up, and asks a real
// machine whether the bobbins so far collide. The plan's own bobbins stay.
fn plain_load(plan: Plan, cycles: [List<Notch>], text: Str, done: [List<Notch>]) -> Load? {
  if done.size == cycles.size {
    return if done.all(notches => notches.is_empty()) { none } else { Load { tracks: copy done } }
  }

  cycle = cycles[done.size]
  if cycle.size % text.size != 0 or cycle.any(notch => plan.starts.has(notch)) {
    return plain_load(plan, cycles, text, done + [List<Notch>()])
  }

  for shift in 0..text.size {
    places = List.filled_by(cycle.size, i => i).filter(i => text[i % text.size] == 'x')
    notches = places.map(i => (i + shift) % cycle.size).sorted().map(i => cycle[i])
    fuller = done + [notches]
    if with_bobbins(plan, fuller.flat_map(track => copy track)) is none { continue }
    if plain_load(plan, cycles, text, fuller) is some(found) { return found }
  }

  none
}

// A machine of any shape, with no bobbins. It has at most five tracks, since the plain version may
// try every way to shift them.
fn random_plan(edit rng: random.Rng) -> Plan {
  loop {
    var plan = machine_file.parse(wheel_lines(random_discs(edit rng, 8)))
    odds = 1 + rng.below(4)
    for mesh in 0..plan.switches.size {
      if rng.below(4) < odds { plan.set_switch(mesh, :pass) }
    }

    if Tracks(plan.step()).cycles.size <= 5 { return plan }
  }
}

// It usually fits one of the tracks, and may be several copies of a shorter one.
fn random_pattern(edit rng: random.Rng, tracks: Tracks) -> Text {
  length = tracks.cycles[rng.below(tracks.cycles.size)].size
  sizes = List.filled_by(24, i => i + 1).filter(size => length % size == 0 or rng.below(30) == 0)
  var marks = List.filled(sizes[rng.below(sizes.size)], u8('.'))
  for _ in 0..=rng.below(3) { marks[rng.below(marks.size)] = 'x' }
  marks.utf8_lossy().repeat(if marks.size <= 4 { 1 + rng.below(2) } else { 1 })
}

test "any machine is loaded, or refused, as trying every shift on it would be" (seed: u64) {
  var rng = random.new(seed)
  plan = random_plan(edit rng)
  tracks = Tracks(plan.step())
  text = random_pattern(edit rng, tracks)
  if plain_load(plan, tracks.cycles, text, []) is some(expected) {
    expect load(tracks, plan.layout.meshes, Kept(tracks, []), Pattern(text)) == expected
  } else {
    fits = tracks.cycles.any(cycle => cycle.size % text.size == 0)
    expect load(tracks, plan.layout.meshes, Kept(tracks, []), Pattern(text)) fails Misfit(misfit)
      and misfit == if fits { :no_shifts } else { :no_track }
  }
}

test "auto places as many bobbins as any pattern with one x, by the shortest that does" (
  seed: u64,
) {
  var rng = random.new(seed)
  expect_best_load(random_plan(edit rng))
}

fn expect_best_load(plan: Plan) {
  var best: Load? = none, most = 0
  tracks = Tracks(plan.step())
  for dots in 0..24 {
    found = plain_load(plan, tracks.cycles, "x{".".repeat(dots)}", []) else continue
    count = found.tracks.sum(notches => notches.size)
    if count > most { (best, most) = (found, count) }
  }

  found = some(
    load_best(tracks, plan.layout.meshes, Kept(tracks, plan.starts), pattern.choices("auto"))
  ) catch _ {
    none
  }

  expect found == best
}

// It has several tracks. One or two have bobbins that don't collide, spread evenly or anyhow.
fn partly_loaded_plan(edit rng: random.Rng) -> Plan {
  var plan = random_plan(edit rng)
  while Tracks(plan.step()).cycles.size < 2 { plan = random_plan(edit rng) }
  for cycle in rng.sample(Tracks(plan.step()).cycles, 1 + rng.below(2)) {
    (first, gap) = (rng.below(cycle.size), rng.below(5))
    for i in 0..1 + rng.below(4) {
      offset = if gap == 0 { rng.below(cycle.size) } else { (first + i * gap) % cycle.size }
      if with_bobbins(plan, [cycle[offset]]) is some(machine) { plan = machine.plan }
    }
  }

  plan
}

test "bobbins are added around those that are kept, as trying every shift would add them" (
  seed: u64,
) {
  var rng = random.new(seed)
  plan = partly_loaded_plan(edit rng)
  tracks = Tracks(plan.step())
  kept = Kept(tracks, plan.starts)
  for _ in 0..5 {
    text = random_pattern(edit rng, tracks)
    if plain_load(plan, tracks.cycles, text, []) is some(expected) {
      expect load(tracks, plan.layout.meshes, kept, Pattern(text)) == expected
    } else {
      empty = tracks.cycles.filter(cycle => not cycle.any(notch => plan.starts.has(notch)))
      fits = empty.any(cycle => cycle.size % text.size == 0)
      expect load(tracks, plan.layout.meshes, kept, Pattern(text)) fails Misfit(misfit)
        and misfit == if fits { :no_shifts } else { :no_empty_track }
    }
  }
}

test "auto counts only the bobbins that it adds" (seed: u64) {
  var rng = random.new(seed)
  expect_best_load(partly_loaded_plan(edit rng))
}

// A 24 by 24 lace in which only a few tracks have no room for `x......`, so a search that takes the
// tracks in order is slow to find that out. Its wheels are listed row by row from any corner, or
// column by column, or in no order. Each passes to the right or downward, or both, or neither.
fn lace(edit rng: random.Rng) -> Plan {
  passes = ["rd", "r", "d", "", "d", "r", "d", "d"]
  lines = wheel_lines(grid(24, 24, [8, 8])).lines().map(line => "{line}\n")
  (across, down) =
    [(1, 24), (24, 1), (-1, 24), (24, -1), (1, -24), (-24, 1), (-1, -24), (-24, -1)][rng.below(8)]
  var order = List.filled_by(lines.size, i => i).sorted_by(i => i % 24 * across + i / 24 * down)
  if rng.below(2) == 0 { rng.shuffle(edit order) }
  var text = order.map(i => lines[i]).join("")
  for i in order {
    ways = passes[i / 24 % 4 * 2 + i % 2]
    if ways.has('r') and i % 24 < 23 { text.add("switch W{i}-W{i + 1}=pass\n") }
    if ways.has('d') and i / 24 < 23 { text.add("switch W{i}-W{i + 24}=pass\n") }
  }

  machine_file.parse(text)
}

test "a lace soon refuses a pattern, in whatever order its wheels are listed" (seed: u64) {
  var rng = random.new(seed)
  plan = lace(edit rng)
  tracks = Tracks(plan.step())

  // A kept bobbin on any track that the pattern doesn't fit leaves it no more room.
  others = tracks.cycles.filter(cycle => cycle.size == 8).map(cycle => cycle[0])
  kept = Kept(tracks, rng.sample(others, rng.below(2)))
  expect load(tracks, plan.layout.meshes, kept, Pattern("x......")) fails Misfit(:no_shifts)
}
