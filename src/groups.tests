import random
import vectors { vec2 }
import ./braids { can_take_turns, combs_straight, falls_apart }
import ./groups_model {
  groups_all_around, linked_parts, plain_groups, plain_overs, plainly_combed, twists_of,
  uncombed_groups, weaves_in_braid,
}
import ./layout { Disc, WheelSize }
import ./samples { maypole, plait }
import ./shapes { beside, grid, ring, row, wheel_lines }
import ./spacings { Spacings }
import ./test_machines {
  all_bobbins, loaded_machine, machine_of, random_machine, unloaded, varied_machine, with_bobbins,
  with_only,
}
import ./ties { Ties, cored_machine }
import ./turning { turned }

test "a plait holds together, though any two of its strands fall apart" {
  expect groups_of(machine_of(plait)) == [[0, 1, 2]]
  expect groups_of(machine_of(plait.replace("bobbins gold", "//"))) == [[0], [1]]
}

test "switches can split one cord into two" {
  expect groups_of(machine_of(maypole)).size == 1
  expect groups_of(machine_of("{plait}switch A-B=keep")) == [[0, 2], [1]]
}

test "a core doesn't interlace with the sheath around it" {
  groups = groups_of(machine_of("{maypole}wheel Core 2\nbobbins black Core.1 Core.2"))
  expect groups.size == 2 and groups[1] == [16, 17]
}

// A square of 36 wheels. The track of W2.1 goes around that of W14.2, with no wheel in common, and
// the track of W29.3 shares wheels with both.
fn bridged_core() -> Text {
  kept = """
    switch all=pass W1-W7=keep W3-W4=keep W6-W7=keep W8-W9=keep W9-W15=keep
    switch W12-W13=keep W14-W15=keep W14-W20=keep W15-W16=keep
    switch W22-W23=keep W23-W29=keep W26-W32=keep W32-W33=keep
    """
  "{wheel_lines(grid(6, 6))}{kept}\n"
}

test "a core stays loose from its sheath when a loose strand shares a wheel with each" {
  expect groups_of(machine_of("{bridged_core()}bobbins red W2.1 W14.2")) == [[0], [1]]
  expect groups_of(machine_of("{bridged_core()}bobbins red W2.1 W14.2 W29.3")) == [[0], [1], [2]]
}

expect groups_of(machine_of("wheel A 4")).is_empty()

// The groups of bobbins that follow one another around four wheels of this size, and braid nothing.
fn ribbon_groups(strands: Size, size: Size) -> Size {
  notches = List.filled_by(strands, i => "B.{size / 2 + 1 + i}").join(" ")
  groups_of(machine_of("""
    wheel A {size}
    wheel B {size} on A 180
    wheel C {size} on A 90
    wheel D {size} on C 180
    switch all=pass A-C=keep
    bobbins red {notches}
    """)).size
}

test "a group past either limit on combing stays as it is" {
  expect ribbon_groups(16, 250) == 16
  expect ribbon_groups(17, 250) == 1 and ribbon_groups(2, 251) == 1
}

// None of these machines has room for a core, which only its wheels would tell from its sheath.
test "the groups are those that running a whole repeat shows" (seed: u64) {
  machine = random_machine(seed)
  views = plain_overs(machine)
  bobbins = all_bobbins(machine)
  expect groups_of(machine) == plainly_combed(machine, plain_groups(bobbins, views))
}

// A group holds together by itself, with no help from the strands that it's loose from.
fn expect_plain_groups(machine: Machine) {
  groups = groups_of(machine)
  for group in groups {
    expect groups_of(with_only(machine, group.map(bobbin => machine.plan.starts[bobbin]))).size == 1
  }

  expect groups == plainly_combed(machine, uncombed_groups(machine))
}

test "the groups are a whole repeat's on larger machines, with cores and separate trains" (
  seed: u64,
) {
  set_time_limit(120s)
  expect_plain_groups(varied_machine(seed, 9))
}

test "the groups are a whole repeat's where other strands join a core to its sheath" (seed: u64) {
  set_time_limit(120s)
  var rng = random.new(seed), starts = List<Notch>()
  machine = machine_of("{bridged_core()}bobbins red W2.1 W14.2 W29.3")
  for start in machine.plan.starts {
    cycle = machine.tracks.cycles[machine.tracks.seats[start].track]
    for notch in rng.sample(cycle, 1 + rng.below(2)) {
      if with_bobbins(unloaded(machine), starts + [notch]) is not none { starts.push(notch) }
    }
  }

  rng.shuffle(edit starts)
  expect_plain_groups(with_bobbins(unloaded(machine), starts) else panic("they were found to fit"))
}

test "the groups are a whole repeat's where strands may weave between cores" (seed: u64) {
  set_time_limit(120s)
  expect_plain_groups(cored_machine(seed))
}

fn lie_within(parts: [List<Bobbin>], wholes: [List<Bobbin>]) -> Bool {
  parts.all(part => wholes.any(whole => part.all(bobbin => whole.has(bobbin))))
}

// A few of the machine's bobbins, since a few are the likeliest to be loose.
fn thinned(edit rng: random.Rng, machine: Machine) -> Machine {
  starts = machine.plan.starts
  with_only(machine, rng.sample(starts, min(2 + rng.below(4), starts.size)))
}

test "the groups are those that a look from every 15 degrees shows, but for grazes" (seed: u64) {
  set_time_limit(120s)
  var rng = random.new(seed)
  for full in [random_machine(seed), varied_machine(seed, 5), cored_machine(seed)] {
    machine = thinned(edit rng, full)
    (finest, coarsest) = groups_all_around(machine)
    expect lie_within(finest, groups_of(machine)) and lie_within(groups_of(machine), coarsest)
  }
}

test "turning a machine doesn't change its groups, unless a graze decides them" (seed: u64) {
  set_time_limit(120s)
  var rng = random.new(seed)
  machine = thinned(edit rng, random_machine(seed))
  (finest, coarsest) = groups_all_around(machine)
  if finest != coarsest { return }
  for turns in [rng.float(), rng.float(), F64(rng.below(24)) / 24.0] {
    move = vec2(rng.float(), rng.float()).scale([0.0, 100.0, 1e8][rng.below(3)])
    expect groups_of(turned(machine, turns, move)) == groups_of(machine)
  }
}

// A few bobbins on a small grid with a few kept switches, where strands often twist and untwist.
fn sparse_machine(seed: u64) -> Machine {
  var rng = random.new(seed)
  discs = grid(2 + rng.below(3), 2 + rng.below(2))
  thinned(edit rng, loaded_machine(edit rng, discs, rng.below(3)))
}

test "no strands that could be combed straight are left in a group" (seed: u64) {
  set_time_limit(120s)
  for i in 0..10 {
    machine = sparse_machine(seed +% u64(i))
    expect groups_of(machine).all(group => group.size == 1 or not combs_straight(machine, group))
  }
}

test "combing never parts a group that couldn't be combed straight" (seed: u64) {
  set_time_limit(120s)
  for i in 0..10 {
    machine = sparse_machine(seed +% u64(i))
    groups = groups_of(machine)
    expect uncombed_groups(machine)
      .all(group => groups.has(group) or combs_straight(machine, group))
  }
}

test "many sparse machines have a group that only combing parts" {
  set_time_limit(120s)
  machines = List.filled_by(200, seed => sparse_machine(u64(seed)))
  expect machines.count(
    machine => uncombed_groups(machine)
      .any(group => group.size > 1 and combs_straight(machine, group))
  ) >= 10
}

test "a graze seldom decides a random machine's groups" {
  set_time_limit(120s)
  var rng = random.new(0), decided = 0
  for seed in 0..100 {
    (finest, coarsest) = groups_all_around(thinned(edit rng, random_machine(u64(seed))))
    if finest != coarsest { decided += 1 }
  }

  expect decided <= 5
}

test "whatever goes over what, a region is split until no rule can split it further" (seed: u64) {
  set_time_limit(120s)
  var rng = random.new(seed), view = View { overs: Spacings() }, overs = Set<(Bobbin, Bobbin)>()
  var plan = unloaded(machine_of("{wheel_lines(grid(6, 4))}switch all=pass"))
  for _ in 0..12 { plan.set_switch(rng.below(plan.switches.size), :keep) }
  var starts = List<Notch>()
  for _ in 0..10 {
    fuller = starts + [Notch(rng.below(plan.layout.notch_count()))]
    if with_bobbins(plan, fuller) is some(loaded) { starts = loaded.plan.starts }
  }

  machine = with_bobbins(plan, starts) else panic("they were found to fit")
  for a in starts {
    for b in starts {
      if rng.below(3) == 0 { view.overs.add(spacing(machine.tracks, a, b)) }
    }
  }

  for i, a in starts {
    for j, b in starts {
      if view.overs.has(spacing(machine.tracks, a, b)) { overs.add((Bobbin(i), Bobbin(j))) }
    }
  }

  for region in regions_of(machine) {
    expected = linked_parts(region.bobbins, Ties(machine), [overs]).sorted()
    for few in [1, 3, few_strands] {
      expect split_up(machine, [view], region.bobbins, few).sorted() == expected
    }
  }
}

test "an empty track doesn't part the loaded ones that share a wheel with it" (seed: u64) {
  var rng = random.new(seed)
  full = loaded_machine(edit rng, grid(4, 4), rng.below(3))
  starts = rng.sample(full.plan.starts, min(2 + rng.below(2), full.plan.starts.size))
  machine = with_only(full, starts)
  expect regions_of(machine).map(region => region.bobbins).sorted()
    == linked_parts(List.filled_by(starts.size, i => Bobbin(i)), Ties(machine), []).sorted()
}

test "two strands that are twisted together are never in different groups" (seed: u64) {
  machine = random_machine(seed)
  groups = groups_of(machine)
  for (a, b), twist in twists_of(machine) {
    expect twist == 0 or groups.any(group => group.has(a) and group.has(b))
  }
}

test "a strand is in one group with the cores that the braid shows it hooking in turn" (seed: u64) {
  set_time_limit(120s)
  machine = cored_machine(seed)
  expect lie_within(weaves_in_braid(machine), groups_of(machine))
}

test "many cored machines have a strand that hooks two cores in turn" {
  set_time_limit(120s)
  machines = List.filled_by(40, seed => cored_machine(u64(seed)))
  expect machines.count(machine => not weaves_in_braid(machine).is_empty()) >= 10
}

test "a region is braided just the same if all other bobbins wait for it" (seed: u64) {
  set_time_limit(120s)
  machine = varied_machine(seed, 9)
  bobbins = all_bobbins(machine)
  for region in regions_of(machine) {
    expect can_take_turns(
      machine,
      region.bobbins,
      bobbins.filter(a => not region.bobbins.has(a)),
      12,
    )
  }
}

test "the groups that a region is split into make braids that lie side by side" (seed: u64) {
  set_time_limit(120s)
  machine = varied_machine(seed, 5)
  groups = groups_of(machine)
  for region in regions_of(machine) {
    parts = groups.filter(group => region.bobbins.has(group[0]))
    expect parts.flat_map(part => copy part).sorted() == region.bobbins
    expect parts.size == 1 or falls_apart(machine, parts)
  }
}

test "strands that hold each other can't take turns, and their braid doesn't fall apart" {
  (three, round) = (machine_of(plait), machine_of(maypole))
  (red, white) = (List.filled_by(8, i => Bobbin(i)), List.filled_by(8, i => Bobbin(8 + i)))
  expect not falls_apart(three, [[0, 1], [2]]) and not can_take_turns(three, [0, 1], [2], 6)
  expect not falls_apart(round, [red, white]) and not can_take_turns(round, red, white, 12)
  expect falls_apart(three, [[0], [1]])
  expect can_take_turns(
    machine_of("{maypole}wheel Core 2\nbobbins black Core.1 Core.2"),
    red + white,
    [16, 17],
    12,
  )
}

fn loaded_ring(wheels: Size, places: [[Int]], lap: Size = 6) -> Machine? {
  loaded("ring 4 {List.filled_by(wheels, i => "W{i}").join(" ")}\n", places, lap)
}

// Every switch passes, and each track has a bobbin at each of its places in every lap, unless they
// collide.
fn loaded(wheels: Str, places: [[Int]], lap: Size) -> Machine? {
  var text = "{wheels}switch all=pass\n"
  empty = machine_of(text)
  for track, cycle in empty.tracks.cycles {
    for offset, notch in cycle {
      if places[track].has(offset % lap) {
        text.add("bobbins red {empty.plan.layout.notch_name(notch)}\n")
      }
    }
  }

  machine_of(text) catch _ { return none }
}

test "a glance at a large ring says that it's whole only if it is" {
  set_time_limit(120s)
  places: List<List<Int>> = [[], [0], [1], [0, 2], [1, 3], [0, 2, 4], [1, 3, 5], [0, 3]]
  machine = loaded_ring(36, [places[each(0, 1, 3, 5, 7)], places[each(0..8)]]) else return
  for region in regions_of(machine) {
    is_whole = split_by_pairs(machine, full_views(machine, region), region.bobbins).size == 1
    expect is_whole or not is_plainly_whole(machine, region)
    if region.bobbins.size == 72 { expect is_plainly_whole(machine, region) }
  }
}

// A row of four-notch wheels, between two others.
fn long_row(first: WheelSize, count: Size, last: WheelSize) -> List<Disc> {
  row([first] + List.filled(count, 4) + [last])
}

// These all have enough notches for a glance, and the longest for the second glance too.
type LargeShape =
  | flat_braid
  | long_flat_braid
  | even_row
  | square
  | strip
  | long_strip
  | odd_ring
  | cut_ring
  | ring_cut_twice

fn LargeShape.machine(self, seed: u64) -> Machine {
  (discs, kept) = match self {
    :flat_braid => (long_row(5, 32, 5), 0)
    :long_flat_braid => (long_row(3, 98, 3), 0)
    :even_row => (long_row(4, 34, 4), 0)
    :square => (grid(6, 6), 0)
    :strip => (grid(16, 2), 0)
    :long_strip => (grid(60, 2), 0)
    :odd_ring => (ring(30, 5), 0)
    :cut_ring => (ring(30, 5), 1)
    :ring_cut_twice => (ring(72, 4), 2)
  }

  var rng = random.new(seed)
  loaded_machine(edit rng, discs, kept, longest_repeat: 1000)
}

fn full_views(machine: Machine, region: Region) -> List<View> {
  views_of(machine, region.notches(machine))
}

test "a glance at a row, a grid or a ring with kept switches never changes its groups" (
  shape: LargeShape,
  seed: u64,
) {
  set_time_limit(120s)
  machine = shape.machine(seed)
  expected = regions_of(machine)
    .flat_map(region => split_by_pairs(machine, full_views(machine, region), region.bobbins))
  expect groups_of(machine) == plainly_combed(machine, expected)
}

test "layers part any machine's strands just as trying each pair does" (
  shape: LargeShape,
  seed: u64,
) {
  set_time_limit(120s)
  for machine in [shape.machine(seed), varied_machine(seed, 12), cored_machine(seed)] {
    for region in regions_of(machine) {
      views = full_views(machine, region)
      expect split_up(machine, views, region.bobbins, few: 1).sorted()
        == split_by_pairs(machine, views, region.bobbins).sorted()
    }
  }
}

// A grid with many kept switches, and so with many tracks, of which some are loose.
fn random_lace(seed: u64) -> Machine {
  var rng = random.new(seed)
  (columns, rows) = (4 + rng.below(6), 4 + rng.below(6))
  loaded_machine(edit rng, grid(columns, rows), rng.below(columns * rows), longest_repeat: 1 << 40)
}

test "looking at patches first never changes the groups, however small they are" (seed: u64) {
  set_time_limit(120s)
  for machine in [random_lace(seed), varied_machine(seed, 12), cored_machine(seed)] {
    for region in regions_of(machine) {
      expected = split_by_pairs(machine, full_views(machine, region), region.bobbins).sorted()
      for width in [1, 2, 4] {
        expect split_by_patches(machine, region, width).sorted() == expected
      }
    }
  }
}

test "among the large shapes are cords that a glance shows to be whole, and ones that aren't whole" {
  set_time_limit(120s)
  shape = each(LargeShape.flat_braid, LargeShape.strip, LargeShape.long_strip, LargeShape.cut_ring)
  var glanced = 0, loose = 0
  for seed in 0..30 {
    machine = shape.machine(u64(seed))
    regions = regions_of(machine)
    glanced += regions.count(
      region => region.bobbins.size > 1 and is_plainly_whole(machine, region)
    )
    loose += groups_of(machine).size - regions.size
  }

  // A cut ring has room for only a few bobbins, whose crossings a glance misses. So has a short
  // strip, which gets only the first glance.
  expect loose > 0 and (glanced > 0 or shape is :cut_ring | :strip)
}

// One track of the ring also goes around a large wheel outside it.
test "a region whose tracks differ in length gets no glance" {
  discs = ring(18, 8)
  wheels = wheel_lines(discs + [beside(discs[0], 72, 0.0)])
  machines = List.filled_by(8, shift => loaded(wheels, [[0], [shift, shift + 8]], 16))
  expect machines.any(machine => machine is not none)
  for machine in machines.filter_map(machine => machine) {
    expect machine.tracks.cycles.map(cycle => cycle.size) == [144, 72]
    expect not is_plainly_whole(machine, regions_of(machine).remove(0))
  }
}

test "some of a region's notches show no crossing that all of them don't" (seed: u64) {
  set_time_limit(120s)
  var rng = random.new(seed)
  machine = varied_machine(seed, 9)
  starts = machine.plan.starts
  spacings = Set.of(starts.flat_map(a => starts.map(b => spacing(machine.tracks, a, b))))
  for region in regions_of(machine) {
    notches = region.tracks.flat_map(track => copy machine.tracks.cycles[track])
    (partial, full) =
      (views_of(machine, rng.sample(notches, notches.size / 2)), views_of(machine, notches))
    for i, view in full {
      expect partial[i].overs.list().all(over => view.overs.has(over) or not spacings.has(over))
    }
  }
}

fn expect_plain_dragging(machine: Machine, region: Region, view: View) {
  (starts, seats) = (machine.plan.starts, machine.tracks.seats)

  // Both pull on the bobbin that's first on the first track.
  bobbins = region.bobbins.sorted_by(a => (seats[starts[a]].track, seats[starts[a]].offset))
  for pull in Pull.all {
    (_, staying) = drag_along(bobbins, (moving, other) => {
      (over, under) = if pull is :lift { (other, moving) } else { (moving, other) }
      view.overs.has(spacing(machine.tracks, starts[over], starts[under]))
    })

    expect drags_all(machine, region, view, pull) == staying.is_empty()
  }
}

test "dragging by spacings agrees with trying every pair of bobbins" (seed: u64) {
  var rng = random.new(seed), view = View { overs: Spacings() }
  places: List<List<Int>> = [[0], [1], [0, 2], [1, 3, 5], [0, 2, 4], [0, 3]]
  machine = loaded_ring(12, [places[rng.below(6)], places[rng.below(6)]]) else return
  for _ in 0..rng.below(60) {
    view.overs.add((u32(rng.below(2)), u32(rng.below(2)), u32(rng.below(24))))
  }

  expect_plain_dragging(machine, regions_of(machine).remove(0), view)
}

test "dragging by spacings agrees with pairs where neither track's pattern divides the other's" (
  seed: u64,
) {
  var rng = random.new(seed), view = View { overs: Spacings() }
  machine =
    [0, 1].filter_map(shift => loaded_ring(12, [[0, 4, 8], [shift, shift + 6]], lap: 12)).remove(0)
  for _ in 0..rng.below(60) {
    view.overs.add((u32(rng.below(2)), u32(rng.below(2)), u32(rng.below(24))))
  }

  expect_plain_dragging(machine, regions_of(machine).remove(0), view)
}

test "dragging by spacings agrees with pairs on a grid's many tracks" (seed: u64) {
  var rng = random.new(seed), view = View { overs: Spacings() }
  side = 2 + rng.below(3)
  machine = loaded_machine(edit rng, grid(side, side), 0)
  for region in regions_of(machine) {
    view.overs = Spacings()
    for _ in 0..rng.below(20 * side * side) {
      (over, under) = (rng.below(region.tracks.size), rng.below(region.tracks.size))
      view.overs.add(
        (u32(region.tracks[over]), u32(region.tracks[under]), u32(rng.below(4 * side)))
      )
    }

    expect_plain_dragging(machine, region, view)
  }
}
