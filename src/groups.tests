import random
import vectors { vec2 }
import ./braids { can_take_turns, combs_straight, falls_apart }
import ./groups_model {
  groups_all_around, linked_parts, plain_groups, plain_overs, plainly_combed, twists_of,
  uncombed_groups, weaves_in_braid,
}
import ./permutation { Notch }
import ./samples { maypole, plait }
import ./shapes { grid, wheel_lines }
import ./spacings { Spacings }
import ./test_machines {
  LargeShape, all_bobbins, loaded_machine, machine_of, random_machine, unloaded, varied_machine,
  with_bobbins, with_only,
}
import ./ties { Ties, cored_machine }
import ./turning { turned }

test "a plait holds together, though any two of its strands fall apart" {
  expect groups_of(machine_of(plait)) == [[0, 1, 2]]
  expect groups_of(machine_of(plait.replace("bobbins gold", "//"))) == [[0], [1]]
}

test "switches can split one cord into two" {
  expect groups_of(machine_of(maypole)).size == 1
  expect groups_of(machine_of("{plait}switch A-B=keep")) == [[0, 2], [1]]
}

test "a core doesn't interlace with the sheath around it" {
  groups = groups_of(machine_of("{maypole}wheel Core 2\nbobbins black Core.1 Core.2"))
  expect groups.size == 2 and groups[1] == [16, 17]
}

// A square of 36 wheels. The track of W2.1 goes around that of W14.2, with no wheel in common, and
// the track of W29.3 shares wheels with both.
fn bridged_core() -> Text {
  kept = """
    switch all=pass W1-W7=keep W3-W4=keep W6-W7=keep W8-W9=keep W9-W15=keep
    switch W12-W13=keep W14-W15=keep W14-W20=keep W15-W16=keep
    switch W22-W23=keep W23-W29=keep W26-W32=keep W32-W33=keep
    """
  "{wheel_lines(grid(6, 6))}{kept}\n"
}

test "a core stays loose from its sheath when a loose strand shares a wheel with each" {
  expect groups_of(machine_of("{bridged_core()}bobbins red W2.1 W14.2")) == [[0], [1]]
  expect groups_of(machine_of("{bridged_core()}bobbins red W2.1 W14.2 W29.3")) == [[0], [1], [2]]
}

expect groups_of(machine_of("wheel A 4")).is_empty()

// The groups of bobbins that follow one another around four wheels of this size, and braid nothing.
fn ribbon_groups(strands: Size, size: Size) -> Size {
  notches = List.filled_by(strands, i => "B.{size / 2 + 1 + i}").join(" ")
  groups_of(machine_of("""
    wheel A {size}
    wheel B {size} on A 180
    wheel C {size} on A 90
    wheel D {size} on C 180
    switch all=pass A-C=keep
    bobbins red {notches}
    """)).size
}

test "a group past either limit on combing stays as it is" {
  expect ribbon_groups(16, 250) == 16
  expect ribbon_groups(17, 250) == 1 and ribbon_groups(2, 251) == 1
}

// None of these machines has room for a core, which only its wheels would tell from its sheath.
test "the groups are those that running a whole repeat shows" (seed: u64) {
  machine = random_machine(seed)
  views = plain_overs(machine)
  bobbins = all_bobbins(machine)
  expect groups_of(machine) == plainly_combed(machine, plain_groups(bobbins, views))
}

// A group holds together by itself, with no help from the strands that it's loose from.
fn expect_plain_groups(machine: Machine) {
  groups = groups_of(machine)
  for group in groups {
    expect groups_of(with_only(machine, group.map(bobbin => machine.plan.starts[bobbin]))).size == 1
  }

  expect groups == plainly_combed(machine, uncombed_groups(machine))
}

test "the groups are a whole repeat's on larger machines, with cores and separate trains" (
  seed: u64,
) {
  set_time_limit(120s)
  expect_plain_groups(varied_machine(seed, 9))
}

test "the groups are a whole repeat's where other strands join a core to its sheath" (seed: u64) {
  set_time_limit(120s)
  var rng = random.new(seed), starts = List<Notch>()
  machine = machine_of("{bridged_core()}bobbins red W2.1 W14.2 W29.3")
  for start in machine.plan.starts {
    cycle = machine.tracks.cycles[machine.tracks.seats[start].track]
    for notch in rng.sample(cycle, 1 + rng.below(2)) {
      if with_bobbins(unloaded(machine), starts + [notch]) is not none { starts.push(notch) }
    }
  }

  rng.shuffle(edit starts)
  expect_plain_groups(with_bobbins(unloaded(machine), starts) else panic("they were found to fit"))
}

test "the groups are a whole repeat's where strands may weave between cores" (seed: u64) {
  set_time_limit(120s)
  expect_plain_groups(cored_machine(seed))
}

fn lie_within(parts: [List<Bobbin>], wholes: [List<Bobbin>]) -> Bool {
  parts.all(part => wholes.any(whole => part.all(bobbin => whole.has(bobbin))))
}

// A few of the machine's bobbins, since a few are the likeliest to be loose.
fn thinned(edit rng: random.Rng, machine: Machine) -> Machine {
  starts = machine.plan.starts
  with_only(machine, rng.sample(starts, min(2 + rng.below(4), starts.size)))
}

test "the groups are those that a look from every 15 degrees shows, but for grazes" (seed: u64) {
  set_time_limit(120s)
  var rng = random.new(seed)
  for full in [random_machine(seed), varied_machine(seed, 5), cored_machine(seed)] {
    machine = thinned(edit rng, full)
    (finest, coarsest) = groups_all_around(machine)
    expect lie_within(finest, groups_of(machine)) and lie_within(groups_of(machine), coarsest)
  }
}

test "turning a machine doesn't change its groups, unless a graze decides them" (seed: u64) {
  set_time_limit(120s)
  var rng = random.new(seed)
  machine = thinned(edit rng, random_machine(seed))
  (finest, coarsest) = groups_all_around(machine)
  if finest != coarsest { return }
  for turns in [rng.float(), rng.float(), F64(rng.below(24)) / 24.0] {
    move = vec2(rng.float(), rng.float()).scale([0.0, 100.0, 1e8][rng.below(3)])
    expect groups_of(turned(machine, turns, move)) == groups_of(machine)
  }
}

// A few bobbins on a small grid with a few kept switches, where strands often twist and untwist.
fn sparse_machine(seed: u64) -> Machine {
  var rng = random.new(seed)
  discs = grid(2 + rng.below(3), 2 + rng.below(2))
  thinned(edit rng, loaded_machine(edit rng, discs, rng.below(3)))
}

test "no strands that could be combed straight are left in a group" (seed: u64) {
  set_time_limit(120s)
  for i in 0..10 {
    machine = sparse_machine(seed +% u64(i))
    expect groups_of(machine).all(group => group.size == 1 or not combs_straight(machine, group))
  }
}

test "combing never parts a group that couldn't be combed straight" (seed: u64) {
  set_time_limit(120s)
  for i in 0..10 {
    machine = sparse_machine(seed +% u64(i))
    groups = groups_of(machine)
    expect uncombed_groups(machine)
      .all(group => groups.has(group) or combs_straight(machine, group))
  }
}

test "many sparse machines have a group that only combing parts" {
  set_time_limit(120s)
  machines = List.filled_by(200, seed => sparse_machine(u64(seed)))
  expect machines.count(
    machine => uncombed_groups(machine)
      .any(group => group.size > 1 and combs_straight(machine, group))
  ) >= 10
}

test "a graze seldom decides a random machine's groups" {
  set_time_limit(120s)
  var rng = random.new(0), decided = 0
  for seed in 0..100 {
    (finest, coarsest) = groups_all_around(thinned(edit rng, random_machine(u64(seed))))
    if finest != coarsest { decided += 1 }
  }

  expect decided <= 5
}

test "whatever goes over what, a region is split until no rule can split it further" (seed: u64) {
  set_time_limit(120s)
  var rng = random.new(seed), view = View { overs: Spacings() }, overs = Set<(Bobbin, Bobbin)>()
  var plan = unloaded(machine_of("{wheel_lines(grid(6, 4))}switch all=pass"))
  for _ in 0..12 { plan.set_switch(rng.below(plan.switches.size), :keep) }
  var starts = List<Notch>()
  for _ in 0..10 {
    fuller = starts + [Notch(rng.below(plan.layout.notch_count()))]
    if with_bobbins(plan, fuller) is some(loaded) { starts = loaded.plan.starts }
  }

  machine = with_bobbins(plan, starts) else panic("they were found to fit")
  for a in starts {
    for b in starts {
      if rng.below(3) == 0 { view.overs.add(spacing(machine.tracks, a, b)) }
    }
  }

  for i, a in starts {
    for j, b in starts {
      if view.overs.has(spacing(machine.tracks, a, b)) { overs.add((Bobbin(i), Bobbin(j))) }
    }
  }

  for region in regions_of(machine) {
    expected = linked_parts(region.bobbins, Ties(machine), [overs]).sorted()
    for few in [1, 3, few_strands] {
      expect split_up(machine, [view], region.bobbins, few).sorted() == expected
    }
  }
}

test "two strands that are twisted together are never in different groups" (seed: u64) {
  machine = random_machine(seed)
  groups = groups_of(machine)
  for (a, b), twist in twists_of(machine) {
    expect twist == 0 or groups.any(group => group.has(a) and group.has(b))
  }
}

test "a strand is in one group with the cores that the braid shows it hooking in turn" (seed: u64) {
  set_time_limit(120s)
  machine = cored_machine(seed)
  expect lie_within(weaves_in_braid(machine), groups_of(machine))
}

test "many cored machines have a strand that hooks two cores in turn" {
  set_time_limit(120s)
  machines = List.filled_by(40, seed => cored_machine(u64(seed)))
  expect machines.count(machine => not weaves_in_braid(machine).is_empty()) >= 10
}

test "the groups that a region is split into make braids that lie side by side" (seed: u64) {
  set_time_limit(120s)
  machine = varied_machine(seed, 5)
  groups = groups_of(machine)
  for region in regions_of(machine) {
    parts = groups.filter(group => region.bobbins.has(group[0]))
    expect parts.flat_map(part => copy part).sorted() == region.bobbins
    expect parts.size == 1 or falls_apart(machine, parts)
  }
}

test "strands that hold each other can't take turns, and their braid doesn't fall apart" {
  (three, round) = (machine_of(plait), machine_of(maypole))
  (red, white) = (List.filled_by(8, i => Bobbin(i)), List.filled_by(8, i => Bobbin(8 + i)))
  expect not falls_apart(three, [[0, 1], [2]]) and not can_take_turns(three, [0, 1], [2], 6)
  expect not falls_apart(round, [red, white]) and not can_take_turns(round, red, white, 12)
  expect falls_apart(three, [[0], [1]])
  expect can_take_turns(
    machine_of("{maypole}wheel Core 2\nbobbins black Core.1 Core.2"),
    red + white,
    [16, 17],
    12,
  )
}

test "layers part any machine's strands just as trying each pair does" (
  shape: LargeShape,
  seed: u64,
) {
  set_time_limit(120s)
  for machine in [shape.machine(seed), varied_machine(seed, 12), cored_machine(seed)] {
    for region in regions_of(machine) {
      views = views_of(machine, region.notches(machine))
      expect split_up(machine, views, region.bobbins, few: 1).sorted()
        == split_by_pairs(machine, views, region.bobbins).sorted()
    }
  }
}

// What the shortcuts have to agree with: trying each pair, with the crossings of every notch.
pub fn split_plainly(machine: Machine, region: Region) -> List<List<Bobbin>> {
  split_by_pairs(machine, views_of(machine, region.notches(machine)), region.bobbins)
}

// Whether the bobbin that's first on the region's first track drags all the others, pair by pair.
pub fn drags_all_plainly(machine: Machine, region: Region, view: View, pull: Pull) -> Bool {
  (starts, seats) = (machine.plan.starts, machine.tracks.seats)
  bobbins = region.bobbins.sorted_by(a => (seats[starts[a]].track, seats[starts[a]].offset))
  (_, staying) = drag_along(bobbins, (moving, other) => {
    (over, under) = if pull is :lift { (other, moving) } else { (moving, other) }
    view.overs.has(spacing(machine.tracks, starts[over], starts[under]))
  })

  staying.is_empty()
}
