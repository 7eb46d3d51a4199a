import random
import ./groups { drags_all_plainly, groups_of, split_plainly }
import ./groups_model { plainly_combed }
import ./regions { regions_of }
import ./shapes { beside, grid, ring, wheel_lines }
import ./spacings { Spacings, spacing }
import ./test_machines { LargeShape, loaded_machine, machine_of, varied_machine }

fn loaded_ring(wheels: Size, places: [[Int]], lap: Size = 6) -> Machine? {
  loaded("ring 4 {List.filled_by(wheels, i => "W{i}").join(" ")}\n", places, lap)
}

// Every switch passes, and each track has a bobbin at each of its places in every lap, unless they
// collide.
fn loaded(wheels: Str, places: [[Int]], lap: Size) -> Machine? {
  var text = "{wheels}switch all=pass\n"
  empty = machine_of(text)
  for track, cycle in empty.tracks.cycles {
    for offset, notch in cycle {
      if places[track].has(offset % lap) {
        text.add("bobbins red {empty.plan.layout.notch_name(notch)}\n")
      }
    }
  }

  machine_of(text) catch _ { return none }
}

test "a glance at a large ring says that it's whole only if it is" {
  set_time_limit(120s)
  places: List<List<Int>> = [[], [0], [1], [0, 2], [1, 3], [0, 2, 4], [1, 3, 5], [0, 3]]
  machine = loaded_ring(36, [places[each(0, 1, 3, 5, 7)], places[each(0..8)]]) else return
  for region in regions_of(machine) {
    is_whole = split_plainly(machine, region).size == 1
    expect is_whole or not is_plainly_whole(machine, region)
    if region.bobbins.size == 72 { expect is_plainly_whole(machine, region) }
  }
}

test "a glance at a row, a grid or a ring with kept switches never changes its groups" (
  shape: LargeShape,
  seed: u64,
) {
  set_time_limit(120s)
  machine = shape.machine(seed)
  expected = regions_of(machine).flat_map(region => split_plainly(machine, region))
  expect groups_of(machine) == plainly_combed(machine, expected)
}

test "among the large shapes are cords that a glance shows to be whole, and ones that aren't whole" {
  set_time_limit(120s)
  shape = each(LargeShape.flat_braid, LargeShape.strip, LargeShape.long_strip, LargeShape.cut_ring)
  var glanced = 0, loose = 0
  for seed in 0..30 {
    machine = shape.machine(u64(seed))
    regions = regions_of(machine)
    glanced += regions.count(
      region => region.bobbins.size > 1 and is_plainly_whole(machine, region)
    )
    loose += groups_of(machine).size - regions.size
  }

  // A cut ring has room for only a few bobbins, whose crossings a glance misses. So has a short
  // strip, which gets only the first glance.
  expect loose > 0 and (glanced > 0 or shape is :cut_ring | :strip)
}

// One track of the ring also goes around a large wheel outside it.
test "a region whose tracks differ in length gets no glance" {
  discs = ring(18, 8)
  wheels = wheel_lines(discs + [beside(discs[0], 72, 0.0)])
  machines = List.filled_by(8, shift => loaded(wheels, [[0], [shift, shift + 8]], 16))
  expect machines.any(machine => machine is not none)
  for machine in machines.filter_map(machine => machine) {
    expect machine.tracks.cycles.map(cycle => cycle.size) == [144, 72]
    expect not is_plainly_whole(machine, regions_of(machine).remove(0))
  }
}

test "some of a region's notches show no crossing that all of them don't" (seed: u64) {
  set_time_limit(120s)
  var rng = random.new(seed)
  machine = varied_machine(seed, 9)
  starts = machine.plan.starts
  spacings = Set.of(starts.flat_map(a => starts.map(b => spacing(machine.tracks, a, b))))
  for region in regions_of(machine) {
    notches = region.tracks.flat_map(track => copy machine.tracks.cycles[track])
    (partial, full) =
      (views_of(machine, rng.sample(notches, notches.size / 2)), views_of(machine, notches))
    for i, view in full {
      expect partial[i].overs.list().all(over => view.overs.has(over) or not spacings.has(over))
    }
  }
}

fn expect_plain_dragging(machine: Machine, region: Region, view: View) {
  for pull in Pull.all {
    expect drags_all(machine, region, view, pull) == drags_all_plainly(machine, region, view, pull)
  }
}

test "dragging by spacings agrees with trying every pair of bobbins" (seed: u64) {
  var rng = random.new(seed), view = View { overs: Spacings() }
  places: List<List<Int>> = [[0], [1], [0, 2], [1, 3, 5], [0, 2, 4], [0, 3]]
  machine = loaded_ring(12, [places[rng.below(6)], places[rng.below(6)]]) else return
  for _ in 0..rng.below(60) {
    view.overs.add((u32(rng.below(2)), u32(rng.below(2)), u32(rng.below(24))))
  }

  expect_plain_dragging(machine, regions_of(machine).remove(0), view)
}

test "dragging by spacings agrees with pairs where neither track's pattern divides the other's" (
  seed: u64,
) {
  var rng = random.new(seed), view = View { overs: Spacings() }
  machine =
    [0, 1].filter_map(shift => loaded_ring(12, [[0, 4, 8], [shift, shift + 6]], lap: 12)).remove(0)
  for _ in 0..rng.below(60) {
    view.overs.add((u32(rng.below(2)), u32(rng.below(2)), u32(rng.below(24))))
  }

  expect_plain_dragging(machine, regions_of(machine).remove(0), view)
}

test "dragging by spacings agrees with pairs on a grid's many tracks" (seed: u64) {
  var rng = random.new(seed), view = View { overs: Spacings() }
  side = 2 + rng.below(3)
  machine = loaded_machine(edit rng, grid(side, side), 0)
  for region in regions_of(machine) {
    view.overs = Spacings()
    for _ in 0..rng.below(20 * side * side) {
      (over, under) = (rng.below(region.tracks.size), rng.below(region.tracks.size))
      view.overs.add(
        (u32(region.tracks[over]), u32(region.tracks[under]), u32(rng.below(4 * side)))
      )
    }

    expect_plain_dragging(machine, region, view)
  }
}
