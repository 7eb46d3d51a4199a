import ./fingerprint { fingerprint, recorded_braid }
import ./groups { groups_of }
import ./plain_tension { plain_relax }
import ./samples { flat, maypole, plait, square }
import ./test_machines { Wide, machine_of, random_machine, varied_machine }
import ./ties { cored_machine }

fn slices_of(cord: Cord) -> List<Points> {
  List.filled_by(cord.slice_count(), at => cord.slice(at))
}

// The plain version goes back a step at a time.
fn slack_slices(machine: Machine, steps: Size) -> List<Points> {
  paths = Paths(machine.plan)
  var notches = machine.plan.starts, slices = List<Points>()
  for _ in 0..steps {
    for sample in reverse 0..samples_per_step {
      slices.push(Points.of(notches.size, i => paths.on_way_to(notches[i], sample)))
    }

    for edit notch in notches { notch = machine.tracks.step.sources[notch] }
  }

  slices.push(Points.of(notches.size, i => paths.at_rest(notches[i])))
  slices.reverse()
  slices
}

// The braid that these slices make, when they're joined by straight lines.
fn braid_of(slices: [Points]) -> List<Int> {
  var lanes =
    List.filled_by(slices[0].count, i => i).sorted_by(i => (slices[0].at(i).x, slices[0].at(i).y))
  var crossings = List<(Int, Bool)>()
  for at in 1..slices.size {
    for part in 1..=4 {
      points = List.filled_by(lanes.size, i => if part == 4 {
        slices[at].at(i)
      } else {
        slices[at - 1].at(i).mix(slices[at].at(i), F64(part) / 4.0)
      })

      for next in 1..lanes.size {
        for lane in reverse 0..next {
          (left, right) = (points[lanes[lane]], points[lanes[lane + 1]])
          if left.x < right.x or (left.x == right.x and left.y < right.y) { break }
          crossings.push((lane, left.y > right.y))
          lanes.swap(lane, lane + 1)
        }
      }
    }
  }

  fingerprint(lanes.size, crossings)
}

fn expect_same_braid(machine: Machine, steps: Size) {
  tight = slices_of(shape(machine, groups_of(machine), steps))
  expect braid_of(tight) == braid_of(slack_slices(machine, (tight.size - 1) / samples_per_step))
}

test "tension never pulls one strand through another" {
  set_time_limit(120s)
  expect_same_braid(machine_of(each(maypole, flat, square)), 4)
}

test "tension keeps the braid of a random machine" {
  set_time_limit(120s)
  expect_same_braid(random_machine(u64(each(0..12))), 2)
}

test "tension keeps the braid of a larger machine, with cores and separate trains" {
  set_time_limit(120s)
  expect_same_braid(varied_machine(u64(each(0..6)), 9), 2)
}

test "tension keeps the braid where a strand is gathered with the cores that it weaves between" {
  set_time_limit(120s)
  expect_same_braid(cored_machine(u64(each(0..12))), 24)
}

test "the cord grows as the recorded crossings do, and ends at the bobbins" {
  machine = machine_of(maypole)
  slices = slices_of(shape(machine, groups_of(machine), 10, rounds: 0))
  expect braid_of(slices) == fingerprint(16, recorded_braid(machine, 16))
  expect slices.last() == Points.of(16, i => Paths(machine.plan).at_rest(machine.plan.starts[i]))
}

fn listed(points: Points) -> List<Point> { List.filled_by(points.count, i => points.at(i)) }

// The plain version takes each round in full.
fn plain_shape(machine: Machine, steps: Size, rounds: Size) -> List<List<Point>> {
  var slices = slack_slices(machine, steps + 6).map(listed)
  centers = listed(centers_of(machine, groups_of(machine)))
  var orders = List.filled(slices.size, List.filled_by(centers.size, i => Bobbin(i)))
  for _ in 0..rounds {
    for at in 1..slices.size - 1 {
      pull = if min(at, slices.size - 1 - at) < fan_slices { 0.0 } else { gathering }
      slices.edit_three(
        at - 1,
        at,
        at + 1,
        (above, slice, below) => plain_relax(
          edit slice,
          edit orders[at],
          above,
          below,
          centers,
          pull,
        ),
      )
    }
  }

  slices
}

fn expect_plain_shape(machine: Machine, steps: Size, rounds: Size) {
  expect slices_of(shape(machine, groups_of(machine), steps, rounds)).map(listed)
    == plain_shape(machine, steps, rounds)
}

test "a cord's shape is exactly the one that taking each round in full gives" {
  set_time_limit(120s)
  seed = each(0..12)
  expect_plain_shape(random_machine(u64(seed)), seed, 5 * seed)
}

test "a cord that's long enough to stay folded has the plain version's shape" {
  set_time_limit(120s)
  machine = machine_of(each(plait, "wheel A 5\nbobbins red A.1 A.2 A.4", "{plait}switch A-B=keep"))
  (steps, rounds) = (each(40, 41), each(1, 30))
  expect shape(machine, groups_of(machine), steps, rounds).hidden_laps() > 0
  expect_plain_shape(machine, steps, rounds)
}

test "a larger machine's cord, with cores and separate trains, has the plain version's shape" {
  set_time_limit(120s)
  seed = each(0..12)
  expect_plain_shape(varied_machine(u64(seed), 9), 2 * seed, 12)
}

test "a wide cord that's folded has the plain version's shape" {
  set_time_limit(120s)
  machine = each(Wide.round, Wide.flat, Wide.square).machine()
  expect shape(machine, groups_of(machine), 25, 6).hidden_laps() > 0
  expect_plain_shape(machine, 25, 6)
}

test "a cord doesn't stay folded if bobbins' numbers settle their order" {
  machine = machine_of("wheel A 2\nwheel B 2 at 0 20\nbobbins red A.1 A.2 B.2 B.1")
  expect shape(machine, groups_of(machine), 30, 3).hidden_laps() == 0
  expect_plain_shape(machine, 30, 3)
}
