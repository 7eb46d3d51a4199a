import big { Nat }
import ./fingerprint { fingerprint, recorded_braid }
import ./layout
import ./machine { Machine }
import ./samples { plait }
import ./test_machines { crossings_of, machine_of, random_machine }

test "a plait brings each outer strand under the middle one in turn" {
  turns: List<(Int, Bool)> = [(0, false), (1, true)]
  expect recorded_braid(machine_of(plait), 6) == turns + turns + turns
}

test "on a clockwise wheel, the strand in front moves to the left" {
  machine = machine_of("wheel A 4\nbobbins red A.2 A.4")
  expect crossings_of(machine, 4) == [
    Crossing { lane: 0, left: 1, right: 0, is_left_over: false },
    Crossing { lane: 0, left: 0, right: 1, is_left_over: false },
  ]
}

// Where each bobbin is, `lag` before the end of this step, without the table of paths.
fn plain_points(machine: Machine, step: Int, lag: F64) -> List<Point> {
  plan = machine.plan
  machine.notches_after(Nat.from_u64(u64(step))).map(notch => {
    for index, mesh in plan.layout.meshes {
      if plan.switches[index] is :pass and lag > mesh.lag {
        if notch == mesh.meeting.left { return plan.layout.point(mesh.meeting.right, lag) }
        if notch == mesh.meeting.right { return plan.layout.point(mesh.meeting.left, lag) }
      }
    }

    plan.layout.point(notch, lag)
  })
}

// The plain version looks five times as often, from a little to one side so that nothing is
// abreast.
test "the crossings make the same braid as a closer look at the bobbins does" (seed: u64) {
  (machine, steps, looks) = (random_machine(seed), 5, 40)
  var before = plain_points(machine, 0, 0.0), expected = List<(Int, Bool)>()
  var lanes = Recorder(Paths(machine.plan), machine.plan.starts).order()
  for look in 0..steps * looks {
    points = plain_points(machine, look / looks + 1, 1.0 - F64(look % looks + 1) / F64(looks))
    for a, point in points {
      expect (point - before[a]).length() < 0.2  // No bobbin jumps.
      expect points[..a].all(other => (point - other).length() >= layout.clearance)
    }

    for _ in 0..lanes.size {
      for lane in 0..lanes.size - 1 {
        (left, right) = (points[lanes[lane]], points[lanes[lane + 1]])
        if (left.x * 1024.0).round() + left.y / 1e4 <= (right.x * 1024.0).round() + right.y / 1e4 {
          continue
        }

        expected.push((lane, left.y > right.y))
        lanes.swap(lane, lane + 1)
      }
    }

    before = points
  }

  expect fingerprint(lanes.size, recorded_braid(machine, steps))
    == fingerprint(lanes.size, expected)
}

test "each crossing names the bobbins that are in its lanes" (seed: u64) {
  machine = random_machine(seed)
  var lanes = Recorder(Paths(machine.plan), machine.plan.starts).order()
  for crossing in crossings_of(machine, 10) {
    expect (lanes[crossing.lane], lanes[crossing.lane + 1]) == (crossing.left, crossing.right)
    lanes.swap(crossing.lane, crossing.lane + 1)
  }
}
