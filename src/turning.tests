// Walks around a machine, or turns it on the desk.
import math { tau }
import vectors { vec2 }
import ./crossings { Bobbin }
import ./layout { Disc, Layout, Point }
import ./machine { Machine }
import ./paths { Paths, samples_per_step }
import ./permutation { Notch }
import ./plan { Plan }
import ./test_machines { repeat_of, with_bobbins }

// Between two samples, strands can get almost this far past each other, and come back.
const graze = 0.1

// The pairs in which the first goes over the second in a whole repeat, as seen from one direction.
// `clear` leaves out those that only just graze, and `close` has those that only just miss too.
pub data Sight { clear: Set<(Bobbin, Bobbin)>, close: Set<(Bobbin, Bobbin)> }

// A sight every 15 degrees, from the line through the first switch, or else from the front.
pub fn sights_of(machine: Machine) -> List<Sight> {
  layout = machine.plan.layout
  var line: Point = vec2(0.0, 1.0)
  if layout.meshes.first() is some(mesh) {
    line = layout.wheel_of(mesh.meeting.left).disc.center
      - layout.wheel_of(mesh.meeting.right).disc.center
  }

  (paths, repeat) = (Paths(machine.plan), repeat_of(machine))
  ways = machine.plan.starts.map(start => way_from(machine, paths, start, repeat))
  List.filled_by(24, i => sight_of(ways, spun(line.normalize_or_zero(), F64(15 * i) / 360.0)))
}

// Where a bobbin is at each sample of these steps.
fn way_from(machine: Machine, paths: Paths, start: Notch, steps: Int) -> List<Point> {
  var notch = start, way = List<Point>()
  for _ in 0..steps {
    notch = machine.tracks.step.targets[notch]
    for sample in 0..samples_per_step { way.push(paths.on_way_to(notch, sample)) }
  }

  way
}

fn sight_of(ways: [List<Point>], toward_viewer: Point) -> Sight {
  var sight = Sight { clear: Set(), close: Set() }
  for a, way in ways {
    for b, other in ways[..a] {
      // Going around twice joins the repeat's end to its start.
      var side = 0
      for at in 0..2 * way.size {
        apart = way[at % way.size] - other[at % way.size]
        (across, is_nearer) = (apart.cross(toward_viewer), apart.dot(toward_viewer) > 0.0)
        pair = if is_nearer { (Bobbin(a), Bobbin(b)) } else { (Bobbin(b), Bobbin(a)) }
        if across.abs() <= graze {
          sight.close.add(pair)
        } else if replace(edit side, if across > 0.0 { 1 } else { -1 }) == -side {
          sight.clear.add(pair)
          sight.close.add(pair)
        }
      }
    }
  }

  sight
}

// Clockwise, about 0 0.
fn spun(point: Point, turns: F64) -> Point {
  point.rotate(vec2((tau * turns).cos(), (tau * turns).sin()))
}

// A machine of one train, turned clockwise and then moved, with its bobbins on the same paths. Its
// first wheel has to have a notch at the top, so it starts up to a step later.
pub fn turned(machine: Machine, turns: F64, move: Point) -> Machine {
  layout = machine.plan.layout
  discs =
    layout.wheels.map(wheel => Disc { ..wheel.disc, center: spun(wheel.disc.center, turns) + move })
  var plan = Plan(Layout(layout.names, discs))
  for mesh, switch in machine.plan.switches { plan.set_switch(mesh, switch) }
  empty = Machine(plan)
  late = (-turns * discs[0].radius()).floor_mod(1.0)
  skipped = (late * F64(samples_per_step)).round().to_int_clamped(0, samples_per_step)
  (paths, new_paths) = (Paths(machine.plan), Paths(plan))
  notches = List.filled_by(layout.notch_count(), notch => Notch(notch))
  starts = machine.plan.starts.map(start => {
    way = way_from(machine, paths, start, 3).map(point => spun(point, turns) + move)
    nearest = notches.filter(notch => {
      new_way = way_from(empty, new_paths, notch, 2)
      gaps = List.filled_by(new_way.size, at => (new_way[at] - way[skipped + at]).length())
      gaps.all(gap => gap < 0.5)  // The samples can be half of one out of step.
    })

    [notch] = nearest else panic("just one notch is on the same path")
    notch
  })

  with_bobbins(plan, starts) else panic("bobbins on the same paths don't collide")
}
