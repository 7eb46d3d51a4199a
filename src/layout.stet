// The wheels on the base plate: which of them mesh, which way each turns, and which notches meet.
//
// The plate is seen from above, with x to the right and y toward the viewer, who stands at its
// front edge. A wheel's radius is its number of notches, so that notches are equally far apart on
// every wheel.
import math { tau }
import vectors { Vec2, vec2 }
import ./collision { Meeting }
import ./names { Names }
import ./permutation { Notch, NotchCount }

// How far two rims may be from touching and still mesh, which lets a user round a position.
const mesh_tolerance = 0.05

// How far two notches may be from meeting exactly, as a part of a step.
const timing_tolerance = 0.02

// The room between wheels that don't mesh. Bobbins never come closer than this, which recording
// their crossings relies on.
pub const clearance = 2.0

pub type Point = Vec2<F64>
pub type WheelSize = Int where 2 <= it <= 0xffff_ffff

// A wheel as the user lays it down.
pub data Disc { size: WheelSize, center: Point }

pub table Turn     | sign: Int {
  clockwise        | 1
  counterclockwise | -1
}

// A wheel's notches are numbered clockwise from `first_notch`, which stands `phase` of a notch
// clockwise from the top.
pub data Wheel { disc: Disc, first_notch: Notch, turn: Turn, phase: F64 }

// The notches meet `lag` of a step before the step ends. The left one is on the earlier wheel.
pub data Mesh { meeting: Meeting, lag: F64 }

// The meshes are in the order of their left wheels, and then of their right.
pub type Layout {
  pub readonly names: Names,
  pub readonly wheels: List<Wheel>,
  pub readonly meshes: List<Mesh>,
  pub readonly wheel_indexes: List<u32>,  // for each notch
  mesh_numbers: List<u32>,                // for each notch, from 1, or 0 if it meets no other
}

pub table Fault | description: Str {
  overlapping   | "overlap"
  too_close     | "are too close for bobbins to pass between them, but don't mesh"
  jammed        | "jam, since they close a loop of an odd number of wheels"
  out_of_time   | "close a loop in which their notches don't meet"
  crowded       | "mesh less than one notch away from another mesh"
}

pub type LayoutError =
  | no_wheels
  | too_many_notches
  | bad_pair(first: Text, second: Text, fault: Fault)

pub fn LayoutError.message(self) -> Text {
  match self {
    :no_wheels => "the machine has no wheels"
    :too_many_notches => "the wheels have more than 4294967295 notches in all"
    :bad_pair(first, second, fault) => "wheels {first} and {second} {fault.description}"
  }
}

// Two wheels, by their indexes, and what's wrong with them.
data BadPair { first: Size, second: Size, fault: Fault }

pub fn Layout.new(take names: Names, take discs: List<Disc>) -> Layout {
  var layout = unnamed_layout(discs) catch BadPair(pair) {
    fail LayoutError.bad_pair(names.at(pair.first), names.at(pair.second), pair.fault)
  }

  layout.names = names
  layout
}

fn unnamed_layout(discs: [Disc]) -> Layout {
  if discs.is_empty() { fail LayoutError.no_wheels }
  notch_count = NotchCount.of(discs.sum(disc => disc.size)) else fail LayoutError.too_many_notches
  neighbors = neighbors_of(discs)
  wheels = geared(discs, neighbors)
  var meshes = List<Mesh>(), mesh_numbers = List.filled(notch_count, u32(0))
  for index, wheel in wheels {
    for other in neighbors[index] {
      if is_crowded(discs, index, other, neighbors[index]) {
        fail BadPair { first: index, second: other, fault: :crowded }
      }

      if other < index { continue }
      if wheel.turn == wheels[other].turn {
        fail BadPair { first: index, second: other, fault: :jammed }
      }

      mesh = mesh_between(wheel, wheels[other])
        else fail BadPair { first: index, second: other, fault: :out_of_time }
      for notch in [mesh.meeting.left, mesh.meeting.right] {
        // The tolerance can let two meshes that are all but a notch apart fall in the same step.
        if replace(edit mesh_numbers[notch], u32(meshes.size + 1)) != 0 {
          fail BadPair { first: index, second: other, fault: :crowded }
        }
      }

      meshes.push(mesh)
    }
  }

  var wheel_indexes = List<u32>()
  for index, disc in discs { wheel_indexes.grow_by(disc.size, u32(index)) }
  Layout { names: Names(), wheels, meshes, wheel_indexes, mesh_numbers }
}

pub fn Layout.notch_count(self) -> Size { @wheel_indexes.size }
pub fn Layout.wheel_of(self, notch: Notch) -> read Wheel { @wheels[@wheel_indexes[notch]] }

// The index of the mesh that a notch has gone through when it comes to rest here.
pub fn Layout.mesh_at(self, notch: Notch) -> Size? { Size.of(Int(@mesh_numbers[notch]) - 1) }

// Such as A.1, for the first notch of wheel A.
pub fn Layout.notch_name(self, notch: Notch) -> Text {
  "{@wheel_name(notch)}.{notch - @wheel_of(notch).first_notch + 1}"
}

fn Layout.wheel_name(self, notch: Notch) -> Str { @names.at(@wheel_indexes[notch]) }

// Such as A-B, for the switch between wheels A and B.
pub fn Layout.switch_name(self, meeting: Meeting) -> Text {
  "{@wheel_name(meeting.left)}-{@wheel_name(meeting.right)}"
}

// The index of a switch's mesh. Its name can have the two wheels in either order.
pub fn Layout.find_switch(self, name: Str) -> Size? {
  (first, second) = name.cut('-')
  (a, b) = (try @names.find(first), try @names.find(try second))
  wanted = (u32(min(a, b)), u32(max(a, b)))
  index = @meshes.partition_point(mesh => @wheels_at(mesh) < wanted)
  if @wheels_at(try @meshes.get(index)) == wanted { index } else { none }
}

fn Layout.wheels_at(self, mesh: Mesh) -> (u32, u32) {
  (@wheel_indexes[mesh.meeting.left], @wheel_indexes[mesh.meeting.right])
}

// Where the notch that comes to rest at `notch` is, `lag` of a step before it gets there.
pub fn Layout.point(self, notch: Notch, lag: F64) -> Point {
  wheel = @wheel_of(notch)
  around = wheel.phase + F64(notch - wheel.first_notch) - F64(wheel.turn.sign) * lag
  wheel.disc.center + heading(around / wheel.disc.radius()).scale(wheel.disc.radius())
}

pub fn Disc.radius(self) -> F64 { F64(@size) }

// A unit vector, this many turns clockwise from the top of the plate.
pub fn heading(turns: F64) -> Point {
  angle = tau * turns.floor_mod(1.0)
  vec2(angle.sin(), -angle.cos())
}

// The direction of another wheel, in notches clockwise from the top.
fn Disc.bearing(self, other: Disc) -> F64 {
  offset = other.center - @center
  offset.x.atan2(-offset.y) / tau * @radius()
}

// For each wheel, the wheels that it meshes with, in order. Sweeping from left to right leaves out
// most of the pairs that are far apart.
fn neighbors_of(discs: [Disc]) -> List<List<Size>> {
  lefts = discs.map(disc => disc.center.x - disc.radius())
  order = List.filled_by(discs.size, index => Size(index)).sorted_by(index => lefts[index])
  var neighbors = List.filled(discs.size, List<Size>())
  for rank, a in order {
    for b in order[rank + 1..] {
      if lefts[b] > discs[a].center.x + discs[a].radius() + clearance { break }
      gap = (discs[a].center - discs[b].center).length() - discs[a].radius() - discs[b].radius()
      if gap >= clearance { continue }
      if gap.abs() > mesh_tolerance {
        fault: Fault = if gap < 0.0 { :overlapping } else { :too_close }
        fail BadPair { first: min(a, b), second: max(a, b), fault }
      }

      neighbors[a].push(b)
      neighbors[b].push(a)
    }
  }

  for edit list in neighbors { list.sort() }
  neighbors
}

// The first wheel of each train turns clockwise, with a notch at the top. It drives the others,
// each of which is timed to the wheel that drives it.
fn geared(discs: [Disc], neighbors: [List<Size>]) -> List<Wheel> {
  var wheels = List<Wheel>(), first_notch = 0
  for disc in discs {
    wheels.push(Wheel { disc, first_notch: Notch(first_notch), turn: :clockwise, phase: 0.0 })
    first_notch += disc.size
  }

  var is_driven = List.filled(discs.size, false), drivers = Deque<Size>()
  for first in 0..discs.size {
    if not replace(edit is_driven[first], true) { drivers.push_back(first) }
    while drivers.pop_front() is some(driver) {
      for next in neighbors[driver] {
        if replace(edit is_driven[next], true) { continue }
        wheels.edit_two(driver, next, (from, to) => to.time_to(from))
        drivers.push_back(next)
      }
    }
  }

  wheels
}

fn Wheel.time_to(edit self, driver: Wheel) {
  @turn = if driver.turn is :clockwise { :counterclockwise } else { :clockwise }
  @phase = fraction(@disc.bearing(driver.disc) + F64(@turn.sign) * driver.lag_at(@disc))
}

// How long before the end of each step one of this wheel's notches faces the other wheel.
fn Wheel.lag_at(self, other: Disc) -> F64 {
  fraction(F64(@turn.sign) * (@phase - @disc.bearing(other)))
}

// The fractional part, except that a number just below a whole one counts as that one.
fn fraction(n: F64) -> F64 { (n + timing_tolerance).floor_mod(1.0) - timing_tolerance }

// Where the notch that faces the other wheel, `lag` before the end of a step, comes to rest. It's
// none if no notch faces it then.
fn Wheel.notch_facing(self, other: Disc, lag: F64) -> Notch? {
  around = @disc.bearing(other) - @phase + F64(@turn.sign) * lag
  if (around - around.round()).abs() > timing_tolerance { return none }
  nearest = around.round().to_int() else panic("a bearing is within a turn of the top")
  @first_notch + Notch(nearest.floor_mod(@disc.size))
}

// It's none if the wheels are out of time.
fn mesh_between(left: Wheel, right: Wheel) -> Mesh? {
  lag = left.lag_at(right.disc)
  (left_notch, right_notch) =
    (try left.notch_facing(right.disc, lag), try right.notch_facing(left.disc, lag))
  Mesh {
    meeting: Meeting {
      left: left_notch,
      right: right_notch,
      faces_at_rest: lag <= timing_tolerance,
    },
    lag,
  }
}

// A notch can only pass one switch in a step.
fn is_crowded(discs: [Disc], wheel: Size, other: Size, neighbors: [Size]) -> Bool {
  disc = discs[wheel]
  neighbors.any(third => {
    apart = (disc.bearing(discs[other]) - disc.bearing(discs[third])).floor_mod(disc.radius())
    third != other and apart < 1.0 - timing_tolerance
  })
}
