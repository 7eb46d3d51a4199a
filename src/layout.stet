// The wheels on the base plate: which of them mesh, which way each turns, and which notches meet.
//
// The plate is seen from above, with x to the right and y toward the viewer, who stands at its
// front edge. A wheel's radius is its number of notches, so that notches are equally far apart on
// every wheel.
import math { tau }
import vectors { Vec2, vec2 }
import ./collision { Meeting }
import ./names { Names }
import ./permutation { Notch, NotchCount }

// How far two rims may be from touching and still mesh, which lets a user round a position.
const mesh_tolerance = 0.05

// How far two notches may be from meeting exactly, as a part of a step.
const timing_tolerance = 0.02

// The room between wheels that don't mesh. Bobbins never come closer than this, which recording
// their crossings relies on.
pub const clearance = 2.0

// A machine that's right on one of those limits mustn't be refused for an error in rounding.
const rounding = 1e-6

// Memory goes by the notch, so this keeps a mistyped size from using it up.
pub const max_notches = 5_000_000

pub type Point = Vec2<F64>
pub type WheelSize = Int where 2 <= it <= max_notches

// A wheel as the user lays it down.
pub data Disc { size: WheelSize, center: Point }

pub table Turn     | sign: Int {
  clockwise        | 1
  counterclockwise | -1
}

// A wheel's notches are numbered clockwise from `first_notch`, which stands `phase` of a notch
// clockwise from the top.
pub data Wheel { disc: Disc, first_notch: Notch, turn: Turn, phase: F64 }

// The notches meet `lag` of a step before the step ends. The left one is on the earlier wheel.
pub data Mesh { meeting: Meeting, lag: F64 }

// The meshes are in the order of their left wheels, and then of their right.
pub type Layout {
  pub readonly names: Names,
  pub readonly wheels: List<Wheel>,
  pub readonly meshes: List<Mesh>,
  pub readonly wheel_indexes: List<u32>,  // for each notch
  mesh_numbers: List<u32>,                // for each notch, from 1, or 0 if it meets no other
}
  claim @wheel_indexes.size == @mesh_numbers.size <= 5_000_000
  // Each notch is on just one wheel.
  claim every notch, index in @wheel_indexes { index < @wheels.size and @wheels[index].has(notch) }
  claim every index, wheel in @wheels { is_indexed(@wheel_indexes, wheel, index) }
  // No notch passes two switches in a step.
  claim every index, mesh in @meshes { is_numbered(@mesh_numbers, mesh, index + 1) }
  // Wheels that mesh turn opposite ways.
  claim every mesh in @meshes { turns_freely(@wheels, mesh) }

pub spec fn Wheel.has(self, notch: Int) -> Bool {
  @first_notch <= notch < @first_notch + @disc.size
}

spec fn is_indexed(wheel_indexes: [u32], wheel: Wheel, index: Int) -> Bool {
  wheel.first_notch + wheel.disc.size <= wheel_indexes.size
    and every notch in wheel.first_notch..wheel.first_notch + wheel.disc.size {
      wheel_indexes[notch] == index
    }
}

spec fn is_numbered(mesh_numbers: [u32], mesh: Mesh, number: Int) -> Bool {
  (left, right) = (mesh.meeting.left, mesh.meeting.right)
  left < right < mesh_numbers.size
    and mesh_numbers[left] == number
    and mesh_numbers[right] == number
}

spec fn turns_freely(wheels: [Wheel], mesh: Mesh) -> Bool {
  any left in wheels {
    left.has(mesh.meeting.left)
      and any right in wheels { right.has(mesh.meeting.right) and left.turn != right.turn }
  }
}

// Each wheel's notches are numbered after those of the wheel before, up to `end` in all.
spec fn are_in_order(wheels: [Wheel], end: Int) -> Bool {
  (if wheels.is_empty() {
    end == 0
  } else {
    wheels[0].first_notch == 0 and wheels[wheels.size - 1].end() == end
  })
    and (every i in 1..wheels.size { wheels[i].first_notch == wheels[i - 1].end() })
    and (every wheel in wheels { wheel.end() <= end })
    and every j in 0..wheels.size {
      every i in 0..j { wheels[i].end() <= wheels[j].first_notch }
    }
}

spec fn Wheel.end(self) -> Int { @first_notch + @disc.size }

pub table Fault | description: Str {
  overlapping   | "overlap"
  too_close     | "are too close for bobbins to pass between them, but don't mesh"
  jammed        | "jam, since they close a loop of an odd number of wheels"
  out_of_time   | "close a loop in which their notches don't meet"
  crowded       | "mesh less than one notch away from another mesh"
}

pub type LayoutError =
  | no_wheels
  | too_many_notches
  | bad_pair(first: Text, second: Text, fault: Fault)

pub fn LayoutError.message(self) -> Text {
  match self {
    :no_wheels => "the machine has no wheels"
    :too_many_notches => "the wheels have more than {max_notches.with_commas()} notches in all"
    :bad_pair(first, second, fault) => "wheels {first} and {second} {fault.description}"
  }
}

pub fn Layout.new(take names: Names, take discs: List<Disc>) -> Layout {
  claim (fails LayoutError(:too_many_notches)) == ((old discs).sum(disc => disc.size) > 5_000_000)

  if discs.is_empty() { fail LayoutError.no_wheels }
  notch_count = discs.sum(disc => disc.size)
  if notch_count > max_notches { fail LayoutError.too_many_notches }
  contacts = Contacts(names, discs)
  wheels = geared(discs, contacts)

  // Of two meetings that are both right on the cutoff, rounding can count just one in its step, as
  // if a notch passed both. A later cutoff counts both. It's only a second try, since it would
  // change the tracks of some machines that run without it.
  (meshes, mesh_numbers) = meshes_of(
    names, wheels, contacts, notch_count, timing_tolerance,
  ) catch :bad_pair(_, _, :crowded) {
    meshes_of(names, wheels, contacts, notch_count, timing_tolerance + rounding)
  }

  var wheel_indexes = List.filled(notch_count, u32(0))
  for index, wheel in wheels {
    invariant if index > 0 {
      every notch in 0..wheels[index - 1].end() {
        wheel_indexes[notch] < index and wheels[wheel_indexes[notch]].has(notch)
      }
    }

    wheel_indexes[wheel.first_notch..wheel.first_notch + wheel.disc.size].fill(u32(index))
  }

  Layout { names, wheels, meshes, wheel_indexes, mesh_numbers }
}

// The meshes, and each notch's number among them. A step's meetings include those that come up to
// `cutoff` of a step after its end.
fn meshes_of(
  names: Names,
  wheels: [Wheel],
  contacts: Contacts,
  notch_count: NotchCount,
  cutoff: F64,
) -> (List<Mesh>, List<u32>) {
  proved require are_in_order(wheels, notch_count)
  claim if succeeds {
    result.1.size == notch_count and every i, mesh in result.0 {
      is_numbered(result.1, mesh, i + 1) and turns_freely(wheels, mesh)
    }
  }

  var meshes = List<Mesh>(), mesh_numbers = List.filled(notch_count, u32(0))
  meshes.reserve_exact(contacts.others.size / 2)
  for index, wheel in wheels {
    for at in contacts.bounds[index]..contacts.bounds[index + 1] {
      invariant every i, mesh in meshes {
        is_numbered(mesh_numbers, mesh, i + 1) and turns_freely(wheels, mesh)
      }

      other = contacts.others[at]
      if contacts.is_crowded(index, at, wheel.disc) { fail bad_pair(names, index, other, :crowded) }
      if other < index { continue }
      if wheel.turn == wheels[other].turn { fail bad_pair(names, index, other, :jammed) }
      mesh = mesh_between(
        wheel,
        contacts.bearings[at],
        wheels[other],
        contacts.bearing(other, index),
        cutoff,
      ) else fail bad_pair(names, index, other, :out_of_time)

      // The tolerance can let two meshes that are all but a notch apart fall in the same step.
      (left, right) = (mesh.meeting.left, mesh.meeting.right)
      if mesh_numbers[left] != 0 or mesh_numbers[right] != 0 {
        fail bad_pair(names, index, other, :crowded)
      }

      meshes.push(mesh)
      mesh_numbers[left] = u32(meshes.size)
      mesh_numbers[right] = u32(meshes.size)
    }
  }

  (meshes, mesh_numbers)
}

pub fn Layout.notch_count(self) -> Size { @wheel_indexes.size }
pub fn Layout.wheel_of(self, notch: Notch) -> read Wheel { @wheels[@wheel_indexes[notch]] }

// The index of the mesh that a notch has gone through when it comes to rest here.
pub fn Layout.mesh_at(self, notch: Notch) -> Size? { Size.of(Int(@mesh_numbers[notch]) - 1) }

// Such as A.1, for the first notch of wheel A.
pub fn Layout.notch_name(self, notch: Notch) -> Text {
  "{@wheel_name(notch)}.{notch - @wheel_of(notch).first_notch + 1}"
}

fn Layout.wheel_name(self, notch: Notch) -> Str { @names.at(@wheel_indexes[notch]) }

// Such as A-B, for the switch between wheels A and B.
pub fn Layout.switch_name(self, meeting: Meeting) -> Text {
  "{@wheel_name(meeting.left)}-{@wheel_name(meeting.right)}"
}

// The index of a switch's mesh. Its name can have the two wheels in either order.
pub fn Layout.find_switch(self, name: Str) -> Size? {
  (first, second) = name.cut('-')
  (a, b) = (try @names.find(first), try @names.find(try second))
  wanted = (u32(min(a, b)), u32(max(a, b)))
  index = @meshes.partition_point(mesh => @wheels_at(mesh) < wanted)
  if @wheels_at(try @meshes.get(index)) == wanted { index } else { none }
}

fn Layout.wheels_at(self, mesh: Mesh) -> (u32, u32) {
  (@wheel_indexes[mesh.meeting.left], @wheel_indexes[mesh.meeting.right])
}

// Where the notch that comes to rest at `notch` is, `lag` of a step before it gets there.
pub fn Layout.point(self, notch: Notch, lag: F64) -> Point {
  wheel = @wheel_of(notch)
  around = wheel.phase + F64(notch - wheel.first_notch) - F64(wheel.turn.sign) * lag
  wheel.disc.center + heading(around / wheel.disc.radius()).scale(wheel.disc.radius())
}

pub fn Disc.radius(self) -> F64 { F64(@size) }

// A unit vector, this many turns clockwise from the top of the plate.
pub fn heading(turns: F64) -> Point {
  angle = tau * past_whole(turns)
  vec2(angle.sin(), -angle.cos())
}

// The direction of another wheel, in notches clockwise from the top.
fn Disc.bearing(self, other: Disc) -> F64 {
  offset = other.center - @center
  offset.x.atan2(-offset.y) / tau * @radius()
}

fn bad_pair(names: Names, first: Size, second: Size, fault: Fault) -> LayoutError {
  :bad_pair(names.at(first), names.at(second), fault)
}

// The wheels that each wheel meshes with, in order, and their bearings from it. A wheel's are from
// its `bounds` to the next.
data Contacts { bounds: List<Size>, others: List<u32>, bearings: List<F64> }

fn Contacts.new(names: Names, discs: [Disc]) -> Contacts {
  pairs = meshing_pairs(names, discs)
  var bounds = List.filled(discs.size + 1, Size(0)), others = List.filled(2 * pairs.size, u32(0))
  for (a, b) in pairs {
    for wheel in [a, b] { bounds[wheel] += 1 }
  }

  // Each wheel's part is filled from its end, which leaves its bound at its start.
  for wheel in 0..discs.size { bounds[wheel + 1] += bounds[wheel] }
  for (a, b) in pairs {
    for (wheel, other) in [(a, b), (b, a)] {
      bounds[wheel] -= 1
      others[bounds[wheel]] = other
    }
  }

  for wheel in 0..discs.size { others[bounds[wheel]..bounds[wheel + 1]].sort() }
  var bearings = List.filled(others.size, 0.0)
  bearings.parallel_chunks(4096, (start, edit chunk) => {
    var wheel = bounds.partition_point(bound => bound <= start) - 1
    for i, edit bearing in chunk {
      while bounds[wheel + 1] <= start + i { wheel += 1 }
      bearing = discs[wheel].bearing(discs[others[start + i]])
    }
  })

  Contacts { bounds, others, bearings }
}

inline fn Contacts.bearing(self, wheel: Size, other: Size) -> F64 {
  var at = @bounds[wheel]
  while @others[at] != other { at += 1 }
  @bearings[at]
}

// A notch can only pass one switch in a step. `at` is the index of one of the wheel's contacts.
inline fn Contacts.is_crowded(self, wheel: Size, at: Size, disc: Disc) -> Bool {
  for third in @bounds[wheel]..@bounds[wheel + 1] {
    if third != at
        and within_turn(@bearings[at] - @bearings[third], disc.radius())
          < 1.0 - timing_tolerance - rounding {
      return true
    }
  }

  false
}

// Sweeping from left to right leaves out most of the pairs that are far apart.
fn meshing_pairs(names: Names, discs: [Disc]) -> List<(u32, u32)> {
  var order = List.filled_by(discs.size, i => (discs[i].center.x - discs[i].radius(), u32(i)))
  order.sort_with((a, b) => a.0 < b.0)
  var pairs = List<(u32, u32)>()
  for rank, (_, a) in order {
    disc = discs[a]
    for (left, b) in order[rank + 1..] {
      if left > disc.center.x + disc.radius() + clearance { break }
      apart = disc.center - discs[b].center
      if apart.y.abs() > disc.radius() + discs[b].radius() + 2.0 * clearance { continue }
      gap = apart.length() - disc.radius() - discs[b].radius()
      if gap >= clearance - rounding { continue }
      if gap.abs() > mesh_tolerance + rounding {
        fail bad_pair(
          names,
          min(a, b),
          max(a, b),
          if gap < 0.0 { :overlapping } else { :too_close },
        )
      }

      pairs.push((a, b))
    }
  }

  pairs
}

// The first wheel of each train turns clockwise, with a notch at the top. It drives the others,
// each of which is timed to the wheel that drives it.
fn geared(take discs: List<Disc>, contacts: Contacts) -> List<Wheel> {
  claim are_in_order(result, (old discs).sum(disc => disc.size))

  var wheels = List<Wheel>(), first_notch = 0
  wheels.reserve_exact(discs.size)
  for disc in discs {
    wheels.push(Wheel { disc, first_notch: Notch(first_notch), turn: :clockwise, phase: 0.0 })
    first_notch += disc.size
  }

  var is_driven = List.filled(discs.size, false), drivers = Deque<Size>()
  for first in 0..discs.size {
    if not replace(edit is_driven[first], true) { drivers.push_back(first) }
    while drivers.pop_front() is some(driver) {
      for at in contacts.bounds[driver]..contacts.bounds[driver + 1] {
        next = contacts.others[at]
        if replace(edit is_driven[next], true) { continue }
        lag = wheels[driver].lag_at(contacts.bearings[at])
        turn: Turn = if wheels[driver].turn is :clockwise { :counterclockwise } else { :clockwise }
        wheels[next].turn = turn
        wheels[next].phase = fraction(contacts.bearing(next, driver) + F64(turn.sign) * lag)
        drivers.push_back(next)
      }
    }
  }

  wheels
}

// How long before the end of each step one of this wheel's notches is at this bearing.
inline fn Wheel.lag_at(self, bearing: F64, cutoff: F64 = timing_tolerance) -> F64 {
  fraction(F64(@turn.sign) * (@phase - bearing), cutoff)
}

// The fractional part, except that a number up to `cutoff` below a whole one counts as that one.
inline fn fraction(n: F64, cutoff: F64 = timing_tolerance) -> F64 {
  past_whole(n + cutoff) - cutoff
}

// These two are `floor_mod`, with a shortcut for the usual case.
inline fn past_whole(n: F64) -> F64 {
  rest = n - n.floor()
  if 0.0 < rest < 1.0 { rest } else { n.floor_mod(1.0) }
}

inline fn within_turn(n: F64, turn: F64) -> F64 {
  rest = if n < 0.0 { n + turn } else { n }
  if 0.0 < rest < turn { rest } else { n.floor_mod(turn) }
}

// Where the notch that's at this bearing, `lag` before the end of a step, comes to rest. It's none
// if no notch is there then.
inline fn Wheel.notch_at(self, bearing: F64, lag: F64) -> Notch? {
  claim if result is some(notch) { @has(notch) }

  around = bearing - @phase + F64(@turn.sign) * lag
  if (around - around.round()).abs() > timing_tolerance + rounding { return none }
  nearest = around.round().to_int() else panic("a bearing is within a turn of the top")
  @first_notch + Notch(nearest.floor_mod(@disc.size))
}

// Each bearing is that of the other wheel. It's none if the wheels are out of time.
inline fn mesh_between(
  left: Wheel,
  left_bearing: F64,
  right: Wheel,
  right_bearing: F64,
  cutoff: F64,
) -> Mesh? {
  lag = left.lag_at(left_bearing, cutoff)
  Mesh {
    meeting: Meeting {
      left: try left.notch_at(left_bearing, lag),
      right: try right.notch_at(right_bearing, lag),
      faces_at_rest: lag <= timing_tolerance + rounding,
    },
    lag,
  }
}
