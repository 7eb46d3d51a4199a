// A model of any machine, which is worked out from its wheels' sizes and places alone. It knows
// nothing of the program's meshes, notch numbers or permutation.
//
// An angle is in notches, clockwise from the top of its wheel.
import math { tau }
import vectors { vec2 }
import ./layout { Disc, Fault, Point }

// The tolerances that NOTES.md gives. The gaps allow for rounding.
const touching = 0.050001
const room = 1.999999
const slack = 0.02

// `spin` is 1 for clockwise and -1 for counterclockwise. A notch starts at `angle`.
data Gear { disc: Disc, neighbors: List<Size>, spin: F64 = 0.0, angle: F64 = 0.0 }

// Two wheels that touch, with the earlier one first.
pub type Contact = (Size, Size)

// `passes` has the contacts at which bobbins change wheels.
pub type Model { gears: List<Gear>, pub passes: Set<Contact> = Set() }

pub fn gap(a: Disc, b: Disc) -> F64 { (a.center - b.center).length() - F64(a.size + b.size) }

fn direction(from: Disc, to: Disc) -> F64 {
  offset = to.center - from.center
  (offset.y.atan2(offset.x) / tau + 0.25) * F64(from.size)
}

// How far an angle is from the nearest multiple of `unit`.
fn off_by(angle: F64, unit: F64) -> F64 { (angle - unit * (angle / unit).round()).abs() }

pub fn Model.new(discs: [Disc]) -> Model {
  var model = Model {
    gears: discs.map(disc => Gear { disc, neighbors: neighbors_of(disc, discs) }),
  }

  for wheel in 0..discs.size {
    if model.gears[wheel].spin == 0.0 { model.drive(wheel, 1.0, 0.0) }
  }

  model
}

fn Model.drive(edit self, wheel: Size, spin: F64, angle: F64) {
  (@gears[wheel].spin, @gears[wheel].angle) = (spin, angle)
  for other in copy @gears[wheel].neighbors {
    if @gears[other].spin == 0.0 { @drive(other, -spin, @mirrored(wheel, other)) }
  }
}

fn neighbors_of(disc: Disc, discs: [Disc]) -> List<Size> {
  List
    .filled_by(discs.size, other => Size(other))
    .filter(other => gap(disc, discs[other]).abs() <= touching)
}

fn Model.toward(self, wheel: Size, other: Size) -> F64 {
  direction(@gears[wheel].disc, @gears[other].disc)
}

// Rims roll on each other, so the other wheel's notches are the mirror image of this one's.
fn Model.mirrored(self, wheel: Size, other: Size) -> F64 {
  @mirror_of(@gears[wheel].angle, wheel, other)
}

fn Model.mirror_of(self, angle: F64, wheel: Size, other: Size) -> F64 {
  @toward(other, wheel) - (angle - @toward(wheel, other))
}

// How long a notch at this angle takes to reach the other wheel. One that's all but there has
// passed it already.
fn Model.time_to(self, wheel: Size, angle: F64, other: Size) -> F64 {
  gear = @gears[wheel]
  (gear.spin * (@toward(wheel, other) - angle) - slack).floor_mod(F64(gear.disc.size)) + slack
}

// Every reason why the machine couldn't turn.
pub fn Model.faults(self) -> Set<Fault> {
  var faults = Set<Fault>()
  for wheel, gear in @gears {
    for other in @gears[..wheel] {
      if gap(gear.disc, other.disc) < -touching { faults.add(:overlapping) }
      if touching < gap(gear.disc, other.disc) < room { faults.add(:too_close) }
    }

    for other in @gears[wheel].neighbors {
      if @gears[other].spin == gear.spin {
        faults.add(:jammed)
      } else if off_by(@gears[other].angle - @mirrored(wheel, other), 1.0) > slack {
        faults.add(:out_of_time)
      }
    }

    if @is_crowded(wheel) { faults.add(:crowded) }
  }

  // Where wheels jam, the order in which they were driven can hide an even loop.
  if faults.has(:jammed) {
    for wheel in 0..@gears.size {
      if @closes_out_of_time([wheel], 0.0) { faults.add(:out_of_time) }
    }
  }

  faults
}

// Whether the path goes on to close an even loop whose notches don't meet. Its first wheel has a
// notch at the top, and its last at this angle.
fn Model.closes_out_of_time(self, path: [Size], angle: F64) -> Bool {
  last = path[path.size - 1]
  @gears[last].neighbors.any(other => {
    next_angle = @mirror_of(angle, last, other)
    if other == path[0] {
      return path.size % 2 == 0 and off_by(next_angle, 1.0) > slack
    }

    not path.has(other) and @closes_out_of_time(path + [other], next_angle)
  })
}

// Two meshes are less than a notch apart, or a notch passes both in one step.
fn Model.is_crowded(self, wheel: Size) -> Bool {
  (gear, others) = (@gears[wheel], @gears[wheel].neighbors)
  for i, a in others {
    for b in others[..i] {
      if off_by(@toward(wheel, a) - @toward(wheel, b), F64(gear.disc.size)) < 1.0 - slack {
        return true
      }
    }
  }

  if @is_in_doubt(wheel) { return false }
  List
    .filled_by(gear.disc.size, notch => gear.angle + F64(notch))
    .any(angle => others.count(other => @time_to(wheel, angle, other) <= 1.0 + slack) > 1)
}

// A loop that's a little out of time has that much play, which any of its meshes could take up. So
// a meeting that's nearer than that to the end of a step could be in either step. That matters if
// another mesh is about a notch away.
pub fn Model.is_in_doubt(self, wheel: Size) -> Bool {
  (gear, play) = (@gears[wheel], @play())
  play > 1e-9 and gear.neighbors.any(a => {
    off_by(@time_to(wheel, gear.angle, a) - slack, 1.0) <= play and gear.neighbors.any(b => {
      b != a and off_by(@toward(wheel, a) - @toward(wheel, b), F64(gear.disc.size)) < 1.0 + play
    })
  })
}

fn Model.play(self) -> F64 {
  turning = @contacts().filter(((a, b)) => @gears[a].spin != @gears[b].spin)
  turning.map(((a, b)) => off_by(@gears[b].angle - @mirrored(a, b), 1.0)).max() else 0.0
}

pub fn Model.contacts(self) -> List<Contact> {
  var contacts = List<Contact>()
  for wheel in 0..@gears.size {
    for other in @gears[wheel].neighbors {
      if wheel < other { contacts.push((wheel, other)) }
    }
  }

  contacts
}

// A bobbin, which rides along the rims at one notch a step.
pub data Rider { wheel: Size, angle: F64 }

// Notches count from 1, clockwise from the top.
pub fn Model.rider(self, wheel: Size, number: Int) -> Rider {
  Rider { wheel, angle: (@gears[wheel].angle + slack).floor_mod(1.0) - slack + F64(number - 1) }
}

pub fn Model.notch_number(self, rider: Rider) -> Int {
  whole = (rider.angle + slack).floor().to_int() else panic("an angle is finite")
  whole.floor_mod(@gears[rider.wheel].disc.size) + 1
}

pub fn Model.point(self, rider: Rider) -> Point {
  disc = @gears[rider.wheel].disc
  radians = tau * rider.angle / F64(disc.size)
  disc.center + vec2(radians.sin(), -radians.cos()).scale(F64(disc.size))
}

// The wheel that the rider comes up to within this much of a step.
fn Model.reached(self, rider: Rider, time: F64) -> Size? {
  @gears[rider.wheel].neighbors.first_where(
    other => @time_to(rider.wheel, rider.angle, other) <= time + slack
  )
}

// Where the rider is after this much of a step.
pub fn Model.moved(self, rider: Rider, time: F64) -> Rider {
  if @reached(rider, time) is some(other)
      and @passes.has((min(rider.wheel, other), max(rider.wheel, other))) {
    time_left = time - @time_to(rider.wheel, rider.angle, other)
    return Rider {
      wheel: other,
      angle: @toward(other, rider.wheel) + @gears[other].spin * time_left,
    }
  }

  Rider { ..rider, angle: rider.angle + @gears[rider.wheel].spin * time }
}

// Two riders come to the same contact, one on each of its wheels.
pub data Crash { contact: Contact, first: Size, second: Size }

pub fn Model.crash_at_rest(self, riders: [Rider]) -> Crash? {
  first_crash(
    riders,
    riders.map(
      rider => @gears[rider.wheel].neighbors.first_where(
        other => off_by(
          rider.angle - @toward(rider.wheel, other),
          F64(@gears[rider.wheel].disc.size),
        ) <= slack
      )
    ),
  )
}

pub fn Model.crash_in_next_step(self, riders: [Rider]) -> Crash? {
  first_crash(riders, riders.map(rider => @reached(rider, 1.0)))
}

// `facing` has the wheel that each rider comes up to.
fn first_crash(riders: [Rider], facing: [Size?]) -> Crash? {
  var crashes = List<Crash>()
  for second, b in riders {
    for first, a in riders[..second] {
      if facing[first] == b.wheel and facing[second] == a.wheel {
        crashes.push(Crash {
          contact: (min(a.wheel, b.wheel), max(a.wheel, b.wheel)),
          first,
          second,
        })
      }
    }
  }

  crashes.min_by(crash => crash.contact)
}
