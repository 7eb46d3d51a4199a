// A model of any machine, which is worked out from its wheels' sizes and places alone. It knows
// nothing of the program's meshes, notch numbers or permutation.
//
// An angle is in notches, clockwise from the top of its wheel.
import math { tau }
import ./layout { Disc, Fault }

// The tolerances that NOTES.md gives.
const touching = 0.05
const room = 2.0
const slack = 0.02

// `spin` is 1 for clockwise and -1 for counterclockwise. A notch starts at `angle`.
data Gear { disc: Disc, spin: F64 = 0.0, angle: F64 = 0.0 }

pub type Model { gears: List<Gear> }

pub fn gap(a: Disc, b: Disc) -> F64 { (a.center - b.center).length() - F64(a.size + b.size) }

fn direction(from: Disc, to: Disc) -> F64 {
  offset = to.center - from.center
  (offset.y.atan2(offset.x) / tau + 0.25) * F64(from.size)
}

// How far an angle is from the nearest multiple of `unit`.
fn off_by(angle: F64, unit: F64) -> F64 { (angle - unit * (angle / unit).round()).abs() }

pub fn Model.new(discs: [Disc]) -> Model {
  var model = Model { gears: discs.map(disc => Gear { disc }) }
  for wheel in 0..discs.size {
    if model.gears[wheel].spin == 0.0 { model.drive(wheel, 1.0, 0.0) }
  }

  model
}

fn Model.drive(edit self, wheel: Size, spin: F64, angle: F64) {
  (@gears[wheel].spin, @gears[wheel].angle) = (spin, angle)
  for other in @neighbors(wheel) {
    if @gears[other].spin == 0.0 { @drive(other, -spin, @mirrored(wheel, other)) }
  }
}

fn Model.neighbors(self, wheel: Size) -> List<Size> {
  List
    .filled_by(@gears.size, other => Size(other))
    .filter(other => gap(@gears[wheel].disc, @gears[other].disc).abs() <= touching)
}

fn Model.toward(self, wheel: Size, other: Size) -> F64 {
  direction(@gears[wheel].disc, @gears[other].disc)
}

// Rims roll on each other, so the other wheel's notches are the mirror image of this one's.
fn Model.mirrored(self, wheel: Size, other: Size) -> F64 {
  @toward(other, wheel) - (@gears[wheel].angle - @toward(wheel, other))
}

// How long a notch at this angle takes to reach the other wheel. One that's all but there has
// passed it already.
fn Model.time_to(self, wheel: Size, angle: F64, other: Size) -> F64 {
  gear = @gears[wheel]
  (gear.spin * (@toward(wheel, other) - angle) - slack).floor_mod(F64(gear.disc.size)) + slack
}

// Every reason why the machine couldn't turn.
pub fn Model.faults(self) -> Set<Fault> {
  var faults = Set<Fault>()
  for wheel, gear in @gears {
    for other in @gears[..wheel] {
      if gap(gear.disc, other.disc) < -touching { faults.add(:overlapping) }
      if touching < gap(gear.disc, other.disc) < room { faults.add(:too_close) }
    }

    for other in @neighbors(wheel) {
      if @gears[other].spin == gear.spin {
        faults.add(:jammed)
      } else if off_by(@gears[other].angle - @mirrored(wheel, other), 1.0) > slack {
        faults.add(:out_of_time)
      }
    }

    if @is_crowded(wheel) { faults.add(:crowded) }
  }

  faults
}

// Two meshes are less than a notch apart, or a notch passes both in one step.
fn Model.is_crowded(self, wheel: Size) -> Bool {
  (gear, others) = (@gears[wheel], @neighbors(wheel))
  for i, a in others {
    for b in others[..i] {
      if off_by(@toward(wheel, a) - @toward(wheel, b), F64(gear.disc.size)) < 1.0 - slack {
        return true
      }
    }
  }

  List
    .filled_by(gear.disc.size, notch => gear.angle + F64(notch))
    .any(angle => others.count(other => @time_to(wheel, angle, other) <= 1.0 + slack) > 1)
}
