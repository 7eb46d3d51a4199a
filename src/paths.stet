// Where on the plate a bobbin goes during a step. That depends only on the notch that it ends in.
import ./layout { Point }
import ./permutation { Notch }
import ./plan { Plan }

// A step is 2π long, so from one sample to the next, two bobbins move less than `layout.clearance`
// relative to each other.
pub const samples_per_step = 8

// Points are rounded to a grid this fine, so that bobbins that are exactly abreast don't cross back
// and forth by rounding errors.
const grid = 1024.0

pub type Sample = Int where 0 <= it < samples_per_step

// All of one notch's samples come before the next notch's.
pub type Paths { points: List<Point> }

pub fn Paths.new(plan: Plan) -> Paths {
  layout = plan.layout
  var points = List<Point>()
  for notch in 0..layout.notch_count() {
    for sample in 0..samples_per_step {
      points.push(snapped(layout.point(Notch(notch), lag_of(sample))))
    }
  }

  // A bobbin that's handed over follows the other wheel's notch until the two meet.
  for index, mesh in layout.meshes {
    if plan.switches[index] is :keep { continue }
    for sample in 0..samples_per_step {
      if lag_of(sample) > mesh.lag {
        points.swap(slot(mesh.meeting.left, sample), slot(mesh.meeting.right, sample))
      }
    }
  }

  Paths { points }
}

pub fn Paths.on_way_to(self, notch: Notch, sample: Sample) -> Point { @points[slot(notch, sample)] }
pub fn Paths.at_rest(self, notch: Notch) -> Point { @on_way_to(notch, samples_per_step - 1) }

// The same paths, with the plate given a quarter turn.
pub fn Paths.from_the_side(self) -> Paths {
  Paths { points: @points.map(point => Point { x: -point.y, y: point.x }) }
}

fn slot(notch: Notch, sample: Sample) -> Size { Int(notch) * samples_per_step + sample }

// The last sample is at the end of the step.
fn lag_of(sample: Int) -> F64 { 1.0 - F64(sample + 1) / F64(samples_per_step) }

fn snapped(point: Point) -> Point { point.map(n => (n * grid).round() / grid) }
