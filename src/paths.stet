// Where on the plate a bobbin goes during a step. That depends only on the notch that it ends in.
import parallel
import ./layout { Point }
import ./permutation { Notch }
import ./plan { Plan }

// A step is 2π long, so from one sample to the next, two bobbins move less than `layout.clearance`
// relative to each other.
pub const samples_per_step = 8

// Points are rounded to a grid this fine, so that bobbins that are exactly abreast don't cross back
// and forth by rounding errors.
const grid = 1024.0

pub type Sample = Int where 0 <= it < samples_per_step

pub const last_sample: Sample = samples_per_step - 1

// As it's seen from the front.
pub fn point_on_way(plan: Plan, notch: Notch, sample: Sample) -> Point {
  snapped(exact_point_on_way(plan, notch, sample))
}

// A bobbin that's handed over follows the other wheel's notch until the two meet.
pub fn exact_point_on_way(plan: Plan, notch: Notch, sample: Sample) -> Point {
  (layout, lag) = (plan.layout, lag_of(sample))
  var followed = notch
  if layout.mesh_at(notch) is some(index) and plan.switches[index] is :pass {
    mesh = layout.meshes[index]
    if lag > mesh.lag {
      followed = if notch == mesh.meeting.left { mesh.meeting.right } else { mesh.meeting.left }
    }
  }

  layout.point(followed, lag)
}

// An exact point, as it's seen by a viewer who has the unit vector `right` on their right.
pub inline fn seen_from(point: Point, right: Point) -> Point {
  snapped(Point { x: right.dot(point), y: right.cross(point) })
}

// A table of those points. All of one notch's samples come before the next notch's.
pub type Paths { points: List<Point> }

pub fn Paths.new(plan: Plan) -> Paths {
  Paths {
    points: parallel.filled_by(
      plan.layout.notch_count() * samples_per_step,
      at => point_on_way(plan, Notch(at / samples_per_step), at % samples_per_step),
    ),
  }
}

pub fn Paths.on_way_to(self, notch: Notch, sample: Sample) -> Point { @points[slot(notch, sample)] }
pub fn Paths.at_rest(self, notch: Notch) -> Point { @on_way_to(notch, last_sample) }

fn slot(notch: Notch, sample: Sample) -> Size { Int(notch) * samples_per_step + sample }

// The last sample is at the end of the step.
fn lag_of(sample: Int) -> F64 { 1.0 - F64(sample + 1) / F64(samples_per_step) }

fn snapped(point: Point) -> Point { point.map(n => (n * grid).round() / grid) }
