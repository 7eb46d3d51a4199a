// Records how the strands go over and under each other, as seen from the front of the machine.
//
// The strands lie in lanes from left to right. Two of them cross when they change lanes, and the
// one whose bobbin is nearer the viewer is on top.
import parallel
import ./layout { Point }
import ./paths { Paths, samples_per_step }
import ./permutation { Notch, Permutation }

// A bobbin's index in the plan.
pub type Bobbin = u32

// Bobbin `left` moves from `lane` to the next lane, and `right` moves the other way.
pub data Crossing { lane: u32, left: Bobbin, right: Bobbin, is_left_over: Bool }

pub fn Crossing.over(self) -> Bobbin {
  if @is_left_over { @left } else { @right }
}

pub fn Crossing.under(self) -> Bobbin {
  if @is_left_over { @right } else { @left }
}

data Strand { bobbin: Bobbin, point: Point }

// Some bobbins' strands, from left to right.
pub type Lanes { strands: List<Strand> }

pub inline fn Lanes.of(count: Size, point: pure fn(Bobbin) -> Point) -> Lanes {
  points = parallel.filled_by(count, i => point(Bobbin(i)))
  Lanes { strands: left_to_right(points).map(bobbin => Strand { bobbin, point: points[bobbin] }) }
}

// The order of the bobbins that are at these points.
pub fn left_to_right(points: [Point]) -> List<Bobbin> {
  var order = List.filled_by(points.size, i => Bobbin(i))
  parallel.sort_with(edit order, (a, b) => is_left_of(points[a], points[b]))
  order
}

// The bobbin in each lane.
pub fn Lanes.order(self) -> List<Bobbin> { @strands.map(strand => strand.bobbin) }

// Moves all the bobbins a little, and an insertion sort puts the lanes back in order. Its swaps are
// the crossings. Two bobbins that swap are nearly abreast, so one is well in front of the other for
// the whole of that move.
pub inline fn Lanes.move_to<E>(
  edit self,
  point: fn(Bobbin) -> Point,
  record: fn(Crossing) fails E,
) {
  for next in 0..@strands.size {
    bobbin = @strands[next].bobbin
    moving = Strand { bobbin, point: point(bobbin) }
    var lane = next
    while lane > 0 and is_left_of(moving.point, @strands[lane - 1].point) {
      passed = @strands[lane - 1]
      @strands[lane] = passed
      lane -= 1
      record(Crossing {
        lane: u32(lane),
        left: passed.bobbin,
        right: bobbin,
        is_left_over: passed.point.y > moving.point.y,
      })
    }

    @strands[lane] = moving
  }
}

// A machine's bobbins as it runs. `notches` is in the order of the bobbins.
pub type Recorder { notches: List<Notch>, lanes: Lanes }

pub fn Recorder.new(paths: Paths, starts: [Notch]) -> Recorder {
  Recorder {
    notches: copy starts,
    lanes: Lanes.of(starts.size, bobbin => paths.at_rest(starts[bobbin])),
  }
}

pub fn Recorder.order(self) -> List<Bobbin> { @lanes.order() }

// The notch of each lane's bobbin, which settles the lanes that cross from now on.
pub fn Recorder.lane_notches(self) -> List<Notch> {
  @lanes.strands.map(strand => @notches[strand.bobbin])
}

pub fn Recorder.has_lanes_at(self, notches: [Notch]) -> Bool {
  require notches.size == @notches.size

  for lane, strand in @lanes.strands {
    if @notches[strand.bobbin] != notches[lane] { return false }
  }

  true
}

// Whether each bobbin is in the same notch and the same lane, so that the same crossings follow.
pub fn Recorder.is_back_at(self, earlier: Recorder) -> Bool {
  @notches == earlier.notches and @order() == earlier.order()
}

// Takes one step, and passes on its crossings in order.
pub fn Recorder.advance<E>(
  edit self,
  step: Permutation,
  paths: Paths,
  record: fn(Crossing) fails E,
) {
  step.advance(edit @notches)
  for sample in 0..samples_per_step {
    @lanes.move_to(bobbin => paths.on_way_to(@notches[bobbin], sample), record)
  }
}

// Of two that are exactly abreast, the farther one counts as left, as if the viewer leaned a
// little.
inline fn is_left_of(a: Point, b: Point) -> Bool { a.x < b.x or (a.x == b.x and a.y < b.y) }
