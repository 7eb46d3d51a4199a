// Records how the strands go over and under each other, as seen from the front of the machine.
//
// The strands lie in lanes from left to right. Two of them cross when they change lanes, and the
// one whose bobbin is nearer the viewer is on top.
import ./layout { Point }
import ./paths { Paths, samples_per_step }
import ./permutation { Notch, Permutation }

// A bobbin's index in the plan.
pub type Bobbin = u32

// Bobbin `left` moves from `lane` to the next lane, and `right` moves the other way.
pub data Crossing { lane: u32, left: Bobbin, right: Bobbin, is_left_over: Bool }

pub fn Crossing.over(self) -> Bobbin {
  if @is_left_over { @left } else { @right }
}

pub fn Crossing.under(self) -> Bobbin {
  if @is_left_over { @right } else { @left }
}

data Strand { bobbin: Bobbin, point: Point }

// A machine's bobbins as it runs. `notches` is in the order of the bobbins.
pub type Recorder { notches: List<Notch>, lanes: List<Strand> }

pub fn Recorder.new(paths: Paths, starts: [Notch]) -> Recorder {
  var lanes =
    List.filled_by(starts.size, i => Strand { bobbin: Bobbin(i), point: paths.at_rest(starts[i]) })
  lanes.sort_with((a, b) => a.is_left_of(b))
  Recorder { notches: copy starts, lanes }
}

// The bobbin in each lane.
pub fn Recorder.order(self) -> List<Bobbin> { @lanes.map(strand => strand.bobbin) }

// The notch of each lane's bobbin, which settles the lanes that cross from now on.
pub fn Recorder.lane_notches(self) -> List<Notch> { @lanes.map(strand => @notches[strand.bobbin]) }

pub fn Recorder.has_lanes_at(self, notches: [Notch]) -> Bool {
  require notches.size == @notches.size

  for lane, strand in @lanes {
    if @notches[strand.bobbin] != notches[lane] { return false }
  }

  true
}

// Whether each bobbin is in the same notch and the same lane, so that the same crossings follow.
pub fn Recorder.is_back_at(self, earlier: Recorder) -> Bool {
  @notches == earlier.notches and @order() == earlier.order()
}

// Takes one step, and passes on its crossings in order.
//
// Each sample moves all the bobbins a little, and an insertion sort puts the lanes back in order.
// Its swaps are the crossings. Two bobbins that swap are nearly abreast, so one is well in front of
// the other for the whole of that move.
pub fn Recorder.advance<E>(
  edit self,
  step: Permutation,
  paths: Paths,
  record: fn(Crossing) fails E,
) {
  step.advance(edit @notches)
  for sample in 0..samples_per_step {
    for next in 0..@lanes.size {
      bobbin = @lanes[next].bobbin
      moving = Strand { bobbin, point: paths.on_way_to(@notches[bobbin], sample) }
      var lane = next
      while lane > 0 and moving.is_left_of(@lanes[lane - 1]) {
        passed = @lanes[lane - 1]
        @lanes[lane] = passed
        lane -= 1
        record(Crossing {
          lane: u32(lane),
          left: passed.bobbin,
          right: bobbin,
          is_left_over: passed.point.y > moving.point.y,
        })
      }

      @lanes[lane] = moving
    }
  }
}

// Of two that are exactly abreast, the farther one counts as left, as if the viewer leaned a
// little.
inline fn Strand.is_left_of(self, other: Strand) -> Bool {
  @point.x < other.point.x or (@point.x == other.point.x and @point.y < other.point.y)
}
