// Finds out whether a few strands braid nothing, so that they could be combed straight with their
// ends held. They can do that and still cross, even in the diagram.
import ./crossings { Bobbin, Lanes }
import ./layout { Point }
import ./machine { Machine }
import ./paths { last_sample, point_on_way, samples_per_step }
import ./permutation { Notch }
import ./whole { Whole }

// A group with more strands, or a longer repeat of its own, isn't combed.
const max_strands = 16
const max_repeat = 1000

// A crossing, whichever strands make it.
data Twist { lane: u32, is_left_over: Bool }

// Whether the group is within those limits, and braids nothing if it's run alone for its repeat.
pub fn braids_nothing(machine: Machine, group: [Bobbin]) -> Bool {
  if group.size > max_strands { return false }
  tracks = machine.tracks
  starts =
    group.map(bobbin => machine.plan.starts[bobbin]).sorted_by(start => tracks.length_at(start))

  // If some of the strands hold each other, the group can't be combed. So those that repeat sooner
  // are tried first, which often saves running a long repeat.
  var repeat = 1
  for count, start in starts {
    longer = repeat / repeat.gcd(tracks.length_at(start)) * tracks.length_at(start)
    if longer > max_repeat { return false }
    if count > 1
        and longer > repeat
        and not is_straight(count, twists_of(machine, starts[..count], repeat)) {
      return false
    }

    repeat = longer
  }

  is_straight(starts.size, twists_of(machine, starts, repeat))
}

// The crossings that bobbins in these notches make in this many steps, with no others. One that the
// next undoes is left out, along with that one.
fn twists_of(machine: Machine, starts: [Notch], steps: Int) -> List<Twist> {
  seats = starts.map(start => machine.tracks.seats[start])
  var tracks = List<u32>()
  for seat in seats { tracks.push_unique(seat.track) }

  // The points of each track in turn, since a table for the whole machine could be far larger.
  var points = List<Point>(), laps = List.filled(starts.size, Lap { first: 0, end: 0, at: 0 })
  for track in tracks {
    first = points.size
    for notch in machine.tracks.cycles[track] {
      for sample in 0..samples_per_step { points.push(point_on_way(machine.plan, notch, sample)) }
    }

    for strand, seat in seats {
      at = first + Int(seat.offset) * samples_per_step + last_sample
      if seat.track == track { laps[strand] = Lap { first, end: points.size, at } }
    }
  }

  var lanes = Lanes.of(laps.size, strand => points[laps[strand].at]), twists = List<Twist>()
  for _ in 0..steps * samples_per_step {
    for edit lap in laps {
      lap.at = if lap.at + 1 == lap.end { lap.first } else { lap.at + 1 }
    }

    lanes.move_to(
      strand => points[laps[strand].at],
      crossing => {
        twist = Twist { lane: crossing.lane, is_left_over: crossing.is_left_over }
        if twists.last() == twist.mirrored() { _ = twists.pop() } else { twists.push(twist) }
      },
    )
  }

  twists
}

// Where a strand's track is in a list of points, and the point that the strand is at.
data Lap { first: Size, end: Size, at: Size }

fn Twist.mirrored(self) -> Twist { Twist { ..self, is_left_over: not @is_left_over } }

fn is_straight(lane_count: Size, twists: [Twist]) -> Bool {
  twists.is_empty() or (keeps_numbers(lane_count, twists) and keeps_bands(lane_count, twists))
}

// A quick test that every straight braid passes, and few others do. Each crossing mixes the numbers
// in its lanes (the Burau representation, modulo 2^64), and a straight braid leaves them unmixed.
fn keeps_numbers(lane_count: Size, twists: [Twist]) -> Bool {
  (three, third) = (u64(3), u64(0xaaaa_aaaa_aaaa_aaab))
  before = List.filled_by(lane_count, lane => u64(lane).pow(5))
  var row = copy before
  for twist in twists {
    (left, right) = (row[twist.lane], row[twist.lane + 1])
    (row[twist.lane], row[twist.lane + 1]) = if twist.is_left_over {
      (left +% three *% (right -% left), left)
    } else {
      (right, right +% third *% (left -% right))
    }
  }

  row == before
}

// How some rubber bands that are stretched among the strands lie around one lane. These are
// Dynnikov's coordinates, which grow exponentially as a plait goes on.
data Band { x: Whole, y: Whole }

// The exact test. Bands that slide down a braid end up as they began just if it's straight. See
// Dehornoy, "Efficient solutions to the braid isotopy problem" (2008).
fn keeps_bands(lane_count: Size, twists: [Twist]) -> Bool {
  slack = Band { x: :small(0), y: :small(1) }
  var bands = List.filled(lane_count, slack)
  for twist in twists {
    (left, right) = (bands[twist.lane], bands[twist.lane + 1])
    (bands[twist.lane], bands[twist.lane + 1]) = if twist.is_left_over {
      crossed(left, right)
    } else {
      mirror = crossed(left.mirrored(), right.mirrored())
      (mirror.0.mirrored(), mirror.1.mirrored())
    }
  }

  bands.all(band => band == slack)
}

fn Band.mirrored(self) -> Band { Band { x: @x.neg(), y: @y } }

// The bands of two lanes, after the left strand has gone over the right.
fn crossed(left: Band, right: Band) -> (Band, Band) {
  z = left.x.sub(left.y.at_most_0()).sub(right.x).add(right.y.at_least_0())
  (
    Band {
      x: left.x.add(left.y.at_least_0()).add(right.y.at_least_0().sub(z).at_least_0()),
      y: right.y.sub(z.at_least_0()),
    },
    Band {
      x: right.x.add(right.y.at_most_0()).add(left.y.at_most_0().add(z).at_most_0()),
      y: left.y.add(z.at_least_0()),
    },
  )
}
