// A shortcut that splits a large group into layers, without trying each pair of its strands.
//
// Strands are in one layer of a view if pressing on any of them drags all the others down, and
// lifting any drags them up. A group can be lifted apart between its layers, and never within one,
// so these are just the splits that trying each pair would find.
import graph { UnionFind }
import parallel
import ./crossings { Bobbin }
import ./machine { Machine }
import ./regions { parts_by_region }
import ./spacings { SpacingRun }
import ./tracks { Seat, Tracks }
import ./views { Pull, View }

// The parts that can't be split any further, and those that were too small to try.
pub data Layering { whole: List<List<Bobbin>> = [], small: List<List<Bobbin>> = [] }

// Splits a region into layers, and those into regions again, until each part is whole or has at
// most `few` strands.
pub fn split_by_layers(
  machine: Machine,
  views: [View],
  take bobbins: List<Bobbin>,
  few: Size,
) -> Layering {
  runs_by_view = parallel.map(views, view => view.overs.runs())
  var unsure: List<List<Bobbin>> = [bobbins], layering = Layering {}
  while unsure.pop() is some(group) {
    if group.size <= few {
      layering.small.push(group)
      continue
    }

    var parts = layer_apart(machine, runs_by_view, group)
    if parts.size == 1 { parts = parts_by_region(machine, group) }
    if parts.size == 1 { layering.whole.append(parts) } else { unsure.append(parts) }
  }

  layering
}

// Splits the group into the parts that are in one layer in every view.
fn layer_apart(
  machine: Machine,
  runs_by_view: [List<SpacingRun>],
  group: [Bobbin],
) -> List<List<Bobbin>> {
  seats = group.map(bobbin => machine.tracks.seats[machine.plan.starts[bobbin]])
  layers_by_view = parallel.map(runs_by_view, runs => layers_of(machine.tracks, seats, runs))
  var parts = Map<List<Size>, List<Bobbin>>()
  for strand, bobbin in group {
    parts.get_or_insert(layers_by_view.map(layers => layers[strand]), []).push(bobbin)
  }

  parts.values()
}

// Numbers each strand's layer. `overs` has the spacings at which one goes over another, in order.
//
// This is Kosaraju's search for strong components. All that's special is how it finds a strand to
// drag: those that one strand drags lie in a few stretches of each track, so it looks for the
// nearest that's left in each stretch.
fn layers_of(tracks: Tracks, seats: [Seat], overs: [SpacingRun]) -> List<Size> {
  var pressed = Rack(tracks, seats, overs, :press), order = List<Size>()
  for strand in 0..seats.size { pressed.pull_on(strand, dragged => order.push(dragged)) }

  var lifted = Rack(tracks, seats, overs, :lift), layers = List.filled(seats.size, Size(0))
  for _, strand in reverse order { lifted.pull_on(strand, dragged => layers[dragged] = strand) }
  layers
}

// A strand, and its place on its track, modulo a period.
data Peg { place: Size, strand: Size }

// A strand drags those on another rail that are from `first` up to `end` places behind it.
data Reach { rail: Size, first: Size, end: Size }

// One track's strands in the order of their places, modulo a period that it shares with some other
// tracks. Those in one place drag the same strands, so the first peg of each place has a cursor,
// which counts the reaches in which none of those is left.
//
// `gaps` joins each peg that's known to be dragged to the one before. It counts the pegs from 1.
type Rail {
  period: Size,
  pegs: List<Peg>,
  cursors: List<Size>,
  reaches: List<Reach> = [],
  gaps: UnionFind = UnionFind.new(),
}

// The strands, as they're being dragged. `rails_of` has each track's rails.
type Rack {
  pull: Pull,
  seats: List<Seat>,
  is_dragged: List<Bool>,
  dragged_count: Size = 0,
  rails: List<Rail> = [],
  rails_of: Map<u32, List<Size>> = Map(),
}

fn Rack.new(tracks: Tracks, seats: [Seat], overs: [SpacingRun], pull: Pull) -> Rack {
  var rack = Rack { pull, seats, is_dragged: List.filled(seats.size, false) }
  strands =
    List.filled_by(seats.size, strand => Size(strand)).group_by(strand => seats[strand].track)
  for over, upper in strands {
    own = overs[
      overs.partition_point(run => run.over < over)..overs.partition_point(run => run.over <= over)
    ]
    for runs in own.chunks_by(run => run.under) {
      under = runs[0].under
      lower = strands.get(under) else continue
      period = tracks.cycles[over].size.gcd(tracks.cycles[under].size)
      (top, bottom) = (rack.rail_for(over, period, upper), rack.rail_for(under, period, lower))
      (from, rail) = if pull is :press { (top, bottom) } else { (bottom, top) }
      for run in runs {
        rack.rails[from].reaches.push(Reach { rail, first: run.first, end: run.end })
      }
    }
  }

  rack
}

// The index of this track's rail for this period, which is made if it's new.
fn Rack.rail_for(edit self, track: u32, period: Size, strands: [Size]) -> Size {
  edit known = @rails_of.get_or_insert(track, [])
  if known.first_where(rail => @rails[rail].period == period) is some(rail) { return rail }
  known.push(@rails.size)
  var pegs = strands.map(strand => Peg { place: @place_of(strand, period), strand })
  pegs.sort_by_int(peg => peg.place)
  @rails.push(Rail { period, cursors: List.filled(pegs.size, 0), pegs })
  @rails.size - 1
}

// A strand that's pressed drags those that are a lead behind it, and one that's lifted those that
// are a lead ahead. Counting places backward for a lift makes the two alike.
fn Rack.place_of(self, strand: Size, period: Size) -> Size {
  offset = Int(@seats[strand].offset)
  (if @pull is :press { offset } else { -offset }).floor_mod(period)
}

// Drags this strand, unless it has been, and all that come with it. Each is passed on once there's
// nothing left for it to drag.
fn Rack.pull_on(edit self, first: Size, finish: fn(Size)) {
  if replace(edit @is_dragged[first], true) { return }
  @dragged_count += 1
  var chain: List<Size> = [first]
  while chain.last() is some(moving) {
    if @dragged_count < @seats.size and @next_dragged(moving) is some(next) {
      @is_dragged[next] = true
      @dragged_count += 1
      chain.push(next)
    } else {
      finish(moving)
      _ = chain.pop()
    }
  }
}

// A strand that this one drags, and that hasn't been dragged yet.
fn Rack.next_dragged(edit self, moving: Size) -> Size? {
  for own in try @rails_of.get(@seats[moving].track) {
    period = @rails[own].period
    place = @place_of(moving, period)
    peg = @rails[own].pegs.partition_point(peg => peg.place < place)
    while @rails[own].reaches.get(@rails[own].cursors[peg]) is some(reach) {
      var lead = period
      start = (place - reach.first).floor_mod(period)
      if @rails[reach.rail].nearest(start, @is_dragged) is some(found) {
        lead = reach.first + (start - found.place).floor_mod(period)
        if lead < reach.end { return found.strand }
      }

      // That rail has no strand left at a shorter lead.
      edit rail = @rails[own]
      rail.cursors[peg] += rail.reaches[rail.cursors[peg]..].partition_point(
        later => later.rail == reach.rail and later.end <= lead
      )
    }
  }

  none
}

// The first peg whose strand is left, going backward from this place and around the rail.
fn Rail.nearest(edit self, place: Size, is_dragged: [Bool]) -> Peg? {
  @last_left(@pegs.partition_point(peg => peg.place <= place), is_dragged)
    else @last_left(@pegs.size, is_dragged)
}

// The last of the first `count` pegs whose strand is left.
fn Rail.last_left(edit self, count: Size, is_dragged: [Bool]) -> Peg? {
  var at = @gaps.find(count)
  while at > 0 and is_dragged[@pegs[at - 1].strand] {
    _ = @gaps.union(at - 1, at)
    at = @gaps.find(at)
  }

  @pegs.get(at - 1)
}
