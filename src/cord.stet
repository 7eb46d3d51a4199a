// The shape of the finished cord. The roller draws the bobbins' paths out into slices, and tension
// then pulls the strands together until they press on each other.
import vectors { vec2 }
import ./crossings { Bobbin }
import ./fold { Fold, Laps }
import ./layout { Point }
import ./machine { Machine }
import ./paths { Paths, samples_per_step }
import ./slice { Points, Slice, followed_by, undone }
import ./tension { Link, pull_tight }

// Both ends are held where the bobbins were, so the strands fan out over this many slices.
pub const fan_slices = 3 * samples_per_step

const gathering = 0.002

// These keep a mistyped length from using up the memory, and a wide cord from filling the disk.
const max_steps = 1_000_000
const max_bobbins = 10_000
const max_bobbin_steps = 10_000_000

pub type CordSteps = Int where 0 <= it <= max_steps
pub type TooLarge = wide(bobbins: Size) | long(bobbins: Size)

pub fn TooLarge.message(self) -> Text {
  match self {
    :wide(bobbins) =>
      "a picture has at most {max_bobbins.with_commas()} bobbins, not {bobbins.with_commas()}"
    :long(bobbins) => {
      most = (max_bobbin_steps / bobbins).with_noun("step", "steps")
      "with {bobbins.with_commas()} bobbins, a picture has at most {most}, since steps times bobbins can't pass {max_bobbin_steps.with_commas()}"
    }
  }
}

// The numbers are written out, so that a slip in a constant can't change what's proved.
pub spec fn is_within_limits(steps: Int, bobbins: Int) -> Bool {
  steps <= 1_000_000 and bobbins <= 10_000 and steps * bobbins <= 10_000_000
}

pub fn check_size(steps: CordSteps, bobbins: Size) {
  claim succeeds == is_within_limits(steps, bobbins)

  if bobbins > max_bobbins { fail TooLarge.wide(bobbins) }
  if steps * bobbins > max_bobbin_steps { fail TooLarge.long(bobbins) }
}

// A slice has the points of the stored one at `index`, and is this many laps after it.
pub data Place { index: Size, lap: Size }

// `places` has one for each slice. The hidden laps come after the first `upper` stored slices.
// For each lap, `strands` says which stored point is each bobbin's, and `bobbins` is the reverse.
pub type Cord {
  pub readonly stored: List<Points>,
  pub readonly places: List<Place>,
  upper: Size,
  period: Size,
  strands: List<List<Bobbin>>,
  bobbins: List<List<Bobbin>>,
}

fn Cord.new(take stored: List<Points>, upper: Size, laps: Laps) -> Cord {
  var strands: List<List<Bobbin>> = [List.filled_by(stored[0].count, i => Bobbin(i))]
  var places = List.filled_by(upper, index => Place { index, lap: 0 })
  for lap in 1..=laps.count {
    strands.push(followed_by(strands[lap - 1], laps.shift))
    for index in upper - laps.period..upper { places.push(Place { index, lap }) }
  }

  for index in upper..stored.size { places.push(Place { index, lap: 0 }) }
  Cord { stored, places, upper, period: laps.period, bobbins: strands.map(undone), strands }
}

pub fn Cord.slice_count(self) -> Size { @places.size }
pub fn Cord.strand_count(self) -> Size { @stored[0].count }
pub fn Cord.hidden_laps(self) -> Size { @strands.size - 1 }

pub inline fn Cord.strand_in(self, place: Place, bobbin: Bobbin) -> Bobbin {
  @strands[place.lap][bobbin]
}

pub inline fn Cord.bobbin_in(self, place: Place, strand: Bobbin) -> Bobbin {
  @bobbins[place.lap][strand]
}

pub inline fn Cord.x_at(self, at: Size, bobbin: Bobbin) -> F64 {
  @stored[@places[at].index].xs[@strand_in(@places[at], bobbin)]
}

// Passes on each slice and bobbin that has this stored point, from the top down.
pub inline fn Cord.each_copy(self, index: Size, strand: Bobbin, visit: fn(Size, Bobbin)) {
  if index < @upper - @period { return visit(index, strand) }
  if index >= @upper { return visit(index + @period * @hidden_laps(), strand) }
  for lap, bobbins in @bobbins { visit(index + @period * lap, bobbins[strand]) }
}

pub fn Cord.slice(self, at: Size) -> Points {
  @stored[@places[at].index].relabeled(@strands[@places[at].lap])
}

// The cord from this many steps, with a fan at each end. The last slice is the newest, and has the
// bobbins in their starting notches.
pub fn shape(machine: Machine, groups: [List<Bobbin>], steps: Size, rounds: Size = 800) -> Cord {
  proved require is_within_limits(steps, machine.plan.starts.size)

  centers = centers_of(machine, groups)
  links = pull_tight(slack_links(machine, centers, steps, rounds), centers)
  var stored = List<Points>(), first_hidden = 0, laps = Laps { period: 0, count: 0, shift: [] }
  for link in take links {
    match take link.part {
      :slice(slice) => stored.push(slice.into_points())
      :fold(fold) => {
        laps = fold.laps
        (upper, lower) = fold.into_slices()
        first_hidden = stored.size + upper.size
        for slice in take upper { stored.push(slice.into_points()) }
        for slice in take lower { stored.push(slice.into_points()) }
      }
    }
  }

  Cord(stored, first_hidden, laps)
}

// All that's between the fans starts out folded, if it repeats.
fn slack_links(machine: Machine, centers: Points, steps: Size, rounds: Size) -> List<Link> {
  paths = Paths(machine.plan)
  last = steps * samples_per_step + 2 * fan_slices
  var links = List<Link>(), at = 0
  while at <= last {
    from_end = min(at, last - at)
    pull = if from_end < fan_slices { 0.0 } else { gathering }
    due = if from_end == 0 { 0 } else { rounds }
    if at == fan_slices and laps_within(machine, centers, steps) is some(laps) {
      upper = List.filled_by(laps.period + 1, i => slack_slice(machine, paths, last - at - i))
      at += upper.size + laps.count * laps.period
      fold = Fold(upper, laps, slack_slice(machine, paths, last - at))
      links.push(Link { part: :fold(Box.of(fold)), pull, due })
    } else {
      links.push(Link { part: :slice(slack_slice(machine, paths, last - at)), pull, due })
    }

    at += 1
  }

  links
}

// The run is periodic, so the samples that led up to its start are found by going backward.
fn slack_slice(machine: Machine, paths: Paths, samples_back: Size) -> Slice {
  (tracks, starts) = (machine.tracks, machine.plan.starts)
  sample = samples_per_step - 1 - samples_back % samples_per_step
  Slice(Points.of(starts.size, bobbin => {
    seat = tracks.seats[starts[bobbin]]
    cycle = tracks.cycles[seat.track]
    paths.on_way_to(
      cycle[(seat.offset - samples_back / samples_per_step).floor_mod(cycle.size)],
      sample,
    )
  }))
}

// A lap ends when each bobbin has taken the place of one that's gathered to the same center.
// These are the laps that fit in the steps after the first, with a slice to spare at each end.
fn laps_within(machine: Machine, centers: Points, steps: Size) -> Laps? {
  starts = machine.plan.starts
  holders = Map.of_pairs(List.filled_by(starts.size, i => (starts[i], Bobbin(i))))
  var notches = copy starts
  for lap_steps in 1..=(steps - 1) / 2 {
    machine.tracks.step.advance(edit notches)
    if not notches.all(notch => holders.has(notch)) { continue }
    shift = notches.filter_map(notch => holders.get(notch))
    if centers.is_relabeling_of(centers, shift) {
      return Laps {
        period: lap_steps * samples_per_step,
        count: (steps - 1) / lap_steps - 1,
        shift,
      }
    }
  }

  none
}

// Each strand is gathered toward the middle of its own group's tracks, so loose groups hang apart.
fn centers_of(machine: Machine, groups: [List<Bobbin>]) -> Points {
  middles = machine.tracks.cycles.map(
    cycle => mean(cycle.map(notch => machine.plan.layout.point(notch, 0.0)))
  )
  var centers = machine.plan.starts.map(start => middles[machine.tracks.seats[start].track])
  for group in groups {
    center = mean(group.map(bobbin => centers[bobbin]))
    for bobbin in group { centers[bobbin] = center }
  }

  Points.of(centers.size, i => centers[i])
}

fn mean(points: [Point]) -> Point {
  var total: Point = vec2(0.0, 0.0)
  for point in points { total = total + point }
  total.scale(1.0 / F64(points.size))
}
