// Pulls a cord tight, in rounds. A round relaxes each slice in turn, from the top down.
//
// A slice needs only its two neighbors, so it can have its next round as soon as the one above has
// had that round too, and the one below has caught up. That lets separate stretches of the cord
// take many rounds on separate cores, with the same result as taking each round in full.
import parallel
import ./fold { Fold }
import ./slice { Points, Room, Slice }

// A band has about this many links, and a job has two bands.
const band_size = 16
const max_jobs = 64

pub type Part = slice(Slice) | fold(Box<Fold>)

// A part of the cord, how hard its strands are gathered, and how many rounds it has yet to have.
pub data Link { part: Part, pull: F64, due: Size }

// The first and last links are held, and have no rounds due.
pub fn pull_tight(take links: List<Link>, centers: Points) -> List<Link> {
  require links.size >= 2 * band_size

  finished = parallel.work_through(
    Agenda(links),
    at_once: max_jobs,
    next: (edit agenda) => agenda.ready.pop_front(),
    run: (take job) => job.run(centers),
    finish: (edit agenda, take done) => agenda.put_back(done),
  )

  finished.into_links()
}

// A band is worked on with the next, then with the previous, and so on. So the links that were held
// at the ends of one job are in the middle of another.
type Turn = with_next | with_previous | out

// Its neighbors are indexes in the agenda.
data Band { links: List<Link> = [], turn: Turn = :out, previous: Size? = none, next: Size? = none }

// The most rounds that are due in it, apart from its last link's. No link is ahead of the one
// above.
fn Band.due(self) -> Size { @links[@links.size - 2].due }

// The cord starts with band 0. A job has the links of the band `upper`, and of the one after it.
type Agenda { bands: List<Band>, ready: Deque<Job> = Deque() }
data Job { upper: Size, links: List<Link> }

fn Agenda.new(take links: List<Link>) -> Agenda {
  var agenda = Agenda { bands: [Band { next: 1 }, Band { previous: 0 }] }
  agenda.put_back(Job { upper: 0, links })
  agenda
}

fn Agenda.into_links(take self) -> List<Link> {
  var links = List<Link>(), next: Size? = 0
  while next is some(index) {
    links.append(replace(edit @bands[index].links, []))
    next = @bands[index].next
  }

  if links.any(link => link.due > 0) { panic("there's a job until every round has been taken") }
  links
}

// Shares the job's links out between its two bands, and new ones between them if it has grown.
fn Agenda.put_back(edit self, take job: Job) {
  lower = @bands[job.upper].next else panic("a job has two bands")
  var below = lower
  for before in reverse 1..max(2, job.links.size / band_size) {
    links = job.links.split_off(job.links.size * before / (before + 1))
    if @bands[lower].turn is :out {
      (@bands[lower].links, @bands[lower].turn) = (links, :with_next)
    } else {
      @bands.push(Band { links, turn: :with_previous, previous: job.upper, next: below })
      @bands[below].previous = @bands.size - 1
      below = @bands.size - 1
    }
  }

  @bands[job.upper] = Band {
    links: take job.links,
    turn: :with_previous,
    previous: @bands[job.upper].previous,
    next: below,
  }

  var next: Size? = @bands[job.upper].previous else job.upper
  while next is some(index) {
    @offer(index)
    next = if index == lower { none } else { @bands[index].next }
  }
}

// Makes a job of this band and the next, if it's their turn. A band doesn't wait for its turn with
// one that isn't there, or once it has nothing left to do there.
fn Agenda.offer(edit self, index: Size) {
  next = @bands[index].next else return
  (upper, lower) = (@bands[index], @bands[next])
  if upper.turn is :out or lower.turn is :out or lower.due() == 0 { return }
  if upper.turn is :with_previous and upper.previous is not none and upper.due() > 0 { return }
  if lower.turn is :with_next and lower.next is not none { return }
  var links = List<Link>()
  for taken in [index, next] {
    links.append(replace(edit @bands[taken].links, []))
    @bands[taken].turn = :out
  }

  @ready.push_back(Job { upper: index, links })
}

fn Job.run(take self, centers: Points) -> Job {
  relax_inside(edit @links, centers)
  spill_fold(edit @links)
  self
}

// Takes all the rounds that don't need the stretch's ends to move.
fn relax_inside(edit links: [Link], centers: Points) {
  var is_stuck = false, room = Room(centers.count)
  while not is_stuck {
    is_stuck = true
    for at in 1..links.size - 1 {
      due = links[at].due
      if links[at - 1].due >= due or links[at + 1].due > due { continue }
      links.edit_three(
        at - 1,
        at,
        at + 1,
        (above, link, below) => link.relax(
          above.part.bottom(),
          below.part.top(),
          centers,
          edit room,
        ),
      )
      is_stuck = false
    }
  }
}

fn Link.relax(edit self, above: Points, below: Points, centers: Points, edit room: Room) {
  match edit @part {
    :slice(slice) => slice.relax(above, below, centers, @pull, edit room)
    :fold(fold) => fold.relax(above, below, centers, @pull, edit room)
  }

  @due -= 1
}

fn Part.top(self) -> read Points {
  match self {
    :slice(slice) => slice.points
    :fold(fold) => fold.top()
  }
}

fn Part.bottom(self) -> read Points {
  match self {
    :slice(slice) => slice.points
    :fold(fold) => fold.bottom()
  }
}

// Slices that have been unfolded become links of their own, so that any core can take them.
fn spill_fold(edit links: List<Link>) {
  at = links.find_where(link => link.part is :fold(_)) else return
  (pull, due) = (links[at].pull, links[at].due)
  var above = List<Slice>(), below = List<Slice>(), is_spent = false
  if edit links[at].part is :fold(fold) {
    (above, below) = fold.spill()
    is_spent = fold.laps.count == 0
  }

  if above.is_empty() and below.is_empty() { return }
  var rest = links.split_off(at)
  fold = rest.remove(0)
  for slice in take above { links.push(Link { part: :slice(slice), pull, due }) }
  if not is_spent { links.push(fold) }
  for slice in take below { links.push(Link { part: :slice(slice), pull, due }) }
  links.append(rest)
}
