// Pulls a cord tight, in rounds. A round relaxes each slice in turn, from the top down.
//
// A slice needs only its two neighbors, so it can have its next round as soon as the one above has
// had that round too, and the one below has caught up. That lets separate stretches of the cord
// take many rounds on separate cores, with the same result as taking each round in full.
import parallel
import ./fold { Fold }
import ./slice { Points, Room, Slice }

// A stretch has twice this many links.
const half_stretch = 16

pub type Part = slice(Slice) | fold(Box<Fold>)

// A part of the cord, how hard its strands are gathered, and how many rounds it has yet to have.
pub data Link { part: Part, pull: F64, due: Size }

// The first and last links are held, and have no rounds due.
pub fn pull_tight(edit links: List<Link>, centers: Points) {
  var offset = half_stretch
  while links.any(link => link.due > 0) {
    var bounds: List<Int> = [0]
    for bound in offset..links.size by 2 * half_stretch { bounds.push(bound) }
    bounds.push(links.size)
    parallel.parts(edit links, bounds, (_, edit stretch) => relax_inside(edit stretch, centers))
    spill_fold(edit links)

    // The ends of these stretches are in the middle of the next.
    offset = 3 * half_stretch - offset
  }
}

// Takes all the rounds that don't need the stretch's ends to move.
fn relax_inside(edit links: [Link], centers: Points) {
  var is_stuck = false, room = Room(centers.count)
  while not is_stuck {
    is_stuck = true
    for at in 1..links.size - 1 {
      due = links[at].due
      if links[at - 1].due >= due or links[at + 1].due > due { continue }
      links.edit_three(
        at - 1,
        at,
        at + 1,
        (above, link, below) => link.relax(
          above.part.bottom(),
          below.part.top(),
          centers,
          edit room,
        ),
      )
      is_stuck = false
    }
  }
}

fn Link.relax(edit self, above: Points, below: Points, centers: Points, edit room: Room) {
  match edit @part {
    :slice(slice) => slice.relax(above, below, centers, @pull, edit room)
    :fold(fold) => fold.relax(above, below, centers, @pull, edit room)
  }

  @due -= 1
}

fn Part.top(self) -> read Points {
  match self {
    :slice(slice) => slice.points
    :fold(fold) => fold.top()
  }
}

fn Part.bottom(self) -> read Points {
  match self {
    :slice(slice) => slice.points
    :fold(fold) => fold.bottom()
  }
}

// Slices that have been unfolded become links of their own, so that any core can take them.
fn spill_fold(edit links: List<Link>) {
  at = links.find_where(link => link.part is :fold(_)) else return
  (pull, due) = (links[at].pull, links[at].due)
  var above = List<Slice>(), below = List<Slice>(), is_spent = false
  if edit links[at].part is :fold(fold) {
    (above, below) = fold.spill()
    is_spent = fold.laps.count == 0
  }

  if above.is_empty() and below.is_empty() { return }
  var rest = links.split_off(at)
  fold = rest.remove(0)
  for slice in take above { links.push(Link { part: :slice(slice), pull, due }) }
  if not is_spent { links.push(fold) }
  for slice in take below { links.push(Link { part: :slice(slice), pull, due }) }
  links.append(rest)
}
