// Pulls a cord tight, in rounds. A round relaxes each slice in turn, from the top down.
//
// A slice needs only its two neighbors, so it can have its next round as soon as the one above has
// had that round too, and the one below has caught up. That lets separate stretches of the cord
// take many rounds on separate cores, with the same result as taking each round in full.
import parallel
import ./slice { Points, Slice }

// A stretch has twice this many slices.
const half_stretch = 16

// A slice, how hard its strands are gathered, and the number of rounds that it has yet to have.
pub data Link { slice: Slice, pull: F64, due: Size }

// The first and last links are held, and have no rounds due.
pub fn pull_tight(edit links: List<Link>, centers: Points) {
  var offset = half_stretch
  while links.any(link => link.due > 0) {
    var bounds: List<Int> = [0]
    for bound in offset..links.size by 2 * half_stretch { bounds.push(bound) }
    bounds.push(links.size)
    parallel.parts(edit links, bounds, (_, edit stretch) => relax_inside(edit stretch, centers))

    // The ends of these stretches are in the middle of the next.
    offset = 3 * half_stretch - offset
  }
}

// Takes all the rounds that don't need the stretch's ends to move.
fn relax_inside(edit links: [Link], centers: Points) {
  var is_stuck = false
  while not is_stuck {
    is_stuck = true
    for at in 1..links.size - 1 {
      due = links[at].due
      if links[at - 1].due >= due or links[at + 1].due > due { continue }
      links.edit_three(at - 1, at, at + 1, (above, link, below) => {
        link.slice.relax(above.slice.points, below.slice.points, centers, link.pull)
        link.due -= 1
      })

      is_stuck = false
    }
  }
}
