import random
import vectors { vec2 }
import ./crossings { Bobbin }
import ./ties { Ties, cored_machine }

test "a loop can go twice around one mark, and backward around another" {
  square: List<Point> = [vec2(-1.0, -1.0), vec2(1.0, -1.0), vec2(1.0, 1.0), vec2(-1.0, 1.0)]
  beside = square.map(corner => vec2(6.0 - corner.x, corner.y))
  marks = List.filled_by(4, track => Mark { track, point: vec2(3.0 * F64(track), 0.0) })
  expect circled_by(square + square + square[..1] + beside + beside[..1], marks)
    == [Circled { track: 0, turns: 2 }, Circled { track: 2, turns: -1 }]
}

fn expect_plain_weaving(seed: u64) {
  var rng = random.new(seed)
  machine = cored_machine(seed)
  homes = machine.plan.starts.map(start => Size(machine.tracks.seats[start].track))
  tracks = machine.loaded_tracks().filter(_ => rng.below(8) > 0)
  group = List.filled_by(homes.size, i => Bobbin(i)).filter(bobbin => tracks.has(homes[bobbin]))
  expect Set.of(woven_pairs(machine, tracks).map(((a, b)) => (tracks[a], tracks[b])))
    == Set.of(Ties(machine).woven_among(group).map(((a, b)) => (homes[a], homes[b])))
}

test "the tracks that weave, and their cores, are those that following the bobbins shows" (
  seed: u64,
) {
  set_time_limit(120s)
  expect_plain_weaving(seed)
}

test "a bobbin isn't a core for starting at a kept switch on another's path" {
  expect_plain_weaving(17604913981323331076)
}
