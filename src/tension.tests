import random
import vectors { vec2 }

// Those at the top are a round ahead.
fn random_links(edit rng: random.Rng, count: Size, rounds: Size) -> List<Link> {
  head_start = rng.below(count)
  List.filled_by(count, at => {
    point = vec2(rng.float(), rng.float())
    due = if at == 0 or at == count - 1 { 0 } else if at < head_start { rounds } else { rounds + 1 }
    Link { part: :slice(Slice(Points.of(1, _ => point))), pull: 0.002, due }
  })
}

// A test's parallel jobs run one after another, so this acts out several cores by hand.
test "the cord is the same however many jobs are out, and whichever ends first" (seed: u64) {
  var rng = random.new(seed), room = Room(1)
  (count, rounds, centers) =
    (32 + rng.below(70), [0, 1, 20][rng.below(3)], Points.of(1, _ => vec2(0.0, 0.0)))
  var plain = random_links(edit rng, count, rounds)
  var agenda = Agenda(plain), out = List<Job>()
  loop {
    while agenda.ready.pop_front() is some(job) { out.push(job) }
    if out.is_empty() { break }
    agenda.put_back(out.remove(rng.below(out.size)).run(centers))
  }

  for due in reverse 1..=rounds + 1 {
    for at in 1..count - 1 {
      if plain[at].due < due { continue }
      plain.edit_three(
        at - 1,
        at,
        at + 1,
        (above, link, below) => link.relax(
          above.part.bottom(),
          below.part.top(),
          centers,
          edit room,
        ),
      )
    }
  }

  expect agenda.into_links().map(link => (link.due, copy link.part.top()))
    == plain.map(link => (link.due, copy link.part.top()))
}
