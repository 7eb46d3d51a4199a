// Chooses a shift for each track, so that no two tracks clash.
//
// Each track in turn takes the least shift that isn't banned. If all are, the tracks that banned
// them can't stand as they do. That becomes a new ban on the last of those, and the search goes
// straight back to it. So it never retries a track that had no part in a dead end.
//
// It can still take ages to find out that no shifts work, if the tracks to blame come after many
// others. So now and then a short search, a scout, takes the tracks in another order.
part proofs/shifts

import ./ranking { Ranking }

// The later track's shift can't be `gap` ahead of the earlier's, modulo the period. The two may be
// the same track.
pub data Clash { earlier: Size, later: Size, gap: Size }

// A track can't have this shift, modulo the period, whatever shifts the others have.
pub data Block { track: Size, shift: Size }

// A track's shift is `gap` ahead of this earlier track's, modulo the period.
data Lead { track: Size, gap: Size }

// A track can't have all of these leads at once.
data Ban { leads: List<Lead> }

// A longer ban seldom applies twice, so it's forgotten once it has stopped applying.
const max_kept_leads = 3

// The numbers on scouts decide only how long a search takes, and never what it finds.
//
// The search takes this many moves for each that a scout is given, so scouts slow it very little.
const moves_per_scouted = 16

// A scout needs a move for each track to get through them once, and as many again to back out of
// dead ends. The rest is enough that a quick search is over before it sends any.
fn first_scout_moves(track_count: Size) -> Int { 1000 + 2 * track_count }

// Each scout gets more than the last, so that one will have enough for any knot of tracks. It's
// only a quarter more, so that there are many scouts, since each improves the order for the next.
fn next_scout_moves(moves: Int) -> Int { moves + moves / 4 }

// Whether the later track's shift is `gap` ahead of the earlier's.
pub spec fn has_gap(shifts: [Size], period: Int, earlier: Int, later: Int, gap: Int) -> Bool {
  period > 0
    and 0 <= earlier <= later < shifts.size
    and (shifts[later] - shifts[earlier] - gap) % period == 0
}

pub spec fn avoids(shifts: [Size], period: Int, clashes: [Clash]) -> Bool {
  every clash in clashes {
    not has_gap(shifts, period, clash.earlier, clash.later, clash.gap)
  }
}

pub spec fn is_unblocked(shifts: [Size], period: Int, blocks: [Block]) -> Bool {
  period > 0 and every block in blocks {
    block.track < shifts.size and (shifts[block.track] - block.shift) % period != 0
  }
}

// At the first track where the two differ, if there is one, `shifts` has the lesser.
pub spec fn comes_first(shifts: [Size], other: [Size]) -> Bool {
  shifts.size <= other.size and every track in 0..shifts.size {
    if shifts[..track] == other[..track] { shifts[track] <= other[track] }
  }
}

// The least shifts that have no clash, and of which none is blocked.
//
// The search knows only of gaps between shifts, so it's given one more track, before the others.
// That one's shift is always 0, and so a block is a clash with it.
pub fn least_unblocked_shifts(
  count: Size,
  period: Size,
  clashes: [Clash],
  blocks: [Block],
) -> List<Size>? {
  require period > 0
  proved require every clash in clashes {
    clash.earlier <= clash.later < count and clash.gap < period
  }

  proved require every block in blocks { block.track < count and block.shift < period }
  claim if result is some(found) {
    found.size == count and avoids(found, period, clashes) and is_unblocked(found, period, blocks)
  }

  claim every other: List<Size> {
    if other.size == count
        and avoids(other, period, clashes)
        and is_unblocked(other, period, blocks) {
      result is some(found) and comes_first(found, other)
    }
  }

  if blocks.is_empty() { return least_shifts(count, period, clashes) }
  anchored = blocks.map(block => Clash { earlier: 0, later: block.track + 1, gap: block.shift })
    + clashes.map(clash => Clash { ..clash, earlier: clash.earlier + 1, later: clash.later + 1 })
  prove are_anchored(anchored, clashes, blocks)
  prove every other: List<Size> {
    if other.size == count {
      avoids([Size(0)] + other, period, anchored)
        == (avoids(other, period, clashes) and is_unblocked(other, period, blocks))
    }
  } by {
    anchoring_is_exact(anchored, clashes, blocks, period, other)
  }

  shifts = try least_shifts(count + 1, period, anchored)
  proof first_is_zero(shifts, period, anchored)

  copy shifts[1..]
}

// Of all the shifts with no clash, those with the least for the first track, then the least for the
// second, and so on.
pub fn least_shifts(count: Size, period: Size, clashes: [Clash]) -> List<Size>? {
  require period > 0
  proved require every clash in clashes {
    clash.earlier <= clash.later < count and clash.gap < period
  }

  claim if result is some(found) { found.size == count and avoids(found, period, clashes) }
  claim every other: List<Size> {
    if other.size == count and avoids(other, period, clashes) {
      result is some(found) and comes_first(found, other)
    }
  }

  if clashes.any(clash => clash.earlier == clash.later and clash.gap == 0) { return none }
  var search = Search(count, period, clashes), blame = List.filled(count, Size(0))
  var moves = first_scout_moves(count)
  loop {
    match search.go_on(period, clashes, moves_per_scouted * moves) {
      :found => return take search.shifts
      :hopeless => return none
      :unsure => {}
    }

    if scout_rules_out(period, clashes, edit blame, moves) { return none }
    moves = next_scout_moves(moves)
  }
}

// Whether a search of this many moves shows that no shifts work, if it takes the tightest tracks
// first. It blames each track for its dead ends there, so that the next scout takes it sooner.
fn scout_rules_out(period: Size, clashes: [Clash], edit blame: [Size], moves: Int) -> Bool {
  proved require period > 0 and are_searchable(clashes, blame.size, period)
  claim if result {
    every other: List<Size> {
      other.size != blame.size or not avoids(other, period, clashes)
    }
  }

  ranking = Ranking(clashes, blame)
  reordered = renumbered(clashes, ranking, period)
  var scout = Search(ranking.tracks.size, period, reordered)
  progress = scout.go_on(period, reordered, moves)
  for rank, track in ranking.tracks { blame[track] += scout.dead_ends[rank] }
  prove every other: List<Size> {
    if other.size == blame.size and avoids(other, period, clashes) { progress is not :hopeless }
  } by {
    ranked_shifts_avoid(clashes, ranking, period, reordered, other)
  }

  progress is :hopeless
}

// The same clashes, with each track numbered by its rank.
fn renumbered(clashes: [Clash], ranking: Ranking, period: Size) -> List<Clash> {
  proved require period > 0 and are_searchable(clashes, ranking.ranks.size, period)
  claim are_searchable(result, ranking.tracks.size, period)
  claim are_renumbered(result, ranking.tracks, clashes, period)

  clashes.map(clash => {
    first = ranking.ranks[clash.earlier] else panic("a track that clashes is ranked")
    second = ranking.ranks[clash.later] else panic("a track that clashes is ranked")
    if first <= second {
      return Clash { earlier: first, later: second, gap: clash.gap }
    }

    Clash { earlier: second, later: first, gap: (period - clash.gap) % period }
  })
}

// `shifts` has those of the first few tracks. The others have an item for every track.
type Search { shifts: List<Size>, bans: List<List<Ban>>, dead_ends: List<Size> }
type Progress = found | hopeless | unsure

fn Search.new(count: Size, period: Size, clashes: [Clash]) -> Search {
  proved require period > 0 and are_searchable(clashes, count, period)
  claim result.is_sound(count, period, clashes)

  Search { shifts: [], bans: first_bans(count, period, clashes), dead_ends: List.filled(count, 0) }
}

// Each move gives the next track a shift, or goes back from a dead end.
fn Search.go_on(edit self, period: Size, clashes: [Clash], moves: Int) -> Progress {
  proved require period > 0 and are_searchable(clashes, @bans.size, period)
  proved require @is_sound(@bans.size, period, clashes)
  claim @is_sound((old @bans).size, period, clashes)
  claim if result is :found { @shifts.size == @bans.size }
  claim if result is :hopeless {
    every other: List<Size> {
      other.size != @bans.size or not avoids(other, period, clashes)
    }
  }

  count = @bans.size
  edit shifts = @shifts
  edit bans = @bans
  for _ in 0..moves {
    // The bans rule out nothing that works, and the search has passed over no shifts that do.
    invariant bans.size == count and shifts.size <= count and are_sound(bans, period, clashes)
    invariant has_each_clash(bans, clashes) and avoids(shifts, period, clashes)
    invariant every other: List<Size> {
      if other.size == count and avoids(other, period, clashes) { comes_first(shifts, other) }
    }

    if shifts.size == count { return :found }
    reasons = reasons_against(bans[shifts.size], shifts, period)
    if reasons.find(none) is some(free) {
      prove every other: List<Size> {
        if other.size == count and avoids(other, period, clashes) {
          comes_first(shifts + [free], other)
        }
      } by {
        free_shift_is_least(bans[shifts.size], reasons, shifts, period, free, other)
      }

      shifts.push(free)
      continue
    }

    @dead_ends[shifts.size] += 1

    // Only the gaps between shifts matter, so if one track is to blame, moving it can't help.
    var culprits = culprits_of(bans[shifts.size], reasons)
    spec blamed = culprits
    last = culprits.pop() else panic("a ban has a lead")
    leads =
      culprits.map(track => Lead { track, gap: (shifts[last] - shifts[track]).floor_mod(period) })
    prove every other: List<Size> {
      if other.size == count and avoids(other, period, clashes) {
        not has_leads(other, period, last, leads)
      }
    } by {
      dead_end_recurs(bans[shifts.size], reasons, shifts, period, blamed, leads, other)
    }

    if leads.is_empty() { return :hopeless }
    learn(edit bans[last], Ban { leads }, shifts, period)
    shifts.truncate(last)
  }

  :unsure
}

// Each track's bans, for its clashes with earlier tracks.
fn first_bans(count: Size, period: Size, clashes: [Clash]) -> List<List<Ban>> {
  proved require every clash in clashes { clash.earlier <= clash.later < count }
  claim result.size == count
    and are_sound(result, period, clashes)
    and has_each_clash(result, clashes)

  var bans = List.filled(count, List<Ban>())
  for clash in clashes {
    if clash.earlier == clash.later { continue }
    bans[clash.later].push(Ban { leads: [Lead { track: clash.earlier, gap: clash.gap }] })
  }

  bans
}

fn learn(edit bans: List<Ban>, take lesson: Ban, shifts: [Size], period: Size) {
  proved require period > 0 and look_back(bans, shifts.size)
  claim every ban in bans { ban == old lesson or (old bans).has(ban) }
  claim every ban in old bans {
    if ban.leads.size == 1 { bans.has(ban) }
  }

  bans.retain(
    ban => ban.leads.size <= max_kept_leads or ban.banned_shift(shifts, period) is not none
  )
  bans.push(lesson)
}

// The shift that this rules out, given the earlier tracks' shifts.
fn Ban.banned_shift(self, shifts: [Size], period: Size) -> Size? {
  proved require period > 0 and @looks_back(shifts.size)
  claim if result is some(shift) { shift < period }
  claim every shift in 0..period { (result == some(shift)) == @rules_out(shifts, period, shift) }

  banned = (shifts[@leads[0].track] + @leads[0].gap) % period
  if @leads.all(lead => (shifts[lead.track] + lead.gap) % period == banned) { banned } else { none }
}

// For each shift, the index of the shortest ban that rules it out.
fn reasons_against(bans: [Ban], shifts: [Size], period: Size) -> List<Size?> {
  proved require period > 0 and look_back(bans, shifts.size)
  claim are_reasons(result, bans, shifts, period)

  var reasons: List<Size?> = List.filled(period, none)
  for index, ban in bans {
    shift = ban.banned_shift(shifts, period) else continue
    if reasons[shift] is some(other) and bans[other].leads.size <= ban.leads.size { continue }
    reasons[shift] = index
  }

  reasons
}

// The tracks that those bans name, in order.
fn culprits_of(bans: [Ban], reasons: [Size?]) -> List<Size> {
  claim names_all(result, bans, reasons)
  claim every track in result {
    any ban in bans {
      any lead in ban.leads { lead.track == track }
    }
  }

  claim every j in 0..result.size {
    every i in 0..j { result[i] < result[j] }
  }

  var culprits = List<Size>()
  for reason in reasons {
    invariant every track in culprits {
      any ban in bans {
        any lead in ban.leads { lead.track == track }
      }
    }

    culprits.append(bans[reason else continue].leads.map(lead => lead.track))
  }

  culprits.sort()
  culprits.dedup()
  culprits
}
