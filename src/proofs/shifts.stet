part of shifts

spec fn Ban.looks_back(self, track: Int) -> Bool {
  @leads.size > 0 and every lead in @leads { lead.track < track }
}

// These bans name only tracks before this one.
spec fn look_back(bans: [Ban], track: Int) -> Bool {
  every ban in bans { ban.looks_back(track) }
}

spec fn has_leads(shifts: [Size], period: Int, track: Int, leads: [Lead]) -> Bool {
  every lead in leads { has_gap(shifts, period, lead.track, track, lead.gap) }
}

// The bans rule out only shifts that have a clash.
spec fn are_sound(bans: [List<Ban>], period: Int, clashes: [Clash]) -> Bool {
  (every track, own in bans { look_back(own, track) }) and every other: List<Size> {
    if other.size == bans.size and avoids(other, period, clashes) {
      every track, own in bans { keeps_to(other, period, track, own) }
    }
  }
}

spec fn keeps_to(shifts: [Size], period: Int, track: Int, bans: [Ban]) -> Bool {
  every ban in bans { not has_leads(shifts, period, track, ban.leads) }
}

spec fn has_each_clash(bans: [List<Ban>], clashes: [Clash]) -> Bool {
  every clash in clashes {
    if clash.earlier < clash.later {
      clash.later < bans.size and any ban in bans[clash.later] {
        ban.leads.size == 1
          and ban.leads[0].track == clash.earlier
          and ban.leads[0].gap == clash.gap
      }
    }
  }
}

// The clashes are among this many tracks, and none bans every shift of a track by itself.
spec fn are_searchable(clashes: [Clash], count: Int, period: Int) -> Bool {
  every clash in clashes {
    clash.earlier <= clash.later < count
      and clash.gap < period
      and (clash.earlier < clash.later or clash.gap > 0)
  }
}

// The shifts so far have no clash, and the search has passed over none that work.
spec fn Search.is_sound(self, count: Int, period: Int, clashes: [Clash]) -> Bool {
  @bans.size == count
    and @shifts.size <= count
    and are_sound(@bans, period, clashes)
    and has_each_clash(@bans, clashes)
    and avoids(@shifts, period, clashes)
    and every other: List<Size> {
      if other.size == count and avoids(other, period, clashes) { comes_first(@shifts, other) }
    }
}

spec fn Ban.rules_out(self, shifts: [Size], period: Int, shift: Int) -> Bool {
  period > 0 and every lead in @leads {
    lead.track < shifts.size and (shifts[lead.track] + lead.gap) % period == shift
  }
}

// Each shift that any ban rules out has the index of one that does, and no other shift has.
spec fn are_reasons(reasons: [Size?], bans: [Ban], shifts: [Size], period: Int) -> Bool {
  reasons.size == period and every shift, reason in reasons {
    if reason is some(index) {
      index < bans.size and bans[index].rules_out(shifts, period, shift)
    } else {
      every ban in bans { not ban.rules_out(shifts, period, shift) }
    }
  }
}

spec fn names_all(culprits: [Size], bans: [Ban], reasons: [Size?]) -> Bool {
  every reason in reasons {
    if reason is some(index) {
      index < bans.size and every lead in bans[index].leads { culprits.has(lead.track) }
    }
  }
}

// If the other shifts keep a ban's earlier tracks as far apart, all `turn` farther on, it rules out
// a shift that's as much farther on.
proof fn ban_turns(ban: Ban, shifts: [Size], period: Int, shift: Int, other: [Size], turn: Int) {
  require shifts.size < other.size, ban.rules_out(shifts, period, shift)
  require every lead in ban.leads {
    (other[lead.track] - shifts[lead.track] - turn) % period == 0
  }

  require (other[shifts.size] - shift - turn) % period == 0
  claim has_leads(other, period, shifts.size, ban.leads)
}

proof fn free_shift_is_least(
  bans: [Ban],
  reasons: [Size?],
  shifts: [Size],
  period: Int,
  free: Size,
  other: [Size],
) {
  require are_reasons(reasons, bans, shifts, period), free < period
  require every shift in 0..free { reasons[shift] is not none }
  require shifts.size < other.size,
    keeps_to(other, period, shifts.size, bans),
    comes_first(shifts, other)
  claim comes_first(shifts + [free], other)

  shift = other[shifts.size]
  if shifts == other[..shifts.size] and shift < free and reasons[shift] is some(index) {
    ban_turns(bans[index], shifts, period, shift, other, 0)
  }
}

// Any shifts that keep the culprits as far apart meet the same dead end.
proof fn dead_end_recurs(
  bans: [Ban],
  reasons: [Size?],
  shifts: [Size],
  period: Int,
  culprits: [Size],
  leads: [Lead],
  other: [Size],
) {
  require period > 0, are_reasons(reasons, bans, shifts, period), names_all(culprits, bans, reasons)
  require every reason in reasons { reason is not none }
  require culprits.size == leads.size + 1, every track in culprits { track < shifts.size }
  require every i, lead in leads {
    lead.track == culprits[i]
      and lead.gap == (shifts[culprits[leads.size]] - shifts[lead.track]).floor_mod(period)
  }

  require shifts.size < other.size, keeps_to(other, period, shifts.size, bans)
  claim not has_leads(other, period, culprits[leads.size], leads)

  last = culprits[leads.size]
  turn = other[last] - shifts[last]
  shift = (other[shifts.size] - turn).floor_mod(period)
  if has_leads(other, period, last, leads) and reasons[shift] is some(index) {
    ban_turns(bans[index], shifts, period, shift, other, turn)
  }
}

// Each new clash is between the same two tracks as the old one, one way around or the other.
spec fn are_renumbered(renumbered: [Clash], tracks: [Size], clashes: [Clash], period: Int) -> Bool {
  renumbered.size == clashes.size
    and every i, new in renumbered { is_renumbered(new, tracks, clashes[i], period) }
}

spec fn is_renumbered(new: Clash, tracks: [Size], clash: Clash, period: Int) -> Bool {
  period > 0
    and new.earlier <= new.later < tracks.size
    and ((tracks[new.earlier] == clash.earlier
        and tracks[new.later] == clash.later
        and new.gap == clash.gap)
      or (tracks[new.earlier] == clash.later
        and tracks[new.later] == clash.earlier
        and (new.gap + clash.gap) % period == 0))
}

// Shifts that work still do if the tracks are taken in another order.
proof fn ranked_shifts_avoid(
  clashes: [Clash],
  ranking: Ranking,
  period: Int,
  reordered: [Clash],
  shifts: [Size],
) {
  require period > 0, are_searchable(clashes, shifts.size, period), avoids(shifts, period, clashes)
  require every track in ranking.tracks { track < shifts.size }
  require are_renumbered(reordered, ranking.tracks, clashes, period)
  claim any ranked: List<Size> {
    ranked.size == ranking.tracks.size and avoids(ranked, period, reordered)
  }

  ranked = ranking.tracks.map(track => shifts[track])
  prove avoids(ranked, period, reordered)
}

// Each track is one later, and each block is a clash with a new first track.
spec fn are_anchored(anchored: [Clash], clashes: [Clash], blocks: [Block]) -> Bool {
  anchored.size == blocks.size + clashes.size
    and (every i, block in blocks {
      anchored[i].earlier == 0
        and anchored[i].later == block.track + 1
        and anchored[i].gap == block.shift
    })
    and every i, clash in clashes {
      moved = anchored[blocks.size + i]
      moved.earlier == clash.earlier + 1
        and moved.later == clash.later + 1
        and moved.gap == clash.gap
    }
}

proof fn anchoring_is_exact(
  anchored: [Clash],
  clashes: [Clash],
  blocks: [Block],
  period: Int,
  shifts: [Size],
) {
  require period > 0,
    are_anchored(anchored, clashes, blocks),
    every block in blocks { block.track < shifts.size }
  claim avoids([Size(0)] + shifts, period, anchored)
    == (avoids(shifts, period, clashes) and is_unblocked(shifts, period, blocks))
}

// Turning every track back by the first one's shift keeps the gaps, so the least shifts start at 0.
proof fn first_is_zero(shifts: [Size], period: Size, clashes: [Clash]) {
  require period > 0, shifts.size > 0, avoids(shifts, period, clashes)
  require every other: List<Size> {
    if other.size == shifts.size and avoids(other, period, clashes) { comes_first(shifts, other) }
  }

  claim shifts[0] == 0

  turned = shifts.map(shift => Size((shift - shifts[0]).floor_mod(period)))
  prove avoids(turned, period, clashes)
  prove comes_first(shifts, turned)
}
