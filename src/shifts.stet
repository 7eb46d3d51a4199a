// Chooses a shift for each track, so that no two tracks clash.
//
// Each track in turn takes the least shift that isn't banned. If all are, the tracks that banned
// them can't stand as they do. That becomes a new ban on the last of those, and the search goes
// straight back to it. So it never retries a track that had no part in a dead end.

// The later track's shift can't be `gap` ahead of the earlier's, modulo the period. The two may be
// the same track.
pub data Clash { earlier: Size, later: Size, gap: Size }

// A track's shift is `gap` ahead of this earlier track's, modulo the period.
data Lead { track: Size, gap: Size }

// A track can't have all of these leads at once.
data Ban { leads: List<Lead> }

// A longer ban seldom applies twice, so it's forgotten once it has stopped applying.
const max_kept_leads = 3

// Of all the shifts with no clash, those with the least for the first track, then the least for the
// second, and so on.
pub fn least_shifts(count: Size, period: Size, clashes: [Clash]) -> List<Size>? {
  require period > 0

  var bans = List.filled(count, List<Ban>()), shifts = List<Size>()
  for clash in clashes {
    if clash.earlier < clash.later {
      bans[clash.later].push(Ban { leads: [Lead { track: clash.earlier, gap: clash.gap }] })
    } else if clash.gap == 0 {
      return none
    }
  }

  while shifts.size < count {
    reasons = reasons_against(bans[shifts.size], shifts, period)
    if reasons.find(none) is some(free) {
      shifts.push(free)
      continue
    }

    // Only the gaps between shifts matter, so if one track is to blame, moving it can't help.
    var culprits = culprits_of(bans[shifts.size], reasons)
    last = try culprits.pop()
    if culprits.is_empty() { return none }
    leads =
      culprits.map(track => Lead { track, gap: (shifts[last] - shifts[track]).floor_mod(period) })
    bans[last].retain(
      ban => ban.leads.size <= max_kept_leads or ban.banned_shift(shifts, period) is not none
    )
    bans[last].push(Ban { leads })
    shifts.truncate(last)
  }

  shifts
}

// The shift that this rules out, given the earlier tracks' shifts.
fn Ban.banned_shift(self, shifts: [Size], period: Size) -> Size? {
  banned = (shifts[@leads[0].track] + @leads[0].gap) % period
  if @leads.all(lead => (shifts[lead.track] + lead.gap) % period == banned) { banned } else { none }
}

// For each shift, the index of the shortest ban that rules it out.
fn reasons_against(bans: [Ban], shifts: [Size], period: Size) -> List<Size?> {
  var reasons: List<Size?> = List.filled(period, none)
  for index, ban in bans {
    shift = ban.banned_shift(shifts, period) else continue
    if reasons[shift] is some(other) and bans[other].leads.size <= ban.leads.size { continue }
    reasons[shift] = index
  }

  reasons
}

// The tracks that those bans name, in order.
fn culprits_of(bans: [Ban], reasons: [Size?]) -> List<Size> {
  var culprits = List<Size>()
  for reason in reasons {
    for lead in bans[reason else continue].leads { culprits.push(lead.track) }
  }

  culprits.sort()
  culprits.dedup()
  culprits
}
