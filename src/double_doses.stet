// Finds two recorded doses in a row that were close enough together to need the vet.
import ../share/slots { Slot }
import ./rota { Rota, Visit }

// A gap that's this much too short, or less, is let go.
const minutes_short = 60

// Whether this visit's dose was too close to the one before, which may be the owner's last visit.
pub fn ends_at(rota: Rota, index: Int) -> Bool {
  // The other claims rely on this, so only this one would notice a mistake in it.
  claim result
    == (rota.visits[index].real_time() is some(made)
      and made + 60 < rota.dose_before(index) + rota.limits.shortest)

  dose = rota.visits[index].real_time() else return false
  i128(dose) - rota.dose_before(index) < rota.limits.shortest - minutes_short
}

// The visit that the trip warns of, if any. Once a later one has been made, it's only history.
pub fn latest(rota: Rota) -> Slot? {
  claim (result is not none) == any i in 0..rota.visits.size {
    ends_at(rota, i) and every j, later in rota.visits { j <= i or later.report is none }
  }

  index = try rota.latest_tick()
  if ends_at(rota, index) { rota.visits[index].slot } else { none }
}

// The later visit of each pair that a tick or a correction has just put too close together.
pub fn newly_found(before: Rota, after: Rota) -> List<Slot> {
  claim every slot in result {
    any i, visit in after.visits { visit.slot == slot and ends_at(after, i) }
  }

  // No new real time puts a dose too close to another without its being found.
  claim every i, visit in after.visits {
    if ends_at(after, i)
        and (any made in after.visits { is_new_time(before, made) })
        and every j, was in before.visits { was.slot != visit.slot or not ends_at(before, j) } {
      result.has(visit.slot)
    }
  }

  if not after.visits.any(visit => is_new_time(before, visit)) { return [] }
  known = pairs(before)
  pairs(after).filter(pair => not known.has(pair)).map(pair => pair.later)
}

fn is_new_time(before: Rota, visit: Visit) -> Bool {
  visit.report is not none
    and before.visits.all(was => was.slot != visit.slot or was.real_time() != visit.real_time())
}

// `earlier` is none for the owner's last visit. A pair stays the same when its times are corrected.
data Pair { earlier: Slot?, later: Slot }

fn pairs(rota: Rota) -> List<Pair> {
  claim every i, visit in rota.visits {
    if ends_at(rota, i) {
      any pair in result { pair.later == visit.slot }
    }
  }

  claim every pair in result {
    any i, visit in rota.visits { visit.slot == pair.later and ends_at(rota, i) }
  }

  var found = List<Pair>(), earlier: Slot? = none
  for i, visit in rota.visits {
    if ends_at(rota, i) { found.push(Pair { earlier, later: visit.slot }) }
    if visit.report is not none { earlier = visit.slot }
  }

  found
}
