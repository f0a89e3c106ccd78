// What one change may do to a saved trip. `State.rules` tests these after every mutation. They
// share no code with the mutations, so that one slip can't get past both.
import ./rota { Rota, Visit }
import ./trip { Trip }

pub fn keeps_windows_and_gaps(rota: Rota) -> Bool {
  for i, visit in rota.visits {
    gap = visit.time - if i == 0 { rota.last_visit } else { rota.visits[i - 1].time }
    if gap < rota.limits.shortest or gap > rota.limits.longest { return false }
    id = visit.helper_id else continue
    window = visit.offers.get(id) else return false
    if visit.time < window.from or visit.time > window.until { return false }
  }

  true
}

// Whether all that has changed is this friend's own part. In particular, no time has moved.
pub fn is_own_part(friend_id: Str, before: Trip, after: Trip) -> Bool {
  (was, now) = (before.rota, after.rota)
  Trip { ..after, friends: before.friends, rota: was } == before
    and differs_only_at(friend_id, before.friends, after.friends)
    and (now.last_visit, now.limits, now.is_confirmed)
      == (was.last_visit, was.limits, was.is_confirmed)
    and now.dropped_ticks == was.dropped_ticks
    and now.visits.size == was.visits.size
    and all_pairs(was.visits, now.visits, (a, b) => is_own_part_of_visit(friend_id, a, b))
}

fn is_own_part_of_visit(friend_id: Str, before: Visit, after: Visit) -> Bool {
  (after.slot, after.hours, after.time) == (before.slot, before.hours, before.time)
    and differs_only_at(friend_id, before.offers, after.offers)
    and is_kept_or_given_up(friend_id, before.picked_id, after.picked_id)
    and is_kept_or_given_up(friend_id, before.helper_id, after.helper_id)
    and (after.report == before.report or before.helper_id == friend_id)
}

fn is_kept_or_given_up(friend_id: Str, before: Text?, after: Text?) -> Bool {
  after == before or (before == friend_id and after is none)
}

// Whether everyone else's offers were already there. The owner may remove some, with their maker.
pub fn invents_no_offers(user_id: Str, before: Trip?, after: Trip) -> Bool {
  after.rota.visits.all(visit => {
    was = before?.rota.visits.first_where(it => it.slot == visit.slot)
    visit.offers.all((id, window) => id == user_id or was?.offers.get(id) == window)
  })
}

fn differs_only_at<T: Equal + Copy + Owned>(
  key: Str,
  before: Map<Text, T>,
  after: Map<Text, T>,
) -> Bool {
  before.all((id, value) => id == key or after.get(id) == value)
    and after.all((id, _) => id == key or before.has(id))
}

fn all_pairs(before: [Visit], after: [Visit], test: fn(Visit, Visit) -> Bool) -> Bool {
  for i, visit in before {
    if not test(visit, after[i]) { return false }
  }

  true
}
