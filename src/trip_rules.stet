// What one change may do to a saved trip. `State.rules` tests these after every mutation. They
// share no code with the mutations, so that one slip can't get past both.
import ./rota { DroppedTick, Rota, Visit }
import ./spacing { Minute }
import ./trip { Trip }

// A real time may have broken the gap before it, or any later one.
pub fn keeps_windows_and_gaps(rota: Rota) -> Bool {
  for i, visit in rota.visits {
    follows_tick = rota.visits[..i + 1].any(it => it.report is not none)
      or rota.dropped_ticks.any(tick => tick.slot.number() < visit.slot.number())
    if not (follows_tick or is_within_limits(rota, i)) { return false }
    id = visit.helper_id else continue
    window = visit.offers.get(id) else return false
    if visit.time < window.from or visit.time > window.until { return false }
  }

  true
}

// Whether a visit's planned time is within the limits from the one before.
fn is_within_limits(rota: Rota, index: Int) -> Bool {
  gap = rota.visits[index].time - counts_before(rota, index)
  rota.limits.shortest <= gap <= rota.limits.longest
}

fn counts_before(rota: Rota, index: Int) -> Minute {
  if index == 0 { rota.last_visit } else { counts_at(rota, index - 1) }
}

// A visit's real time, or else that of a dose that has taken its place, or else its planned time.
fn counts_at(rota: Rota, index: Int) -> Minute {
  require 0 <= index < rota.visits.size
  claim result == rota.counted_time(index)

  var dose = rota.last_visit
  for i in 0..index + 1 {
    invariant dose == rota.dose_before(i)

    dose = max(dose, made_at(rota.visits[i]) else dose)
  }

  visit = rota.visits[index]
  is_displaced = visit.time < dose or visit.time + 6 * 60 < dose + rota.limits.shortest
  if visit.report is not none or is_displaced { dose } else { visit.time }
}

fn made_at(visit: Visit) -> Minute? {
  report = try visit.report
  report.came else min(visit.time, report.at)
}

// Whether all that has changed is this friend's own part. In particular, no time has moved.
pub fn is_own_part(friend_id: Str, before: Trip, after: Trip) -> Bool {
  (was, now) = (before.rota, after.rota)
  Trip {
    ..after,
    friends: before.friends,
    rota: was,
    visits_before_rejoining: before.visits_before_rejoining,
  } == before
    and differs_only_at(friend_id, before.friends, after.friends)
    and (now.last_visit, now.limits, now.is_confirmed)
      == (was.last_visit, was.limits, was.is_confirmed)
    and now.dropped_ticks == was.dropped_ticks
    and now.visits.size == was.visits.size
    and all_pairs(was.visits, now.visits, (a, b) => is_own_part_of_visit(friend_id, a, b))
}

fn is_own_part_of_visit(friend_id: Str, before: Visit, after: Visit) -> Bool {
  (after.slot, after.hours, after.time) == (before.slot, before.hours, before.time)
    and differs_only_at(friend_id, before.offers, after.offers)
    and is_kept_or_given_up(friend_id, before.picked_id, after.picked_id)
    and is_kept_or_given_up(friend_id, before.helper_id, after.helper_id)
    and (after.report == before.report or before.helper_id == friend_id)
}

fn is_kept_or_given_up(friend_id: Str, before: Text?, after: Text?) -> Bool {
  after == before or (before == friend_id and after is none)
}

// Whether everyone else's offers were already there. The owner may remove some, with their maker.
pub fn invents_no_offers(user_id: Str, before: Trip?, after: Trip) -> Bool {
  after.rota.visits.all(visit => {
    was = earlier(before, visit)
    visit.offers.all((id, window) => id == user_id or was?.offers.get(id) == window)
  })
}

// Whether everyone else who is a friend already was one.
pub fn invents_no_friends(user_id: Str, before: Trip?, after: Trip) -> Bool {
  after.friends.all((id, _) => id == user_id or before?.friends.has(id) == true)
}

// Whether the visits that let nobody in are the same as before, with just those of a user who
// joins.
pub fn lets_nobody_back_in(user_id: Str, before: Trip, after: Trip) -> Bool {
  is_joining = after.friends.has(user_id) and not before.friends.has(user_id)
  if not is_joining {
    return after.visits_before_rejoining == before.visits_before_rejoining
  }

  own = after.rota.visits.filter(visit => visit.helper_id == user_id).map(visit => visit.slot)
  (before.visits_before_rejoining + own).all(slot => after.visits_before_rejoining.has(slot))
    and after.visits_before_rejoining.all(
      slot => before.visits_before_rejoining.has(slot) or own.has(slot)
    )
}

// Whether each visit's helper and confirmed time have been kept, or changed in one of the ways that
// rules 5 and 6 allow. This binds the owner too. An edit may still drop a visit from the trip.
pub fn keeps_bookings(user_id: Str, before: Trip?, after: Trip, now: Minute) -> Bool {
  is_reopened =
    after.rota.visits.all(it => it.helper_id is none or it.time <= now or it.report is not none)
  after.rota.visits.all(visit => {
    was = earlier(before, visit) else return visit.helper_id is none
    if visit.helper_id is some(id) {
      is_kept = was.helper_id == id and visit.time == was.time
      return is_kept or (was.picked_id == id and now <= visit.time and now <= was.hours.until)
    }

    id = was.helper_id else return true
    has_gone = id == user_id or not after.friends.has(id)
    is_in_time =
      now <= was.hours.until or (before is some(trip) and is_still_due(trip.rota, was, now))
    visit.time == was.time and ((has_gone and is_in_time) or (is_reopened and now < was.time))
  })
}

// Whether a visit's due hours haven't ended, and no dose has been given for it or after it.
fn is_still_due(rota: Rota, visit: Visit, now: Minute) -> Bool {
  // This is for the proofs of withdrawing.
  claim every i, was in rota.visits {
    if identical(was, visit) and was.hours.until < now and rota.is_to_come(i, now) { result }
  }

  index = rota.visits.find_where(it => it.slot == visit.slot) else return false
  rota.visits[index..].all(it => it.report is none)
    and counts_at(rota, index) == visit.time
    and now <= counts_before(rota, index) + rota.limits.longest
}

// Whether a plan that was confirmed still is, unless none of its visits is left. A first plan has
// no uncovered or missed visits, so nobody would be warned.
pub fn stays_confirmed(before: Rota, after: Rota) -> Bool {
  after.is_confirmed
    or not before.is_confirmed
    or after.visits.all(visit => before.visits.all(was => was.slot != visit.slot))
}

// Whether each confirmed time that's outside the limits, and is still to be kept, was already its
// helper's. It must also have been outside them already, unless a real time before it is new.
pub fn keeps_limits(before: Trip?, after: Trip) -> Bool {
  // These are for the proofs of an edit, and of the changes that move no time.
  claim if before is some(it) and after.rota.breaks_no_more_gaps_than(it.rota) { result }
  claim if before is some(it)
      and after.rota.has_terms_of(it.rota)
      and every i, was in it.rota.visits {
        visit = after.rota.visits[i]
        (visit.slot, visit.time) == (was.slot, was.time)
          and (visit.helper_id is none or visit.helper_id == was.helper_id)
      } {
    result
  }

  for i, visit in after.rota.visits {
    if visit.helper_id is none or visit.report is not none or is_within_limits(after.rota, i) {
      continue
    }

    trip = before else return false
    index = trip.rota.visits.find_where(it => it.slot == visit.slot) else return false
    was = trip.rota.visits[index]
    if (was.helper_id, was.time) != (visit.helper_id, visit.time) { return false }
    follows_new_time = after.rota.visits[..i].any(it => it.report != earlier(before, it)?.report)
    proof after.rota.counts_like(trip.rota, i)
    if is_within_limits(trip.rota, index) and not follows_new_time { return false }
  }

  true
}

// Whether each new tick is its helper's own, and every visit that had one is as it was. Its helper
// or the owner may still correct its real time.
pub fn keeps_ticks(user_id: Str, before: Trip?, after: Trip) -> Bool {
  // This is for the proofs of confirming and ticking off.
  claim if before is some(it)
      and after.rota.has_terms_of(it.rota)
      and every i, was in it.rota.visits {
        visit = after.rota.visits[i]
        visit.slot == was.slot
          and if was.report is none {
            visit.report is none or was.helper_id == user_id
          } else {
            (visit.time, visit.helper_id, visit.report) == (was.time, was.helper_id, was.report)
          }
      } {
    result
  }

  after.rota.visits.all(visit => {
    was = earlier(before, visit) else return visit.report is none
    old_report = was.report else return visit.report is none or was.helper_id == user_id
    report = visit.report else return false
    may_correct = was.helper_id == user_id or after.owner_id == user_id
    (visit.time, visit.helper_id) == (was.time, was.helper_id)
      and (report.at, report.note) == (old_report.at, old_report.note)
      and (report.came == old_report.came or may_correct)
  })
}

// Whether every visit that was ever ticked off is still in the trip, or is kept from coming back.
pub fn forgets_no_tick(before: Rota, after: Rota) -> Bool {
  // These are for the proofs of an edit, and of the changes that drop no visit.
  claim if after.remembers_ticks_of(before) { result }
  claim if after.has_terms_of(before)
      and every i, was in before.visits { after.visits[i].slot == was.slot } {
    result
  }

  before.dropped_ticks.all(tick => after.dropped_ticks.has(tick))
    and after.dropped_ticks.all(tick => after.visits.all(visit => visit.slot != tick.slot))
    and before.visits.all(was => {
      was.report is none
        or after.dropped_ticks.has(DroppedTick { slot: was.slot, time: made_at(was) })
        or after.visits.any(visit => visit.slot == was.slot)
    })
}

// The same visit before the change, unless it's new.
fn earlier(before: Trip?, visit: Visit) -> read Visit? {
  from before

  claim if before is some(trip) {
    every was in trip.rota.visits {
      if was.slot == visit.slot { result is some(found) and identical(found, was) }
    }
  }

  before?.rota.visits.first_where(it => it.slot == visit.slot)
}

fn differs_only_at<T: Equal + Copy + Owned>(
  key: Str,
  before: Map<Text, T>,
  after: Map<Text, T>,
) -> Bool {
  before.all((id, value) => id == key or after.get(id) == value)
    and after.all((id, _) => id == key or before.has(id))
}

fn all_pairs(before: [Visit], after: [Visit], test: fn(Visit, Visit) -> Bool) -> Bool {
  for i, visit in before {
    if not test(visit, after[i]) { return false }
  }

  true
}
