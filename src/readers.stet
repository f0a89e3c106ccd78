// Chooses who is emailed about a change to a trip, and what it means for each of them.
import ../share/slots { Slot }
import ./news { News, Topic }
import ./spacing { Minute }
import ./status
import ./trip { Trip }

// Who has to be told of a change that `actor_id` has made.
pub fn recipients(
  actor_id: Str,
  before: Trip,
  after: Trip?,
  rewritten: Topic?,
  now: Minute,
) -> List<Text> {
  // Nobody comes at an old time, or fails to come at a new one, for want of being told.
  claim every id, _ in before.friends {
    id == actor_id
      or result.has(id)
      or (is_within(before, after, id, now) and is_within(after, before, id, now))
  }

  // When a visit comes to need someone, for any reason but one, everyone else on the trip is told.
  claim every slot: Slot {
    if needs_visitor(after, slot, now)
        and not needs_visitor(before, slot, now)
        and not is_reopened_early(before, after, now) {
      (actor_id == before.owner_id or result.has(before.owner_id))
        and every id, _ in before.friends { id == actor_id or result.has(id) }
    }
  }

  // Nobody who is still to come is left with an old dose or an old door code.
  claim every id, _ in before.friends {
    if rewritten is not none and has_coming_visit(after, id, now) {
      id == actor_id or result.has(id)
    }
  }

  // Nobody comes too soon for want of being told. Even whoever gave the time may not have noticed.
  claim if after is some(trip) {
    every i, visit in trip.rota.visits {
      if has_new_mark(before, trip, i, now) {
        result.has(before.owner_id)
          and every id, _ in before.friends { visit.helper_id != id or result.has(id) }
      }
    }
  }

  // A change that leaves the visits alone is mailed to nobody else.
  claim if after is some(trip) and identical(trip.rota, before.rota) {
    every id in result { rewritten is not none and has_coming_visit(after, id, now) }
  }

  claim every id in result { id == before.owner_id or before.friends.has(id) }

  were_wanted = wanted(before, now)
  is_help_wanted = wanted(after, now).any(slot => not were_wanted.has(slot))
    and not is_reopened_early(before, after, now)
  (before.friends.keys() + [before.owner_id]).filter(id => {
    not remarked(before, after, id, now).is_empty()
      or (id != actor_id and (is_help_wanted or has_news(before, after, rewritten, id, now)))
  })
}

// Whether the plan has just been reopened before its first visit, which is only news to its
// helpers.
fn is_reopened_early(before: Trip, after: Trip?, now: Minute) -> Bool {
  trip = after else return false
  before.rota.visits.all(was => was.can_be_reopened(now))
    and trip.rota.is_reopening_of(before.rota, now)
}

// The visits whose mark this person has to hear of, as their helper or as the owner.
fn remarked(before: Trip, after: Trip?, id: Str, now: Minute) -> List<Slot> {
  claim result.is_empty()
    == not (after is some(it) and any i, visit in it.rota.visits {
      (id == before.owner_id or visit.helper_id == id) and has_new_mark(before, it, i, now)
    })

  claim if after is some(it) and identical(it.rota, before.rota) { result.is_empty() }

  trip = after else return []
  var slots = List<Slot>()
  for i, visit in trip.rota.visits {
    if (id == before.owner_id or visit.helper_id == id) and has_new_mark(before, trip, i, now) {
      slots.push(visit.slot)
    }
  }

  slots
}

// Whether a visit's mark has been set, changed or cleared. One that has been moved, given up or
// ticked off loses its mark too, but that's no news.
fn has_new_mark(before: Trip, after: Trip, index: Int, now: Minute) -> Bool {
  spec shown = after.rota.visits[index]
  claim result
    == (shown.report is none and any i, earlier in before.rota.visits {
      (earlier.slot, earlier.helper_id, earlier.time) == (shown.slot, shown.helper_id, shown.time)
        and status.mark(before.rota, i, now) != status.mark(after.rota, index, now)
    })

  claim if identical(before.rota, after.rota) { not result }

  visit = after.rota.visits[index]
  old_index = before.rota.visits.find_where(it => it.slot == visit.slot) else return false
  was = before.rota.visits[old_index]
  visit.report is none
    and (visit.helper_id, visit.time) == (was.helper_id, was.time)
    and status.mark(after.rota, index, now) != status.mark(before.rota, old_index, now)
}

pub fn news_for(before: Trip, after: Trip?, rewritten: Topic?, id: Str, now: Minute) -> News {
  // It has each coming visit that was theirs, and now isn't or is at another time.
  claim every i, visit in before.rota.visits {
    if visit.helper_id == id and status.is_to_come_or_marked(before.rota, i, now) {
      is_booked(after, id, visit.slot, visit.time)
        or result.old_bookings.has((visit.slot, visit.time))
    }
  }

  claim every (slot, time) in result.old_bookings { is_booked(before, id, slot, time) }
  claim result.rewritten == if has_coming_visit(after, id, now) { rewritten } else { none }

  kept = bookings(after, id, now)
  News {
    old_bookings: bookings(before, id, now).filter(booking => not kept.has(booking)),
    rewritten: if kept.is_empty() { none } else { rewritten },
    remarked: remarked(before, after, id, now),
    were_called_off: called_off_slots(before, id),
  }
}

fn called_off_slots(trip: Trip, id: Str) -> List<Slot> {
  indexes = trip.visits_concerning(id).filter(i => status.is_called_off(trip.rota, i))
  indexes.map(i => trip.rota.visits[i].slot)
}

spec fn has_coming_visit(trip: Trip?, id: Str, now: Minute) -> Bool {
  trip is some(it) and any i, visit in it.rota.visits {
    visit.helper_id == id and status.is_to_come_or_marked(it.rota, i, now)
  }
}

spec fn needs_visitor(trip: Trip?, slot: Slot, now: Minute) -> Bool {
  trip is some(it) and it.rota.is_confirmed and any i, visit in it.rota.visits {
    visit.slot == slot
      and visit.helper_id is none
      and it.rota.is_to_come(i, now)
      and not it.rota.is_displaced(i)
  }
}

fn has_news(before: Trip, after: Trip?, rewritten: Topic?, id: Str, now: Minute) -> Bool {
  claim result or (is_within(before, after, id, now) and is_within(after, before, id, now))

  // Someone else's real time can change whether a visit is still to come, and that alone is no
  // news.
  coming = bookings(after, id, now)
  bookings(before, id, now).any(((slot, time)) => not is_booked(after, id, slot, time))
    or coming.any(((slot, time)) => not is_booked(before, id, slot, time))
    or (rewritten is not none and not coming.is_empty())
}

// Whether each visit that's still to be made by this helper in `part` is theirs in `whole` too, at
// the same time.
spec fn is_within(part: Trip?, whole: Trip?, id: Str, now: Minute) -> Bool {
  trip = part else return true
  every i, visit in trip.rota.visits {
    if visit.helper_id == id and status.is_to_come_or_marked(trip.rota, i, now) {
      is_booked(whole, id, visit.slot, visit.time)
    }
  }
}

fn is_booked(trip: Trip?, id: Str, slot: Slot, time: Minute) -> Bool {
  found = trip else return false
  found.rota.visits.any(
    visit => visit.slot == slot and visit.time == time and visit.helper_id == id
  )
}

fn bookings(trip: Trip?, user_id: Str, now: Minute) -> List<(Slot, Minute)> {
  claim if trip is some(it) {
    every i, visit in it.rota.visits {
      if visit.helper_id == user_id and status.is_to_come_or_marked(it.rota, i, now) {
        result.has((visit.slot, visit.time))
      }
    }
  }

  claim every (slot, time) in result { is_booked(trip, user_id, slot, time) }
  claim result.is_empty() == not has_coming_visit(trip, user_id, now)

  found = trip else return []
  visits = found.rota.visits
  List
    .filled_by(visits.size, i => i)
    .filter(i => visits[i].helper_id == user_id and status.is_to_come_or_marked(found.rota, i, now))
    .map(i => (visits[i].slot, visits[i].time))
}

fn wanted(trip: Trip?, now: Minute) -> List<Slot> {
  claim every slot: Slot { result.has(slot) == needs_visitor(trip, slot, now) }

  found = trip else return []
  found.rota.wanted(now)
}
