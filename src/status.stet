// How a visit stands, in the words that the screens use.
import json { Json }
import ../share/slots { Slot }
import ./double_doses
import ./home_clock { HomeClock, WallTime, WallWindow }
import ./rota { Rota }
import ./spacing { Minute, Window }

pub type Status =
  | open  // The plan hasn't been confirmed yet.
  | covered
  | off_schedule  // A real time has put its confirmed time outside the limits.
  | called_off    // A late dose has taken its place, so its helper mustn't come.
  | overdue       // Its helper hasn't ticked it off, and should have by now.
  | done
  | uncovered  // The plan has been confirmed, and nobody is coming.
  | missed     // It's uncovered, and it's too late for anyone to keep to the limits.

// Lateness counts from here, so that nobody is hurried into an early dose.
pub fn falls_due(rota: Rota, index: Int) -> Minute {
  max(rota.visits[index].time, rota.due_hours(index).from)
}

const minutes_until_overdue = 30

// The last minute at which its helper could be on time. One who is called off has no due hours.
pub fn end_of_grace(rota: Rota, index: Int) -> Minute {
  due = if is_called_off(rota, index) { rota.visits[index].time } else { falls_due(rota, index) }
  due + minutes_until_overdue
}

pub table Miss | label: Str {
  too_soon     | "Too soon"
  too_late     | "Too late"
}

// What's said wherever the time of a visit that's off schedule or called off is given.
pub type Mark = due(miss: Miss, hours: Window) | called_off

pub fn is_called_off(rota: Rota, index: Int) -> Bool {
  // The other claims rely on this, so only this one would notice a mistake in it.
  spec shown = rota.visits[index]
  spec dose = rota.dose_before(index)
  claim result
    == (shown.helper_id is not none
      and shown.report is none
      and (dose > shown.time or dose + rota.limits.shortest > shown.time + 6 * 60))

  rota.visits[index].helper_id is not none and rota.is_displaced(index)
}

pub fn mark(rota: Rota, index: Int, now: Minute) -> Mark? {
  spec shown = rota.visits[index]
  spec earliest = rota.time_before(index) + rota.limits.shortest
  spec latest = rota.time_before(index) + rota.limits.longest
  claim (result is some(:called_off)) == is_called_off(rota, index)
  claim (result is some(:due(_, _)))
    == (shown.helper_id is not none
      and shown.report is none
      and not is_called_off(rota, index)
      and not (earliest <= shown.time <= latest)
      and now <= max(shown.time, earliest) + 30)
  claim if result is some(:due(miss, hours)) {
    (hours.from, hours.until) == (earliest, latest)
      and (miss is :too_soon) == (shown.time < earliest)
  }

  // A coming time that's too soon after any dose is marked, whatever visits lie between.
  claim if shown.helper_id is not none and shown.report is none and now <= shown.time {
    rota.is_clear_of_doses(index) or result is not none
  }

  (visit, due) = (rota.visits[index], rota.due_hours(index))
  if visit.helper_id is none or visit.report is not none { return none }
  if is_called_off(rota, index) { return :called_off }
  if due.has(visit.time) or end_of_grace(rota, index) < now { return none }
  :due(if visit.time < due.from { :too_soon } else { :too_late }, due)
}

// `dose` is the real time that has taken the visit's place.
pub type ShownMark = due(miss: Miss, hours: WallWindow) | called_off(dose: WallTime)

pub fn shown_mark(rota: Rota, index: Int, clock: HomeClock, now: Minute) -> ShownMark? {
  match try mark(rota, index, now) {
    :due(miss, hours) => :due(miss, clock.wall_window(hours))
    :called_off => :called_off(clock.wall_time(rota.dose_before(index)))
  }
}

// `Rota.is_to_come` says whether a helper still holds a visit, and so can give it up. Mail and the
// first screen go on a little longer, since a "Too late" mark can outlast the due hours.
pub fn is_to_come_or_marked(rota: Rota, index: Int, now: Minute) -> Bool {
  claim if rota.is_to_come(index, now) { result }

  rota.is_to_come(index, now)
    or (mark(rota, index, now) is some(:due(_, _)) and not rota.has_later_tick(index))
}

// A helper's first screen also lists a visit that they're being warned off, since they might still
// come late. Their emails name it for just as long.
pub fn is_listed_for_helper(rota: Rota, index: Int, now: Minute) -> Bool {
  is_to_come_or_marked(rota, index, now) or is_warned_of_as_called_off(rota, index, now)
}

fn is_warned_of_as_called_off(rota: Rota, index: Int, now: Minute) -> Bool {
  if not is_called_off(rota, index) { return false }
  now <= rota.visits[index].time
    or (not rota.has_later_tick(index) and rota.visits.any(it => not it.is_closed_to_offers(now)))
}

pub fn of_visit(rota: Rota, index: Int, now: Minute) -> Status {
  // On a confirmed plan, a visit with nobody coming always says so, and no other visit does.
  spec shown = rota.visits[index]
  claim (result is :uncovered | :missed) == (rota.is_confirmed and shown.helper_id is none)

  // Lateness counts from its planned time, and never from before the shortest gap has passed.
  spec due = max(shown.time, rota.time_before(index) + rota.limits.shortest)
  claim (result is :called_off) == is_called_off(rota, index)
  claim (result is :overdue)
    == (shown.helper_id is not none
      and shown.report is none
      and result is not :called_off
      and due + 30 < now)

  // Nobody is told to give up on a visit that can still be made, or asked to make one that can't.
  claim if result is :uncovered | :missed {
    (result is :missed) == (due < now and not rota.has_time_left(index, now))
  }

  // A visit is never called covered while it's outside the limits.
  claim if result is :covered {
    rota.limits.shortest <= rota.gap_before(index) <= rota.limits.longest
  }

  // Whoever is asked to come, or chased, is giving the dose that the next gap runs from. Otherwise
  // the next person would be sent for the same one.
  claim if result is :covered | :off_schedule | :overdue {
    rota.time_before(index + 1) == shown.time
  }

  visit = rota.visits[index]
  if visit.report is not none { return :done }
  if is_called_off(rota, index) { return :called_off }
  if visit.helper_id is not none {
    if end_of_grace(rota, index) < now { return :overdue }
    return if mark(rota, index, now) is none { :covered } else { :off_schedule }
  }

  if not rota.is_confirmed { return :open }
  if falls_due(rota, index) < now and not rota.can_still_be_made(index, now) {
    :missed
  } else {
    :uncovered
  }
}

// Whether people have to be warned of this visit. Once a later one has been made, a lapse is only
// history.
pub spec fn needs_attention(rota: Rota, index: Int, now: Minute) -> Bool {
  is_latest = every i, later in rota.visits { i <= index or later.report is none }
  match of_visit(rota, index, now) {
    :uncovered | :off_schedule => true
    :missed | :overdue => is_latest
    :called_off => now <= rota.visits[index].time
      or (is_latest and any visit in rota.visits { not visit.is_closed_to_offers(now) })
    :done => is_latest and double_doses.ends_at(rota, index)
    :open | :covered => false
  }
}

// What a trip's screen lists, and its card on the first screen counts.
pub data Warnings {
  double_dose: Slot?,  // The later of its two visits.
  missed: List<Slot>,
  overdue: List<Slot>,
  off_schedule: List<Slot>,
  called_off: List<Slot>,
  needing_someone: List<Slot>,          // These are uncovered, and keep their place.
  uncovered_and_displaced: List<Slot>,  // A late dose has taken their place, so nobody should come.
}

// A page that was opened before a deploy still asks for the names that the fields had then.
pub Warnings is Json {
  needing_someone as "uncovered"
  uncovered_and_displaced as "replaced"
}

pub fn Warnings.is_empty(self) -> Bool {
  @double_dose is none
    and @missed.is_empty()
    and @overdue.is_empty()
    and @off_schedule.is_empty()
    and @called_off.is_empty()
    and @needing_someone.is_empty()
    and @uncovered_and_displaced.is_empty()
}

pub fn warnings(rota: Rota, now: Minute) -> Warnings {
  claim result.is_empty() == every i in 0..rota.visits.size { not needs_attention(rota, i, now) }

  // A coming visit that's outside the limits is always warned of.
  claim every i, visit in rota.visits {
    if visit.helper_id is not none and visit.report is none and now <= visit.time {
      rota.limits.shortest <= rota.gap_before(i) <= rota.limits.longest
        or result.off_schedule.has(visit.slot)
        or result.called_off.has(visit.slot)
    }
  }

  // The trip asks for someone to make each uncovered visit, unless a dose has taken its place.
  claim every i, visit in rota.visits {
    result.needing_someone.has(visit.slot)
      == (of_visit(rota, i, now) is :uncovered and not rota.is_displaced(i))
  }

  claim result.double_dose == double_doses.latest(rota)

  var found = Warnings {
    double_dose: double_doses.latest(rota),
    missed: [],
    overdue: [],
    off_schedule: [],
    called_off: [],
    needing_someone: [],
    uncovered_and_displaced: [],
  }

  for i, visit in rota.visits {
    match of_visit(rota, i, now) {
      :uncovered if rota.is_displaced(i) => found.uncovered_and_displaced.push(visit.slot)
      :uncovered => found.needing_someone.push(visit.slot)
      :off_schedule => found.off_schedule.push(visit.slot)
      :called_off if is_warned_of_as_called_off(rota, i, now) => found.called_off.push(visit.slot)
      :missed if not rota.has_later_tick(i) => found.missed.push(visit.slot)
      :overdue if not rota.has_later_tick(i) => found.overdue.push(visit.slot)
      else => {}
    }
  }

  found
}
