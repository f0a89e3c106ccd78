// How a visit stands, in the words that the screens use.
import ../share/slots { Slot }
import ./home_clock { HomeClock, WallWindow }
import ./rota { Rota }
import ./spacing { Minute, Window }

pub type Status =
  | open  // The plan hasn't been confirmed yet.
  | covered
  | off_schedule  // A real time has put its confirmed time outside the limits.
  | overdue       // Its helper hasn't ticked it off, and should have by now.
  | done
  | uncovered  // The plan has been confirmed, and nobody is coming.
  | missed     // It's uncovered, and it's too late for anyone to keep to the limits.

// Lateness counts from here, so that nobody is hurried into an early dose.
pub fn falls_due(rota: Rota, index: Int) -> Minute {
  max(rota.visits[index].time, rota.due_hours(index).from)
}

const minutes_until_overdue = 30

// The last minute at which its helper isn't called overdue.
pub fn end_of_grace(rota: Rota, index: Int) -> Minute {
  falls_due(rota, index) + minutes_until_overdue
}

pub table Miss | label: Str {
  too_soon     | "Too soon"
  too_late     | "Too late"
}

// What's said wherever the time of a visit that's off schedule is given.
pub data Mark { miss: Miss, due: Window }

pub fn mark(rota: Rota, index: Int, now: Minute) -> Mark? {
  spec shown = rota.visits[index]
  spec earliest = rota.time_before(index) + rota.limits.shortest
  spec latest = rota.time_before(index) + rota.limits.longest
  claim (result is not none)
    == (shown.helper_id is not none
      and shown.report is none
      and not (earliest <= shown.time <= latest)
      and now <= max(shown.time, earliest) + 30)
  claim if result is some(found) {
    (found.due.from, found.due.until) == (earliest, latest)
      and (found.miss is :too_soon) == (shown.time < earliest)
  }

  // A coming time that's too soon after any dose is marked, whatever visits lie between.
  claim if shown.helper_id is not none and shown.report is none and now <= shown.time {
    rota.is_clear_of_doses(index) or result is not none
  }

  (visit, due) = (rota.visits[index], rota.due_hours(index))
  if visit.helper_id is none or visit.report is not none { return none }
  if due.has(visit.time) or end_of_grace(rota, index) < now { return none }
  Mark { miss: if visit.time < due.from { :too_soon } else { :too_late }, due }
}

pub data ShownMark { miss: Miss, due: WallWindow }

pub fn Mark.shown(self, clock: HomeClock) -> ShownMark {
  ShownMark { miss: @miss, due: clock.wall_window(@due) }
}

// A visit that's too soon may be due after its half day has ended.
pub fn is_to_come(rota: Rota, index: Int, now: Minute) -> Bool {
  claim result or rota.visits[index].is_over(now)

  not rota.visits[index].is_over(now) or mark(rota, index, now) is not none
}

pub fn of_visit(rota: Rota, index: Int, now: Minute) -> Status {
  // On a confirmed plan, a visit with nobody coming always says so, and no other visit does.
  spec shown = rota.visits[index]
  claim (result is :uncovered | :missed) == (rota.is_confirmed and shown.helper_id is none)

  // Lateness counts from its planned time, and never from before the shortest gap has passed.
  spec due = max(shown.time, rota.time_before(index) + rota.limits.shortest)
  claim (result is :overdue)
    == (shown.helper_id is not none and shown.report is none and due + 30 < now)

  // Nobody is told to give up on a visit that can still be made, or asked to make one that can't.
  claim if result is :uncovered | :missed {
    (result is :missed) == (due < now and not rota.has_time_left(index, now))
  }

  // A visit is never called covered while it's outside the limits.
  claim if result is :covered {
    rota.limits.shortest <= rota.gap_before(index) <= rota.limits.longest
  }

  // Whoever is asked to come, or chased, is giving the dose that the next gap runs from. Otherwise
  // the next person would be sent for the same one.
  claim if result is :covered | :off_schedule | :overdue {
    rota.time_before(index + 1) == shown.time
  }

  visit = rota.visits[index]
  if visit.report is not none { return :done }
  if visit.helper_id is not none {
    if end_of_grace(rota, index) < now { return :overdue }
    return if mark(rota, index, now) is none { :covered } else { :off_schedule }
  }

  if not rota.is_confirmed { return :open }
  if falls_due(rota, index) < now and not rota.can_still_be_made(index, now) {
    :missed
  } else {
    :uncovered
  }
}

// Whether people have to be warned of this visit. Once a later one has been made, a lapse is only
// history.
pub spec fn needs_attention(rota: Rota, index: Int, now: Minute) -> Bool {
  match of_visit(rota, index, now) {
    :uncovered | :off_schedule => true
    :missed | :overdue => every i, later in rota.visits { i <= index or later.report is none }
    :open | :covered | :done => false
  }
}

// What a trip's screen lists, and its card on the first screen counts.
pub data Warnings {
  missed: List<Slot>,
  overdue: List<Slot>,
  off_schedule: List<Slot>,
  uncovered: List<Slot>,
}

pub fn Warnings.is_empty(self) -> Bool {
  @missed.is_empty() and @overdue.is_empty() and @off_schedule.is_empty() and @uncovered.is_empty()
}

pub fn warnings(rota: Rota, now: Minute) -> Warnings {
  claim result.is_empty() == every i in 0..rota.visits.size { not needs_attention(rota, i, now) }

  // A coming visit that's outside the limits is always warned of.
  claim every i, visit in rota.visits {
    if visit.helper_id is not none and visit.report is none and now <= visit.time {
      rota.limits.shortest <= rota.gap_before(i) <= rota.limits.longest
        or result.off_schedule.has(visit.slot)
    }
  }

  latest_made = rota.visits.find_last_where(visit => visit.report is not none) else -1
  var found = Warnings { missed: [], overdue: [], off_schedule: [], uncovered: [] }
  for i, visit in rota.visits {
    match of_visit(rota, i, now) {
      :uncovered => found.uncovered.push(visit.slot)
      :off_schedule => found.off_schedule.push(visit.slot)
      :missed if latest_made < i => found.missed.push(visit.slot)
      :overdue if latest_made < i => found.overdue.push(visit.slot)
      else => {}
    }
  }

  found
}
