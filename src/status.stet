// How a visit stands, in the words that the screens use.
import ../share/slots { Slot }
import ./rota { Rota }
import ./spacing { Minute }

pub type Status =
  | open  // The plan hasn't been confirmed yet.
  | covered
  | overdue  // Its helper hasn't ticked it off, and should have by now.
  | done
  | uncovered  // The plan has been confirmed, and nobody is coming.
  | missed     // It's uncovered, and it's too late for anyone to keep to the limits.

const minutes_until_overdue = 30

pub fn of_visit(rota: Rota, index: Int, now: Minute) -> Status {
  // On a confirmed plan, a visit with nobody coming always says so, and no other visit does.
  spec shown = rota.visits[index]
  claim (result is :uncovered | :missed) == (rota.is_confirmed and shown.helper_id is none)

  // Nobody is told to give up on a visit that can still be made, or asked to make one that can't.
  claim if result is :uncovered | :missed {
    (result is :missed) == (shown.time < now and not rota.has_time_left(index, now))
  }

  visit = rota.visits[index]
  if visit.report is not none { return :done }
  if visit.helper_id is not none {
    return if visit.time + minutes_until_overdue < now { :overdue } else { :covered }
  }

  if not rota.is_confirmed { return :open }
  if visit.time < now and not rota.can_still_be_made(index, now) { :missed } else { :uncovered }
}

// Whether people have to be warned of this visit. Once a later one has been made, a lapse is only
// history.
pub spec fn needs_attention(rota: Rota, index: Int, now: Minute) -> Bool {
  match of_visit(rota, index, now) {
    :uncovered => true
    :missed | :overdue => every i, later in rota.visits { i <= index or later.report is none }
    :open | :covered | :done => false
  }
}

// What a trip's screen lists, and its card on the first screen counts.
pub data Warnings { missed: List<Slot>, overdue: List<Slot>, uncovered: List<Slot> }

pub fn Warnings.is_empty(self) -> Bool {
  @missed.is_empty() and @overdue.is_empty() and @uncovered.is_empty()
}

pub fn warnings(rota: Rota, now: Minute) -> Warnings {
  claim result.is_empty() == every i in 0..rota.visits.size { not needs_attention(rota, i, now) }

  latest_made = rota.visits.find_last_where(visit => visit.report is not none) else -1
  var found = Warnings { missed: [], overdue: [], uncovered: [] }
  for i, visit in rota.visits {
    match of_visit(rota, i, now) {
      :uncovered => found.uncovered.push(visit.slot)
      :missed if latest_made < i => found.missed.push(visit.slot)
      :overdue if latest_made < i => found.overdue.push(visit.slot)
      else => {}
    }
  }

  found
}
