// Finds the visits that nobody has come to, so that people are told once, with no app open.
import json { Json }
import server/store
import ../share/slots { Slot }
import ./rota { Rota, Visit }
import ./spacing { Minute }
import ./status

// A visit that's overdue, or is missed if it has no helper. If it goes to someone else or gets a
// new time, it can lapse again. `noticed_at` tells apart two lapses of the same booking.
pub data Lapse { slot: Slot, helper_id: Text?, time: Minute, noticed_at: Minute }

pub Lapse is Json

pub spec fn Lapse.is_of(self, visit: Visit) -> Bool {
  (@slot, @helper_id, @time) == (visit.slot, visit.helper_id, visit.time)
}

// What's saved beside each trip: the lapses that people have been told of, for as long as each
// lasts, and when to look for more.
pub data Watch { told: List<Lapse> = [], next_look: Minute? = none }

pub data WatchIndexes { looks: store.Due }

pub WatchIndexes is store.Indexes<Text, Watch> {
  fn add_keys(edit self, _trip_id: Text, watch: Watch) {
    @looks.add(watch.next_look.map(minute => Moment.from_seconds(minute * 60)))
  }
}

// After this long, the news would only be noise among that of later visits.
const minutes_of_interest = 24 * 60

// Whether the trip warns of this visit as overdue or missed, and it fell due within the last day.
pub fn is_lapsed(rota: Rota, index: Int, now: Minute) -> Bool {
  claim result
    == (status.of_visit(rota, index, now) is :overdue | :missed
      and status.needs_attention(rota, index, now)
      and now <= status.falls_due(rota, index) + 24 * 60)

  now <= status.falls_due(rota, index) + minutes_of_interest
    and status.of_visit(rota, index, now) is :overdue | :missed
    and not rota.has_later_tick(index)
}

// Any lapse in the result that isn't in this watch is new.
pub fn Watch.after_looking(self, rota: Rota, now: Minute) -> Watch {
  // It has every visit that has lapsed, and no other.
  claim every i, visit in rota.visits {
    if is_lapsed(rota, i, now) {
      any lapse in result.told { lapse.is_of(visit) }
    }
  }

  claim every lapse in result.told {
    any i, visit in rota.visits { lapse.is_of(visit) and is_lapsed(rota, i, now) }
  }

  // One that people have been told of doesn't come back as a new one.
  claim every lapse in result.told {
    @told.has(lapse) or every known in @told {
      (known.slot, known.helper_id, known.time) != (lapse.slot, lapse.helper_id, lapse.time)
    }
  }

  var told = List<Lapse>(), looks = List<Minute>()
  for i, visit in rota.visits {
    if is_lapsed(rota, i, now) { told.push(@lapse_of(visit, now)) }
    if next_look(rota, i, now) is some(minute) { looks.push(minute) }
  }

  Watch { told, next_look: looks.min() }
}

fn Watch.lapse_of(self, visit: Visit, now: Minute) -> Lapse {
  (slot, helper_id, time) = (visit.slot, visit.helper_id, visit.time)
  @told.first_where(it => it.slot == slot and it.helper_id == helper_id and it.time == time)
    else Lapse { slot, helper_id, time, noticed_at: now }
}

// The first minute at which this visit could lapse, if the trip doesn't change. An uncovered one
// that has fallen due is looked at every minute, since other visits decide when it's missed.
fn next_look(rota: Rota, index: Int, now: Minute) -> Minute? {
  // It doesn't become overdue or missed before then.
  claim every later: Minute {
    if now <= later
        and later < (result else (later + 1))
        and status.of_visit(rota, index, later) is :overdue | :missed {
      status.of_visit(rota, index, now) is :overdue | :missed
    }
  }

  match status.of_visit(rota, index, now) {
    :covered | :off_schedule => status.end_of_grace(rota, index) + 1
    :uncovered => max(status.falls_due(rota, index), now) + 1
    :open | :called_off | :overdue | :done | :missed => none
  }
}
