// Finds the helpers whose visit is an hour away, and remembers who has been reminded of what.
import json { Json }
import server/store
import ../share/slots { Slot }
import ./rota { Rota }
import ./spacing { Minute }
import ./status

// A new helper or a new confirmed time makes a different reminder.
pub data Reminder { slot: Slot, helper_id: Text, time: Minute }

pub Reminder is Json

const minutes_ahead = 60

// The reminder that this visit has coming, or has had. There's none once nobody is expected.
fn for_visit(rota: Rota, index: Int, now: Minute) -> Reminder? {
  visit = rota.visits[index]
  if visit.report is not none or visit.time < now or status.is_called_off(rota, index) {
    return none
  }

  Reminder { slot: visit.slot, helper_id: try visit.helper_id, time: visit.time }
}

// When a reminder may go, by NOTES.md, with none of the code that applies it.
pub spec fn Reminder.is_wanted_for(self, rota: Rota, index: Int, now: Minute) -> Bool {
  visit = rota.visits[index]
  (visit.slot, visit.time) == (@slot, @time)
    and visit.helper_id == @helper_id
    and visit.report is none
    and not status.is_called_off(rota, index)
    and now <= visit.time
}

// What's saved beside each trip.
pub data ReminderLog {
  due: List<Reminder> = [],  // What the last look found. Each was queued when it was first found.

  // These stay for as long as the trip does, since a helper can lose a visit and get it back.
  sent: List<Reminder> = [],
  next_look: Minute? = none,
}

pub data ReminderIndexes { looks: store.Due }

pub ReminderIndexes is store.Indexes<Text, ReminderLog> {
  fn add_keys(edit self, _trip_id: Text, log: ReminderLog) {
    @looks.add(log.next_look.map(minute => Moment.from_seconds(minute * 60)))
  }
}

// Any reminder that's due in the result, and isn't in this log, has to be queued.
pub fn ReminderLog.after_looking(self, rota: Rota, now: Minute) -> ReminderLog {
  // It finds just the reminders that are wanted within the hour, and looks again in time for the
  // rest.
  claim every reminder in result.due {
    reminder.time - 60 <= now
      and any i in 0..rota.visits.size { reminder.is_wanted_for(rota, i, now) }
  }

  claim every reminder: Reminder {
    if any i in 0..rota.visits.size { reminder.is_wanted_for(rota, i, now) } {
      result.due.has(reminder)
        or (result.next_look is some(next) and now < next <= reminder.time - 60)
    }
  }

  claim result.sent == @sent

  var due = List<Reminder>(), looks = List<Minute>()
  for i in 0..rota.visits.size {
    invariant every look in looks { now < look }
    invariant every j in 0..i {
      if for_visit(rota, j, now) is some(it) { due.has(it) or looks.has(it.time - 60) }
    }

    reminder = for_visit(rota, i, now) else continue
    due_at = reminder.time - minutes_ahead
    if due_at <= now { due.push(reminder) } else { looks.push(due_at) }
  }

  ReminderLog { due, sent: @sent, next_look: looks.min() }
}

// The index of the visit that a queued reminder is about, or none if it mustn't be sent now.
pub fn ReminderLog.index_to_send(self, reminder: Reminder, rota: Rota, now: Minute) -> Int? {
  claim match result {
    some(index) => 0 <= index < rota.visits.size
      and reminder.is_wanted_for(rota, index, now)
      and not @sent.has(reminder)
    none => @sent.has(reminder)
      or every i in 0..rota.visits.size { not reminder.is_wanted_for(rota, i, now) }
  }

  // Nobody is sent to the door for a dose that has been given, whether as their visit or, after
  // their time, as an earlier one.
  claim if result is some(index) {
    every i in 0..=index {
      if rota.visits[i].real_time() is some(dose) { i < index and dose <= reminder.time }
    }
  }

  index = try rota.visits.find_where(visit => visit.slot == reminder.slot)
  if for_visit(rota, index, now) == reminder and not @sent.has(reminder) { index } else { none }
}
