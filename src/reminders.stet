// Finds the helpers whose visit is an hour away, and remembers who has been reminded of what.
import json { Json }
import server/store
import ../share/slots { Slot }
import ./rota { Rota }
import ./spacing { Minute }
import ./status

// A new helper or a new confirmed time makes a different reminder.
pub data Reminder { slot: Slot, helper_id: Text, time: Minute }

pub Reminder is Json

const minutes_ahead = 60

// The reminder that this visit has coming, or has had. There's none once nobody is expected.
fn for_visit(rota: Rota, index: Int, now: Minute) -> Reminder? {
  visit = rota.visits[index]
  if visit.report is not none or visit.time < now or status.is_called_off(rota, index) {
    return none
  }

  Reminder { slot: visit.slot, helper_id: try visit.helper_id, time: visit.time }
}

// What's saved beside each trip.
pub data ReminderLog {
  due: List<Reminder> = [],  // What the last look found. Each was queued when it was first found.

  // These stay for as long as the trip does, since a helper can lose a visit and get it back.
  sent: List<Reminder> = [],
  next_look: Minute? = none,
}

pub data ReminderIndexes { looks: store.Due }

pub ReminderIndexes is store.Indexes<Text, ReminderLog> {
  fn add_keys(edit self, _trip_id: Text, log: ReminderLog) {
    @looks.add(log.next_look.map(minute => Moment.from_seconds(minute * 60)))
  }
}

// Any reminder that's due in the result, and isn't in this log, has to be queued.
pub fn ReminderLog.after_looking(self, rota: Rota, now: Minute) -> ReminderLog {
  var due = List<Reminder>(), looks = List<Minute>()
  for i in 0..rota.visits.size {
    reminder = for_visit(rota, i, now) else continue
    due_at = reminder.time - minutes_ahead
    if due_at <= now { due.push(reminder) } else { looks.push(due_at) }
  }

  ReminderLog { due, sent: @sent, next_look: looks.min() }
}

// The index of the visit that a queued reminder is about, or none if it mustn't be sent now.
pub fn ReminderLog.index_to_send(self, reminder: Reminder, rota: Rota, now: Minute) -> Int? {
  index = try rota.visits.find_where(visit => visit.slot == reminder.slot)
  if for_visit(rota, index, now) == reminder and not @sent.has(reminder) { index } else { none }
}
