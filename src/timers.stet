// Each trip has two timers, whose rows are saved beside it. Its watch looks for overdue and missed
// visits, and its reminder log for reminders that are due. Each looks whenever the trip changes,
// and again at the time that its row gives.
part of state

// A timer's row, which remembers what its last look found.
trait Timer: Copy + Owned {
  type Finding: Copy + Owned + Equal
  blank() -> Self
  looked_again(self, rota: Rota, now: Minute) -> Self
  findings(self) -> [Self.Finding]
}

Watch is Timer {
  Finding = Lapse
  fn blank() -> Watch { Watch {} }
  fn looked_again(self, rota: Rota, now: Minute) -> Watch { @after_looking(rota, now) }
  fn findings(self) -> [Lapse] { @told }
}

ReminderLog is Timer {
  Finding = Reminder
  fn blank() -> ReminderLog { ReminderLog {} }
  fn looked_again(self, rota: Rota, now: Minute) -> ReminderLog { @after_looking(rota, now) }
  fn findings(self) -> [Reminder] { @due }
}

// Brings a trip's row up to date, and queues whatever the last look hadn't found. If the trip has
// been deleted, the row goes too.
fn look<T: Timer, By: store.Indexes<Text, T>>(
  edit timers: store.Table<Text, T, store.InMemory, By>,
  trip_id: Str,
  saved_trip: Trip?,
  now: Minute,
  queue: fn(Trip, T.Finding),
) {
  trip = saved_trip else {
    timers.remove(trip_id)
    return
  }

  was = timers.get(trip_id) else T.blank()
  timer = was.looked_again(trip.rota, now)
  for finding in timer.findings() {
    if not was.findings().has(finding) { queue(trip, finding) }
  }

  timers.put(trip_id, timer)
}

fn State.look_for_lapses(edit self, edit tx: saved_state.Tx, id: Str) {
  look(edit @watches, id, @trips.get(id), minute_of(tx.now), (trip, lapse) => {
    notices.queue_lapse(edit tx, id, trip, lapse)
  })
}

fn State.look_for_reminders(edit self, edit tx: saved_state.Tx, id: Str) {
  look(edit @reminder_logs, id, @trips.get(id), minute_of(tx.now), (_, reminder) => {
    reminder_mail.queue(edit tx, id, reminder)
  })
}

// ## What the server runs in the background

// An earlier release may have saved a trip without one or both timers. They then look at once.
pub fn start_missing_timers() {
  database.change(rules.no_caller(), (db, tx) => db.add_missing_timers(minute_of(tx.now)))
}

fn State.add_missing_timers(edit self, now: Minute) {
  for id in @trips.all().keys() {
    if not @watches.has(id) { @watches.insert(id, Watch { next_look: now }) }
    if not @reminder_logs.has(id) { @reminder_logs.insert(id, ReminderLog { next_look: now }) }
  }
}

// Queues the emails about overdue and missed visits until the server stops.
pub fn keep_watch() {
  jobs.when_due(
    database,
    db => db.watches.times(it => it.looks),
    (db, tx, id) => db.look_for_lapses(edit tx, id),
  )
}

// Queues each reminder as it falls due, until the server stops.
pub fn keep_reminding() {
  jobs.when_due(
    database,
    db => db.reminder_logs.times(it => it.looks),
    (db, tx, id) => db.look_for_reminders(edit tx, id),
  )
}

// ## What the mail checks as it's sent

// Whether a lapse that was noticed on this trip has lasted until now.
pub fn State.still_has(self, trip_id: Str, rota: Rota, lapse: Lapse, now: Minute) -> Bool {
  @watches.get(trip_id) is some(watch) and watch.after_looking(rota, now).told.has(lapse)
}

pub fn State.reminder_log(self, trip_id: Str) -> ReminderLog {
  @reminder_logs.get(trip_id) else ReminderLog {}
}

pub fn State.mark_sent(edit self, trip_id: Str, reminder: Reminder) {
  var log = @reminder_log(trip_id)
  log.sent.push(reminder)
  @reminder_logs.put(trip_id, log)
}

pub fn State.unmark_sent(edit self, trip_id: Str, reminder: Reminder) {
  _ = @reminder_logs.update(trip_id, log => log.sent.retain(other => other != reminder))
}
