// Emails each helper before their visit. Reminders have a queue of their own, since one is better
// lost than repeated, and can't wait its turn behind other mail.
import json { Json }
import server/jobs
import server/mail
import server/rules
import server/saved_state { Tx }
import ./envelopes
import ./home_clock { minute_of }
import ./letters { Letter }
import ./mail_settings { Mailer }
import ./reminders { Reminder }
import ./spacing { Minute }
import ./state { database, State }

data Queued { trip_id: Text, reminder: Reminder }

Queued is Json { is_saved = true }

data Reminders {}

Reminders is jobs.Queue {
  name = "reminders"
  Value = Queued
}

pub fn queue(edit tx: Tx, trip_id: Str, reminder: Reminder) {
  Reminders {}.add(edit tx, reminder.helper_id, Queued { trip_id, reminder })
}

// Sends reminders until the server stops. `notice_mail.send_all` logs what's wrong with the
// settings.
pub fn send_all() {
  (mailer, site_url) = ((mail_settings.mailer(), mail_settings.site_url())) catch _ { return }

  // A reminder has an hour at most, so the usual waits of up to ten minutes are too long.
  options = jobs.Options { waits: jobs.doubling(1s, 1m) }
  Reminders {}.run_calls(
    database,
    :one_peer,
    job => send(mailer, site_url, job.value),
    options: options,
  )
}

// If this fails, it's called again later.
fn send(mailer: Mailer, site_url: Href, queued: Queued) {
  link: Href = "{site_url}/trips/{queued.trip_id}"
  letter = write(database.state(), queued, link, minute_of(Clock.now())) else return
  message = envelopes.addressed(mailer, queued.reminder.helper_id, letter) else return

  // The trip can change while the relay is being reached, so the last word waits for this check.
  var is_marked = false
  verdict = mail.try_send_smtp_if(mailer.relay, "", message, () => {
    is_marked = database.change(rules.no_caller(), (db, tx) => {
      mark_if_current(edit db, queued, letter, link, minute_of(tx.now))
    })

    is_marked
  })

  // The mark stays unless the relay has said that it didn't take the mail.
  if is_marked and verdict is :retry(_) | :busy(_) {
    database.change(rules.no_caller(), (db, _) => db.unmark_sent(queued.trip_id, queued.reminder))
  }

  jobs.require_sent(verdict)
}

// Returns none if it's no longer wanted, or has been sent.
fn write(db: State, queued: Queued, link: Href, now: Minute) -> Letter? {
  Queued { trip_id, reminder } = queued
  trip = try db.trip_for(reminder.helper_id, trip_id)
  index = try db.reminder_log(trip_id).index_to_send(reminder, trip.rota, now)
  letters.reminder(trip, reminder.helper_id, index, link, now)
}

// Marks it as sent, and returns true, if this is still the letter that would be written.
fn mark_if_current(
  edit db: State,
  queued: Queued,
  letter: Letter,
  link: Href,
  now: Minute,
) -> Bool {
  spec reminder = queued.reminder
  spec was_sent = (old db).reminder_log(queued.trip_id).sent

  // It's only let through to someone on the trip who is expected then, and hasn't had it.
  claim if result {
    (old db).saved_trip(queued.trip_id) is some(trip)
      and trip.includes(reminder.helper_id)
      and any i in 0..trip.rota.visits.size { reminder.is_wanted_for(trip.rota, i, now) }
  }

  claim if result {
    not was_sent.has(reminder) and db.reminder_log(queued.trip_id).sent.has(reminder)
  }

  claim every other in was_sent { db.reminder_log(queued.trip_id).sent.has(other) }

  if write(db, queued, link, now) != letter { return false }
  db.mark_sent(queued.trip_id, queued.reminder)
  true
}
