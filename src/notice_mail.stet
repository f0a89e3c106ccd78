// Sends the notices that notices.stet has queued. Each letter is written as it's sent, so a late
// one is still true.
import logging
import server/jobs { Queue }
import server/mail
import ./envelopes
import ./home_clock { minute_of }
import ./letters { Letter }
import ./mail_settings { Mailer }
import ./notices { Notice, Notices }
import ./spacing { Minute }
import ./state { database, State }

// Sends notices until the server stops.
pub fn send_all() {
  (mailer, site_url) = ((mail_settings.mailer(), mail_settings.site_url())) catch e {
    logging.warn("nobody will be told of changes to their visits, since mail can't be sent: {e}")
    return
  }

  // A person gets one letter at a time, so that a newer one can't overtake an older. No later
  // letter repeats a notice's news, so it waits for the relay for as long as a trip can last.
  options = jobs.Options { max_concurrent_per_owner: 1, give_up: :after(24h * 60) }
  Notices {}.run_calls(
    database,
    :one_peer,
    job => send(mailer, site_url, job.value.notice()),
    options: options,
  )
}

// If this fails, it's called again later.
fn send(mailer: Mailer, site_url: Href, notice: Notice) {
  link: Href = "{site_url}/trips/{notice.trip_id}"
  letter = write(database.state(), notice, link, minute_of(Clock.now())) else return
  message = envelopes.addressed(mailer, notice.user_id, letter) else return
  with mail.Transport = mailer.relay { jobs.require_sent(mail.try_send("", message)) }
}

// Returns none if it's about a lapse or a double dose that the trip no longer has, or that its
// reader no longer has a part in.
fn write(db: State, notice: Notice, link: Href, now: Minute) -> Letter? {
  found = db.trip_for(notice.user_id, notice.trip_id)
  match notice.kind {
    :change(news, days) => {
      trip = found else return letters.cancellation(notice.cat, days)
      letters.update(trip, notice.user_id, news, link, now)
    }
    :lapse(lapse) => {
      trip = try found
      if not db.still_has(notice.trip_id, trip.rota, lapse, now) { return none }
      letters.lapse(trip, notice.user_id, lapse, link)
    }
    :double_doses(slots) => letters.double_dose(try found, slots, link)
  }
}
