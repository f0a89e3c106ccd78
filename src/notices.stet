// Emails people when their visits change, or when one becomes uncovered. A job only names the
// person and the trip, and the letter is written as it's sent, so a late one never has old times.
import error
import json { Json }
import logging
import smtp
import server/jobs
import server/mail
import server/saved_state { Tx }
import ../share/slots { Slot }
import ./home_clock { minute_of }
import ./letters
import ./mail_settings { Mailer }
import ./spacing { Minute }
import ./state { database }
import ./trip { Trip }

// The cat's name is kept for a trip that has been deleted by then.
data Notice { trip_id: Text, cat: Text, user_id: Text }
Notice is Json { is_saved = true }

data Notices {}

Notices is jobs.Queue {
  name = "notices"
  Value = Notice
}

// This is called for every change to a saved trip. `after` is none if it has been deleted.
pub fn queue(edit tx: Tx, trip_id: Str, before: Trip, after: Trip?) {
  now = minute_of(tx.now)
  is_withdrawal = tx.user_id != before.owner_id
    and bookings(before, tx.user_id, now).any(((slot, _)) => is_uncovered(after, slot))

  for user_id in before.friends.keys() + [before.owner_id] {
    is_affected = is_withdrawal or bookings(before, user_id, now) != bookings(after, user_id, now)
    if is_affected and user_id != tx.user_id {
      Notices {}.add(edit tx, user_id, Notice { trip_id, cat: before.cat, user_id })
    }
  }
}

fn bookings(trip: Trip?, user_id: Str, now: Minute) -> List<(Slot, Minute)> {
  found = trip else return []
  own = found.rota.visits.filter(visit => visit.helper_id == user_id and not visit.is_over(now))
  own.map(visit => (visit.slot, visit.time))
}

fn is_uncovered(trip: Trip?, slot: Slot) -> Bool {
  trip is some(found) and found.rota.visits.any(it => it.slot == slot and it.helper_id is none)
}

// Sends notices until the server stops.
pub fn send_all() {
  (mailer, site_url) = ((mail_settings.mailer(), mail_settings.site_url())) catch e {
    logging.warn("nobody will be told of changes to their visits, since mail can't be sent: {e}")
    return
  }

  Notices {}.run_calls(database, :one_peer, job => send(mailer, site_url, job.value))
}

// If this fails, it's called again later.
fn send(mailer: Mailer, site_url: Href, notice: Notice) {
  member = database.members().get(notice.user_id) else return
  address =
    smtp.Address.parse_international(member.name) else fail jobs.give_up(error.other("bad address"))

  link: Href = "{site_url}/trips/{notice.trip_id}"
  letter = match database.state().trip_for(notice.user_id, notice.trip_id) {
    some(trip) => letters.update(trip, notice.user_id, link, minute_of(Clock.now()))
    none => letters.cancellation(notice.cat)
  }

  message = smtp.Mail {
    sender: smtp.Mailbox { name: "", address: mailer.sender },
    to: [smtp.Mailbox { name: "", address }],
    subject: letter.subject,
    text: letter.text,
  }

  with mail.Transport = mailer.relay { jobs.require_sent(mail.try_send("", message)) }
}
