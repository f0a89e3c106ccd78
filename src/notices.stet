// Queues the emails about changes, overdue and missed visits, and double doses. A notice holds no
// words, since notice_mail.stet writes those when it's sent.
import json { Json }
import time
import server/jobs
import server/saved_state { Tx }
import ../share/slots { Slot }
import ./double_doses
import ./home_clock { minute_of }
import ./lapses { Lapse }
import ./news { News, Topic }
import ./readers
import ./trip { Trip }

// The cat's name and the days are kept for a trip that has been deleted by then. Earlier releases
// didn't save the days.
pub data Notice {
  trip_id: Text,
  cat: Text,
  days: (time.Date, time.Date)? = none,
  user_id: Text,
  news: News = News {},
  lapse: Lapse? = none,           // If there's one, the letter is about that alone.
  double_doses: List<Slot> = [],  // The same goes for these. Each is the later of its two visits.
}

pub Notice is Json { is_saved = true }

pub data Notices {}

pub Notices is jobs.Queue {
  name = "notices"
  Value = Notice
}

// This is called for every change to a saved trip. `after` is none if it has been deleted.
pub fn queue(edit tx: Tx, trip_id: Str, before: Trip, after: Trip?) {
  if after is some(trip) { queue_double_doses(edit tx, trip_id, before, trip) }
  has_new_notes = after is some(trip) and trip.care_notes != before.care_notes
  add_notices(edit tx, trip_id, before, after, if has_new_notes { :care_notes } else { none })
}

// The entry instructions are saved apart from their trip, so this is called when they change.
pub fn queue_new_entry(edit tx: Tx, trip_id: Str, trip: Trip) {
  add_notices(edit tx, trip_id, trip, trip, :entry_instructions)
}

pub fn queue_lapse(edit tx: Tx, trip_id: Str, trip: Trip, lapse: Lapse) {
  for user_id in [some(trip.owner_id), lapse.helper_id].filter_map(it => it) {
    Notices {}.add(edit tx, user_id, Notice { trip_id, cat: trip.cat, user_id, lapse })
  }
}

// The owner is told even if they gave the time.
fn queue_double_doses(edit tx: Tx, trip_id: Str, before: Trip, after: Trip) {
  found = double_doses.newly_found(before.rota, after.rota)
  if found.is_empty() { return }
  notice = Notice { trip_id, cat: after.cat, user_id: after.owner_id, double_doses: found }
  Notices {}.add(edit tx, after.owner_id, notice)
}

fn add_notices(edit tx: Tx, trip_id: Str, before: Trip, after: Trip?, rewritten: Topic?) {
  now = minute_of(tx.now)
  for user_id in readers.recipients(tx.user_id, before, after, rewritten, now) {
    news = readers.news_for(before, after, rewritten, user_id, now)
    notice = Notice { trip_id, cat: before.cat, days: before.days(), user_id, news }
    Notices {}.add(edit tx, user_id, notice)
  }
}
