// Queues the emails about changes, overdue and missed visits, and double doses. A notice holds no
// words, since notice_mail.stet writes those when it's sent.
import json { Json }
import time
import server/jobs
import server/saved_state { Tx }
import ../share/slots { Slot }
import ./double_doses
import ./home_clock { minute_of }
import ./lapses { Lapse }
import ./news { News, Topic }
import ./readers
import ./trip { Trip }

// The cat's name and the days are kept for a trip that has been deleted by then.
pub data Notice { trip_id: Text, cat: Text, user_id: Text, kind: Kind }

pub type Kind =
  | change(news: News, days: (time.Date, time.Date)?)  // Earlier releases didn't save the days.
  | lapse(Lapse)
  | double_doses(List<Slot>)  // Each is the later of its two visits.

pub data Notices {}

pub Notices is jobs.Queue {
  name = "notices"
  Value = SavedNotice
}

fn add(edit tx: Tx, trip_id: Str, cat: Str, user_id: Str, take kind: Kind) {
  Notices {}.add(edit tx, user_id, Notice { trip_id, cat, user_id, kind }.saved())
}

// This is called for every change to a saved trip. `after` is none if it has been deleted.
pub fn queue(edit tx: Tx, trip_id: Str, before: Trip, after: Trip?) {
  if after is some(trip) { queue_double_doses(edit tx, trip_id, before, trip) }
  has_new_notes = after is some(trip) and trip.care_notes != before.care_notes
  queue_change(edit tx, trip_id, before, after, if has_new_notes { :care_notes } else { none })
}

// The entry instructions are saved apart from their trip, so this is called when they change.
pub fn queue_new_entry(edit tx: Tx, trip_id: Str, trip: Trip) {
  queue_change(edit tx, trip_id, trip, trip, :entry_instructions)
}

pub fn queue_lapse(edit tx: Tx, trip_id: Str, trip: Trip, lapse: Lapse) {
  for user_id in [some(trip.owner_id), lapse.helper_id].filter_map(it => it) {
    add(edit tx, trip_id, trip.cat, user_id, :lapse(lapse))
  }
}

// The owner is told even if they gave the time.
fn queue_double_doses(edit tx: Tx, trip_id: Str, before: Trip, after: Trip) {
  found = double_doses.newly_found(before.rota, after.rota)
  if not found.is_empty() {
    add(edit tx, trip_id, after.cat, after.owner_id, :double_doses(found))
  }
}

fn queue_change(edit tx: Tx, trip_id: Str, before: Trip, after: Trip?, rewritten: Topic?) {
  now = minute_of(tx.now)
  for user_id in readers.recipients(tx.user_id, before, after, rewritten, now) {
    news = readers.news_for(before, after, rewritten, user_id, now)
    add(edit tx, trip_id, before.cat, user_id, :change(news, before.days()))
  }
}

// ## The saved form

// A notice as every release has saved it, so that waiting mail outlasts a deploy or a rollback.
pub type SavedNotice {
  trip_id: Text,
  cat: Text,
  days: (time.Date, time.Date)? = none,
  user_id: Text,
  news: News = News {},
  lapse: Lapse? = none,
  double_doses: List<Slot> = [],
}

pub SavedNotice is Json { is_saved = true }

fn Notice.saved(self) -> SavedNotice {
  // It reads back as it was, unless it's about an empty list of double doses.
  claim result.notice() == self or (@kind is :double_doses(slots) and slots.is_empty())

  blank = SavedNotice { trip_id: @trip_id, cat: @cat, user_id: @user_id }
  match @kind {
    :change(news, days) => SavedNotice { ..blank, news, days }
    :lapse(lapse) => SavedNotice { ..blank, lapse }
    :double_doses(slots) => SavedNotice { ..blank, double_doses: slots }
  }
}

pub fn SavedNotice.notice(self) -> Notice {
  kind: Kind = if not @double_doses.is_empty() {
    :double_doses(@double_doses)
  } else if @lapse is some(lapse) {
    :lapse(lapse)
  } else {
    :change(@news, @days)
  }

  Notice { trip_id: @trip_id, cat: @cat, user_id: @user_id, kind }
}
