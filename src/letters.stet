// The words of the emails about a trip. They never have the entry instructions or the care notes,
// since an email can't be taken back when its reader withdraws or the dose changes.
import time
import ../share/slots { day_label, Slot }
import ./home_clock { WallTime, WallWindow }
import ./lapses { Lapse }
import ./news { News }
import ./spacing { Minute }
import ./status { ShownMark }
import ./trip { Trip }

pub data Letter { subject: Text, text: Text }

// Its reader may have visits on another trip for the same cat.
pub fn cancellation(cat: Str, days: (time.Date, time.Date)?) -> Letter {
  trip = match days {
    some((first, final)) if first == final => "the trip of {day_label(first)}"
    some((first, final)) => "the trip of {day_label(first)} to {day_label(final)}"
    none => "one trip"
  }

  Letter {
    subject: "Your visits for {cat} on {trip} are canceled",
    text: """
      Please don't come for your visits to {cat} on {trip}. It has been deleted, or you're no longer part of it.

      This doesn't change any visits that you have on other trips.

      """,
  }
}

// Whoever reads this may be about to give a dose, so it asks them to check before they do.
pub fn lapse(trip: Trip, user_id: Str, lapsed: Lapse, link: Href) -> Letter {
  (label, time) = (lapsed.slot.label(), time_text(trip.clock().wall_time(lapsed.time)))
  (subject, text) = if lapsed.helper_id is none {
    (
      "A visit to {trip.cat} was missed",
      "The visit on {label} was missed. It had no helper, and no time that's left would keep to the vet's limits.\n\nAsk the vet about the next visit.",
    )
  } else if user_id == trip.owner_id {
    (
      "A visit to {trip.cat} is overdue",
      "The visit on {label}, confirmed for {time}, hasn't been ticked off.\n\nBefore you send anyone else, check that its helper hasn't been.",
    )
  } else {
    (
      "Your visit to {trip.cat} is overdue",
      "Your visit on {label}, confirmed for {time}, hasn't been ticked off.\n\nIf you've been, tick it off with the time that you came. If not, tell the owner, and check the trip before you go.",
    )
  }

  Letter { subject, text: "{text}\n\nThe plan as it stands:\n{link}\n" }
}

// How the trip stands for this person. What would do harm if they skimmed past it comes first.
pub fn update(trip: Trip, user_id: Str, news: News, link: Href, now: Minute) -> Letter {
  (rota, is_owner) = (trip.rota, user_id == trip.owner_id)
  coming = coming_visits(trip, user_id, now)
  marked = coming.filter(i => status.mark(rota, i, now) is not none)
  mended = coming.filter(
    i => news.remarked.has(rota.visits[i].slot) and rota.due_hours(i).has(rota.visits[i].time)
  )
  (lost, uncovered) = (news.lost_visits(rota, user_id), rota.uncovered(now))
  var text = slot_list("Please don't come on:", lost)
  if news.rewritten is some(topic) {
    text.add("The {topic.label} have changed. Read them on the trip before your next visit.\n\n")
  }

  text.add(time_list(off_schedule_heading, trip, marked, news, now))
  if not marked.is_empty() {
    text.add("{how_to_mend(is_owner)} If nothing fits, ask the vet.\n\n")
  }

  text.add(time_list("Back within the vet's limits:", trip, mended, news, now))
  text.add(slot_list("Nobody is coming on:", uncovered))
  if not is_owner { text.add(own_times(trip, coming, news, now)) }
  text.add("The plan as it stands:\n{link}\n")
  are_visits_changed = not lost.is_empty() or coming.any(i => news.has_moved(rota.visits[i]))
  is_newly_marked = marked.any(i => news.remarked.has(rota.visits[i].slot))
  subject = match (are_visits_changed, news.rewritten) {
    (true, some(topic)) => "Your visits and the {topic.label} for {trip.cat} have changed"
    (true, none) => "Your visits for {trip.cat} have changed"
    (false, some(topic)) => "The {topic.label} for {trip.cat} have changed"
    (false, none) if is_newly_marked => "A visit to {trip.cat} is off schedule"
    (false, none) if not mended.is_empty() => "A visit to {trip.cat} is back on schedule"
    (false, none) if uncovered.is_empty() => "Visits for {trip.cat}"
    (false, none) => "{trip.cat} needs a visitor"
  }

  Letter { subject, text }
}

// The indexes of the confirmed visits to come that concern this person. For the owner, they all do.
fn coming_visits(trip: Trip, user_id: Str, now: Minute) -> List<Int> {
  List.filled_by(trip.rota.visits.size, i => i).filter(i => {
    helper_id = trip.rota.visits[i].helper_id else return false
    (user_id == helper_id or user_id == trip.owner_id) and status.is_to_come(trip.rota, i, now)
  })
}

const off_schedule_heading = "Off schedule, going by when the visit before was really made:"

table how_to_mend(is_owner: Bool) -> Str {
  true  => "Let times move or swap helpers, and confirm."
  false => "The owner can move times or swap helpers."
}

fn slot_list(heading: Str, slots: [Slot]) -> Text {
  if slots.is_empty() { return "" }
  lines = slots.map(slot => "- {slot.label()}\n")
  "{heading}\n{lines.join("")}\n"
}

// A letter gives a coming visit's time only through this, so that none goes without its mark.
fn time_list(heading: Str, trip: Trip, indexes: [Int], news: News, now: Minute) -> Text {
  if indexes.is_empty() { return "" }

  clock = trip.clock()
  lines = indexes.map(i => {
    visit = trip.rota.visits[i]
    changed = if news.has_moved(visit) { " (changed)" } else { "" }
    mark = status.shown_mark(trip.rota, i, clock, now).map(it => mark_text(it, visit.slot)) else ""
    "- {visit.slot.label()}, at {time_text(clock.wall_time(visit.time))}{changed}{mark}\n"
  })

  "{heading}\n{lines.join("")}\n"
}

// Such as " (Too soon, due from 9:00 AM to 11:00 AM)". It has the day too, if that isn't the
// visit's.
fn mark_text(mark: ShownMark, slot: Slot) -> Text {
  match mark {
    :due(miss, WallWindow { from, until }) => {
      day = if from.date == slot.date { "" } else { "on {day_label(from.date)} " }
      " ({miss.label}, due {day}from {time_text(from)} to {time_text(until)})"
    }
    :called_off(dose) => " (Called off, since the dose at {time_text(dose)} on {day_label(dose.date)} has taken its place)"
  }
}

fn own_times(trip: Trip, own: [Int], news: News, now: Minute) -> Text {
  if own.is_empty() { return "You have no confirmed visits ahead.\n\n" }
  time_list("Your visits, by the clocks in {trip.zone}:", trip, own, news, now) + "{read_first}\n\n"
}

// Any letter that lists a visit may be the first to give it, since each is written as it's sent.
const read_first = "Read the current care notes and entry instructions on the trip first."

// Such as "7:30 PM".
fn time_text(wall: WallTime) -> Text {
  (hour, minute) = (wall.time.hour, wall.time.minute)
  text = "{(hour + 11) % 12 + 1}:{minute.zero_pad(2)} {if hour < 12 { "AM" } else { "PM" }} {wall.zone_hint}"
  text.trim()
}
