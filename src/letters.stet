// The words of the emails about a trip. They never have the entry instructions, and only a reminder
// has the care notes, since an email can't be taken back when its reader withdraws or the dose
// changes.
part updates

import time
import ../share/slots { day_label, Slot, weekday_label }
import ./double_doses
import ./home_clock { HomeClock, time_text, WallWindow }
import ./lapses { Lapse }
import ./news { News }
import ./rota { Rota }
import ./spacing { Minute }
import ./status { ShownMark }
import ./trip { Trip }

pub data Letter { subject: Text, text: Text }

// Each paragraph of `body` ends in a blank line.
fn with_link(subject: Str, body: Str, link: Href) -> Letter {
  Letter { subject, text: "{body}The plan as it stands:\n{link}\n" }
}

type Reader = owner | helper

// Its reader may have visits on another trip for the same cat.
pub fn cancellation(cat: Str, days: (time.Date, time.Date)?) -> Letter {
  trip = match days {
    some((first, final)) if first == final => "the trip of {day_label(first)}"
    some((first, final)) => "the trip of {day_label(first)} to {day_label(final)}"
    none => "one trip"
  }

  Letter {
    subject: "Your visits for {cat} on {trip} are canceled",
    text: """
      Please don't come for your visits to {cat} on {trip}. It has been deleted, or you're no longer part of it.

      This doesn't change any visits that you have on other trips.

      """,
  }
}

// Whoever reads this may be about to give a dose, so it asks them to check before they do.
pub fn lapse(trip: Trip, user_id: Str, lapsed: Lapse, link: Href) -> Letter {
  (label, time) = (lapsed.slot.label(), time_text(trip.clock().wall_time(lapsed.time)))
  (subject, text) = if lapsed.helper_id is none {
    (
      "A visit to {trip.cat} was missed",
      "The visit on {label} was missed. It had no helper, and no time that's left would keep to the vet's limits.\n\nAsk the vet about the next visit.",
    )
  } else if user_id == trip.owner_id {
    (
      "A visit to {trip.cat} is overdue",
      "The visit on {label}, confirmed for {time}, hasn't been ticked off.\n\nBefore you send anyone else, check that its helper hasn't been.",
    )
  } else {
    (
      "Your visit to {trip.cat} is overdue",
      "Your visit on {label}, confirmed for {time}, hasn't been ticked off.\n\nIf you've been, tick it off with the time that you came. If not, tell the owner, and check the trip before you go.",
    )
  }

  with_link(subject, "{text}\n\n", link)
}

// For the owner. It leaves out any of these visits whose dose is no longer too close to the last.
pub fn double_dose(trip: Trip, slots: [Slot], link: Href) -> Letter? {
  (rota, clock) = (trip.rota, trip.clock())
  var lines = List<Text>()
  for i, visit in rota.visits {
    dose = visit.real_time() else continue
    if slots.has(visit.slot) and double_doses.ends_at(rota, i) {
      lines.push("- {dose_text(rota.dose_before(i), clock)}, and {dose_text(dose, clock)}\n")
    }
  }

  if lines.is_empty() { return none }
  heading = "Ask the vet now. These doses were more than an hour short of the shortest gap:"
  body = "{list(heading, lines)}If a time is wrong, correct it on the trip.\n\n"
  with_link("Two doses for {trip.cat} were too close together", body, link)
}

// Such as "7:30 PM on Tuesday, March 9".
fn dose_text(dose: Minute, clock: HomeClock) -> Text {
  wall = clock.wall_time(dose)
  "{time_text(wall)} on {weekday_label(wall.date)}"
}

// For the helper of the visit at `index`, who may be reading it on the doorstep.
pub fn reminder(trip: Trip, user_id: Str, index: Int, link: Href, now: Minute) -> Letter {
  (rota, clock) = (trip.rota, trip.clock())
  var body = list(stay_away_heading, time_lines(trip, called_off_visits(trip, user_id, now), now))
  body.add(list("Your visit, by the clocks in {trip.zone}:", time_lines(trip, [index], now)))
  if status.mark(rota, index, now) is not none { body.add(how_to_mend(:helper)) }
  body.add("{latest_dose(rota, index, clock, now)}\n{lapse_before(rota, index, now)}\n")
  if not trip.care_notes.is_blank() { body.add("Care notes:\n{trip.care_notes}\n\n") }
  body.add("How to get in is never emailed. {read_first}\n\n")
  with_link("Reminder: {trip.cat} at {marked_time(rota, index, clock, now)}", body, link)
}

// It says "recorded", since someone may have come without ticking off.
fn latest_dose(rota: Rota, index: Int, clock: HomeClock, now: Minute) -> Text {
  dose = rota.dose_before(index)
  when = dose_text(dose, clock)
  if dose != rota.last_visit {
    "The latest recorded visit before yours was made at {when}."
  } else if dose <= now {
    "The latest recorded visit before yours was the owner's last, at {when}."
  } else {
    "The owner's last visit is still to come, at {when}."
  }
}

fn lapse_before(rota: Rota, index: Int, now: Minute) -> Text {
  if index == 0 { return "" }

  visit = "The visit just before yours, on {rota.visits[index - 1].slot.label()},"
  match status.of_visit(rota, index - 1, now) {
    :overdue => "{visit} is overdue and hasn't been ticked off.\n"
    :missed => "{visit} was missed.\n"
    :open | :covered | :off_schedule | :called_off | :done | :uncovered => ""
  }
}

// ## What reminders and updates share

// The indexes of the called-off visits that a letter to this person names. `remarked` has the
// visits whose new mark is its news.
fn called_off_visits(trip: Trip, user_id: Str, now: Minute, remarked: [Slot] = []) -> List<Int> {
  // Only a visit that's called off is said to be, and it is whenever that's news or it's listed.
  spec shown = trip.rota
  claim every i in result { status.is_called_off(shown, i) }
  claim every i, visit in shown.visits {
    if status.is_called_off(shown, i)
        and (visit.helper_id == user_id or trip.owner_id == user_id)
        and (remarked.has(visit.slot) or status.is_listed_for_helper(shown, i, now)) {
      result.has(i)
    }
  }

  rota = trip.rota
  trip.visits_concerning(user_id).filter(i => {
    status.is_called_off(rota, i)
      and (remarked.has(rota.visits[i].slot) or status.is_listed_for_helper(rota, i, now))
  })
}

const stay_away_heading = "Please don't come on:"

table how_to_mend(reader: Reader) -> Str {
  :owner  => "Let times move or swap helpers, and confirm. If nothing fits, ask the vet.\n\n"
  :helper => "The owner can move times or swap helpers. If nothing fits, ask the vet.\n\n"
}

fn list(heading: Str, lines: [Text]) -> Text {
  if lines.is_empty() { "" } else { "{heading}\n{lines.join("")}\n" }
}

// `moved` has the visits whose time is to be marked as changed.
fn time_lines(trip: Trip, indexes: [Int], now: Minute, moved: [Slot] = []) -> List<Text> {
  if indexes.is_empty() { return [] }

  clock = trip.clock()
  indexes.map(i => {
    slot = trip.rota.visits[i].slot
    "- {slot.label()}, at {marked_time(trip.rota, i, clock, now, has_moved: moved.has(slot))}\n"
  })
}

// A letter gives a coming visit's time only through this, so that none goes without its mark.
fn marked_time(
  rota: Rota,
  index: Int,
  clock: HomeClock,
  now: Minute,
  has_moved: Bool = false,
) -> Text {
  visit = rota.visits[index]
  changed = if has_moved { " (changed)" } else { "" }
  mark = status.shown_mark(rota, index, clock, now).map(it => mark_text(it, visit.slot)) else ""
  "{time_text(clock.wall_time(visit.time))}{changed}{mark}"
}

// Such as " (Too soon, due from 9:00 AM to 11:00 AM)". It has the day too, if that isn't the
// visit's.
fn mark_text(mark: ShownMark, slot: Slot) -> Text {
  match mark {
    :due(miss, WallWindow { from, until }) => {
      day = if from.date == slot.date { "" } else { "on {day_label(from.date)} " }
      " ({miss.label}, due {day}from {time_text(from)} to {time_text(until)})"
    }
    :called_off(dose) => " (Called off, since the dose at {time_text(dose)} on {day_label(dose.date)} has taken its place)"
  }
}

// Any letter that lists a visit may be the first to give it, since each is written as it's sent.
const read_first = "Read the current care notes and entry instructions on the trip first."
