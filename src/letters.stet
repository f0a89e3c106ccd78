// The words of the emails about a trip. They never have the entry instructions, and only a reminder
// has the care notes, since an email can't be taken back when its reader withdraws or the dose
// changes.
import time
import ../share/slots { day_label, Slot, weekday_label }
import ./double_doses
import ./home_clock { HomeClock, time_text, WallWindow }
import ./lapses { Lapse }
import ./news { News }
import ./rota { Rota }
import ./spacing { Minute }
import ./status { ShownMark }
import ./trip { Trip }

pub data Letter { subject: Text, text: Text }

// Its reader may have visits on another trip for the same cat.
pub fn cancellation(cat: Str, days: (time.Date, time.Date)?) -> Letter {
  trip = match days {
    some((first, final)) if first == final => "the trip of {day_label(first)}"
    some((first, final)) => "the trip of {day_label(first)} to {day_label(final)}"
    none => "one trip"
  }

  Letter {
    subject: "Your visits for {cat} on {trip} are canceled",
    text: """
      Please don't come for your visits to {cat} on {trip}. It has been deleted, or you're no longer part of it.

      This doesn't change any visits that you have on other trips.

      """,
  }
}

// Whoever reads this may be about to give a dose, so it asks them to check before they do.
pub fn lapse(trip: Trip, user_id: Str, lapsed: Lapse, link: Href) -> Letter {
  (label, time) = (lapsed.slot.label(), time_text(trip.clock().wall_time(lapsed.time)))
  (subject, text) = if lapsed.helper_id is none {
    (
      "A visit to {trip.cat} was missed",
      "The visit on {label} was missed. It had no helper, and no time that's left would keep to the vet's limits.\n\nAsk the vet about the next visit.",
    )
  } else if user_id == trip.owner_id {
    (
      "A visit to {trip.cat} is overdue",
      "The visit on {label}, confirmed for {time}, hasn't been ticked off.\n\nBefore you send anyone else, check that its helper hasn't been.",
    )
  } else {
    (
      "Your visit to {trip.cat} is overdue",
      "Your visit on {label}, confirmed for {time}, hasn't been ticked off.\n\nIf you've been, tick it off with the time that you came. If not, tell the owner, and check the trip before you go.",
    )
  }

  Letter { subject, text: "{text}\n\nThe plan as it stands:\n{link}\n" }
}

// For the owner. It leaves out any of these visits whose dose is no longer too close to the last.
pub fn double_dose(trip: Trip, slots: [Slot], link: Href) -> Letter? {
  (rota, clock) = (trip.rota, trip.clock())
  var lines = List<Text>()
  for i, visit in rota.visits {
    dose = visit.real_time() else continue
    if slots.has(visit.slot) and double_doses.ends_at(rota, i) {
      lines.push("- {dose_text(rota.dose_before(i), clock)}, and {dose_text(dose, clock)}\n")
    }
  }

  if lines.is_empty() { return none }
  heading = "Ask the vet now. These doses were more than an hour short of the shortest gap:"
  Letter {
    subject: "Two doses for {trip.cat} were too close together",
    text: "{list(heading, lines)}If a time is wrong, correct it on the trip.\n\nThe plan as it stands:\n{link}\n",
  }
}

// Such as "7:30 PM on Tuesday, March 9".
fn dose_text(dose: Minute, clock: HomeClock) -> Text {
  wall = clock.wall_time(dose)
  "{time_text(wall)} on {weekday_label(wall.date)}"
}

// For the helper of the visit at `index`, who may be reading it on the doorstep.
pub fn reminder(trip: Trip, user_id: Str, index: Int, link: Href, now: Minute) -> Letter {
  (clock, no_news) = (trip.clock(), News {})
  called_off = mentions(trip, user_id, no_news, now).called_off
  var text = list(stay_away_heading, time_lines(trip, called_off, no_news, now))
  text.add(
    list("Your visit, by the clocks in {trip.zone}:", time_lines(trip, [index], no_news, now))
  )
  if status.mark(trip.rota, index, now) is not none { text.add(how_to_mend(false)) }
  text.add("{latest_dose(trip.rota, index, clock, now)}\n{lapse_before(trip.rota, index, now)}\n")
  if not trip.care_notes.is_blank() { text.add("Care notes:\n{trip.care_notes}\n\n") }
  text.add("How to get in is never emailed. {read_first}\n\nThe plan as it stands:\n{link}\n")
  Letter {
    subject: "Reminder: {trip.cat} at {marked_time(trip.rota, index, clock, no_news, now)}",
    text,
  }
}

// It says "recorded", since someone may have come without ticking off.
fn latest_dose(rota: Rota, index: Int, clock: HomeClock, now: Minute) -> Text {
  dose = rota.dose_before(index)
  when = dose_text(dose, clock)
  if dose != rota.last_visit {
    "The latest recorded visit before yours was made at {when}."
  } else if dose <= now {
    "The latest recorded visit before yours was the owner's last, at {when}."
  } else {
    "The owner's last visit is still to come, at {when}."
  }
}

fn lapse_before(rota: Rota, index: Int, now: Minute) -> Text {
  if index == 0 { return "" }

  visit = "The visit just before yours, on {rota.visits[index - 1].slot.label()},"
  match status.of_visit(rota, index - 1, now) {
    :overdue => "{visit} is overdue and hasn't been ticked off.\n"
    :missed => "{visit} was missed.\n"
    :open | :covered | :off_schedule | :called_off | :done | :uncovered => ""
  }
}

// How the trip stands for this person. What would do harm if they skimmed past it comes first.
pub fn update(trip: Trip, user_id: Str, news: News, link: Href, now: Minute) -> Letter {
  (rota, is_owner) = (trip.rota, user_id == trip.owner_id)
  Mentions { called_off, recalled, coming, marked, mended } = mentions(trip, user_id, news, now)
  (lost, wanted) = (news.lost_visits(rota, user_id), rota.wanted(now))
  var text = list(
    if is_owner { "Called off:" } else { stay_away_heading },
    slot_lines(lost) + time_lines(trip, called_off, news, now),
  )

  if not called_off.is_empty() { text.add("{once_called_off(is_owner)}\n\n") }
  if news.rewritten is some(topic) {
    text.add("The {topic.label} have changed. Read them on the trip before your next visit.\n\n")
  }

  // A helper is only asked to come at a time that's right, and hasn't long passed.
  is_as_planned = recalled.all(i => status.of_visit(rota, i, now) is :covered)
  heading = if is_as_planned and not is_owner {
    "Please come after all on:"
  } else {
    "No longer called off:"
  }

  text.add(list(heading, time_lines(trip, recalled, news, now)))
  if recalled.any(i => status.of_visit(rota, i, now) is :overdue) {
    text.add("That time has passed, so check the trip before anyone goes.\n\n")
  }

  text.add(list(off_schedule_heading, time_lines(trip, marked, news, now)))
  if not marked.is_empty() { text.add(how_to_mend(is_owner)) }
  text.add(list("Back within the vet's limits:", time_lines(trip, mended, news, now)))
  text.add(list("Nobody is coming on:", slot_lines(wanted)))
  if not is_owner { text.add(own_times(trip, coming, news, now)) }
  text.add("The plan as it stands:\n{link}\n")
  is_newly_called_off = called_off.any(i => news.remarked.has(rota.visits[i].slot))
  is_newly_marked = marked.any(i => news.remarked.has(rota.visits[i].slot))
  are_visits_changed = not lost.is_empty()
    or coming.any(i => news.has_moved(rota.visits[i]))
    or (news.rewritten is not none and (is_newly_called_off or not recalled.is_empty()))
  visit = "{if is_owner { "A" } else { "Your" }} visit to {trip.cat}"
  subject = match (are_visits_changed, news.rewritten) {
    (true, some(topic)) => "Your visits and the {topic.label} for {trip.cat} have changed"
    (true, none) => "Your visits for {trip.cat} have changed"
    (false, some(topic)) => "The {topic.label} for {trip.cat} have changed"
    (false, none) if is_newly_called_off => "{visit} is called off"
    (false, none) if not recalled.is_empty() => "{visit} is no longer called off"
    (false, none) if is_newly_marked => "A visit to {trip.cat} is off schedule"
    (false, none) if not mended.is_empty() => "A visit to {trip.cat} is back on schedule"
    (false, none) if wanted.is_empty() => "Visits for {trip.cat}"
    (false, none) => "{trip.cat} needs a visitor"
  }

  Letter { subject, text }
}

// The indexes of the confirmed visits that a letter has something to say about.
data Mentions {
  called_off: List<Int>,  // These are in no other list, so nothing asks anyone to come to them.
  recalled: List<Int>,    // These were called off, and no longer are.
  coming: List<Int>,
  marked: List<Int>,  // These are too soon or too late.
  mended: List<Int>,  // These were, and no longer are.
}

fn mentions(trip: Trip, user_id: Str, news: News, now: Minute) -> Mentions {
  spec shown = trip.rota
  claim every i in result.recalled + result.coming + result.marked + result.mended {
    not status.is_called_off(shown, i)
  }

  // Only a visit that's called off is said to be, and it is whenever that's news or it's current.
  claim every i in result.called_off { status.is_called_off(shown, i) }
  claim every i, visit in shown.visits {
    if status.is_called_off(shown, i)
        and (visit.helper_id == user_id or trip.owner_id == user_id)
        and (news.remarked.has(visit.slot) or status.is_listed_for_helper(shown, i, now)) {
      result.called_off.has(i)
    }
  }

  rota = trip.rota
  unmade = trip.visits_concerning(user_id).filter(i => rota.visits[i].report is none)
  prove every i, visit in rota.visits {
    if status.is_called_off(rota, i) and (visit.helper_id == user_id or trip.owner_id == user_id) {
      unmade.has(i)
    }
  }

  standing = unmade.filter(i => not status.is_called_off(rota, i))
  recalled = standing.filter(i => news.were_called_off.has(rota.visits[i].slot))
  coming = standing.filter(i => status.is_to_come_or_marked(rota, i, now))
  Mentions {
    called_off: unmade.filter(i => {
      status.is_called_off(rota, i)
        and (news.remarked.has(rota.visits[i].slot) or status.is_listed_for_helper(rota, i, now))
    }),
    recalled,
    marked: standing.filter(i => status.mark(rota, i, now) is not none),
    mended: coming.filter(i => {
      news.remarked.has(rota.visits[i].slot)
        and rota.due_hours(i).has(rota.visits[i].time)
        and not recalled.has(i)
    }),
    coming,
  }
}

table once_called_off(is_owner: Bool) -> Str {
  true  => "Ask the vet about the next dose."
  false => "Another dose would be too soon. If you've already been, tick it off with the time that you came."
}

const stay_away_heading = "Please don't come on:"
const off_schedule_heading = "Off schedule, going by when the visit before was really made:"

table how_to_mend(is_owner: Bool) -> Str {
  true  => "Let times move or swap helpers, and confirm. If nothing fits, ask the vet.\n\n"
  false => "The owner can move times or swap helpers. If nothing fits, ask the vet.\n\n"
}

fn list(heading: Str, lines: [Text]) -> Text {
  if lines.is_empty() { "" } else { "{heading}\n{lines.join("")}\n" }
}

fn slot_lines(slots: [Slot]) -> List<Text> { slots.map(slot => "- {slot.label()}\n") }

fn time_lines(trip: Trip, indexes: [Int], news: News, now: Minute) -> List<Text> {
  if indexes.is_empty() { return [] }

  clock = trip.clock()
  indexes.map(i => {
    "- {trip.rota.visits[i].slot.label()}, at {marked_time(trip.rota, i, clock, news, now)}\n"
  })
}

// A letter gives a coming visit's time only through this, so that none goes without its mark.
fn marked_time(rota: Rota, index: Int, clock: HomeClock, news: News, now: Minute) -> Text {
  visit = rota.visits[index]
  changed = if news.has_moved(visit) { " (changed)" } else { "" }
  mark = status.shown_mark(rota, index, clock, now).map(it => mark_text(it, visit.slot)) else ""
  "{time_text(clock.wall_time(visit.time))}{changed}{mark}"
}

// Such as " (Too soon, due from 9:00 AM to 11:00 AM)". It has the day too, if that isn't the
// visit's.
fn mark_text(mark: ShownMark, slot: Slot) -> Text {
  match mark {
    :due(miss, WallWindow { from, until }) => {
      day = if from.date == slot.date { "" } else { "on {day_label(from.date)} " }
      " ({miss.label}, due {day}from {time_text(from)} to {time_text(until)})"
    }
    :called_off(dose) => " (Called off, since the dose at {time_text(dose)} on {day_label(dose.date)} has taken its place)"
  }
}

fn own_times(trip: Trip, own: [Int], news: News, now: Minute) -> Text {
  if own.is_empty() { return "You have no confirmed visits ahead.\n\n" }
  list("Your visits, by the clocks in {trip.zone}:", time_lines(trip, own, news, now))
    + "{read_first}\n\n"
}

// Any letter that lists a visit may be the first to give it, since each is written as it's sent.
const read_first = "Read the current care notes and entry instructions on the trip first."
