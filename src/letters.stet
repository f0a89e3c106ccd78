// The words of the emails about a trip. They never have the entry instructions or the care notes,
// since an email can't be taken back when its reader withdraws or the dose changes.
import time
import ../share/slots { day_label, Slot }
import ./home_clock { WallTime }
import ./news { News }
import ./rota { Visit }
import ./spacing { Minute }
import ./trip { Trip }

pub data Letter { subject: Text, text: Text }

// Its reader may have visits on another trip for the same cat.
pub fn cancellation(cat: Str, days: (time.Date, time.Date)?) -> Letter {
  trip = match days {
    some((first, final)) if first == final => "the trip of {day_label(first)}"
    some((first, final)) => "the trip of {day_label(first)} to {day_label(final)}"
    none => "one trip"
  }

  Letter {
    subject: "Your visits for {cat} on {trip} are canceled",
    text: """
      Please don't come for your visits to {cat} on {trip}. It has been deleted, or you're no longer part of it.

      This doesn't change any visits that you have on other trips.

      """,
  }
}

// How the trip stands for this person. What would do harm if they skimmed past it comes first.
pub fn update(trip: Trip, user_id: Str, news: News, link: Href, now: Minute) -> Letter {
  own = trip.rota.visits.filter(visit => visit.helper_id == user_id and not visit.is_over(now))
  (lost, uncovered) = (news.lost_visits(trip.rota, user_id), trip.rota.uncovered(now))
  var text = slot_list("Please don't come on:", lost)
  if news.rewritten is some(topic) {
    text.add("The {topic.label} have changed. Read them on the trip before your next visit.\n\n")
  }

  text.add(slot_list("Nobody is coming on:", uncovered))
  if user_id != trip.owner_id { text.add(own_times(trip, own, news)) }
  text.add("The plan as it stands:\n{link}\n")
  are_visits_changed = not lost.is_empty() or own.any(visit => news.has_moved(visit))
  subject = match (are_visits_changed, news.rewritten) {
    (true, some(topic)) => "Your visits and the {topic.label} for {trip.cat} have changed"
    (true, none) => "Your visits for {trip.cat} have changed"
    (false, some(topic)) => "The {topic.label} for {trip.cat} have changed"
    (false, none) if uncovered.is_empty() => "Visits for {trip.cat}"
    (false, none) => "{trip.cat} needs a visitor"
  }

  Letter { subject, text }
}

fn slot_list(heading: Str, slots: [Slot]) -> Text {
  if slots.is_empty() { return "" }
  lines = slots.map(slot => "- {slot.label()}\n")
  "{heading}\n{lines.join("")}\n"
}

fn own_times(trip: Trip, own: [Visit], news: News) -> Text {
  if own.is_empty() { return "You have no confirmed visits ahead.\n\n" }

  clock = trip.clock()
  lines = own.map(visit => {
    mark = if news.has_moved(visit) { " (changed)" } else { "" }
    "- {visit.slot.label()}, at {time_text(clock.wall_time(visit.time))}{mark}\n"
  })

  "Your visits, by the clocks in {trip.zone}:\n{lines.join("")}\n{read_first}\n\n"
}

// Any letter that lists a visit may be the first to give it, since each is written as it's sent.
const read_first = "Read the current care notes and entry instructions on the trip first."

// Such as "7:30 PM".
fn time_text(wall: WallTime) -> Text {
  (hour, minute) = (wall.time.hour, wall.time.minute)
  text = "{(hour + 11) % 12 + 1}:{minute.zero_pad(2)} {if hour < 12 { "AM" } else { "PM" }} {wall.zone_hint}"
  text.trim()
}
