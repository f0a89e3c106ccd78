// The words of the emails about a trip. They never have the entry instructions, since an email
// can't be taken back when its reader withdraws.
import ./home_clock { WallTime }
import ./spacing { Minute }
import ./trip { Trip }

pub data Letter { subject: Text, text: Text }

pub fn cancellation(cat: Str) -> Letter {
  Letter {
    subject: "Your visits for {cat} are canceled",
    text: "The trip has been deleted, or you're no longer part of it. Please don't visit {cat}.\n",
  }
}

// How the trip stands for this person.
pub fn update(trip: Trip, user_id: Str, link: Href, now: Minute) -> Letter {
  uncovered = trip.rota.uncovered(now)
  var text = ""
  if not uncovered.is_empty() {
    text.add("Nobody is coming on:\n")
    for slot in uncovered { text.add("- {slot.label()}\n") }
    text.add("\n")
  }

  text.add(own_times(trip, user_id, now))
  text.add("The plan as it stands:\n{link}\n")
  subject = if uncovered.is_empty() {
    "Visits for {trip.cat}"
  } else {
    "{trip.cat} needs a visitor"
  }

  Letter { subject, text }
}

fn own_times(trip: Trip, user_id: Str, now: Minute) -> Text {
  if user_id == trip.owner_id { return "" }
  own = trip.rota.visits.filter(visit => visit.helper_id == user_id and not visit.is_over(now))
  if own.is_empty() { return "You have no confirmed visits ahead.\n\n" }

  clock = trip.clock()
  lines = own.map(visit => "- {visit.slot.label()}, at {time_text(clock.wall_time(visit.time))}\n")
  "Your visits, by the clocks in {trip.zone}:\n{lines.join("")}\n"
}

// Such as "7:30 PM".
fn time_text(wall: WallTime) -> Text {
  (hour, minute) = (wall.time.hour, wall.time.minute)
  text = "{(hour + 11) % 12 + 1}:{minute.zero_pad(2)} {if hour < 12 { "AM" } else { "PM" }} {wall.zone_hint}"
  text.trim()
}
