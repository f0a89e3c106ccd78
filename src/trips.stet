// Posting a trip, changing it and deleting it.
import calls { CallError, Edit, Seen }
import text_search
import tzdata
import server/backend { Now, Tx, User }
import ../share/slots { day_label }
import ./home_clock { HomeClock, minute_of, time_text }
import ./rota { Clash, DroppedTick, Rota }
import ./state { State }
import ./trip { LongText, Trip }
import ./trip_details { Details }

// Anyone can create an account, and every trip is held in memory.
const max_trips = 100

export mutation post(
  user: User,
  edit db: State,
  edit tx: Tx,
  details: Details,
  zone: Text,
  entry: LongText = "",
) -> Text {
  if db.trips_of(user).count(((_, trip)) => state.is_owner(user, trip)) >= max_trips {
    fail calls.invalid("You have {max_trips} trips. Delete an old one first.")
  }

  rota = Rota(details.terms(HomeClock(zone)), minute_of(tx.now))
  id = tx.new_id()
  Details { cat, care_notes, .. } = details
  db.add_trip(id, Trip { owner_id: user.id, cat, care_notes, zone, invite_code: tx.new_id(), rota })

  db.save_entry(id, user, entry)

  id
}

export query for_editing(user: User, db: State, trip_id: Text) -> Details {
  Details.of_trip(db.own_trip(user, trip_id))
}

export mutation update(
  user: User,
  edit db: State,
  edit tx: Tx,
  trip_id: Text,
  change: Edit<Details>,
) -> Details {
  var trip = db.own_trip(user, trip_id)
  saved = Details.of_trip(trip)
  typed = change.over(saved)
  trip.cat = typed.cat
  trip.care_notes = typed.care_notes

  // The notes can still be corrected when it's too late for the dates to be planned again.
  terms = typed.terms(trip.clock())
  if terms != saved.terms(trip.clock()) {
    trip.rota.revise(terms, minute_of(tx.now)) catch Clash(clash) {
      fail refusal(clash, trip.clock())
    }
  }

  db.save_trip(trip_id, trip)
  Details.of_trip(trip)
}

fn refusal(clash: Clash, clock: HomeClock) -> CallError {
  match clash {
    :ends_before(tick) => calls.invalid(
      "The visit on {tick.slot.label()} was made{when_made(tick, clock)}, so the trip can't end before it.",
      field: "final_date",
    )
    :plans_again(slot) => calls.invalid(
      "The visit on {slot.label()} has been made, so it can't be planned again. Enter it as the last visit."
    )
    :backdates(slot) => calls.invalid(
      "The visit on {slot.label()} was made later than that. Enter the time that it was really made, or a later one.",
      field: "last_visit_time",
    )
    :overtakes(slot) => calls.invalid(
      "Your last visit has to be before the one that was made on {slot.label()}.",
      field: "last_visit_time",
    )
  }
}

// Such as " at 8:15 AM". It has the day of the dose too, if that isn't the visit's own.
fn when_made(tick: DroppedTick, clock: HomeClock) -> Text {
  match tick.time.map(time => clock.wall_time(time)) {
    some(made) if made.date == tick.slot.date => " at {time_text(made)}"
    some(made) => " at {time_text(made)} on {day_label(made.date)}"
    none => ""
  }
}

// `seen` is how many visits had a helper, since deleting the trip cancels those.
export mutation delete(user: User, edit db: State, trip_id: Text, seen: Seen<Int>) {
  trip = db.own_trip(user, trip_id)
  seen.check_unchanged(trip.rota.visits.count(visit => visit.helper_id is not none))
  db.delete_trip(trip_id)
}

// The first few time zones whose names have this text.
export query zones(_user: User, search: Text) -> List<Text> {
  var found = tzdata.names().filter(name => text_search.contains(name.replace("_", " "), search))
  found.truncate(20)
  found
}
