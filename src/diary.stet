// Ticking off a visit, so that an owner who is away can see that it was made, and when.
import calls { Edit }
import time
import server/backend { Tx, User }
import ../share/slots { Slot }
import ./home_clock { ClockTime, minute_of }
import ./rota { ReportNote }
import ./state { State }

// When a helper came, by the clocks at the cat's home.
pub data Arrival { date: time.Date, time: ClockTime }

export mutation tick_off(
  user: User,
  edit db: State,
  edit tx: Tx,
  trip_id: Text,
  slot: Slot,
  arrival: Arrival,
  note: ReportNote,
) {
  var trip = db.friends_trip(user, trip_id)
  now = minute_of(tx.now)
  came = trip.clock().recent_minute(arrival.date, arrival.time, now)
  trip.rota.tick_off(user.id, slot, came, note, now)
  db.save_trip(trip_id, trip)
}

export mutation correct(
  user: User,
  edit db: State,
  edit tx: Tx,
  trip_id: Text,
  slot: Slot,
  change: Edit<Arrival>,
) -> Arrival {
  var trip = db.trip_to_correct(user, trip_id, slot)
  (clock, now) = (trip.clock(), minute_of(tx.now))
  visit = trip.rota.visit(slot)
  saved = visit.real_time() else visit.time
  wall = clock.wall_time(saved)
  shown = Arrival { date: wall.date, time: wall.time }
  typed = change.over(shown)

  // In the hour that repeats, reading an unchanged time again could move it.
  came = if typed == shown { saved } else { clock.recent_minute(typed.date, typed.time, now) }
  trip.rota.correct(slot, came, now)
  db.save_trip(trip_id, trip)
  typed
}
