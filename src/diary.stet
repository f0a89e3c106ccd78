// Ticking off a visit, so that an owner who is away can see that it was made.
import server/backend { Tx, User }
import ../share/slots { Slot }
import ./home_clock { minute_of }
import ./rota { ReportNote }
import ./state { State }

export mutation tick_off(
  user: User,
  edit db: State,
  edit tx: Tx,
  trip_id: Text,
  slot: Slot,
  note: ReportNote,
) {
  var trip = db.friends_trip(user, trip_id)
  trip.rota.tick_off(user.id, slot, note, minute_of(tx.now))
  db.save_trip(trip_id, trip)
}
