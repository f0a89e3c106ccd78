// A trip's screen, as one person may see it.
import server/backend { User }
import ../share/slots { Slot }
import ./account
import ./home_clock { WallTime }
import ./spacing { Limits }
import ./state { State }

pub data Board {
  id: Text,
  cat: Text,
  owner: Text,
  is_owner: Bool,
  care_notes: Text,
  zone: Text,
  last_visit: WallTime,
  limits: Limits,
  rows: List<Row>,
}

pub data Row { key number: Int, slot: Slot }

export query show(user: User, db: State, trip_id: Text) -> Board {
  trip = db.trip(user, trip_id)
  clock = trip.clock()
  Board {
    id: trip_id,
    cat: trip.cat,
    owner: account.name_of(db, trip.owner_id),
    is_owner: state.is_owner(user, trip),
    care_notes: trip.care_notes,
    zone: trip.zone,
    last_visit: clock.wall_time(trip.rota.last_visit),
    limits: trip.rota.limits,
    rows: trip.rota.visits.map(visit => Row { number: visit.slot.number(), slot: visit.slot }),
  }
}
