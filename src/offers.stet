// Offering a window for some visits, and withdrawing.
import calls { Seen }
import time
import server/backend { Tx, User }
import ../share/slots { Part, Slot }
import ./home_clock { ClockTime, HomeClock, minute_of, WallTime, WallWindow }
import ./rota { Visit }
import ./spacing { Window }
import ./state { State }
import ./trip { Trip }

// Offers the same hours on each of these days. If one is refused, they all are.
export mutation make(
  user: User,
  edit db: State,
  edit tx: Tx,
  trip_id: Text,
  part: Part,
  dates: List<time.Date>,
  from: ClockTime,
  until: ClockTime,
) {
  var trip = db.friends_trip(user, trip_id)
  clock = trip.clock()
  if dates.is_empty() { fail calls.invalid("Choose at least one day.") }
  spec saved = trip
  for date in Set.of(dates) {
    invariant identical(trip, Trip { ..saved, rota: trip.rota })
    invariant trip.rota.differs_only_in_offers(saved.rota, user.id)

    window = Window { from: clock.typed_minute(date, from), until: clock.typed_minute(date, until) }
    trip.rota.offer(user.id, Slot { date, part }, window, minute_of(tx.now))
  }

  db.save_trip(trip_id, trip)
}

// An offer as its maker saw it. Taking back an offer is a smaller thing than dropping a confirmed
// visit, so if the owner has confirmed it meanwhile, they're asked to look again.
pub data OwnOffer { slot: Slot, window: WallWindow, confirmed_time: WallTime? }

pub fn own_offer(user: User, visit: Visit, clock: HomeClock) -> OwnOffer? {
  OwnOffer {
    slot: visit.slot,
    window: clock.wall_window(try visit.offers.get(user.id)),
    confirmed_time: if visit.helper_id == user.id { clock.wall_time(visit.time) } else { none },
  }
}

export mutation withdraw(
  user: User,
  edit db: State,
  edit tx: Tx,
  trip_id: Text,
  seen: Seen<OwnOffer>,
) {
  var trip = db.friends_trip(user, trip_id)
  slot = seen.value.slot
  offer = own_offer(user, trip.rota.visit(slot), trip.clock())
    else fail calls.not_found("You have no offer for {slot.label()}.")

  seen.check_unchanged(offer)
  trip.rota.withdraw(user.id, slot, minute_of(tx.now))
  db.save_trip(trip_id, trip)
}
