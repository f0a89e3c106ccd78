// What the first screen lists.
import time
import server/backend { Now, User }
import ./account
import ./home_clock { minute_of }
import ./state { State }
import ./trip { Trip }

pub data TripCard {
  key id: Text,
  cat: Text,
  owner: Text?,  // None for the user's own trip.
  first_day: time.Date,
  final_day: time.Date,
  visit_count: Int,
  is_over: Bool,
}

// The trips that start soonest come first, and those that are over come last.
export query trips(user: User, db: State, now: Now) -> List<TripCard> {
  cards = db.trips_of(user).map(((id, trip)) => card(db, user, id, trip, now))
  cards.sorted_by(it => (it.is_over, it.first_day))
}

fn card(db: State, user: User, id: Str, trip: Trip, now: Moment) -> TripCard {
  visits = trip.rota.visits
  final = visits[visits.size - 1]
  TripCard {
    id,
    cat: trip.cat,
    owner: if state.is_owner(user, trip) { none } else { account.name_of(db, trip.owner_id) },
    first_day: visits[0].slot.date,
    final_day: final.slot.date,
    visit_count: visits.size,
    is_over: final.hours.until < minute_of(now),
  }
}
