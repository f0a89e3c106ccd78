// A trip's screen, as one person may see it.
import server/backend { Now, User }
import ../share/slots { Slot }
import ./account
import ./home_clock { HomeClock, minute_of, WallTime, WallWindow }
import ./offers { own_offer, OwnOffer }
import ./rota { Visit }
import ./spacing { Limits, Minute }
import ./state { State }

pub data Board {
  id: Text,
  cat: Text,
  owner: Text,
  is_owner: Bool,
  care_notes: Text,
  zone: Text,
  last_visit: WallTime,
  limits: Limits,
  rows: List<Row>,
}

pub data Row {
  key number: Int,
  slot: Slot,
  is_over: Bool,
  offers: List<Offer>,
  own_offer: OwnOffer?,
}

pub data Offer { key friend_id: Text, name: Text, window: WallWindow, is_own: Bool }

export query show(user: User, db: State, now: Now, trip_id: Text) -> Board {
  trip = db.trip(user, trip_id)
  viewing = Viewing { user, db, clock: trip.clock(), now: minute_of(now) }
  Board {
    id: trip_id,
    cat: trip.cat,
    owner: account.name_of(db, trip.owner_id),
    is_owner: state.is_owner(user, trip),
    care_notes: trip.care_notes,
    zone: trip.zone,
    last_visit: viewing.clock.wall_time(trip.rota.last_visit),
    limits: trip.rota.limits,
    rows: trip.rota.visits.map(visit => viewing.row(visit)),
  }
}

// Who is looking, and when.
type Viewing { user: read User, db: read State, clock: HomeClock, now: Minute }

fn Viewing.row(self, visit: Visit) -> Row {
  Row {
    number: visit.slot.number(),
    slot: visit.slot,
    is_over: visit.is_over(@now),
    offers: @offers(visit),
    own_offer: own_offer(@user, visit, @clock),
  }
}

fn Viewing.offers(self, visit: Visit) -> List<Offer> {
  offers = visit.offers.map((id, window) => Offer {
    friend_id: id,
    name: account.name_of(@db, id),
    window: @clock.wall_window(window),
    is_own: id == @user.id,
  })

  offers.sorted_by(offer => (offer.window.from.time, offer.friend_id[..]))
}
