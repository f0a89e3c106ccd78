// Joining a trip by its link, and leaving it.
import calls { Seen }
import server/backend { Tx, User }
import ./account
import ./home_clock { minute_of }
import ./state { State }
import ./trip { Trip }

pub data Invitation { trip_id: Text?, owner: Text, cat: Text }

// `trip_id` is none until the user has joined.
export query invitation(user: User, db: State, code: Text) -> Invitation {
  invited = db.invited(user, code)
  Invitation {
    trip_id: if invited.has_joined { invited.trip_id } else { none },
    owner: account.name_of(db, invited.owner_id),
    cat: invited.cat,
  }
}

export mutation accept(user: User, edit db: State, edit tx: Tx, code: Text) -> Text {
  email = tx.members.get(user.id)?.name else panic("a user has an account")
  db.accept_link(user, email, code)
}

// Anyone can call themselves by any name, so the owner is also shown their confirmed address.
pub data Friend { key id: Text, name: Text, email: Text, visit_count: Int }

pub data Circle { invite_code: Text, friends: List<Friend> }

export query circle(user: User, db: State, trip_id: Text) -> Circle {
  trip = db.own_trip(user, trip_id)
  Circle {
    invite_code: trip.invite_code,
    friends: trip.friends.map((id, _) => shown(db, trip, id)),
  }
}

fn shown(db: State, trip: Trip, id: Str) -> Friend {
  Friend {
    id,
    name: account.name_of(db, id),
    email: trip.friends[id],
    visit_count: trip.rota.visits.count(visit => visit.helper_id == id),
  }
}

export mutation replace_link(user: User, edit db: State, edit tx: Tx, trip_id: Text) {
  var trip = db.own_trip(user, trip_id)
  trip.invite_code = tx.new_id()
  db.save_trip(trip_id, trip)
}

// The link changes too, or they could use it to come back.
export mutation remove(user: User, edit db: State, edit tx: Tx, trip_id: Text, seen: Seen<Friend>) {
  var trip = db.own_trip(user, trip_id)
  id = seen.value.id
  if not trip.friends.has(id) { fail calls.not_found("They've already left this trip.") }
  seen.check_unchanged(shown(db, trip, id))
  trip.remove_friend(id, minute_of(tx.now))
  trip.invite_code = tx.new_id()
  db.save_trip(trip_id, trip)
}

export mutation leave(user: User, edit db: State, edit tx: Tx, trip_id: Text) {
  var trip = db.friends_trip(user, trip_id)
  trip.remove_friend(user.id, minute_of(tx.now))
  db.save_trip(trip_id, trip)
}
