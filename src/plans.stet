// The owner's picks, and the plan that they would make.
import calls { Seen }
import server/backend { Now, Tx, User }
import ../share/slots { Slot }
import ./account
import ./home_clock { minute_of, WallTime, WallWindow }
import ./spacing { Minute }
import ./state { State }
import ./trip { Trip }

export mutation pick(
  user: User,
  edit db: State,
  edit tx: Tx,
  trip_id: Text,
  slot: Slot,
  friend_id: Text?,
) {
  var trip = db.own_trip(user, trip_id)
  trip.rota.pick(slot, friend_id, minute_of(tx.now))
  db.save_trip(trip_id, trip)
}

// The owner confirms the names and times that they saw, and not whatever the picks have become.
export mutation confirm(
  user: User,
  edit db: State,
  edit tx: Tx,
  trip_id: Text,
  seen: Seen<List<Change>>,
) {
  var trip = db.own_trip(user, trip_id)
  now = minute_of(tx.now)
  seen.check_unchanged(
    changes(db, trip, now),
    message: "The plan has changed since you saw it. Check the times, and confirm again.",
  )

  trip.rota.confirm(now)
  db.save_trip(trip_id, trip)
}

export mutation reopen(user: User, edit db: State, edit tx: Tx, trip_id: Text) {
  var trip = db.own_trip(user, trip_id)
  trip.rota.reopen(minute_of(tx.now))
  db.save_trip(trip_id, trip)
}

// What confirming would do to one visit. `before` is who is confirmed for it now. `was_due` says
// that its time has come, so they, or a helper who has since gone, may have made it without a tick.
// `email` is the address of whoever would get it, since anyone can take any name.
pub data Change { key slot: Slot, booking: Booking, email: Text?, before: Booking?, was_due: Bool }

pub data Booking { friend_id: Text, name: Text, time: WallTime }

pub data Problem { slot: Slot, due: WallWindow, cause: Cause }

pub type Cause =
  | passed
  | offer(name: Text, window: WallWindow)
  | confirmed(name: Text, time: WallTime)
  | part_of_day

// If there's a problem, `changes` stops before that visit.
pub data Proposal { pick_count: Int, changes: List<Change>, problem: Problem? }

pub fn proposal(db: State, trip: Trip, now: Minute) -> Proposal {
  Proposal {
    pick_count: trip.rota.visits.count(visit => visit.pick(now) is not none),
    changes: changes(db, trip, now),
    problem: problem(db, trip, now),
  }
}

fn changes(db: State, trip: Trip, now: Minute) -> List<Change> {
  clock = trip.clock()
  var found = List<Change>()
  for i, time in trip.rota.proposed_times(now) {
    visit = trip.rota.visits[i]
    (friend_id, _) = visit.pick(now) else continue
    found.push(Change {
      slot: visit.slot,
      booking: booking(db, friend_id, clock.wall_time(time)),
      email: trip.friends.get(friend_id),
      before: visit.helper_id.map(id => booking(db, id, clock.wall_time(visit.time))),
      was_due: visit.time < now,
    })
  }

  found
}

fn booking(db: State, friend_id: Str, time: WallTime) -> Booking {
  Booking { friend_id, name: account.name_of(db, friend_id), time }
}

fn problem(db: State, trip: Trip, now: Minute) -> Problem? {
  // The owner is shown a problem just when the picks can't fit, and it's at the first such visit.
  claim match result {
    some(shown) => any i, visit in trip.rota.visits {
      visit.slot == shown.slot and trip.rota.can_time(i, now) and not trip.rota.can_time(i + 1, now)
    }
    none => trip.rota.can_time(trip.rota.visits.size, now)
  }

  snag = try trip.rota.first_snag(now)
  (visit, clock) = (trip.rota.visits[snag.index], trip.clock())
  cause: Cause = if snag.due.until < now or snag.possible.until < now {
    :passed
  } else if visit.pick(now) is some((id, _)) {
    :offer(account.name_of(db, id), clock.wall_window(snag.possible))
  } else if visit.helper_id is some(id) {
    :confirmed(account.name_of(db, id), clock.wall_time(visit.time))
  } else {
    :part_of_day
  }

  Problem { slot: visit.slot, due: clock.wall_window(snag.due), cause }
}
