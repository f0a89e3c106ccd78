// What the first screen lists.
import time
import server/backend { Now, User }
import ./account
import ./double_doses
import ./home_clock { minute_of, WallTime }
import ./rota { Rota }
import ./spacing { Minute }
import ./state { State }
import ./status { ShownMark }
import ./trip { Trip }

pub data TripCard {
  key id: Text,
  cat: Text,
  owner: Text?,  // None for the user's own trip.
  first_day: time.Date,
  final_day: time.Date,
  standing: Standing,
}

pub type Standing =
  | gathering(offered: Int, total: Int)
  | covered
  | needs_attention(missed: Int, overdue: Int, off_schedule: Int, uncovered: Int)
  | over

// The trips that start soonest come first, and those that are over come last.
export query trips(user: User, db: State, now: Now) -> List<TripCard> {
  cards = db.trips_of(user).map(((id, trip)) => card(db, user, id, trip, minute_of(now)))
  cards.sorted_by(it => (it.standing is :over, it.first_day))
}

fn card(db: State, user: User, id: Str, trip: Trip, now: Minute) -> TripCard {
  (first_day, final_day) = trip.days()
  TripCard {
    id,
    cat: trip.cat,
    owner: if state.is_owner(user, trip) { none } else { account.name_of(db, trip.owner_id) },
    first_day,
    final_day,
    standing: standing(trip.rota, now),
  }
}

fn standing(rota: Rota, now: Minute) -> Standing {
  // A plan that isn't over is called covered just when it's confirmed and there's nothing to warn
  // of.
  claim (result is :covered)
    == (rota.is_confirmed
      and (any i in 0..rota.visits.size { rota.is_to_come(i, now) })
      and every i in 0..rota.visits.size { not status.needs_attention(rota, i, now) })

  // Nor is it called over while someone may yet come.
  claim if result is :over {
    every i in 0..rota.visits.size { not rota.is_to_come(i, now) }
  }

  // If the latest dose was over an hour too soon after any other, the card says so, even at the
  // end.
  claim every i, visit in rota.visits {
    if visit.real_time() is some(dose)
        and (every j, later in rota.visits { j <= i or later.report is none })
        and dose + 60 < rota.dose_before(i) + rota.limits.shortest {
      result is :needs_attention(_, _, off_schedule, _) and off_schedule > 0
    }
  }

  visits = rota.visits
  has_ended =
    List.filled_by(visits.size, i => i).all(i => not status.is_to_come_or_marked(rota, i, now))
  if has_ended and double_doses.latest(rota) is none { return :over }

  if not rota.is_confirmed {
    return :gathering(visits.count(visit => visit.offers.size > 0), visits.size)
  }

  warnings = status.warnings(rota, now)
  if warnings.is_empty() { return :covered }
  :needs_attention(
    warnings.missed.size,
    warnings.overdue.size,
    warnings.off_schedule.size
      + warnings.called_off.size
      + if warnings.double_dose is none { 0 } else { 1 },
    warnings.needing_someone.size + warnings.uncovered_and_displaced.size,
  )
}

pub data NextVisit { trip_id: Text, cat: Text, owner: Text, time: WallTime, mark: ShownMark? }

// The user's own confirmed visits that are still to come or have just been called off, soonest
// first.
export query visits(user: User, db: State, now: Now) -> List<NextVisit> {
  var found = List<(Minute, NextVisit)>()
  for (trip_id, trip) in db.trips_of(user) {
    (owner, clock) = (account.name_of(db, trip.owner_id), trip.clock())
    for i, visit in trip.rota.visits {
      if visit.helper_id != user.id
          or not status.is_listed_for_helper(trip.rota, i, minute_of(now)) {
        continue
      }

      mark = status.shown_mark(trip.rota, i, clock, minute_of(now))
      time = clock.wall_time(visit.time)
      found.push((visit.time, NextVisit { trip_id, cat: trip.cat, owner, time, mark }))
    }
  }

  found.sorted_by(it => it.0).map(it => it.1)
}
