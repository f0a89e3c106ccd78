// A trip's screen, as one person may see it.
import json { Json }
import server/backend { Now, User }
import ../share/slots { Slot }
import ./account
import ./double_doses
import ./home_clock { HomeClock, minute_of, WallTime, WallWindow }
import ./offers { own_offer, OwnOffer }
import ./plans { Proposal }
import ./rota { Rota, Visit }
import ./spacing { Limits, Minute, Window }
import ./state { State }
import ./status { ShownMark, Status, Warnings }
import ./trip { Trip }

pub data Board {
  id: Text,
  cat: Text,
  owner: Text,
  is_owner: Bool,
  care_notes: Text,
  zone: Text,
  last_visit: WallTime,
  limits: Limits,
  is_confirmed: Bool,
  rows: List<Row>,
  warnings: Warnings,
  // When the owner's first visit back is due, once the final one has a time.
  homecoming: WallWindow?,
  proposal: Proposal?,  // Only the owner gets one.
}

pub data Row {
  key number: Int,
  slot: Slot,
  status: Status,
  is_closed_to_offers: Bool,
  helper: Text?,
  time: WallTime?,          // The confirmed time, or the one that an uncovered visit was to have.
  mark: ShownMark?,         // Why that time is off schedule or called off, if it is.
  displaced_by: WallTime?,  // The dose that has taken its place, whether or not it has a helper.
  proposed: WallTime?,      // The time that the owner's pick would get.
  gap: Int?,                // Minutes since the visit before, if both show a time.
  room: WallWindow?,        // The times that would fit in with the other visits.
  offers: List<Offer>,
  own_offer: OwnOffer?,
  may_withdraw: Bool,
  may_tick_off: Bool,
  likely_arrival: WallTime?,  // What the form for ticking off is filled in with.
  report: ShownReport?,
}

// A page that was opened before a deploy still asks for the names that the fields had then.
pub Row is Json {
  is_closed_to_offers as "is_over"
  displaced_by as "replaced_by"
}

pub data ShownReport {
  came: WallTime,
  too_close_to: WallTime?,  // The dose before, if the two make a double dose.
  at: WallTime,
  note: Text,
  may_correct: Bool,
}

pub data Offer {
  key friend_id: Text,
  name: Text,
  email: Text?,  // Only for the owner, and only while the friend is on the trip.
  window: WallWindow,
  is_own: Bool,
  may_pick: Bool,
  is_picked: Bool,
  is_confirmed: Bool,
  misses: Bool,  // None of it is in the visit's room.
}

export query show(user: User, db: State, now: Now, trip_id: Text) -> Board {
  // A friend is sent nobody's address, with an offer or with a change.
  claim if succeeds and db.saved_trip(trip_id)?.owner_id != user.id {
    result.proposal is none and every row in result.rows {
      every offer in row.offers { offer.email is none }
    }
  }

  trip = db.trip(user, trip_id)
  (is_owner, minute) = (state.is_owner(user, trip), minute_of(now))
  viewing = Viewing {
    user,
    db,
    trip,
    rota: trip.rota,
    clock: trip.clock(),
    now: minute,
    is_owner,
    proposed_times: if is_owner { trip.rota.proposed_times(minute) } else { [] },
    rooms: trip.rota.rooms(minute),
  }

  Board {
    id: trip_id,
    cat: trip.cat,
    owner: account.name_of(db, trip.owner_id),
    is_owner,
    care_notes: trip.care_notes,
    zone: trip.zone,
    last_visit: viewing.clock.wall_time(trip.rota.last_visit),
    limits: trip.rota.limits,
    is_confirmed: trip.rota.is_confirmed,
    rows: List.filled_by(trip.rota.visits.size, index => viewing.row(index)),
    warnings: status.warnings(trip.rota, minute),
    homecoming: viewing.homecoming().map(due => viewing.clock.wall_window(due)),
    proposal: if is_owner { plans.proposal(db, trip, minute) } else { none },
  }
}

// Who is looking at a rota, and when. Friends aren't shown picks or proposed times, which they
// might take for promises.
type Viewing {
  user: read User,
  db: read State,
  trip: read Trip,
  rota: read Rota,
  clock: HomeClock,
  now: Minute,
  is_owner: Bool,
  proposed_times: List<Minute>,
  rooms: List<Window?>,
}

fn Viewing.row(self, index: Int) -> Row {
  claim @is_owner or every offer in result.offers { offer.email is none }

  visit = @rota.visits[index]
  room = @rooms[index]
  may_tick_off = @rota.can_be_ticked_off(index, @user.id, @now)
  Row {
    number: visit.slot.number(),
    slot: visit.slot,
    status: status.of_visit(@rota, index, @now),
    is_closed_to_offers: visit.is_closed_to_offers(@now),
    helper: visit.helper_id.map(id => account.name_of(@db, id)),
    time: if @rota.is_confirmed { @clock.wall_time(visit.time) } else { none },
    mark: status.shown_mark(@rota, index, @clock, @now),
    displaced_by: if @rota.is_displaced(index) { @dose_before(index) } else { none },
    proposed: @proposed_time(index).map(time => @clock.wall_time(time)),
    gap: @gap_before(index),
    room: room.map(window => @clock.wall_window(window)),
    offers: @offers(visit, room),
    own_offer: own_offer(@user, visit, @clock),
    may_withdraw: visit.offers.has(@user.id) and @rota.can_withdraw(index, @user.id, @now),
    may_tick_off,
    likely_arrival: if may_tick_off and @now <= status.end_of_grace(@rota, index) {
      @clock.wall_time(@now)
    } else {
      none
    },
    report: visit.report.map(it => ShownReport {
      came: @clock.wall_time(visit.real_time() else panic("it has a tick")),
      too_close_to: if double_doses.ends_at(@rota, index) { @dose_before(index) } else { none },
      at: @clock.wall_time(it.at),
      note: it.note,
      may_correct: state.may_correct(@user, @trip, visit),
    }),
  }
}

fn Viewing.dose_before(self, index: Int) -> WallTime { @clock.wall_time(@rota.dose_before(index)) }

fn Viewing.picked_id(self, visit: Visit) -> Text? {
  if @is_owner { visit.pick(@now).map(((id, _)) => id) } else { none }
}

fn Viewing.proposed_time(self, index: Int) -> Minute? {
  if @picked_id(@rota.visits[index]) is none { none } else { @proposed_times.get(index) }
}

fn Viewing.shown_time(self, index: Int) -> Minute? {
  visit = @rota.visits[index]
  if @picked_id(visit) is not none { return @proposed_time(index) }
  if visit.helper_id is none and not @rota.is_displaced(index) { return none }
  @rota.counted_time(index)
}

fn Viewing.gap_before(self, index: Int) -> Int? {
  // A displaced visit has no gap of its own, unless a pick would move it.
  if @rota.is_displaced(index) and @proposed_time(index) is none { return none }
  previous = if index == 0 { @rota.last_visit } else { try @shown_time(index - 1) }
  (try @shown_time(index)) - previous
}

fn Viewing.homecoming(self) -> Window? {
  // The owner is never sent in too soon after a dose, even one that's no longer in the trip.
  claim if result is some(due) {
    latest = due.from - @rota.limits.shortest
    @rota.last_visit <= latest
      and (every visit in @rota.visits {
        if visit.real_time() is some(dose) { dose <= latest }
      })
      and every tick in @rota.dropped_ticks {
        if tick.time is some(dose) { dose <= latest }
      }
  }

  @rota.due_back(try @shown_time(@rota.visits.size - 1))
}

fn Viewing.offers(self, visit: Visit, room: Window?) -> List<Offer> {
  offers = visit.offers.map((id, window) => Offer {
    friend_id: id,
    name: account.name_of(@db, id),
    email: if @is_owner { @trip.friends.get(id) } else { none },
    window: @clock.wall_window(window),
    is_own: id == @user.id,
    may_pick: @is_owner and visit.can_go_to(id, @now),
    is_picked: @picked_id(visit) == id,
    is_confirmed: visit.helper_id == id,
    misses: room is some(fitting) and window.overlap(fitting).is_empty(),
  })

  offers.sorted_by(offer => (offer.window.from.time, offer.friend_id[..]))
}
