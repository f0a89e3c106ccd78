// These tests break each rule on purpose. The mutations never do, so nothing else would notice if
// one were weakened.
import ./examples { evening, saved_trip }
import ./rota { with_first_time }
import ./spacing { Window }

// Bo is confirmed for all of Ann's visits, and Cy has offered the first.
fn sample_trip() -> Trip {
  var trip = saved_trip("ann")
  for friend in ["bo", "cy"] { trip.add_friend(friend, "") }
  for visit in copy trip.rota.visits {
    trip.rota.offer("bo", visit.slot, Window { from: visit.time - 30, until: visit.time + 90 }, 0)
    trip.rota.pick(visit.slot, "bo", 0)
  }

  trip.rota.confirm(0)
  offer_first_evening(edit trip, "cy")
  trip
}

fn offer_first_evening(edit trip: Trip, friend_id: Str) {
  trip.rota.offer(friend_id, evening(2), trip.rota.visits[0].hours, 0)
}

fn is_allowed(user_id: Str, make_edit: fn(edit State)) -> Bool {
  var before = State {}
  before.trips.put("trip", sample_trip())
  var after = copy before, tx = saved_state.fake_tx(user_id, Moment.epoch())
  make_edit(edit after)
  saved_state.run_rules(before, after, edit tx)
  tx.broken_rule is none
}

fn may_change(user_id: Str, change: fn(edit Trip) fails calls.CallError) -> Bool {
  var trip = sample_trip()
  change(edit trip)
  is_allowed(user_id, db => db.trips.put("trip", trip))
}

test "nobody sets someone else's name" {
  expect is_allowed("ann", db => db.names.put("ann", "Ann"))
  expect not is_allowed("bo", db => db.names.put("ann", "Ann"))
}

test "nobody posts a trip in someone else's name, or takes one over" {
  anns = Trip { ..saved_trip("ann"), invite_code: "another" }
  expect is_allowed("ann", db => db.trips.put("new", anns))
  expect not is_allowed("bo", db => db.trips.put("new", anns))
  expect not may_change("bo", trip => { trip.owner_id = "bo" })
}

test "only the owner changes a trip, picks, reopens or deletes" {
  user_id = each("ann", "cy")
  is_owner = user_id == "ann"
  expect may_change(user_id, trip => { trip.care_notes = "20 units" }) == is_owner
  expect may_change(user_id, trip => trip.rota.pick(evening(2), "cy", 0)) == is_owner
  expect may_change(user_id, trip => trip.rota.reopen(0)) == is_owner
  expect may_change(user_id, trip => trip.remove_friend("bo", 0)) == is_owner
  expect is_allowed(user_id, db => db.trips.remove("trip")) == is_owner
}

test "a friend withdraws or ticks off only their own visit" {
  user_id = each("bo", "cy")
  now = sample_trip().rota.visits[0].time
  expect may_change(user_id, trip => trip.rota.withdraw("bo", evening(2), 0)) == (user_id == "bo")
  expect may_change(user_id, trip => trip.rota.tick_off("bo", evening(2), "", now))
    == (user_id == "bo")
}

test "a friend can't move a time, even within the limits" {
  user_id = each("ann", "bo")
  expect may_change(user_id, trip => { trip.rota = with_first_time(trip.rota, 10) })
    == (user_id == "ann")
}

test "nobody makes or changes an offer in someone else's name" {
  user_id = each("ann", "bo", "cy")
  expect may_change(user_id, trip => offer_first_evening(edit trip, "bo")) == (user_id == "bo")
}

test "not even the owner can save a time outside its window or the limits" {
  // Bo's window begins 30 minutes early, and the longest gap ends 60 minutes late.
  shift = each(-31, -30, 60, 61)
  is_valid = -30 <= shift <= 60
  expect may_change("ann", trip => { trip.rota = with_first_time(trip.rota, shift) }) == is_valid
}

test "only a trip's owner changes its entry instructions" {
  entry = Private("ann", Entry { instructions: "Side door" })
  expect is_allowed("ann", db => db.entries.put("trip", entry))
  expect not is_allowed("bo", db => db.entries.put("trip", entry))
}
