// These tests break each rule on purpose. The mutations never do, so nothing else would notice if
// one were weakened.
import ./examples { biscuit, clock_time, evening, morning, saved_trip }
import ./home_clock { HomeClock }
import ./rota {
  as_first_plan, DroppedTick, Report, Rota, with_dropped_ticks, with_first_helper,
  with_first_report, with_shifted_time, with_shortest_gap,
}
import ./spacing { Window }
import ./trip_details { Details }

// Bo is confirmed for all of Ann's visits, and Cy has offered the first.
fn sample_trip() -> Trip {
  var trip = saved_trip("ann")
  for friend in ["bo", "cy"] { trip.add_friend(friend, "") }
  for visit in copy trip.rota.visits {
    trip.rota.offer("bo", visit.slot, Window { from: visit.time - 30, until: visit.time + 90 }, 0)
    trip.rota.pick(visit.slot, "bo", 0)
  }

  trip.rota.confirm(0)
  offer_first_evening(edit trip, "cy")
  trip
}

fn offer_first_evening(edit trip: Trip, friend_id: Str) {
  trip.rota.offer(friend_id, evening(2), trip.rota.visits[0].hours, 0)
}

// The same, with the first visit picked again.
fn trip_with_pick(friend_id: Text) -> Trip {
  var trip = sample_trip()
  trip.rota.pick(evening(2), friend_id, 0)
  trip
}

fn ticked_trip() -> Trip {
  var trip = trip_with_pick("cy")
  now = trip.rota.visits[0].time
  trip.rota.tick_off("bo", evening(2), now, "", now)
  trip
}

fn is_allowed(
  user_id: Str,
  make_edit: fn(edit State),
  saved: Trip? = none,
  now: Minute = 0,
) -> Bool {
  var before = State {}
  before.trips.put("trip", saved else sample_trip())
  var after = copy before, tx = saved_state.fake_tx(user_id, Moment.from_seconds(now * 60))
  make_edit(edit after)
  saved_state.run_rules(before, after, edit tx)
  tx.broken_rule is none
}

fn may_change(user_id: Str, change: fn(edit Trip) fails calls.CallError) -> Bool {
  var trip = sample_trip()
  change(edit trip)
  is_allowed(user_id, db => db.trips.put("trip", trip))
}

fn may_save(user_id: Str, saved: Trip, rota: Rota, now: Minute = 0) -> Bool {
  is_allowed(user_id, db => db.trips.put("trip", Trip { ..saved, rota }), saved: saved, now: now)
}

test "nobody sets someone else's name" {
  expect is_allowed("ann", db => db.names.put("ann", "Ann"))
  expect not is_allowed("bo", db => db.names.put("ann", "Ann"))
}

test "nobody posts a trip in someone else's name, or takes one over" {
  anns = Trip { ..saved_trip("ann"), invite_code: "another" }
  expect is_allowed("ann", db => db.trips.put("new", anns))
  expect not is_allowed("bo", db => db.trips.put("new", anns))
  expect not may_change("bo", trip => { trip.owner_id = "bo" })
}

test "only the owner changes a trip, picks, reopens or deletes" {
  user_id = each("ann", "cy")
  is_owner = user_id == "ann"
  expect may_change(user_id, trip => { trip.care_notes = "20 units" }) == is_owner
  expect may_change(user_id, trip => trip.rota.pick(evening(2), "cy", 0)) == is_owner
  expect may_change(user_id, trip => trip.rota.reopen(0)) == is_owner
  expect may_change(user_id, trip => trip.remove_friend("bo", 0)) == is_owner
  expect is_allowed(user_id, db => db.trips.remove("trip")) == is_owner
}

test "only its helper withdraws from a visit or ticks it off" {
  user_id = each("ann", "bo", "cy")
  now = sample_trip().rota.visits[0].time
  expect may_change(user_id, trip => trip.rota.withdraw("bo", evening(2), 0)) == (user_id == "bo")
  expect may_change(user_id, trip => trip.rota.tick_off("bo", evening(2), now, "", now))
    == (user_id == "bo")
}

test "a friend can't move a time, and the owner can only after picking again" {
  (user_id, is_picked) = (each("ann", "bo"), each(false, true))
  trip = if is_picked { trip_with_pick("bo") } else { sample_trip() }
  expect may_save(user_id, trip, with_shifted_time(trip.rota, 0, by_minutes: 10))
    == (user_id == "ann" and is_picked)
}

test "the owner gives a visit only to the friend who was picked, and only while it's ahead" {
  (picked_id, minutes_late) = (each("bo", "cy"), each(0, 1))
  trip = trip_with_pick(picked_id)
  now = trip.rota.visits[0].time + minutes_late
  expect may_save("ann", trip, with_first_helper(trip.rota, "cy"), now: now)
    == (picked_id == "cy" and minutes_late == 0)
}

test "the owner can't take one helper off a visit, or reopen one whose time has come" {
  trip = sample_trip()
  expect not may_save("ann", trip, with_first_helper(trip.rota, none))

  var reopened = copy trip.rota
  reopened.reopen(0)
  due = trip.rota.visits[0].time
  expect may_save("ann", trip, reopened, now: due - 1)
  expect not may_save("ann", trip, reopened, now: due)
}

test "a confirmed plan can't be made a first plan again, even once it has no helpers" {
  var trip = sample_trip()
  trip.remove_friend("bo", 0)
  expect may_save("ann", trip, trip.rota) and not may_save("ann", trip, as_first_plan(trip.rota))
}

test "a helper can't be taken off a visit whose half day has ended, even by themselves" {
  trip = sample_trip()
  (left, end) = (with_first_helper(trip.rota, none), trip.rota.visits[0].hours.until)
  expect may_save("bo", trip, left, now: end) and not may_save("bo", trip, left, now: end + 1)
}

test "but they can for as long as its due hours run on" {
  var trip = sample_trip()
  (late, end) = (trip.rota.visits[0].time + 7 * 60, trip.rota.visits[0].time + 20 * 60)
  trip.rota.tick_off("bo", evening(2), late, "", late)
  var left = copy trip.rota
  left.withdraw("bo", morning(3), late)
  expect may_save("bo", trip, left, now: end) and not may_save("bo", trip, left, now: end + 1)

  // A minute later, and the dose has taken the visit's place.
  trip.rota.correct(evening(2), late + 1, end)
  left.correct(evening(2), late + 1, end)
  expect not may_save("bo", trip, left, now: end)
}

test "nobody changes a visit that has been ticked off" {
  (user_id, trip) = (each("ann", "bo"), ticked_trip())
  expect not may_save(user_id, trip, with_first_helper(trip.rota, "cy"))
  expect not may_save(user_id, trip, with_first_report(trip.rota, none))
  expect not may_save(user_id, trip, with_first_report(trip.rota, Report { at: 0, note: "Edited" }))
}

test "only its helper or the owner corrects a real time" {
  (user_id, trip) = (each("ann", "bo", "cy"), ticked_trip())
  var corrected = copy trip.rota
  due = trip.rota.visits[0].time
  corrected.correct(evening(2), due - 120, due)
  expect may_save(user_id, trip, corrected) == (user_id != "cy")
}

test "after a real time, the owner can neither give a time outside the limits nor put one there" {
  var trip = sample_trip()
  due = trip.rota.visits[0].time
  trip.rota.tick_off("bo", evening(2), due + 60, "", due + 60)
  trip.rota.pick(morning(3), "bo", 0)

  // The next visit is now exactly the shortest gap later.
  expect may_save("ann", trip, with_shifted_time(trip.rota, 1, by_minutes: 1))
  expect not may_save("ann", trip, with_shifted_time(trip.rota, 1, by_minutes: -1))
  expect not may_save("ann", trip, with_shortest_gap(trip.rota, 11 * 60 + 1))

  trip.rota.correct(evening(2), due + 90, due + 90)
  expect may_save("ann", trip, with_shortest_gap(trip.rota, 11 * 60 + 1))
  expect not may_save("ann", trip, with_shifted_time(trip.rota, 1, by_minutes: 29))
  expect may_save("ann", trip, with_shifted_time(trip.rota, 1, by_minutes: 30))
}

test "nor can the owner give a time too soon after a dose that has displaced the visit before" {
  var trip = sample_trip()
  late = trip.rota.visits[1].time + 90
  trip.rota.tick_off("bo", evening(2), late, "", late)
  trip.rota.pick(evening(3), "bo", 0)

  // The third visit is now 30 minutes too soon after that dose.
  expect not may_save("ann", trip, with_shifted_time(trip.rota, 2, by_minutes: 29))
  expect may_save("ann", trip, with_shifted_time(trip.rota, 2, by_minutes: 30))
}

test "a tick that's dropped from the trip can't be forgotten" {
  trip = ticked_trip()
  var dropped = copy trip.rota
  from_then = Details { ..biscuit(), last_visit_time: clock_time("19:00") }
  dropped.revise(from_then.terms(HomeClock("UTC")), 0)
  forgotten = with_dropped_ticks(dropped, [])
  expect may_save("ann", trip, dropped) and not may_save("ann", trip, forgotten)
  expect not may_save("ann", Trip { ..trip, rota: dropped }, forgotten)
  untimed = with_dropped_ticks(dropped, [DroppedTick { slot: evening(2), time: none }])
  expect not may_save("ann", trip, untimed)
}

test "a friend can't keep a visit from being added to the trip" {
  trip = sample_trip()
  tick = DroppedTick { slot: evening(4), time: none }
  expect not may_save("bo", trip, with_dropped_ticks(trip.rota, [tick]))
}

test "nobody puts someone else on a trip" {
  user_id = each("ann", "bo", "di")
  expect may_change(user_id, trip => trip.add_friend("di", "")) == (user_id == "di")
}

test "the visits of a helper who joins again stop letting them in for good, and nobody else's do" {
  var left = ticked_trip()
  left.remove_friend("bo", 0)
  var back = copy left
  back.add_friend("bo", "")
  forgotten = Trip { ..back, visits_before_rejoining: [] }
  expect is_allowed("bo", db => db.trips.put("trip", back), saved: left)
  expect not is_allowed("bo", db => db.trips.put("trip", forgotten), saved: left)
  expect not is_allowed("ann", db => db.trips.put("trip", forgotten), saved: back)
  expect not may_change("di", trip => {
    trip.add_friend("di", "")
    trip.visits_before_rejoining.push(evening(2))
  })
}

test "nobody makes or changes an offer in someone else's name" {
  user_id = each("ann", "bo", "cy")
  expect may_change(user_id, trip => offer_first_evening(edit trip, "bo")) == (user_id == "bo")
}

test "not even the owner can save a time outside its window or the limits" {
  // Bo's window begins 30 minutes early, and the longest gap ends 60 minutes late.
  shift = each(-31, -30, 60, 61)
  is_valid = -30 <= shift <= 60
  trip = trip_with_pick("bo")
  expect may_save("ann", trip, with_shifted_time(trip.rota, 0, by_minutes: shift)) == is_valid
}

test "only a trip's owner changes its entry instructions" {
  entry = Private("ann", Entry { instructions: "Side door" })
  expect is_allowed("ann", db => db.entries.put("trip", entry))
  expect not is_allowed("bo", db => db.entries.put("trip", entry))
}

test "a trip that an earlier release saved is watched, and a deleted one isn't" {
  var db = State {}
  db.trips.put("trip", sample_trip())
  overdue_at = sample_trip().rota.visits[0].time + 31
  db.add_missing_timers(overdue_at)
  expect db.watches.get("trip")?.next_look == overdue_at

  var tx = saved_state.fake_tx("", Moment.from_seconds(overdue_at * 60))
  db.look_for_lapses(edit tx, "trip")
  db.add_missing_timers(overdue_at)
  expect db.watches.get("trip")?.told.map(it => it.slot) == [evening(2)]
  db.delete_trip("trip")
  db.look_for_lapses(edit tx, "trip")
  expect not db.watches.has("trip")
}

test "a trip that an earlier release watched gets its reminders, and a deleted one keeps no log" {
  var db = State {}
  db.trips.put("trip", sample_trip())
  time = sample_trip().rota.visits[0].time
  db.watches.put("trip", Watch { next_look: time + 31 })
  db.add_missing_timers(time - 90)
  expect db.reminder_log("trip").next_look == time - 90

  var tx = saved_state.fake_tx("", Moment.from_seconds((time - 90) * 60))
  db.look_for_reminders(edit tx, "trip")
  expect db.reminder_log("trip").next_look == time - 60
  db.delete_trip("trip")
  db.look_for_reminders(edit tx, "trip")
  expect not db.reminder_logs.has("trip")
}
