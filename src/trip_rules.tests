// Plays generated histories of a trip. If one broke a rule, a person would get a server error in
// place of a saved change or a reason.
import ../share/slots { Slot }
import ./histories { History, World }
import ./status
import ./trip_details { Details }

test "no history breaks a rule, or changes a visit that has been made" (history: History) {
  var world = World(history.season)
  var made = Map<Slot, Visit>()  // Each visit as it was when it was ticked off or corrected.
  for step in history.steps() {
    next = world.after(step) else continue
    (actor, before, after) = (step.actor(), world.trip, next.trip)
    expect keeps_windows_and_gaps(after.rota) and invents_no_offers(actor, before, after)
    expect actor == "ann" or is_own_part(actor, before, after)
    expect invents_no_friends(actor, before, after) and keeps_ticks(actor, before, after)
    expect lets_nobody_back_in(actor, before, after) and keeps_limits(before, after)
    expect keeps_bookings(actor, before, after, world.now)
      and forgets_no_tick(before.rota, after.rota)
    expect stays_confirmed(before.rota, after.rota)
    for visit in after.rota.visits {
      if visit.report is not none and not made.has(visit.slot) { made[visit.slot] = visit }
      was = made.get(visit.slot) else continue
      expect (visit.time, visit.helper_id) == (was.time, was.helper_id)
      if step is :correct(half, _) and history.season.slot(half) == visit.slot {
        made[visit.slot] = visit
      } else {
        expect visit.report == was.report
      }
    }

    world = next
  }
}

// The visit that was made may have been dropped from the trip, any number of edits ago.
test "no time is given too soon after a visit that was made, and any that becomes so is marked" (
  history: History,
) {
  var world = World(history.season)
  var made = Map<Slot, Minute>()
  for step in history.steps() {
    before = copy world.trip
    world = world.after(step) else continue
    rota = world.trip.rota
    for i, visit in rota.visits {
      if made_at(visit) is some(time) { made[visit.slot] = time }
      is_too_soon = made.any((slot, time) => {
        slot.number() < visit.slot.number() and visit.time - time < rota.limits.shortest
      })

      if visit.helper_id is none or not is_too_soon { continue }
      was = earlier(before, visit)
      expect was?.helper_id == visit.helper_id and was?.time == visit.time
      if visit.report is none and world.now <= visit.time {
        expect status.mark(rota, i, world.now) is not none
      }
    }
  }
}

test "no real time stops the owner from confirming with no picks, or from widening the limits" (
  history: History,
) {
  var world = World(history.season)
  for step in history.steps() {
    world = world.after(step) else continue
    if not world.trip.rota.is_confirmed { continue }
    saved = Details.of_trip(world.trip)
    rota = copy world.trip.rota

    // Bringing a visit back can put the next one outside the limits, which no edit may do.
    would_bring_back = List.filled_by(rota.visits.size, i => i).any(i => {
      rota.is_displaced(i) and rota.counted_time(i) + 4 * 60 <= rota.visits[i].time
    })

    shortest_gap = if would_bring_back { saved.shortest_gap } else { 10 }
    for details in [saved, Details { ..saved, shortest_gap, longest_gap: 16 }] {
      var edited = copy rota
      edited.revise(details.terms(world.trip.clock()), world.now)
    }

    if world.trip.rota.visits.all(it => it.picked_id is none) {
      expect world.after(:confirm) is not none
    }
  }
}
