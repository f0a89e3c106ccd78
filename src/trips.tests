import tasks
import test_tabs { BrowserTab, css }
import time
import server/scenarios
import ./account { joined }
import ./cast { arrival, Cast, wait_until }
import ./diary
import ./entry
import ./examples { biscuit, clock_time, evening, march, morning, saved_trip }
import ./main { play }
import ./plans
import ./rota { with_dropped_ticks }

with scenarios

fn fill_in_biscuit(tab: BrowserTab) {
  tab.type("Cat's name", "Biscuit")
  tab.type("Day of your last visit", "2027-03-02")
  tab.type("Time of your last visit", "07:00")
  tab.type("Need help through", "2027-03-04")
  tab.type("Final visit that day", "morning")
  tab.type("Shortest gap, in hours", "11.5")
  tab.type("Longest gap, in hours", "13")
}

test "an owner posts a trip once, even if the reply is lost" with test_tabs {
  play(() => {
    tab = joined("Ann").open_tab("/")
    tab.click("Post a trip")
    fill_in_biscuit(tab)
    tab.type("Entry instructions", "Side door")
    tab.set_network(:lost_reply(1))
    tab.click("Post the trip")
    scenarios.wait(10s)
    expect tab.is_visible("The vet asks for 11 h 30 min to 13 h between visits.")
    expect tab.is_visible("Side door")
    tab.click("Trips")
    expect tab.texts(css(".trip-cards h2")) == ["Biscuit"]
    expect tab.is_visible("Tue, Mar 2 to Thu, Mar 4")
  })
}

test "a mistake in the form is explained, and what was typed stays" with test_tabs {
  play(() => {
    tab = joined("Ann").open_tab("/new-trip")
    fill_in_biscuit(tab)
    tab.type("Longest gap, in hours", "10")
    tab.click("Post the trip")
    expect tab.texts(css(".field-error")) == ["The longest gap can't be less than the shortest."]
    expect tab.value("Cat's name") == "Biscuit"
  })
}

test "a trip that no offers could fit is refused" {
  play(() => {
    ann = joined("Ann")
    refusals: List<(Details, Text)> = [
      (Details { ..biscuit(), final_date: march(2) }, "The final visit has to come after"),
      (Details { ..biscuit(), final_date: march(2).plus_days(61) else never }, "A trip can last"),
      (
        Details { ..biscuit(), shortest_gap: 23, longest_gap: 24 },
        "Tuesday evening, March 2 can't",
      ),
      (
        Details { ..biscuit(), last_visit_date: march(1).plus_days(-1) else never },
        "Sunday evening, February 28 can't",
      ),
    ]

    for (details, reason) in refusals {
      expect ann.send(Server.trips.post(details, "UTC")) fails e and e.message.starts_with(reason)
    }

    expect ann.send(Server.trips.post(biscuit(), "Mars")) fails e
      and e.message == "Choose a time zone."
  })
}

test "a trip can be posted after the owner has left, or at the end of the calendar" {
  play(() => {
    ann = joined("Ann")
    _ = ann.send(Server.trips.post(Details { ..biscuit(), last_visit_date: march(1) }, "UTC"))
    day = time.Date { year: 9999, month: 12, day: 31 }
    late = Details { ..biscuit(), last_visit_date: day, final_date: day, final_part: :evening }
    _ = ann.send(Server.trips.post(late, "America/New_York"))
  })
}

test "a trip has up to 120 visits" {
  final_date = march(2).plus_days(60) else never
  longest = Details { ..biscuit(), final_date }
  expect longest.terms(HomeClock("UTC")).slots.size == 120
  expect Details { ..longest, final_part: :evening }.terms(HomeClock("UTC")) fails e
    and e.message == "A trip can last up to 60 days."
}

test "an owner has at most 100 trips" {
  play(() => {
    (ann, posting) = (joined("Ann"), Server.trips.post(biscuit(), "UTC"))
    for _ in 0..100 { _ = ann.send(posting) }
    expect ann.send(posting) fails e and e.message == "You have 100 trips. Delete an old one first."
  })
}

test "a time zone is found by its city" {
  play(() => {
    expect joined("Ann").send(Server.trips.zones("new york")) == ["America/New_York"]
  })
}

// ## Changing a trip

test "a longer trip has new uncovered visits, and the confirmed ones stay" with test_tabs {
  play(() => {
    cast = Cast.confirmed()
    tab = cast.ann.open_tab(cast.path())
    tab.click("Edit trip")
    expect tab.value("Day of your last visit") == "2027-03-02"
    tab.type("Final visit that day", "evening")
    tab.click("Save")
    expect tab.texts(css(".uncovered li")) == ["Thursday evening, March 4"]
    expect cast.bookings() == ["Bo 19:30", "Cy 08:30", "Bo 20:00", "Cy 07:45", "- 19:45"]
  })
}

test "a plan that has lost every helper stays uncovered after an edit, and can be filled in part" {
  play(() => {
    cast = Cast.confirmed()
    for slot in [evening(2), evening(3)] { cast.withdraw(cast.bo, slot) }
    for slot in [morning(3), morning(4)] { cast.withdraw(cast.cy, slot) }
    cast.revise(Details { ..biscuit(), longest_gap: 14 })
    expect cast.board(cast.bo).rows.all(row => row.status is :uncovered)
    cast.offer_and_pick("Cy", evening(2), "19:00-20:00")
    cast.confirm()
    expect cast.bookings() == ["Cy 19:30", "- 08:30", "- 20:00", "- 07:45"]
  })
}

test "a trip that moves to other days altogether needs a first plan again" {
  play(() => {
    cast = Cast.confirmed()
    cast.revise(Details { ..biscuit(), last_visit_date: march(9), final_date: march(11) })
    expect cast.board(cast.bo).rows.all(row => row.status is :open)
  })
}

test "limits that the confirmed times would break need the plan to be reopened" with test_tabs {
  play(() => {
    cast = Cast.confirmed()
    later = Details { ..biscuit(), last_visit_time: clock_time("08:45") }
    expect cast.revise(later) fails e
      and e.message.starts_with("The confirmed time on Tuesday evening, March 2 wouldn't be")

    tab = cast.ann.open_tab(cast.path())
    tab.click("More")
    tab.click("Reopen the plan")
    tab.click("Reopen")
    expect tab.is_visible("4 changes to confirm")
    expect cast.bo.send(Server.entry.instructions(cast.trip_id)) is none
    cast.revise(later)
    cast.confirm()
    expect cast.bookings() == ["Bo 19:45", "Cy 08:30", "Bo 20:00", "Cy 07:45"]
  })
}

test "reopening a plan under way leaves alone a visit whose time has come" {
  play(() => {
    cast = Cast.confirmed()
    wait_until(2, "20:00")
    cast.ann.send(Server.plans.reopen(cast.trip_id))
    expect cast.bookings() == ["Bo 19:30", "- 08:30", "- 20:00", "- 07:45"]
    expect cast.pick("Bo", evening(2)) fails e and e.message == "That time has passed."
  })
}

test "reopening keeps the owner's picks for an uncovered visit and for a replacement" {
  play(() => {
    cast = Cast.confirmed()
    cast.withdraw(cast.cy, morning(3))
    cast.offer_and_pick("Bo", morning(3), "07:00-09:00")
    cast.offer_and_pick("Cy", evening(3), "18:00-21:00")
    cast.ann.send(Server.plans.reopen(cast.trip_id))
    expect cast.proposal().changes.map(it => it.booking.name) == ["Bo", "Bo", "Cy", "Cy"]
  })
}

test "reopening keeps a helper picked if it's too late for the one picked to replace them" {
  play(() => {
    cast = Cast.confirmed()
    cast.offer_and_pick("Cy", evening(2), "18:00-18:30")
    wait_until(2, "19:00")  // Cy's pick is no longer shown.
    expect cast.proposal().pick_count == 0
    cast.ann.send(Server.plans.reopen(cast.trip_id))
    expect cast.proposal().changes.map(it => it.booking.name) == ["Bo", "Cy", "Bo", "Cy"]
  })
}

// It would come back with no tick, and a second visit would be a second dose of insulin.
test "a visit that was ticked off and then dropped from the trip can't be added again" {
  play(() => {
    cast = Cast.confirmed()
    wait_until(2, "19:30")
    cast.tick_off_on_time(cast.bo, evening(2))
    from_then = Details { ..biscuit(), last_visit_time: clock_time("19:30") }
    cast.revise(from_then)
    cast.revise(Details { ..from_then, final_part: :evening })
    scenarios.kill()
    scenarios.start([])
    expect cast.revise(biscuit()) fails e
      and e.message.starts_with("The visit on Tuesday evening, March 2 has been made")
    expect cast.bookings() == ["Cy 08:30", "Bo 20:00", "Cy 07:45", "- 19:45"]
  })
}

// The next gap would be measured from too early, and two doses could come too close together.
test "the last visit can't be put before a visit that was ticked off, in one edit or in two" {
  is_dropped_first = each(false, true)
  play(() => {
    cast = Cast.confirmed()
    wait_until(2, "19:45")  // Bo was due at 19:30.
    cast.tick_off_on_time(cast.bo, evening(2))
    cast.ann.send(Server.plans.reopen(cast.trip_id))
    from_then = Details { ..biscuit(), last_visit_time: clock_time("19:30") }
    if is_dropped_first { cast.revise(from_then) }
    for too_early in ["12:30", "19:29"] {
      expect cast.revise(Details { ..biscuit(), last_visit_time: clock_time(too_early) }) fails e
        and e.message.starts_with("The visit on Tuesday evening, March 2 was made later")
    }

    cast.revise(Details { ..biscuit(), last_visit_time: clock_time("19:45") })
    cast.revise(from_then)
  })
}

test "a visit that was ticked off early can be entered as the last visit at that time" {
  play(() => {
    cast = Cast.confirmed()
    wait_until(2, "18:45")  // Bo is due at 19:30.
    cast.tick_off(cast.bo, evening(2), arrival(2, "18:45"))
    cast.ann.send(Server.plans.reopen(cast.trip_id))
    cast.revise(Details { ..biscuit(), last_visit_time: clock_time("18:45") })
    expect cast.row(cast.ann, morning(3)).room?.from.time == clock_time("05:45")
  })
}

test "a visit that was dropped before anyone had made it can be added again" {
  play(() => {
    cast = Cast.confirmed()
    wait_until(2, "19:30")
    cast.revise(Details { ..biscuit(), last_visit_time: clock_time("19:30") })
    cast.revise(biscuit())
    expect cast.bookings() == ["- 19:30", "Cy 08:30", "Bo 20:00", "Cy 07:45"]
  })
}

test "the care notes can be changed after an unplanned visit has passed" {
  play(() => {
    cast = Cast()
    wait_until(3, "09:00")
    cast.revise(Details { ..biscuit(), cat: "Biscotti", care_notes: "3 units" })
    expect cast.board(cast.bo).care_notes == "3 units" and cast.board(cast.bo).cat == "Biscotti"
  })
}

test "an edit from a screen that's out of date doesn't undo another" {
  play(() => {
    cast = Cast()
    cast.revise(Details { ..biscuit(), longest_gap: 12.5 })
    stale = Edit.of(biscuit(), Details { ..biscuit(), cat: "Sir Biscuit" })
    expect cast.ann.send(Server.trips.update(cast.trip_id, stale)) fails e
      and e.code == "changed_elsewhere"
  })
}

test "an owner is stopped from deleting a trip whose helpers they haven't seen" {
  play(() => {
    cast = Cast.confirmed()
    expect cast.ann.send(Server.trips.delete(cast.trip_id, Seen.of(0))) fails e
      and e.code == "changed_elsewhere"
  })
}

test "only the owner edits, reopens or deletes a trip" with test_tabs {
  play(() => {
    cast = Cast.confirmed()
    (id, change) = (cast.trip_id, Edit.of(biscuit(), biscuit()))
    expect cast.bo.send(Server.trips.update(id, change)) fails e and e.kind is :forbidden
    expect cast.bo.send(Server.plans.reopen(id)) fails e and e.kind is :forbidden
    expect cast.bo.send(Server.trips.delete(id, Seen.of(4))) fails e and e.kind is :forbidden

    tab = cast.ann.open_tab(cast.path())
    tab.click("More")
    tab.click("Delete the trip")
    tab.click("Delete")
    expect tab.is_visible("No trips yet")
    expect cast.board(cast.bo) fails e and e.kind is :not_found
  })
}

// ## Real times

test "the last visit goes back as far as a visit's real time, and a broken gap blocks no edit" {
  play(() => {
    cast = Cast.confirmed()
    wait_until(2, "23:00")
    cast.tick_off(cast.bo, evening(2), arrival(2, "23:00"))
    cast.revise(Details { ..biscuit(), shortest_gap: 11.5, final_part: :evening })
    expect cast.revise(Details { ..biscuit(), last_visit_time: clock_time("22:59") }) fails e
      and e.message.starts_with("The visit on Tuesday evening, March 2 was made later")
    from_then = Details { ..biscuit(), last_visit_time: clock_time("23:00") }
    cast.revise(from_then)
    cast.revise(Details { ..from_then, longest_gap: 14 })
    expect cast.bookings() == ["Cy 08:30", "Bo 20:00", "Cy 07:45"]
  })
}

test "new limits can't break the gap to a coming visit, but needn't cover a real time that's past" {
  play(() => {
    cast = Cast.confirmed()
    wait_until(2, "23:00")
    cast.tick_off(cast.bo, evening(2), arrival(2, "20:00"))

    // Bo's gap was planned as 12 h 30 min, and came to 13 h.
    cast.revise(Details { ..biscuit(), longest_gap: 12.5 })
    expect cast.revise(Details { ..biscuit(), longest_gap: 12.25 }) fails e
      and e.message.starts_with("The confirmed time on Wednesday morning, March 3 wouldn't be")
  })
}

test "the owner's last visit stays before the first that was made, whichever is entered later" {
  play(() => {
    details = Details { ..biscuit(), final_date: march(2), final_part: :evening, shortest_gap: 4 }
    cast = Cast.of_trip(details, "UTC")
    cast.offer_and_pick("Bo", evening(2), "13:00-13:00")
    cast.confirm()
    wait_until(2, "13:00")
    expect cast.tick_off(cast.bo, evening(2), arrival(2, "07:00")) fails e
      and e.message == "That has to be after the owner's last visit."
    cast.tick_off(cast.bo, evening(2), arrival(2, "08:00"))
    expect cast.revise(Details { ..details, last_visit_time: clock_time("08:00") }) fails e
      and e.message.starts_with("Your last visit has to be before the one that was made")
    cast.revise(Details { ..details, last_visit_time: clock_time("07:59") })
  })
}

test "a final visit that was made very late doesn't stop the trip from getting longer" {
  (time, added) = each(("09:00", "- 21:00"), ("13:30", "- 23:59"))
  play(() => {
    cast = Cast.confirmed()
    wait_until(4, "14:00")
    cast.tick_off(cast.cy, morning(4), arrival(4, time))
    cast.revise(Details { ..biscuit(), final_part: :evening })
    expect cast.bookings()[4] == added
  })
}

// ## Ending early

test "a trip can't be ended before a visit that was ticked off while the form was open"
    with test_tabs {
  play(() => {
    cast = Cast.confirmed()
    wait_until(2, "19:30")
    cast.tick_off_on_time(cast.bo, evening(2))
    wait_until(3, "08:15")
    tab = cast.ann.open_tab("{cast.path()}/edit")
    tab.type("Need help through", "2027-03-02")
    tab.type("Final visit that day", "evening")
    wait_until(3, "08:18")
    cast.tick_off(cast.cy, morning(3), arrival(3, "08:15"))
    wait_until(3, "08:20")
    (before, since) = (cast.board(cast.ann), scenarios.checkpoint())
    tab.click("Save")
    expect tab.texts(css(".field-error")) == [
      "The visit on Wednesday morning, March 3 was made at 8:15 AM, so the trip can't end before it.",
    ]

    expect cast.board(cast.ann) == before
    scenarios.wait(1m)
    expect since.outgoing_calls("MAIL").is_empty()
    tab.type("Need help through", "2027-03-03")
    tab.type("Final visit that day", "morning")
    tab.click("Save")
    expect tab.is_visible("Ann's first visit back is due Wed, Mar 3, 7:15–9:15 PM")
  })
}

test "the refusal names the latest visit that was made, and its day if that's another" {
  play(() => {
    cast = Cast.confirmed()
    wait_until(4, "00:30")
    cast.tick_off_on_time(cast.cy, morning(3))
    cast.tick_off(cast.bo, evening(3), arrival(4, "00:30"))
    expect cast.revise(Details { ..biscuit(), final_date: march(2), final_part: :evening }) fails e
      and e.message.starts_with(
        "The visit on Wednesday evening, March 3 was made at 12:30 AM on March 4,"
      )
  })
}

test "of a tick and a shorter trip at the same moment, just one goes through" {
  play(() => {
    cast = Cast.confirmed()
    wait_until(3, "08:15")
    shorter =
      Edit.of(biscuit(), Details { ..biscuit(), final_date: march(2), final_part: :evening })
    racers = [
      cast.ann.new_call(Server.trips.update(cast.trip_id, shorter)),
      cast.cy.new_call(Server.diary.tick_off(cast.trip_id, morning(3), arrival(3, "08:15"), "")),
    ]

    simulate(only: [], () => {
      is_saved = tasks.map_index(2, i => racers[i].send().status() < 300)
      expect is_saved[0] != is_saved[1] and cast.bookings().size == if is_saved[0] { 1 } else { 4 }
    })
  })
}

test "a dose that an earlier release left off the end still counts, and blocks no other edit" {
  rota = saved_trip("ann").rota
  final = rota.visits[3].time
  (dose, due_from) = each((some(final + 700), some(final + 700 + 660)), (none, none))
  var saved = with_dropped_ticks(rota, [DroppedTick { slot: evening(4), time: dose }])
  saved.revise(Details { ..biscuit(), longest_gap: 14 }.terms(HomeClock("UTC")), 0)
  expect saved.due_back(final)?.from == due_from
}
