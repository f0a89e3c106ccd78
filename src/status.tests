// What happens to a confirmed plan when someone drops out, or comes at another time.
import calls { Seen }
import tasks
import test_tabs { css }
import server/scenarios { becomes_true }
import ./cast { arrival, Cast, wait_until }
import ./examples { evening, morning }
import ./friends
import ./histories { History, World }
import ./home { badges_for }
import ./main { play }
import ./offers
import ./plans

with scenarios

test "a withdrawal shows as an uncovered visit, and nobody else's time moves" with test_tabs {
  play(() => {
    cast = Cast.confirmed()
    (owner, cy) = (cast.ann.open_tab(cast.path()), cast.cy.open_tab(cast.path()))
    cy.click("Withdraw from Wednesday morning, March 3")
    cy.click("Yes, withdraw")
    expect cy.texts(css(".own-visits strong")) == ["7:45 AM"]
    expect becomes_true(3s, () => owner.texts(css(".plan h2")) == ["3 of 4 visits covered"])
    expect owner.texts(css(".uncovered li")) == ["Wednesday morning, March 3"]
    expect owner.texts(css(".visit .badge")) == ["Confirmed", "Uncovered", "Confirmed", "Confirmed"]
    expect owner.texts(css(".booking")) == ["Bo at 7:30 PM", "Bo at 8:00 PM", "Cy at 7:45 AM"]
    expect owner.texts(css(".friends .badge")) == ["2 visits", "1 visit"]
    expect owner.texts(css(".room strong")) == ["7:00–8:30 AM"]
  })
}

test "a replacement is fitted between the confirmed times, while another visit stays uncovered"
    with test_tabs {
  play(() => {
    cast = Cast.confirmed()
    cast.cy.send(Server.friends.leave(cast.trip_id))
    cast.offer(cast.bo, morning(3), "05:00-07:10")
    tab = cast.ann.open_tab(cast.path())
    tab.click("Pick Bo for Wednesday morning, March 3")
    expect tab.texts(css(".changes li"))
      == ["Wednesday morning, March 3: Bo (bo@example.com) at 7:10 AM"]
    tab.click("Confirm the changes")
    expect cast.bookings() == ["Bo 19:30", "Bo 07:10", "Bo 20:00", "- 07:45"]
  })
}

test "a replacement who doesn't fit moves nobody, until the owner lets a time move" with test_tabs {
  play(() => {
    cast = Cast.confirmed()
    cast.withdraw(cast.cy, morning(3))
    cast.offer_and_pick("Bo", morning(3), "05:00-06:45")
    expect cast.confirm() fails e and e.message.ends_with("can't work with these picks.")
    tab = cast.ann.open_tab(cast.path())
    expect tab.has_text(css(".plan"), "it's due 5:30–7:45 PM, but Bo is confirmed for 8:00 PM.")

    tab.click("Let Bo's time move on Wednesday evening, March 3")
    expect tab.texts(css(".changes li"))[1]
      == "Wednesday evening, March 3: Bo (bo@example.com) at 7:45 PM, moved from 8:00 PM"
    expect cast.bookings() == ["Bo 19:30", "- 08:30", "Bo 20:00", "Cy 07:45"]
    tab.click("Confirm the changes")
    expect cast.bookings() == ["Bo 19:30", "Bo 06:45", "Bo 19:45", "Cy 07:45"]
  })
}

test "a friend who meant to take back an offer is stopped if it has just been confirmed" {
  play(() => {
    cast = Cast()
    cast.pick_all()
    seen = Seen.of(cast.row(cast.bo, evening(2)).own_offer else never)
    cast.confirm()
    expect cast.bo.send(Server.offers.withdraw(cast.trip_id, seen)) fails e
      and e.code == "changed_elsewhere"
  })
}

test "an owner is stopped from removing a friend whose visits they haven't seen" {
  play(() => {
    cast = Cast()
    seen = Seen.of(cast.friend("Bo"))
    cast.pick_all()
    cast.confirm()
    expect cast.ann.send(Server.friends.remove(cast.trip_id, seen)) fails e
      and e.code == "changed_elsewhere"
    cast.ann.send(Server.friends.remove(cast.trip_id, Seen.of(cast.friend("Bo"))))
    expect cast.bookings() == ["- 19:30", "Cy 08:30", "- 20:00", "Cy 07:45"]
  })
}

test "a friend who goes stays on a visit whose half day has ended, even without a tick" {
  is_removed = each(false, true)
  play(() => {
    cast = Cast.confirmed()
    wait_until(3, "00:00")  // Tuesday evening has just ended.
    if is_removed {
      cast.ann.send(Server.friends.remove(cast.trip_id, Seen.of(cast.friend("Bo"))))
    } else {
      cast.bo.send(Server.friends.leave(cast.trip_id))
    }

    expect cast.bookings() == ["Bo 19:30", "Cy 08:30", "- 20:00", "Cy 07:45"]
    expect cast.row(cast.ann, evening(2)).status is :overdue
  })
}

test "of a confirmation and a withdrawal at the same moment, just one goes through" {
  play(() => {
    cast = Cast()
    cast.pick_all()
    offer = Seen.of(cast.row(cast.bo, evening(2)).own_offer else never)
    racers = [
      cast.ann.new_call(Server.plans.confirm(cast.trip_id, Seen.of(cast.proposal().changes))),
      cast.bo.new_call(Server.offers.withdraw(cast.trip_id, offer)),
    ]

    simulate(only: [], () => {
      is_saved = tasks.map_index(2, i => racers[i].send().status() < 300)
      expect is_saved[0] != is_saved[1]
      row = cast.row(cast.bo, evening(2))
      expect (row.helper == "Bo") == is_saved[0] and (row.own_offer is none) == is_saved[1]
    })
  })
}

test "an uncovered visit can be taken late while the limits allow, and is then missed" {
  play(() => {
    cast = Cast.confirmed()
    cast.withdraw(cast.bo, evening(2))
    cast.withdraw(cast.bo, evening(3))
    wait_until(2, "19:45")  // The longest gap ends at 20:00.
    expect cast.row(cast.ann, evening(2)).status is :uncovered
    wait_until(2, "20:01")
    expect cast.row(cast.ann, evening(2)).status is :missed

    // A missed visit doesn't stop a later one from being filled.
    cast.offer_and_pick("Cy", evening(3), "20:15-23:00")
    cast.confirm()
    expect cast.bookings() == ["- 19:30", "Cy 08:30", "Cy 20:15", "Cy 07:45"]
  })
}

test "a pick that doesn't fit doesn't make a late visit look missed" {
  play(() => {
    cast = Cast.confirmed()
    cast.withdraw(cast.bo, evening(2))
    wait_until(2, "19:45")  // The longest gap ends at 20:00.
    cast.offer_and_pick("Bo", morning(3), "04:00-05:00")
    for person in [copy cast.ann, copy cast.cy] {
      expect cast.row(person, evening(2)).status == :uncovered
    }
  })
}

test "no time is said to fit a late visit if it would leave a later helper out of reach" {
  play(() => {
    cast = Cast()
    cast.offer_and_pick("Bo", evening(2), "18:00-18:00")
    cast.offer_and_pick("Bo", morning(3), "05:00-05:00")
    cast.offer_and_pick("Cy", evening(3), "16:00-16:00")
    cast.offer_and_pick("Cy", morning(4), "04:00-04:00")
    cast.confirm()
    cast.bo.send(Server.friends.leave(cast.trip_id))
    wait_until(2, "18:30")  // Cy is due in less than two shortest gaps.
    row = cast.row(cast.cy, evening(2))
    expect row.status == :missed and row.room is none
  })
}

// ## Too soon and too late

test "a mark follows each correction, to the minute, and moves no time" with test_tabs {
  play(() => {
    cast = Cast.after_bo_came(2, "21:30", ticked_at: "23:00")
    expect cast.row(cast.ann, morning(3)).mark is none
    corrections: List<(Text, List<Text>)> = [
      ("21:31", ["Too soon due 8:31–10:31 AM"]),
      ("19:29", ["Too late due 6:29–8:29 AM"]),
      ("19:30", []),
    ]

    for (time, marks) in corrections {
      cast.correct(cast.bo, evening(2), arrival(2, time))
      expect cast.ann.open_tab(cast.path()).texts(css(".visit .mark")) == marks
      expect cast.bookings() == ["Bo 19:30", "Cy 08:30", "Bo 20:00", "Cy 07:45"]
    }
  })
}

test "a visit that's too soon says so wherever its time is, until the owner lets it move"
    with test_tabs {
  play(() => {
    cast = Cast.after_bo_came(2, "22:00", ticked_at: "23:00")
    (cy, mark) = (cast.cy.open_tab("/"), "Too soon due 9:00–11:00 AM")
    expect cy.texts(css(".next-visits .mark")) == [mark]
    expect cy.texts(css(".standing .badge")) == ["1 off schedule"]
      and badges_for(cast.ann) == ["1 off schedule"]
    cy.click("Biscuit")
    expect cy.texts(css(".own-visits .mark")) == [mark] and cy.texts(css(".visit .mark")) == [mark]
    expect cy.texts(css(".gap span"))[1] == "10 h 30 min later"
    cy.click("Withdraw from Wednesday morning, March 3")
    expect cy.screen().contains("You're expected at 8:30 AM (Too soon, due 9:00–11:00 AM).")

    ann = cast.ann.open_tab(cast.path())
    expect ann.texts(css(".off-schedule li"))
      == ["Wednesday morning, March 3 (Too soon, due 9:00–11:00 AM)"]
    expect ann.texts(css(".plan h2")) == ["The plan needs mending"]
    expect ann.has_text(css(".off-schedule"), "If nothing fits, ask the vet.")
    ann.click("Let Cy's time move on Wednesday morning, March 3")
    expect ann.texts(css(".changes li")) == [
      "Wednesday morning, March 3: Cy (cy@example.com) at 9:00 AM, moved from 8:30 AM (Too soon, due 9:00–11:00 AM)",
    ]
    ann.click("Confirm the changes")
    expect cast.bookings() == ["Bo 19:30", "Cy 09:00", "Bo 20:00", "Cy 07:45"]
    expect badges_for(cast.ann) == ["All covered"] and ann.count(css(".mark")) == 0
  })
}

test "a mark and a real time fit on a phone" with test_tabs {
  set_time_limit(3m)
  play(() => {
    cast = Cast.after_bo_came(2, "22:00", ticked_at: "23:00")
    for (person, path) in [
      (copy cast.ann, cast.path()),
      (copy cast.cy, cast.path()),
      (copy cast.cy, Text("/")),
    ] {
      tab = person.open_tab(path)
      tab.resize(390, 800)
      expect tab.count(css(".mark")) > 0 and not tab.overflows_horizontally(css("html"))
    }
  })
}

test "a very late visit is mended by letting every later time move" {
  play(() => {
    cast = Cast.after_bo_came(2, "23:00")
    cast.pick("Cy", morning(3))
    expect cast.proposal().problem?.slot == evening(3)
    cast.offer_and_pick("Bo", evening(3), "18:00-22:00")
    cast.offer_and_pick("Cy", morning(4), "06:00-09:00")
    cast.confirm()
    expect cast.bookings() == ["Bo 19:30", "Cy 10:00", "Bo 21:00", "Cy 08:00"]
  })
}

fn confirm_di_for_thursday(cast: Cast) {
  cast.offer(cast.di(), morning(4), "07:00-07:30")
  cast.pick("Di", morning(4))
  cast.confirm()
}

test "a visit that's too soon holds up no other, and is overdue from the start of its due hours"
    with test_tabs {
  play(() => {
    cast = Cast.after_bo_came(2, "23:00")
    confirm_di_for_thursday(cast)
    expect cast.bookings() == ["Bo 19:30", "Cy 08:30", "Bo 20:00", "Di 07:30"]
    wait_until(3, "10:30")
    expect badges_for(cast.ann) == ["1 off schedule"]
    wait_until(3, "10:31")
    expect badges_for(cast.ann) == ["1 not ticked off"]
      and cast.row(cast.cy, morning(3)).mark is none
  })
}

test "an uncovered visit that's too soon holds up no other, and isn't missed before it's due"
    with test_tabs {
  play(() => {
    cast = Cast.after_bo_came(2, "23:00")
    cast.withdraw(cast.cy, morning(3))
    confirm_di_for_thursday(cast)
    expect cast.bookings() == ["Bo 19:30", "- 08:30", "Bo 20:00", "Di 07:30"]
    wait_until(3, "09:30")
    expect badges_for(cast.ann) == ["1 uncovered"]
    wait_until(3, "10:00")
    expect badges_for(cast.ann) == ["1 uncovered"]
    wait_until(3, "10:01")
    expect badges_for(cast.ann) == ["1 missed"]
  })
}

test "an uncovered visit that's too soon would fit from the real time, and moves there if it can"
    with test_tabs {
  play(() => {
    cast = Cast.after_bo_came(2, "22:00", ticked_at: "23:00")
    cast.withdraw(cast.cy, morning(3))
    expect cast.cy.open_tab(cast.path()).texts(css(".room strong")) == ["9:00 AM"]
    confirm_di_for_thursday(cast)
    expect cast.bookings() == ["Bo 19:30", "- 09:00", "Bo 20:00", "Di 07:30"]
  })
}

test "a final visit that's due after its half day is still listed, and its trip isn't over"
    with test_tabs {
  play(() => {
    cast = Cast.confirmed()
    wait_until(4, "12:15")
    cast.tick_off(cast.bo, evening(3), arrival(4, "02:00"))
    cy = cast.cy.open_tab("/")
    expect cy.texts(css(".next-visits .mark")) == ["Too soon due 1:00–3:00 PM"]
    expect cy.texts(css(".standing .badge")) == ["1 off schedule"]
  })
}

test "due hours that are on another day say which" with test_tabs {
  play(() => {
    cast = Cast.confirmed()
    wait_until(3, "14:00")
    cast.tick_off(cast.cy, morning(3), arrival(3, "14:00"))
    expect cast.bo.open_tab("/").texts(css(".mark")) == ["Too soon due Thu, Mar 4, 1:00–3:00 AM"]
  })
}

test "a tick from before real times counts at its confirmed time, or when it was ticked if earlier" {
  (minutes_late, counted) = each((210, 0), (-45, -45))
  var world = World(:winter)
  for step in History { season: :winter, start: :confirmed, episodes: [] }.steps() {
    world = world.after(step) else panic("the step was refused")
  }

  due = world.trip.rota.visits[0].time
  saved = rota.with_first_report(world.trip.rota, rota.Report { at: due + minutes_late, note: "" })
  expect saved.visits[0].real_time() == due + counted and mark(saved, 1, due + 240) is none
}

// A visit keeps its place if it's up to six hours too soon, so the next may be due that much
// closer.
test "whatever happens to a trip, nobody is asked to come for the same dose as the next person" (
  history: History,
) {
  var world = World(history.season)
  for step in history.steps() {
    world = world.after(step) else continue
    rota = world.trip.rota
    for i, visit in rota.visits {
      if of_visit(rota, i, world.now) is not :covered | :off_schedule | :overdue { continue }
      next_due = rota.due_hours(i + 1).from  // After the final visit, it's the owner's.
      expect next_due - visit.time >= rota.limits.shortest
      for earlier in rota.visits[..i] {
        dose = earlier.real_time() else continue
        expect next_due - (dose + rota.limits.shortest) >= rota.limits.shortest - 6 * 60
      }
    }
  }
}
