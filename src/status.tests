// What happens to a confirmed plan when someone drops out.
import calls { Seen }
import tasks
import test_tabs { css }
import server/scenarios { becomes_true, wait }
import ./cast { Cast }
import ./examples { evening, morning }
import ./friends
import ./main { play }
import ./offers
import ./plans

with scenarios

test "a withdrawal shows as an uncovered visit, and nobody else's time moves" with test_tabs {
  play(() => {
    cast = Cast.confirmed()
    (owner, cy) = (cast.ann.open_tab(cast.path()), cast.cy.open_tab(cast.path()))
    cy.click("Withdraw from Wednesday morning, March 3")
    cy.click("Yes, withdraw")
    expect cy.texts(css(".own-visits strong")) == ["7:45 AM"]
    expect becomes_true(3s, () => owner.texts(css(".plan h2")) == ["3 of 4 visits covered"])
    expect owner.texts(css(".uncovered li")) == ["Wednesday morning, March 3"]
    expect owner.texts(css(".visit .badge")) == ["Confirmed", "Uncovered", "Confirmed", "Confirmed"]
    expect owner.texts(css(".booking")) == ["Bo at 7:30 PM", "Bo at 8:00 PM", "Cy at 7:45 AM"]
    expect owner.texts(css(".friends .badge")) == ["2 visits", "1 visit"]
    expect owner.texts(css(".room strong")) == ["7:00–8:30 AM"]
  })
}

test "a replacement is fitted between the confirmed times, while another visit stays uncovered"
    with test_tabs {
  play(() => {
    cast = Cast.confirmed()
    cast.cy.send(Server.friends.leave(cast.trip_id))
    cast.offer(cast.bo, morning(3), "05:00-07:10")
    tab = cast.ann.open_tab(cast.path())
    tab.click("Pick Bo for Wednesday morning, March 3")
    expect tab.texts(css(".changes li"))
      == ["Wednesday morning, March 3: Bo (bo@example.com) at 7:10 AM"]
    tab.click("Confirm the changes")
    expect cast.bookings() == ["Bo 19:30", "Bo 07:10", "Bo 20:00", "- 07:45"]
  })
}

test "a replacement who doesn't fit moves nobody, until the owner lets a time move" with test_tabs {
  play(() => {
    cast = Cast.confirmed()
    cast.withdraw(cast.cy, morning(3))
    cast.offer_and_pick("Bo", morning(3), "05:00-06:45")
    expect cast.confirm() fails e and e.message.ends_with("can't work with these picks.")
    tab = cast.ann.open_tab(cast.path())
    expect tab.has_text(css(".plan"), "it's due 5:30–7:45 PM, but Bo is confirmed for 8:00 PM.")

    tab.click("Let Bo's time move on Wednesday evening, March 3")
    expect tab.texts(css(".changes li"))[1]
      == "Wednesday evening, March 3: Bo (bo@example.com) at 7:45 PM, moved from 8:00 PM"
    expect cast.bookings() == ["Bo 19:30", "- 08:30", "Bo 20:00", "Cy 07:45"]
    tab.click("Confirm the changes")
    expect cast.bookings() == ["Bo 19:30", "Bo 06:45", "Bo 19:45", "Cy 07:45"]
  })
}

test "a friend who meant to take back an offer is stopped if it has just been confirmed" {
  play(() => {
    cast = Cast()
    cast.pick_all()
    seen = Seen.of(cast.row(cast.bo, evening(2)).own_offer else never)
    cast.confirm()
    expect cast.bo.send(Server.offers.withdraw(cast.trip_id, seen)) fails e
      and e.code == "changed_elsewhere"
  })
}

test "an owner is stopped from removing a friend whose visits they haven't seen" {
  play(() => {
    cast = Cast()
    seen = Seen.of(cast.friend("Bo"))
    cast.pick_all()
    cast.confirm()
    expect cast.ann.send(Server.friends.remove(cast.trip_id, seen)) fails e
      and e.code == "changed_elsewhere"
    cast.ann.send(Server.friends.remove(cast.trip_id, Seen.of(cast.friend("Bo"))))
    expect cast.bookings() == ["- 19:30", "Cy 08:30", "- 20:00", "Cy 07:45"]
  })
}

test "a friend who goes stays on a visit whose half day has ended, even without a tick" {
  is_removed = each(false, true)
  play(() => {
    cast = Cast.confirmed()
    wait(39h)  // It's now midnight, and Tuesday evening has just ended.
    if is_removed {
      cast.ann.send(Server.friends.remove(cast.trip_id, Seen.of(cast.friend("Bo"))))
    } else {
      cast.bo.send(Server.friends.leave(cast.trip_id))
    }

    expect cast.bookings() == ["Bo 19:30", "Cy 08:30", "- 20:00", "Cy 07:45"]
    expect cast.row(cast.ann, evening(2)).status is :overdue
  })
}

test "of a confirmation and a withdrawal at the same moment, just one goes through" {
  play(() => {
    cast = Cast()
    cast.pick_all()
    offer = Seen.of(cast.row(cast.bo, evening(2)).own_offer else never)
    racers = [
      cast.ann.new_call(Server.plans.confirm(cast.trip_id, Seen.of(cast.proposal().changes))),
      cast.bo.new_call(Server.offers.withdraw(cast.trip_id, offer)),
    ]

    simulate(only: [], () => {
      is_saved = tasks.map_index(2, i => racers[i].send().status() < 300)
      expect is_saved[0] != is_saved[1]
      row = cast.row(cast.bo, evening(2))
      expect (row.helper == "Bo") == is_saved[0] and (row.own_offer is none) == is_saved[1]
    })
  })
}

test "an uncovered visit can be taken late while the limits allow, and is then missed" {
  play(() => {
    cast = Cast.confirmed()
    cast.withdraw(cast.bo, evening(2))
    cast.withdraw(cast.bo, evening(3))
    wait(34h + 45m)  // It's now 19:45 on Tuesday, and the longest gap ends at 20:00.
    expect cast.row(cast.ann, evening(2)).status is :uncovered
    wait(16m)
    expect cast.row(cast.ann, evening(2)).status is :missed

    // A missed visit doesn't stop a later one from being filled.
    cast.offer_and_pick("Cy", evening(3), "20:15-23:00")
    cast.confirm()
    expect cast.bookings() == ["- 19:30", "Cy 08:30", "Cy 20:15", "Cy 07:45"]
  })
}

test "a pick that doesn't fit doesn't make a late visit look missed" {
  play(() => {
    cast = Cast.confirmed()
    cast.withdraw(cast.bo, evening(2))
    wait(34h + 45m)  // It's now 19:45 on Tuesday, and the longest gap ends at 20:00.
    cast.offer_and_pick("Bo", morning(3), "04:00-05:00")
    for person in [copy cast.ann, copy cast.cy] {
      expect cast.row(person, evening(2)).status == :uncovered
    }
  })
}

test "no time is said to fit a late visit if it would leave a later helper out of reach" {
  play(() => {
    cast = Cast()
    cast.offer_and_pick("Bo", evening(2), "18:00-18:00")
    cast.offer_and_pick("Bo", morning(3), "05:00-05:00")
    cast.offer_and_pick("Cy", evening(3), "16:00-16:00")
    cast.offer_and_pick("Cy", morning(4), "04:00-04:00")
    cast.confirm()
    cast.bo.send(Server.friends.leave(cast.trip_id))
    wait(33h + 30m)  // It's now 18:30 on Tuesday, less than two shortest gaps before Cy is due.
    row = cast.row(cast.cy, evening(2))
    expect row.status == :missed and row.room is none
  })
}
