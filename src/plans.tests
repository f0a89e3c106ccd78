import test_tabs { css }
import server/scenarios { becomes_true, kill, start }
import ./cast { arrival, Cast, wait_until }
import ./examples { evening, morning }
import ./main { play }

with scenarios

test "picks get exact times, and an earlier one shifts to reach a later window" with test_tabs {
  play(() => {
    cast = Cast()
    cast.offer(cast.bo, evening(2), "17:00-22:00")
    cast.offer(cast.cy, morning(3), "08:30-10:00")
    tab = cast.ann.open_tab(cast.path())
    tab.click("Pick Bo for Tuesday evening, March 2")
    expect tab.texts(css(".visit .time")) == ["7:00 PM"]
    tab.click("Pick Cy for Wednesday morning, March 3")
    expect tab.texts(css(".visit .time")) == ["7:30 PM", "8:30 AM"]
    expect tab.texts(css(".gap span")) == ["12 h 30 min later", "13 h later"]
    expect tab.is_visible("2 of 4 visits picked")

    // Friends aren't shown a pick, or a time, that may still change.
    row = cast.row(cast.bo, evening(2))
    expect row.proposed is none and row.gap is none and not row.offers[0].is_picked
    expect row.time is none and not row.offers[0].may_pick
    expect cast.board(cast.bo).proposal is none
  })
}

test "the owner is told how many visits still have no offer" with test_tabs {
  play(() => {
    cast = Cast()
    tab = cast.ann.open_tab(cast.path())
    expect tab.is_visible("Send your friends the link, and their offers will appear here.")
    cast.offer(cast.bo, evening(2), "17:00-22:00")
    expect becomes_true(3s, () => tab.has_text(css(".plan"), "no offers yet for 3 of them."))
    tab.click("Trips")
    expect tab.texts(css(".standing .badge")) == ["1 of 4 visits offered"]
  })
}

test "the first visit that can't work is named, with the reason" with test_tabs {
  play(() => {
    cast = Cast()
    cast.offer_and_pick("Bo", evening(2), "17:00-18:15")
    cast.offer_and_pick("Cy", evening(3), "21:00-22:00")
    cast.offer_and_pick("Bo", morning(4), "01:00-02:00")
    tab = cast.ann.open_tab(cast.path())
    expect tab.texts(css(".plan h2")) == ["Wednesday evening, March 3 can't work"]
    expect tab.has_text(css(".plan"), "it's due 4:00–8:15 PM, but Cy can only come 9:00–10:00 PM.")

    tab.click("Pick Cy for Wednesday evening, March 3")
    expect tab.texts(css(".plan h2")) == ["Thursday morning, March 4 can't work"]
  })
}

test "friends are shown which times would fit, and which offers don't" with test_tabs {
  play(() => {
    cast = Cast()
    cast.offer(cast.cy, evening(2), "18:00-19:29")
    cast.offer(cast.bo, evening(2), "20:00-21:00")
    cast.offer_and_pick("Cy", morning(3), "08:30-10:00")
    tab = cast.bo.open_tab(cast.path())
    expect tab.texts(css(".room strong"))
      == ["7:30–8:00 PM", "5:00–9:00 AM", "7:30–10:00 PM", "6:30–11:00 AM"]
    expect cast.row(cast.bo, evening(2)).offers.map(it => it.misses) == [true, false]
    expect tab.count(css(".misfit")) == 1
  })
}

test "a visit that can't work takes away the room of the one before it, but not of earlier ones" {
  play(() => {
    cast = Cast()
    cast.offer_and_pick("Bo", morning(4), "01:00-02:00")
    expect cast.board(cast.bo).rows.map(row => row.room is not none) == [true, true, false, true]
  })
}

test "a withdrawn offer can't be picked, and isn't picked again if it's made again" {
  play(() => {
    cast = Cast()
    cast.offer_and_pick("Bo", evening(2), "18:00-20:00")
    cast.withdraw(cast.bo, evening(2))
    expect cast.pick("Bo", evening(2)) fails e and e.message == "That offer has been withdrawn."
    cast.offer(cast.bo, evening(2), "18:00-20:00")
    expect cast.proposal().pick_count == 0
  })
}

test "only the owner picks" {
  play(() => {
    cast = Cast()
    cast.offer(cast.bo, evening(2), "18:00-20:00")
    picking = Server.plans.pick(cast.trip_id, evening(2), cast.friend("Bo").id)
    expect cast.bo.send(picking) fails e and e.kind is :forbidden
  })
}

test "no time is proposed in the past" {
  play(() => {
    cast = Cast()
    cast.offer_and_pick("Bo", evening(2), "18:00-21:00")
    wait_until(2, "19:20")
    expect "{cast.proposal().changes[0].booking.time.time}".starts_with("19:20")
    wait_until(2, "20:01")
    expect cast.proposal().problem?.cause == :passed
  })
}

// ## Confirming

test "confirming shows each helper their own times" with test_tabs {
  play(() => {
    cast = Cast()
    cast.pick_all()
    (owner, bo) = (cast.ann.open_tab(cast.path()), cast.bo.open_tab(cast.path()))
    expect bo.is_visible("You've made 2 offers") and bo.count(css(".visit .time")) == 0
    owner.click("Confirm the plan")
    expect owner.texts(css(".plan h2")) == ["Every visit is covered"]
    expect becomes_true(3s, () => bo.texts(css(".own-visits strong")) == ["7:30 PM", "8:00 PM"])
    expect bo.texts(css(".booking"))
      == ["Bo at 7:30 PM", "Cy at 8:30 AM", "Bo at 8:00 PM", "Cy at 7:45 AM"]
    expect bo.texts(css(".gap span"))
      == ["12 h 30 min later", "13 h later", "11 h 30 min later", "11 h 45 min later"]
  })
}

test "a plan isn't confirmed with a visit unpicked, a visit that can't work, or by a friend" {
  play(() => {
    cast = Cast()
    expect cast.confirm() fails e
      and e.message == "Pick an offer for Tuesday evening, March 2 first."
    cast.pick_all()
    confirming = Server.plans.confirm(cast.trip_id, Seen.of(cast.proposal().changes))
    expect cast.bo.send(confirming) fails e and e.kind is :forbidden
    cast.offer(cast.cy, morning(4), "10:00-11:00")
    expect cast.confirm() fails e
      and e.message == "Thursday morning, March 4 can't work with these picks."
  })
}

test "a plan isn't confirmed if its times have changed since the owner saw them" with test_tabs {
  play(() => {
    cast = Cast()
    cast.pick_all()
    tab = cast.ann.open_tab(cast.path())
    tab.set_network(:late_request(1s))
    tab.click("Confirm the plan")
    cast.offer(cast.cy, morning(4), "07:00-07:15")
    expect becomes_true(
      5s,
      () => tab.has_text(css("body"), "The plan has changed since you saw it."),
    )
    expect not cast.board(cast.ann).is_confirmed
    tab.click("Confirm the plan")
    expect cast.bookings() == ["Bo 19:30", "Cy 08:30", "Bo 20:00", "Cy 07:15"]
  })
}

test "a confirmed helper can change their window, but not so that it leaves out their time" {
  play(() => {
    cast = Cast.confirmed()
    cast.offer(cast.bo, evening(2), "19:30-19:30")
    expect cast.offer(cast.bo, evening(2), "19:31-21:00") fails e
      and e.message.starts_with("You're confirmed for Tuesday evening, March 2")
  })
}

test "a plan is confirmed whole and outlasts a restart, whatever fails on the way" {
  set_time_limit(5m)
  play(() => {
    cast = Cast()
    cast.pick_all()
    confirming = Server.plans.confirm(cast.trip_id, Seen.of(cast.proposal().changes))
    same_call = cast.ann.with_header("idempotency-key", "first-plan")
    _ = simulate(() => same_call.post_call(confirming))
    same_call.send(confirming)
    kill()
    start([])
    expect cast.bookings() == ["Bo 19:30", "Cy 08:30", "Bo 20:00", "Cy 07:45"]
  })
}

// ## After a visit that has been made

test "gaps and proposed times run from a visit that was ticked off early" {
  play(() => {
    cast = Cast.confirmed()
    wait_until(2, "19:00")  // Bo is due at 19:30.
    cast.tick_off(cast.bo, evening(2), arrival(2, "19:00"))
    expect cast.board(cast.cy).rows.map(row => row.gap) == [some(720), 810, 690, 705]

    // Cy's 8:30 is now outside the limits, which holds up no other visit.
    cast.offer_and_pick("Bo", morning(4), "07:00-07:30")
    cast.confirm()
    cast.pick("Cy", morning(3))
    expect cast.proposal().problem?.slot == morning(3)
    cast.offer(cast.cy, morning(3), "06:00-10:00")
    cast.confirm()
    expect cast.bookings() == ["Bo 19:30", "Cy 08:00", "Bo 20:00", "Bo 07:30"]
  })
}
