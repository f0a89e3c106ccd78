import test_tabs { css }
import server/scenarios { becomes_true }
import ./cast { Cast, wait_until }
import ./examples { clock_time, evening, march, morning }
import ./main { play }
import ./friends

with scenarios

test "a friend offers the same hours for two evenings, changes one and withdraws the other"
    with test_tabs {
  play(() => {
    cast = Cast()
    (tab, owner) = (cast.bo.open_tab(cast.path()), cast.ann.open_tab(cast.path()))
    tab.click("Offer a time for Tuesday evening, March 2")
    tab.type("From", "18:00")
    tab.type("Until", "20:30")
    expect tab.texts(css(".days label")) == ["Wed, Mar 3"]
    tab.click("Wed, Mar 3")
    tab.click("Send offer")
    both: List<Text> = ["6:00–8:30 PM", "6:00–8:30 PM"]
    expect becomes_true(3s, () => owner.texts(css(".lane .hours")) == both)
    expect owner.texts(css(".lane .name")) == ["Bo", "Bo"]

    tab.click("Change my window for Wednesday evening, March 3")
    expect tab.value("From") == "18:00"
    tab.type("Until", "19:15")
    tab.click("Send offer")
    tab.click("Withdraw from Tuesday evening, March 2")
    expect tab.texts(css(".lane .hours")) == ["6:00–7:15 PM"]
    expect tab.texts(css(".lane .name")) == ["You"]
  })
}

test "an offer that makes no sense is refused, with the reason" {
  play(() => {
    cast = Cast()
    refusals: List<(Slot, Text, Text)> = [
      (evening(2), "20:00-18:00", "This has to come after the start."),
      (evening(2), "06:00-08:00", "An evening's window has to be between noon and 11:59 PM."),
      (morning(3), "11:00-12:01", "A morning's window has to end by noon."),
      (morning(2), "06:00-08:00", "Tuesday morning, March 2 isn't part of this trip."),
    ]

    for (slot, hours, reason) in refusals {
      expect cast.offer(cast.bo, slot, hours) fails e and e.message == reason
    }

    expect cast.offer(cast.ann, evening(2), "18:00-20:00") fails e and e.kind is :forbidden
  })
}

test "if one of several days is refused, none is saved" {
  play(() => {
    cast = Cast()
    (from, until) = (clock_time("18:00"), clock_time("20:00"))
    offering = Server.offers.make(cast.trip_id, :evening, [march(2), march(9)], from, until)
    expect cast.bo.send(offering) fails e and e.message.ends_with("isn't part of this trip.")
    expect cast.board(cast.ann).rows.all(row => row.offers.is_empty())
  })
}

test "nobody offers hours that have passed" {
  play(() => {
    cast = Cast()
    wait_until(2, "19:00")
    expect cast.offer(cast.bo, evening(2), "17:00-18:59") fails e
      and e.message == "That window has passed for Tuesday evening, March 2."
    cast.offer(cast.bo, evening(2), "17:00-19:30")
    wait_until(3, "00:00")
    expect cast.offer(cast.cy, evening(2), "17:00-23:59") fails e
      and e.message == "The visit on Tuesday evening, March 2 is over."
    expect cast.board(cast.cy).rows.map(row => row.is_closed_to_offers)
      == [true, false, false, false]
  })
}

test "a friend's offers go when they do" {
  play(() => {
    cast = Cast()
    for friend in [copy cast.bo, copy cast.cy] { cast.offer(friend, evening(2), "18:00-20:00") }
    cast.bo.send(Server.friends.leave(cast.trip_id))
    expect cast.board(cast.ann).rows[0].offers.map(it => it.name) == ["Cy"]
  })
}
