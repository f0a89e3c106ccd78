import test_tabs { css, open_blank_tab }
import server/scenarios
import ./account { joined, sign_in_by_form }
import ./cast { Cast }
import ./examples { biscuit, clock_time, evening, march, morning }
import ./friends
import ./histories { History, World }
import ./main { play }
import ./spacing { exactly }
import ./trip_details { Details }
import ./trips

with scenarios

test "a trip has a visit for each morning and evening, by the clocks at home" with test_tabs {
  play(() => {
    ann = joined("Ann")
    id = ann.send(Server.trips.post(biscuit(), "America/New_York"))
    tab = open_blank_tab()
    tab.set_time_zone("Asia/Tokyo")
    tab.visit("/")
    sign_in_by_form(tab, "ann", "a-password")
    tab.click("Biscuit")
    expect tab.address() == "/trips/{id}"
    expect tab.texts(css(".visit h3"))
      == ["Tue, Mar 2 evening", "Wed, Mar 3 morning", "Wed, Mar 3 evening", "Thu, Mar 4 morning"]
    expect tab.is_visible("Ann's last visit: Tue, Mar 2, 7:00 AM")
    expect tab.is_visible("The vet asks for 11 h to 13 h between visits.")
  })
}

test "a stranger can't open a trip" with test_tabs {
  play(() => {
    id = joined("Ann").send(Server.trips.post(biscuit(), "UTC"))
    tab = joined("Mal").open_tab("/trips/{id}")
    expect tab.is_visible("That trip has been deleted, or you aren't part of it.")
    tab.click("Go to your trips")
    expect tab.is_visible("No trips yet")
  })
}

test "windows and times are drawn where they fall on the axis" with test_tabs {
  play(() => {
    cast = Cast()
    cast.offer_and_pick("Bo", evening(2), "18:00-19:30")
    cast.offer(cast.cy, morning(3), "08:30-09:00")
    tab = cast.ann.open_tab(cast.path())

    // The axis runs from 5 to 10 o'clock, so an hour is 20% of it.
    (tuesday, wednesday) = ("[aria-label^=Tuesday]", "[aria-label^=Wednesday]")
    expect tab.attribute(css("{tuesday} .bar"), "style") == "left: 20%; right: 50%;"
    expect tab.attribute(css("{tuesday} .band"), "style") == "left: 20%; right: 40%;"
    expect tab.attribute(css("{tuesday} .pin"), "style") == "left: 40%;"
    expect tab.attribute(css("{wednesday} .bar"), "style") == "left: 70%; right: 20%;"
    expect tab.attribute(css("{tuesday} .scale i", text: "7"), "style") == "left: 40%;"
    expect tab.attribute(css("{tuesday} .line:first-child"), "style") == "left: 20%;"
    expect tab.count(css("{wednesday} .pin")) == 0
  })
}

test "a gap is the time that really passes, on the night when the clocks go forward"
    with test_tabs {
  play(() => {
    weekend = Details {
      ..biscuit(),
      last_visit_date: march(13),
      last_visit_time: clock_time("19:00"),
      final_date: march(14),
    }

    cast = Cast.of_trip(weekend, "America/New_York")
    cast.offer_and_pick("Bo", morning(14), "05:00-11:00")
    tab = cast.ann.open_tab(cast.path())
    expect tab.texts(css(".visit .time")) == ["8:00 AM"]
    expect tab.texts(css(".gap span")) == ["12 h later"]
    expect tab.texts(css(".room strong")) == ["7:00–9:00 AM"]
    expect tab.is_visible("Ann's first visit back is due Sun, Mar 14, 7:00–9:00 PM")
  })
}

test "long names fit on a phone" with test_tabs {
  set_time_limit(3m)
  play(() => {
    cast =
      Cast.of_trip(Details { ..biscuit(), cat: "Sir Bartholomew Wigglesworth the Third" }, "UTC")
    friend = joined("Maximiliana-Wolfeschlegelsteinhausen")
    _ = friend.send(Server.friends.accept(cast.code()))
    cast.pick_all()
    cast.offer(friend, evening(2), "18:00-21:00")
    cast.pick("Maximiliana-Wolfeschlegelsteinhausen", evening(2))
    cast.confirm()
    for person in [copy cast.ann, friend] {
      tab = person.open_tab(cast.path())
      tab.resize(360, 800)
      expect not tab.overflows_horizontally(css("html"))
    }
  })
}

test "random clicks don't break the screen, for an owner or a helper" with test_tabs {
  set_time_limit(3m)
  play(() => {
    cast = Cast.confirmed()
    cast.withdraw(cast.cy, morning(3))
    for person in [copy cast.bo, copy cast.ann] {
      person.open_tab(cast.path()).run_random_steps(40)
    }
  })
}

// Whether the picks would all fit if someone new offered this window and was picked.
fn would_fit(rota: Rota, slot: Slot, window: Window, now: Minute) -> Bool {
  var tried = copy rota
  tried.offer("di", slot, window, now) catch _ { return false }
  tried.pick(slot, "di", now)
  tried.first_snag(now) is none
}

test "while the picks fit, the times that are said to fit a visit are just those that do" (
  history: History,
) {
  var world = World(history.season)
  for step in history.steps() {
    world = world.after(step) else continue
    (rota, now) = (world.trip.rota, world.now)
    if rota.first_snag(now) is not none { continue }
    for i, room in rota.rooms(now) {
      visit = rota.visits[i]
      if visit.is_closed_to_offers(now) { continue }
      expect (room is not none) == would_fit(rota, visit.slot, visit.hours, now)
      fitting = room else continue
      for time in [fitting.from - 1, fitting.from, fitting.until, fitting.until + 1] {
        expect fitting.has(time) == would_fit(rota, visit.slot, exactly(time), now)
      }
    }
  }
}

test "a board has the names that a page from an earlier release asks for" {
  play(() => {
    cast = Cast.after_bo_came(3, "07:00")
    cast.withdraw(cast.cy, morning(3))
    reply = cast.ann.post_call(Server.board.show(cast.trip_id))
    for field in [`"is_over":true`, `"replaced_by":{`, `"uncovered":[]`, `"replaced":[{`] {
      expect reply.contains(field)
    }
  })
}
