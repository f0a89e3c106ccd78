import calls { Edit, Seen }
import tasks
import test_tabs { css }
import server/scenarios { becomes_true, wait }
import ./cast { arrival, Cast, wait_until }
import ./examples { biscuit, evening, march, morning }
import ./friends
import ./main { play }
import ./plans
import ./trip_details { Details }

with scenarios

test "a late visit is flagged until its helper ticks it off, with a note" with test_tabs {
  play(() => {
    cast = Cast.confirmed()
    wait_until(2, "20:01")  // Bo was due at 19:30.
    (owner, bo) = (cast.ann.open_tab(cast.path()), cast.bo.open_tab(cast.path()))
    expect owner.texts(css(".overdue li")) == ["Tuesday evening, March 2"]
    expect not bo.is_visible("Tick off Wednesday evening, March 3")
    bo.click("Tick off Tuesday evening, March 2")
    bo.type("Day you came", "2027-03-02")
    bo.type("Time you came", "19:30")
    bo.type("Note, if you like", "Ate it all.")
    bo.click("Mark as done")
    expect becomes_true(3s, () => owner.is_visible("Ate it all."))
    expect owner.is_visible("Ticked off Tue, Mar 2, 8:01 PM") and owner.count(css(".overdue")) == 0
    expect owner.texts(css(".visit .badge")) == ["Done", "Confirmed", "Confirmed", "Confirmed"]
    expect owner.is_visible("1 of 4 made so far.")
  })
}

test "a visit isn't flagged until 30 minutes after its time" {
  play(() => {
    cast = Cast.confirmed()
    wait_until(2, "20:00")
    expect cast.row(cast.ann, evening(2)).status is :covered
    wait_until(2, "20:01")
    expect cast.row(cast.ann, evening(2)).status is :overdue
  })
}

test "only its helper ticks off a visit, once, from an hour early or the start of its due hours" {
  // The due hours start at 18:00, and Bo is confirmed for the start of this window.
  (hours, just_before, opening) =
    each(("18:15-18:15", "17:14", "17:15"), ("19:30-19:30", "17:59", "18:00"))
  play(() => {
    cast = Cast.of_trip(Details { ..biscuit(), final_date: march(2), final_part: :evening }, "UTC")
    cast.offer_and_pick("Bo", evening(2), hours)
    cast.confirm()
    ticking = Server.diary.tick_off(cast.trip_id, evening(2), arrival(2, opening), "")
    wait_until(2, just_before)
    expect cast.bo.send(ticking) fails e and e.message.starts_with("It's too early")
    wait_until(2, opening)
    for other in [copy cast.ann, copy cast.cy] {
      expect other.send(ticking) fails e and e.kind is :forbidden
    }

    cast.bo.send(ticking)
    expect cast.bo.send(ticking) fails e and e.message == "You've already ticked off that visit."
  })
}

// A second visit would be a second dose of insulin.
test "a visit that has been made is never given to anyone again" {
  play(() => {
    cast = Cast.confirmed()
    cast.offer_and_pick("Cy", evening(2), "19:00-20:00")
    wait_until(2, "19:30")
    cast.tick_off_on_time(cast.bo, evening(2))
    over = "The visit on Tuesday evening, March 2 is over."
    expect cast.pick("Cy", evening(2)) fails e and e.message == over
    expect cast.withdraw(cast.bo, evening(2)) fails e and e.message == over

    cast.ann.send(Server.plans.reopen(cast.trip_id))
    cast.confirm()
    cast.bo.send(Server.friends.leave(cast.trip_id))
    expect cast.bookings() == ["Bo 19:30", "Cy 08:30", "- 20:00", "Cy 07:45"]
  })
}

test "before replacing a helper who was already due, the owner is told to check" with test_tabs {
  play(() => {
    cast = Cast.confirmed()
    cast.offer(cast.cy, evening(2), "19:00-21:00")
    wait_until(2, "19:45")
    tab = cast.ann.open_tab(cast.path())
    expect tab.is_visible("Let Cy's time move on Wednesday morning, March 3")
    expect not tab.is_visible("Let Bo's time move on Tuesday evening, March 2")
    tab.click("Pick Cy for Tuesday evening, March 2")
    expect tab.has_text(
      css(".changes"),
      "Cy (cy@example.com) at 7:45 PM, in place of Bo, who was due at 7:30 PM.",
    )
  })
}

test "a helper who leaves after their time is asked to tick off, and the owner to check"
    with test_tabs {
  play(() => {
    cast = Cast.confirmed()
    cast.offer(cast.cy, evening(2), "19:00-21:00")
    wait_until(2, "19:45")  // Bo was due at 19:30.
    bo = cast.bo.open_tab(cast.path())
    bo.click("Leave this trip")
    question = bo.screen()
    bo.click("Leave")
    tab = cast.ann.open_tab(cast.path())
    tab.click("Pick Cy for Tuesday evening, March 2")
    expect tab.texts(css(".changes li")) == [
      "Tuesday evening, March 2: Cy (cy@example.com) at 7:45 PM. It was due earlier. Check first that nobody has been.",
    ]
    expect question.contains("If you've made a visit, tick it off first.")
  })
}

type Parting = stays | withdraws | leaves | is_removed

test "however its helper went, the owner is told to check just if a visit was already due"
    with test_tabs {
  (parting, is_due) = (each(Parting.stays, :withdraws, :leaves, :is_removed), each(false, true))
  play(() => {
    cast = Cast.confirmed()
    wait_until(2, if is_due { "19:31" } else { "19:29" })  // Bo is due at 19:30.
    match parting {
      :stays => {}
      :withdraws => cast.withdraw(cast.bo, evening(2))
      :leaves => cast.bo.send(Server.friends.leave(cast.trip_id))
      :is_removed => cast.ann.send(Server.friends.remove(cast.trip_id, Seen.of(cast.friend("Bo"))))
    }

    cast.offer_and_pick("Cy", evening(2), "19:45-21:00")
    [change] = cast.ann.open_tab(cast.path()).texts(css(".changes li")) else panic("there's one")
    expect change.contains("Check first") == is_due
  })
}

test "a lapse stays at the top of the screen until a later visit is made" with test_tabs {
  play(() => {
    cast = Cast.confirmed()
    cast.withdraw(cast.cy, morning(3))
    wait_until(3, "19:30")
    tab = cast.ann.open_tab(cast.path())
    expect tab.texts(css(".overdue li")) == ["Tuesday evening, March 2"]
    expect tab.texts(css(".missed li")) == ["Wednesday morning, March 3"]
    cast.tick_off(cast.bo, evening(3), arrival(3, "19:30"))
    expect becomes_true(3s, () => tab.count(css(".alert")) == 0)
  })
}

// ## Real times

test "the time is filled in with now, and everyone sees it and the gaps that run from it"
    with test_tabs {
  play(() => {
    cast = Cast.confirmed()
    wait_until(2, "19:40")
    (bo, since) = (cast.bo.open_tab(cast.path()), scenarios.checkpoint())
    bo.click("Tick off Tuesday evening, March 2")
    bo.click("Mark as done")
    expect bo.texts(css(".own-visits li div span")) == ["7:30 PM, came at 7:40 PM", "8:00 PM"]
    bo.close()
    for person in [copy cast.ann, copy cast.bo, copy cast.cy] {
      tab = person.open_tab(cast.path())
      expect tab.texts(css(".booking"))[0] == "Bo at 7:30 PM"
        and tab.texts(css(".came")) == ["came at 7:40 PM"]
      expect tab.texts(css(".gap span"))[..2] == ["12 h 40 min later", "12 h 50 min later"]
      tab.visit("/")
      expect tab.texts(css(".standing .badge")) == ["All covered"]
      tab.close()
    }

    wait(5m)
    expect since.outgoing_calls("MAIL").is_empty()
    wait_until(4, "08:15")
    cast.tick_off(cast.cy, morning(4), arrival(4, "08:15"))
    expect cast.ann.open_tab(cast.path())
      .is_visible("Ann's first visit back is due Thu, Mar 4, 7:15–9:15 PM")
  })
}

test "an overdue visit has no time filled in, and takes none that's to come or far too early"
    with test_tabs {
  play(() => {
    cast = Cast.confirmed()
    wait_until(2, "23:00")
    bo = cast.bo.open_tab(cast.path())
    bo.click("Tick off Tuesday evening, March 2")
    expect bo.value("Day you came") == "" and bo.value("Time you came") == ""
    bo.click("Mark as done")
    bo.type("Day you came", "2027-03-02")
    for (time, reason) in [("23:01", "is in the future"), ("13:29", "over 6 hours before")] {
      bo.type("Time you came", time)
      bo.click("Mark as done")
      expect bo.has_text(css(".form-error"), reason)
      expect cast.row(cast.ann, evening(2)).status is :overdue
    }

    bo.type("Time you came", "13:30")
    bo.click("Mark as done")
    expect bo.texts(css(".came")) == ["came at 1:30 PM"]
  })
}

test "the visits that were made stay in order, and a gap between two of them holds up nothing"
    with test_tabs {
  play(() => {
    cast = Cast.confirmed()
    wait_until(3, "09:00")
    cast.tick_off_on_time(cast.cy, morning(3))
    since = scenarios.checkpoint()
    for too_late in ["08:45", "08:30"] {
      expect cast.tick_off(cast.bo, evening(2), arrival(3, too_late)) fails e
        and e.message
          == "That has to be before the visit that was made on Wednesday morning, March 3."
    }

    cast.tick_off(cast.bo, evening(2), arrival(3, "00:30"))
    tab = cast.ann.open_tab(cast.path())
    expect tab.texts(css(".came")) == ["came Wed, Mar 3, 12:30 AM", "came at 8:30 AM"]
    expect tab.texts(css(".gap span"))[1] == "8 h later"
    expect tab.texts(css(".alert strong")) == ["Two doses too close together"]
    wait(5m)
    expect since.outgoing_calls("MAIL").map(it => it.header("subject"))
      == ["Two doses for Biscuit were too close together"]
    cast.offer_and_pick("Bo", morning(4), "07:00-07:30")
    cast.confirm()
    expect cast.bookings() == ["Bo 19:30", "Cy 08:30", "Bo 20:00", "Bo 07:30"]
  })
}

test "a visit that's made after the next one's time shows that, and the next has to follow it"
    with test_tabs {
  play(() => {
    cast = Cast.confirmed()
    wait_until(3, "09:00")
    cast.tick_off(cast.bo, evening(2), arrival(3, "08:45"))
    expect cast.ann.open_tab(cast.path()).texts(css(".gap span"))
      == ["25 h 45 min later", "11 h 15 min later", "11 h 45 min later"]
    expect cast.tick_off_on_time(cast.cy, morning(3)) fails e
      and e.message
        == "That has to be after the visit that was made on Tuesday evening, March 2. If you did come then, tell the owner now. There may have been two doses."

    // This would be 10 h 45 min after Bo's visit.
    cast.offer_and_pick("Cy", evening(3), "19:30-19:30")
    expect cast.confirm() fails e and e.message.ends_with("can't work with these picks.")
  })
}

test "its helper or the owner corrects a real time, by the same rules, and nobody else can"
    with test_tabs {
  play(() => {
    cast = Cast.confirmed()
    wait_until(2, "23:00")
    cast.tick_off(cast.bo, evening(2), arrival(2, "21:30"))
    button = "Correct the time of Tuesday evening, March 2"
    expect not cast.cy.open_tab(cast.path()).is_visible(button)
    expect cast.correct(cast.cy, evening(2), arrival(2, "20:00")) fails e and e.kind is :forbidden
    for person in [copy cast.ann, copy cast.bo] {
      for refused in ["23:01", "13:29"] {
        expect cast.correct(person, evening(2), arrival(2, refused)) fails e and e.kind is :invalid
      }
    }

    for (person, saved, typed) in [
      (copy cast.bo, "21:30", "21:31"),
      (copy cast.ann, "21:31", "19:29"),
    ] {
      tab = person.open_tab(cast.path())
      tab.click(button)
      expect tab.value("Day of the visit") == "2027-03-02"
        and tab.value("Time of the visit") == saved
      tab.type("Time of the visit", typed)
      tab.click("Save")
    }

    expect cast.cy.open_tab(cast.path()).texts(css(".came")) == ["came at 7:29 PM"]
    expect cast.bookings() == ["Bo 19:30", "Cy 08:30", "Bo 20:00", "Cy 07:45"]
  })
}

test "a correction doesn't tick off a visit" {
  play(() => {
    cast = Cast.confirmed()
    wait_until(2, "23:00")
    change = Edit.of(arrival(2, "19:30"), arrival(2, "19:40"))
    expect cast.ann.send(Server.diary.correct(cast.trip_id, evening(2), change)) fails e
      and e.message == "That visit hasn't been ticked off."
  })
}

test "of two corrections at the same moment, just one goes through" {
  play(() => {
    cast = Cast.confirmed()
    wait_until(2, "23:00")
    cast.tick_off_on_time(cast.bo, evening(2))
    typed = [arrival(2, "20:00"), arrival(2, "22:00")]
    racers = List.filled_by(2, i => {
      correcting =
        Server.diary.correct(cast.trip_id, evening(2), Edit.of(arrival(2, "19:30"), typed[i]))
      if i == 0 { cast.ann.new_call(correcting) } else { cast.bo.new_call(correcting) }
    })

    simulate(only: [], () => {
      is_saved = tasks.map_index(2, i => racers[i].send().status() < 300)
      expect is_saved[0] != is_saved[1]
      expect cast.row(cast.cy, evening(2)).report?.came.time
        == typed[if is_saved[0] { 0 } else { 1 }].time
    })
  })
}

// ## Coming in the due hours

test "a helper who comes at the start of their due hours can tick off then" with test_tabs {
  play(() => {
    cast = Cast.confirmed()
    wait_until(2, "18:30")
    cast.tick_off(cast.bo, evening(2), arrival(2, "18:00"))
    wait_until(3, "04:59")  // Cy is due from 05:00.
    expect not cast.row(cast.cy, morning(3)).may_tick_off
    expect cast.tick_off(cast.cy, morning(3), arrival(3, "04:59")) fails e
      and e.message.starts_with("It's too early")
    wait_until(3, "05:00")
    expect cast.row(cast.cy, morning(3)).may_tick_off
    cy = cast.cy.open_tab(cast.path())
    cy.click("Tick off Wednesday morning, March 3")
    expect cy.value("Day you came") == "2027-03-03" and cy.value("Time you came") == "05:00"
    cy.click("Mark as done")
    expect cy.texts(css(".came")) == ["came at 6:00 PM", "came at 5:00 AM"]
  })
}

test "a real time in the due hours is taken, even over six hours before the confirmed time" {
  play(() => {
    cast = Cast.confirmed()
    wait_until(2, "18:30")
    cast.tick_off(cast.bo, evening(2), arrival(2, "13:30"))
    wait_until(3, "07:30")
    expect cast.tick_off(cast.cy, morning(3), arrival(3, "00:29")) fails e
      and e.message.starts_with("That's over 6 hours before")
    cast.tick_off(cast.cy, morning(3), arrival(3, "00:30"))
    cast.correct(cast.ann, morning(3), arrival(3, "00:45"))
    expect cast.correct(cast.ann, morning(3), arrival(3, "00:29")) fails e
      and e.message.starts_with("That's over 6 hours before")
  })
}
