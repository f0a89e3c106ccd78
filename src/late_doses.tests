// What happens when a dose is given so late that it takes the place of the next visit.
import calls { Edit, Seen }
import test_tabs { css }
import server/scenarios { checkpoint, wait }
import ./cast { arrival, Cast, wait_until }
import ./examples { biscuit, clock_time, evening, march, morning }
import ./friends
import ./home { badges_for }
import ./inbox { letters_to }
import ./main { play }
import ./trip_details { Details }
import ./plans

with scenarios

test "nobody is confirmed too soon after a dose that was given after the next visit's time" {
  has_cy_withdrawn = each(false, true)
  play(() => {
    cast = Cast.with_di()
    if has_cy_withdrawn { cast.withdraw(cast.cy, morning(3)) }
    wait_until(3, "09:30")
    cast.tick_off(cast.bo, evening(2), arrival(3, "09:30"))
    row = cast.row(cast.bo, evening(3))
    expect row.status == :off_schedule and row.gap == 10 * 60 + 30
    expect row.mark is some(:due(:too_soon, hours))
      and (hours.from.time, hours.until.time) == (clock_time("20:30"), clock_time("22:30"))
    expect cast.row(cast.ann, morning(3)).status
      == if has_cy_withdrawn { :uncovered } else { :called_off }

    cast.offer(cast.di(), evening(3), "19:00-20:00")
    cast.pick("Di", evening(3))
    expect cast.proposal().problem?.slot == evening(3)
    expect cast.confirm() fails e and e.message.ends_with("can't work with these picks.")
    cast.offer(cast.di(), evening(3), "19:00-21:00")
    expect cast.row(cast.di(), evening(3)).room?.from.time == clock_time("20:30")
    cast.confirm()
    expect cast.bookings()[2..] == ["Di 20:30", "Cy 07:45"]
  })
}

fn gaps(cast: Cast) -> List<Int?> { cast.board(cast.ann).rows.map(row => row.gap) }

test "an uncovered visit that's still ahead can't be moved to stretch the gap from the dose" {
  play(() => {
    cast = Cast.after_bo_came(3, "07:30")
    cast.withdraw(cast.cy, morning(3))
    cast.offer_and_pick("Cy", evening(3), "20:31-20:45")
    expect cast.proposal().problem?.slot == evening(3)
    cast.offer_and_pick("Cy", evening(3), "20:30-20:45")
    cast.confirm()
    expect cast.bookings() == ["Bo 19:30", "- 08:30", "Cy 20:30", "Cy 07:45"]
  })
}

test "with short gaps, a dose takes a visit's place once it's after that visit's time" {
  (time, gap) = each(("08:30", 11 * 60 + 30), ("08:31", 11 * 60 + 29))
  play(() => {
    cast = Cast.confirmed()
    cast.revise(Details { ..biscuit(), shortest_gap: 4 })
    wait_until(3, "09:00")
    cast.tick_off(cast.bo, evening(2), arrival(3, time))
    expect gaps(cast)[1..3] == [if time == "08:30" { some(0) } else { none }, some(gap)]
  })
}

test "the gap runs from the dose however many visits it has taken the place of" {
  play(() => {
    cast = Cast.confirmed()
    wait_until(3, "20:15")
    cast.tick_off(cast.bo, evening(2), arrival(3, "20:15"))
    expect gaps(cast)[1..] == [none, none, some(11 * 60 + 30)]
  })
}

test "a dose that has taken a visit's place blocks no other edit, and can be the last visit" {
  play(() => {
    cast = Cast.after_bo_came(3, "07:30")
    cast.revise(Details { ..biscuit(), shortest_gap: 11.5, final_part: :evening })
    cast.revise(Details { ..biscuit(), final_date: march(3), final_part: :morning })
    cast.revise(biscuit())
    expect cast.bookings() == ["Bo 19:30", "Cy 08:30", "- 19:30", "- 07:30"]
    cast.revise(Details {
      ..biscuit(),
      last_visit_date: march(3),
      last_visit_time: clock_time("07:30"),
    })
  })
}

test "a visit that's added in the same half day as a late dose is timed around" {
  play(() => {
    cast = Cast.after_bo_came(3, "07:30")
    cast.revise(Details { ..biscuit(), final_date: march(2), final_part: :evening })
    cast.revise(biscuit())
    expect cast.bookings() == ["Bo 19:30", "- 12:00", "- 19:30", "- 07:30"]
  })
}

test "a new shortest gap can't put a confirmed time outside the limits by what it runs from" {
  play(() => {
    cast = Cast.after_bo_came(3, "03:30", ticked_at: "07:30")
    refusal = "The confirmed time on Wednesday evening, March 3 wouldn't be"
    expect cast.revise(Details { ..biscuit(), shortest_gap: 11.25 }) fails e
      and e.message.starts_with(refusal)

    cast.correct(cast.bo, evening(2), arrival(3, "03:31"))
    cast.offer_and_pick("Bo", evening(3), "15:00-20:00")
    cast.offer_and_pick("Bo", morning(4), "02:00-02:00")
    cast.confirm()
    wider = Details { ..biscuit(), shortest_gap: 10 }
    expect cast.revise(wider) fails e and e.message.starts_with(refusal)
    wait_until(3, "15:00")
    cast.tick_off_on_time(cast.bo, evening(3))
    cast.revise(wider)
  })
}

// ## Calling a visit off

const stay_away = "Please don't come. The dose at 7:30 AM has taken its place."

test "a helper whose visit a dose has displaced is called off, and is never overdue"
    with test_tabs {
  play(() => {
    cast = Cast.after_bo_came(3, "07:30")
    since = checkpoint()
    cy = cast.cy.open_tab("/")
    expect cy.texts(css(".next-visits .mark")) == ["Called off"]
    expect cy.texts(css(".stay-away")) == [stay_away]
    expect cy.texts(css(".next-visits a")) == ["See the trip", "How to get in"]
    cy.click("Biscuit")
    expect cy.texts(css(".stay-away")) == [stay_away]
    expect cy.texts(css(".own-visits .mark")) == ["Called off"]
      and cy.texts(css(".visit .mark")) == ["Called off"]
    expect cy.texts(css(".gap span"))
      == ["24 h 30 min later", "12 h 30 min later", "11 h 45 min later"]
    cy.click("Withdraw from Wednesday morning, March 3")
    expect cy.screen().contains("You were to come at 8:30 AM (Called off).")
    cy.close()

    wait_until(3, "19:05")
    expect cast.cy.send(Server.home.visits())[0].mark is some(:called_off(_))
    expect badges_for(cast.ann) == ["1 off schedule"] and badges_for(cast.cy) == ["1 off schedule"]
    wait_until(3, "20:00")
    cast.tick_off_on_time(cast.bo, evening(3))
    expect badges_for(cast.ann) == ["All covered"] and badges_for(cast.cy) == ["All covered"]
    for name in ["ann", "cy"] {
      expect letters_to(name, since).all(it => not it.subject.contains("overdue"))
    }

    expect cast.bookings() == ["Bo 19:30", "Cy 08:30", "Bo 20:00", "Cy 07:45"]
  })
}

test "a final visit that's called off leaves the next dose to the owner, and the trip ends at noon"
    with test_tabs {
  play(() => {
    cast = Cast.confirmed()
    wait_until(4, "06:00")
    cast.tick_off(cast.bo, evening(3), arrival(4, "06:00"))
    since = checkpoint()
    ann = cast.ann.open_tab(cast.path())
    expect ann.texts(css(".visit .mark")) == ["Called off"]
    expect ann.texts(css(".called-off li"))
      == ["Thursday morning, March 4. The dose at 6:00 AM has taken its place."]
    expect ann.has_text(css(".called-off"), "Ask the vet")
    expect ann.texts(css(".plan h2")) == ["A dose was very late"]
    expect ann.is_visible("Ann's first visit back is due Thu, Mar 4, 5:00–7:00 PM")
    ann.close()

    wait_until(4, "12:00")
    expect badges_for(cast.ann) == ["1 off schedule"]
    wait_until(4, "12:01")
    expect badges_for(cast.ann) == ["Over"] and badges_for(cast.cy) == ["Over"]
    expect cast.board(cast.ann).warnings.is_empty()
    wait_until(4, "18:01")
    for name in ["ann", "cy"] {
      expect letters_to(name, since).all(it => not it.subject.contains("overdue"))
    }
  })
}

test "a helper who came anyway can tick off, and the next gap then runs from their time"
    with test_tabs {
  play(() => {
    cast = Cast.after_bo_came(3, "07:30")
    wait_until(3, "08:30")
    cy = cast.cy.open_tab(cast.path())
    cy.click("Tick off Wednesday morning, March 3")
    cy.click("Mark as done")
    expect cy.texts(css(".gap span"))[1..3] == ["1 h later", "11 h 30 min later"]
    expect cy.count(css(".mark")) == 0 and badges_for(cast.ann) == ["1 off schedule"]
  })
}

const two_doses = "If you did come then, tell the owner now. There may have been two doses."
const after_bos = "That has to be after the visit that was made on Tuesday evening, March 2."

test "a helper who is called off, and came before the late dose, is told to tell the owner"
    with test_tabs {
  play(() => {
    cast = Cast.confirmed()
    wait_until(3, "09:30")
    cast.tick_off(cast.bo, evening(2), arrival(3, "09:30"))
    wait_until(3, "09:45")
    cy = cast.cy.open_tab(cast.path())
    cy.click("Tick off Wednesday morning, March 3")
    cy.type("Day you came", "2027-03-03")
    cy.type("Time you came", "08:30")
    cy.click("Mark as done")
    expect cy.is_visible("{after_bos} {two_doses}")
    expect cast.row(cast.ann, morning(3)).status == :called_off
  })
}

fn refusal_of_cy(cast: Cast, time: Str) -> Text {
  cast.tick_off(cast.cy, morning(3), arrival(3, time)) catch e { return e.message }
  panic("it was accepted")
}

test "two doses are spoken of just when a called-off helper's time isn't after the late one" {
  play(() => {
    cast = Cast.after_bo_came(3, "07:30")
    expect refusal_of_cy(cast, "07:30") == "{after_bos} {two_doses}"
    expect refusal_of_cy(cast, "02:00").ends_with("Check the day, and AM or PM. {two_doses}")
    expect refusal_of_cy(cast, "07:45") == "That time is in the future."

    // This leaves Cy too soon, and no longer called off.
    cast.correct(cast.bo, evening(2), arrival(3, "03:30"))
    expect refusal_of_cy(cast, "03:00") == after_bos
  })
}

// A time that was filled in hours later would be taken for a second dose.
test "a helper who is called off has no time filled in from 30 minutes after their own" {
  play(() => {
    cast = Cast.after_bo_came(3, "07:30")
    wait_until(3, "09:00")
    expect cast.row(cast.cy, morning(3)).likely_arrival is not none
    wait_until(3, "09:01")
    row = cast.row(cast.cy, morning(3))
    expect row.may_tick_off and row.likely_arrival is none
  })
}

test "a displaced visit with no helper is uncovered until it falls due, and is then missed" {
  play(() => {
    cast = Cast.after_bo_came(3, "07:30")
    cast.withdraw(cast.cy, morning(3))
    wait_until(3, "18:30")
    row = cast.row(cast.ann, morning(3))
    expect row.status == :uncovered and row.mark is none
    wait_until(3, "18:31")
    expect cast.row(cast.ann, morning(3)).status == :missed
  })
}

test "a visit stays called off when the dose is entered as the owner's last visit" {
  play(() => {
    early = Details {
      ..biscuit(),
      last_visit_time: clock_time("04:00"),
      final_date: march(3),
      final_part: :evening,
    }

    cast = Cast.of_trip(early, "UTC")
    cast.offer_and_pick("Bo", evening(2), "16:00-16:00")
    cast.offer_and_pick("Cy", morning(3), "04:00-04:00")
    cast.offer_and_pick("Bo", evening(3), "16:00-16:00")
    cast.confirm()
    wait_until(3, "00:00")
    cast.tick_off(cast.bo, evening(2), arrival(2, "23:59"))
    cast.revise(Details { ..early, last_visit_time: clock_time("23:59") })
    expect cast.row(cast.cy, morning(3)).status == :called_off
    expect gaps(cast) == [none, some(16 * 60 + 1)]
  })
}

test "a visit that's called off fits on a phone" with test_tabs {
  set_time_limit(3m)
  play(() => {
    cast = Cast.after_bo_came(3, "07:30")
    for (person, path) in [
      (copy cast.ann, cast.path()),
      (copy cast.cy, cast.path()),
      (copy cast.cy, Text("/")),
    ] {
      tab = person.open_tab(path)
      tab.resize(390, 800)
      expect tab.count(css(".mark")) > 0 and not tab.overflows_horizontally(css("html"))
    }
  })
}

// ## When a called-off helper goes

const displaced = "The dose at 7:00 AM has taken its place."
const wednesday_morning = "Wednesday morning, March 3"

test "nobody is asked to make a visit whose place a dose has taken, until it's brought back"
    with test_tabs {
  play(() => {
    cast = Cast.after_bo_came(3, "07:00")
    wait_until(3, "07:10")
    since = checkpoint()
    cast.withdraw(cast.cy, morning(3))
    wait(1m)
    expect since.outgoing_calls("MAIL").is_empty() and badges_for(cast.ann) == ["1 uncovered"]
    for person in [copy cast.ann, copy cast.bo] {
      tab = person.open_tab(cast.path())
      expect tab.texts(css(".visit .badge")) == ["Done", "Uncovered", "Confirmed", "Confirmed"]
      expect tab.texts(css(".alert li")) == ["{wednesday_morning}. {displaced}"]
      expect tab.texts(css(".visit .displaced")) == [displaced]
      expect not tab.screen().contains("needs someone")
      expect not tab.is_visible("Offer a time for {wednesday_morning}")
      tab.close()
    }

    wait_until(3, "07:20")
    cast.correct(cast.ann, evening(2), arrival(2, "19:30"))
    for name in ["bo", "cy", "di"] {
      [letter] = letters_to(name, since) else panic("each friend gets one letter")
      expect letter.subject == "Biscuit needs a visitor"
      expect letter.text.starts_with("Nobody is coming on:\n- {wednesday_morning}\n\n")
    }

    tab = cast.bo.open_tab(cast.path())
    expect tab.texts(css(".alert strong")) == ["1 visit needs someone"]
    expect tab.count(css(".displaced")) == 0
      and tab.is_visible("Offer a time for {wednesday_morning}")
  })
}

test "an offer can't be repeated for a morning whose place a dose has taken" with test_tabs {
  play(() => {
    cast = Cast.with_di()
    (button, others) =
      ("Offer a time for Thursday morning, March 4", "The same hours on other mornings")
    wait_until(3, "06:00")
    before = cast.di().open_tab(cast.path())
    before.click(button)
    expect before.is_visible(others)
    before.close()

    wait_until(3, "07:00")
    cast.tick_off(cast.bo, evening(2), arrival(3, "07:00"))
    wait_until(3, "07:10")
    after = cast.di().open_tab(cast.path())
    after.click(button)
    expect after.is_visible("Send offer") and not after.is_visible(others)
  })
}

test "the trip still names the dose once the visit is missed" with test_tabs {
  play(() => {
    cast = Cast.after_bo_came(3, "07:00")
    wait_until(3, "07:10")
    cast.withdraw(cast.cy, morning(3))
    wait_until(3, "18:01")
    expect badges_for(cast.ann) == ["1 missed"]
    expect cast.ann.open_tab(cast.path()).texts(css(".visit .displaced")) == [displaced]
  })
}

test "a reopening doesn't ask the owner, or anyone else, to fill a visit that was called off"
    with test_tabs {
  play(() => {
    cast = Cast.after_bo_came(3, "07:00")
    wait_until(3, "07:10")
    since = checkpoint()
    cast.ann.send(Server.plans.reopen(cast.trip_id))
    expect letters_to("di", since).map(it => it.text.contains("Wednesday morning")) == [false]
    expect cast.ann.open_tab(cast.path()).is_visible("{displaced} Take back the pick for it.")
  })
}

test "a visit that would still fit later isn't asked for, but a pick can bring it back"
    with test_tabs {
  play(() => {
    cast = Cast.confirmed()
    cast.revise(Details { ..biscuit(), shortest_gap: 2 })
    wait_until(3, "09:00")
    cast.tick_off(cast.bo, evening(2), arrival(3, "09:00"))
    cast.withdraw(cast.cy, morning(3))
    tab = cast.bo.open_tab(cast.path())
    expect tab.count(css(".room")) == 0 and tab.is_visible("Offer a time for {wednesday_morning}")
    cast.offer_and_pick("Bo", morning(3), "09:00-12:00")
    cast.confirm()
    expect cast.bookings()[1] == "Bo 11:00"
  })
}

test "removing a called-off helper asks only for their other visits" with test_tabs {
  play(() => {
    cast = Cast.after_bo_came(3, "07:00")
    wait_until(3, "07:10")
    since = checkpoint()
    cast.ann.send(Server.friends.remove(cast.trip_id, Seen.of(cast.friend("Cy"))))
    for name in ["bo", "di"] {
      expect letters_to(name, since).map(it => it.text.cut_text("\n\n").0)
        == ["Nobody is coming on:\n- Thursday morning, March 4"]
    }

    expect badges_for(cast.ann) == ["2 uncovered"]
    tab = cast.ann.open_tab(cast.path())
    expect tab.is_visible("1 visit needs someone")
    expect tab.texts(css(".uncovered li")) == ["Thursday morning, March 4"]
  })
}
