// What happens to a visit whose due hours run past the end of its half day.
import calls { Seen }
import test_tabs { css }
import server/scenarios { checkpoint }
import ./cast { arrival, Cast, wait_until }
import ./examples { biscuit, clock_time, evening, march, morning }
import ./friends
import ./home { badges_for }
import ./inbox { letters_to, listed }
import ./main { play }
import ./trip_details { Details }
import ./trips

with scenarios

// Bo's dose at 02:00 on Thursday makes Cy due from 13:00 to 15:00.
fn with_cy_due_after_noon() -> Cast {
  cast = Cast.with_di()
  wait_until(2, "19:30")
  cast.tick_off_on_time(cast.bo, evening(2))
  wait_until(3, "08:30")
  cast.tick_off_on_time(cast.cy, morning(3))
  wait_until(4, "02:00")
  cast.tick_off(cast.bo, evening(3), arrival(4, "02:00"))
  cast
}

const withdraw_button = "Withdraw from Thursday morning, March 4"
const over = "The visit on Thursday morning, March 4 is over."

type Parting = is_removed | withdraws | leaves

test "however its helper goes, the visit is uncovered and everyone else is told" with test_tabs {
  parting = each(Parting.is_removed, :withdraws, :leaves)
  play(() => {
    cast = with_cy_due_after_noon()
    wait_until(4, "12:15")
    since = checkpoint()
    match parting {
      :is_removed => cast.ann.send(Server.friends.remove(cast.trip_id, Seen.of(cast.friend("Cy"))))
      :leaves => cast.cy.send(Server.friends.leave(cast.trip_id))
      :withdraws => {
        tab = cast.cy.open_tab(cast.path())
        expect tab.texts(css(".controls button")) == ["Withdraw"]
        tab.click(withdraw_button)
        tab.click("Yes, withdraw")
      }
    }

    expect cast.row(cast.ann, morning(4)).status == :uncovered
    expect badges_for(cast.ann) == ["1 uncovered"]
    expect letters_to("cy", since).map(it => it.text.starts_with("Please don't come"))
      == if parting is :is_removed { [true] } else { [] }
    request =
      (Text("Biscuit needs a visitor"), Text("Nobody is coming on:\n- Thursday morning, March 4"))
    for name in ["ann", "bo", "di"] {
      expect letters_to(name, since).map(it => (it.subject, Text(it.text.cut_text("\n\n").0)))
        == if name == "ann" and parting is :is_removed { [] } else { [request] }
    }

    expect cast.offer(cast.di(), morning(4), "11:00-12:00") fails e and e.message == over
    expect cast.di().open_tab(cast.path()).count(css(".controls button")) == 0
  })
}

test "once it's overdue its helper still hears of new care notes, and the trip isn't over"
    with test_tabs {
  play(() => {
    cast = with_cy_due_after_noon()
    wait_until(4, "13:45")
    since = checkpoint()
    cast.revise(Details { ..biscuit(), care_notes: "Half a tin, then 1 unit." })
    expect letters_to("cy", since).map(it => it.subject)
      == ["The care notes for Biscuit have changed"]
    expect badges_for(cast.ann) == ["1 not ticked off"]
  })
}

test "its helper can withdraw until the due hours end" with test_tabs {
  play(() => {
    cast = with_cy_due_after_noon()
    wait_until(4, "15:00")
    cast.withdraw(cast.cy, morning(4))
    expect badges_for(cast.ann) == ["1 missed"]
  })
}

test "a minute later they can't, and the trip is over" with test_tabs {
  play(() => {
    cast = with_cy_due_after_noon()
    wait_until(4, "15:01")
    expect cast.withdraw(cast.cy, morning(4)) fails e and e.message == over
    expect not cast.cy.open_tab(cast.path()).is_visible(withdraw_button)
    expect badges_for(cast.ann) == ["Over"]
  })
}

test "its helper is told if it's dropped or the trip is deleted, even once it's overdue" {
  is_deleted = each(false, true)
  play(() => {
    cast = with_cy_due_after_noon()
    wait_until(4, "14:00")
    since = checkpoint()
    if is_deleted {
      cast.ann.send(Server.trips.delete(cast.trip_id, Seen.of(4)))
    } else {
      cast.revise(Details { ..biscuit(), final_date: march(3), final_part: :evening })
    }

    expect letters_to("cy", since).map(it => it.text.starts_with("Please don't come")) == [true]
  })
}

test "a later tick ends it, which is no news to its helper" {
  play(() => {
    cast = Cast.with_di()
    cast.revise(Details { ..biscuit(), shortest_gap: 4, longest_gap: 24 })
    wait_until(3, "06:00")  // Bo's Tuesday evening is due until 07:00.
    expect cast.row(cast.bo, evening(2)).may_withdraw
    since = checkpoint()
    cast.tick_off(cast.cy, morning(3), arrival(3, "06:00"))
    expect letters_to("bo", since).is_empty()
    expect cast.withdraw(cast.bo, evening(2)) fails e and e.message.ends_with("is over.")
  })
}

test "a visit whose place a dose has taken ends with its half day" {
  play(() => {
    cast = with_cy_due_after_noon()
    wait_until(4, "12:15")
    cast.correct(cast.bo, evening(3), arrival(4, "02:46"))
    expect cast.withdraw(cast.cy, morning(4)) fails e and e.message == over
    expect cast.ann.send(Server.home.trips())[0].standing == :over
  })
}

test "a mark that outlasts the due hours keeps its helper in the mail, and the trip from ending"
    with test_tabs {
  play(() => {
    details = Details { ..biscuit(), last_visit_time: clock_time("11:45"), final_date: march(3) }
    cast = Cast.of_trip(details, "UTC")
    cast.offer_and_pick("Bo", evening(2), "23:45-23:45")
    cast.offer_and_pick("Cy", morning(3), "11:45-11:45")
    cast.confirm()
    wait_until(2, "22:50")
    cast.tick_off(cast.bo, evening(2), arrival(2, "22:00"))
    wait_until(3, "12:10")
    since = checkpoint()
    cast.revise(Details { ..details, care_notes: "Half a tin, then 1 unit." })
    [letter] = letters_to("cy", since) else panic("Cy gets one letter")
    too_late = "Wednesday morning, March 3, at 11:45 AM (Too late, due from 9:00 AM to 11:00 AM)"
    expect letter.subject == "The care notes for Biscuit have changed"
    expect listed(letter) == [too_late, too_late]
    expect cast.withdraw(cast.cy, morning(3)) fails e
      and e.message == "The visit on Wednesday morning, March 3 is over."

    wait_until(3, "12:15")
    expect badges_for(cast.ann) == ["1 off schedule"]
    wait_until(3, "12:16")
    expect badges_for(cast.ann) == ["Over"]
  })
}
