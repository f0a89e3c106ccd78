// What happens when a plan is reopened before its first visit.
import test_tabs
import server/scenarios { Checkpoint, checkpoint }
import ./cast { Cast, wait_until }
import ./examples { biscuit, clock_time, evening, morning }
import ./friends
import ./home { badges_for }
import ./inbox { forbidden, letters_to }
import ./main { play }
import ./plans
import ./trip_details { Details }

with scenarios

// Cy has withdrawn from Thursday, and Ann reopens the plan at 09:00 on Tuesday.
fn reopened() -> (Cast, Checkpoint) {
  cast = Cast.with_di()
  cast.withdraw(cast.cy, morning(4))
  wait_until(2, "09:00")
  since = checkpoint()
  cast.ann.send(Server.plans.reopen(cast.trip_id))
  (cast, since)
}

fn slipped() -> Details {
  Details { ..biscuit(), last_visit_time: clock_time("08:45") }
}

test "its visits are uncovered, only its helpers are told, and some can be confirmed again"
    with test_tabs {
  play(() => {
    (cast, since) = reopened()
    expect letters_to("bo", since).map(forbidden)
      == [["Tuesday evening, March 2", "Wednesday evening, March 3"]]
    expect letters_to("cy", since).map(forbidden) == [["Wednesday morning, March 3"]]
    expect badges_for(cast.ann) == ["4 uncovered"]
    cast.revise(slipped())
    expect letters_to("di", since).is_empty() and since.outgoing_calls("MAIL").size == 2

    cast.ann.open_tab(cast.path()).click("Confirm the changes")
    expect cast.bookings() == ["Bo 19:45", "Cy 08:30", "Bo 20:00", "- 07:45"]
    expect badges_for(cast.ann) == ["1 uncovered"]
  })
}

test "if it's never confirmed again, the owner is emailed once a visit is missed" {
  play(() => {
    (cast, since) = reopened()
    cast.revise(slipped())
    wait_until(2, "21:45")
    expect cast.board(cast.ann).rows[0].status == :uncovered and letters_to("ann", since).is_empty()
    wait_until(2, "21:50")
    expect letters_to("ann", since).map(it => (it.subject, it.text.contains("Tuesday evening")))
      == [(Text("A visit to Biscuit was missed"), true)]
  })
}

test "from the first visit's time on, a reopening is mailed to every friend" {
  (time, count) = each(("19:29", 0), ("19:30", 1))
  play(() => {
    cast = Cast.with_di()
    wait_until(2, time)
    since = checkpoint()
    cast.ann.send(Server.plans.reopen(cast.trip_id))
    expect letters_to("di", since).map(it => it.subject)
      == List.filled(count, Text("Biscuit needs a visitor"))
  })
}

test "the only helper's leaving isn't taken for a reopening" {
  play(() => {
    cast = Cast.with_di()
    cast.bo.send(Server.friends.leave(cast.trip_id))
    wait_until(1, "10:00")
    since = checkpoint()
    cast.cy.send(Server.friends.leave(cast.trip_id))
    expect letters_to("di", since).map(it => it.subject) == ["Biscuit needs a visitor"]
  })
}

test "nor is a replacement's withdrawal, though the first helper's offer is still there"
    with test_tabs {
  play(() => {
    cast = Cast.with_di()
    cast.offer(cast.di(), evening(2), "19:00-20:00")
    cast.pick("Di", evening(2))
    cast.confirm()
    wait_until(1, "10:00")
    since = checkpoint()
    cast.withdraw(cast.di(), evening(2))
    expect cast.row(cast.ann, evening(2)).offers.map(it => it.name) == ["Bo"]
    for name in ["ann", "bo", "cy"] {
      [letter] = letters_to(name, since) else panic("everyone else gets one letter")
      expect letter.subject == "Biscuit needs a visitor"
      expect letter.text.starts_with("Nobody is coming on:\n- Tuesday evening, March 2")
    }

    expect badges_for(cast.ann) == ["1 uncovered"]
  })
}
