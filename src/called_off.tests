// The mail about visits that are called off, or brought back.
import tasks
import server/scenarios { checkpoint, set_peer, wait }
import ./cast { arrival, Cast, wait_until }
import ./examples { clock_time, evening, morning, with_new_dose }
import ./inbox {
  forbidden, letters_to, listed, notices_since, off_schedule, read_first, restart_with_relay,
}
import ./letters { Letter }
import ./main { play }
import ./trip_details { Details }
import ./diary

with scenarios

const cys_time = "Wednesday morning, March 3, at 8:30 AM"

fn called_off_by(dose: Str) -> Text {
  "{cys_time} (Called off, since the dose at {dose} on March 3 has taken its place)"
}

test "a visit that's called off is mailed once to its helper and the owner, and to nobody else" {
  play(() => {
    cast = Cast.with_di()
    wait_until(3, "07:30")
    since = checkpoint()
    cast.tick_off(cast.bo, evening(2), arrival(3, "07:30"))
    expect letters_to("cy", since) == [
      Letter {
        subject: "Your visit to Biscuit is called off",
        text: """
          Please don't come on:
          - {called_off_by("7:30 AM")}

          Another dose would be too soon. If you've already been, tick it off with the time that you came.

          Your visits, by the clocks in UTC:
          - Thursday morning, March 4, at 7:45 AM

          {read_first}
          """,
      },
    ]

    expect letters_to("ann", since) == [
      Letter {
        subject: "A visit to Biscuit is called off",
        text: "Called off:\n- {called_off_by("7:30 AM")}\n\nAsk the vet about the next dose.",
      },
    ]

    // It stays called off, so that's no news.
    cast.correct(cast.bo, evening(2), arrival(3, "07:15"))
    wait_until(3, "19:31")
    expect notices_since(since).size == 2
  })
}

test "corrections call a visit off at over six hours too soon, and bring it back" {
  play(() => {
    cast = Cast.after_bo_came(3, "03:30", ticked_at: "07:30")
    expect cast.row(cast.ann, evening(3)).mark is none
    expect cast.row(cast.ann, morning(3)).mark is some(:due(:too_soon, hours))
      and (hours.from.time, hours.until.time) == (clock_time("14:30"), clock_time("16:30"))
    wait(30s)
    since = checkpoint()
    cast.correct(cast.bo, evening(2), arrival(3, "03:31"))
    bos_time = "Wednesday evening, March 3, at 8:00 PM"
    too_late = "{bos_time} (Too late, due from 2:31 PM to 4:31 PM)"
    expect letters_to("ann", since).map(listed) == [[called_off_by("3:31 AM"), too_late]]
    expect letters_to("bo", since).map(it => (it.subject, listed(it)[0]))
      == [(Text(off_schedule), too_late)]
    expect letters_to("cy", since).map(forbidden) == [[called_off_by("3:31 AM")]]

    later = checkpoint()
    cast.correct(cast.ann, evening(2), arrival(2, "19:30"))
    expect cast.board(cast.ann).rows.all(row => row.mark is none)
    [letter] = letters_to("cy", later) else panic("Cy gets one letter")
    expect letter.subject == "Your visit to Biscuit is no longer called off"
    expect letter.text.starts_with("Please come after all on:\n- {cys_time}\n\nYour visits")
    expect letters_to("ann", later).map(it => it.text)
      == ["No longer called off:\n- {cys_time}\n\nBack within the vet's limits:\n- {bos_time}"]
    expect letters_to("bo", later).map(it => it.subject)
      == ["A visit to Biscuit is back on schedule"]
  })
}

test "a helper who is brought back isn't asked to come at a time that's too soon or long past" {
  (day, time, rest) = each(
    (3, "03:30", " (Too soon, due from 2:30 PM to 4:30 PM)\n\nOff schedule"),
    (2, "19:30", "\n\nThat time has passed"),
  )

  play(() => {
    cast = Cast.after_bo_came(3, "07:30")
    wait_until(3, "12:30")  // Wednesday morning has ended.
    since = checkpoint()
    cast.correct(cast.bo, evening(2), arrival(day, time))
    expect letters_to("cy", since)
      .any(it => it.text.starts_with("No longer called off:\n- {cys_time}{rest}"))
  })
}

test "a helper whose overdue visit is called off after its half day is told, and isn't chased" {
  play(() => {
    cast = Cast.confirmed()
    wait_until(3, "08:00")
    set_peer("smtp", :down)
    since = checkpoint()
    wait_until(3, "13:00")  // The email that calls Cy overdue is waiting.
    cast.tick_off(cast.bo, evening(2), arrival(3, "07:30"))
    restart_with_relay()
    expect letters_to("cy", since).map(forbidden) == [[called_off_by("7:30 AM")]]
  })
}

test "an edit that changes the dose and calls a visit off says both, with the visit first" {
  play(() => {
    cast = Cast.after_bo_came(3, "03:30", ticked_at: "07:30")
    cast.withdraw(cast.bo, evening(3))
    wait(30s)
    since = checkpoint()
    cast.revise(Details { ..with_new_dose(), shortest_gap: 11.25 })
    expect letters_to("cy", since).map(it => (it.subject, forbidden(it))) == [
      (Text("Your visits and the care notes for Biscuit have changed"), [called_off_by("3:30 AM")]),
    ]
  })
}

test "an edit that changes the dose and brings a visit back has its own subject for each reader" {
  play(() => {
    cast = Cast.after_bo_came(3, "03:31")
    wait_until(3, "04:00")
    since = checkpoint()
    cast.revise(Details { ..with_new_dose(), shortest_gap: 10.75 })
    expect ["cy", "bo", "ann", "di"].map(name => letters_to(name, since).map(it => it.subject)) == [
      ["Your visits and the care notes for Biscuit have changed"],
      ["The care notes for Biscuit have changed"],
      ["A visit to Biscuit is no longer called off"],
      [],
    ]

    expect listed(letters_to("cy", since)[0])[0]
      == "{cys_time} (Too soon, due from 2:16 PM to 4:31 PM)"
  })
}

test "a late tick and the next helper's at the same moment both stand, and leave nothing called off" {
  play(() => {
    cast = Cast.confirmed()
    wait_until(3, "08:30")
    since = checkpoint()
    racers = [
      cast.bo.new_call(Server.diary.tick_off(cast.trip_id, evening(2), arrival(3, "07:30"), "")),
      cast.cy.new_call(Server.diary.tick_off(cast.trip_id, morning(3), arrival(3, "08:30"), "")),
    ]

    simulate(only: [], () => {
      expect tasks.map_index(2, i => racers[i].send().status() < 300) == [true, true]
      expect cast.board(cast.ann).rows.map(row => row.status) == [:done, :done, :covered, :covered]
      expect letters_to("bo", since).is_empty()
    })
  })
}
