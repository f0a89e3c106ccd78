// The mail about visits that are taken from their helpers, or moved.
import server/scenarios { Checkpoint, checkpoint, set_peer, wait }
import ./cast { arrival, Cast, wait_until }
import ./examples { biscuit, evening, march, morning, with_new_dose }
import ./inbox {
  forbidden, letters_to, listed, notes_changed, read_first, restart_with_relay, visits_changed,
}
import ./letters { Letter }
import ./main { play }
import ./plans
import ./trip_details { Details }

with scenarios

test "a helper who is swapped out is first told not to come, and a time that moved is marked" {
  play(() => {
    cast = Cast.with_di()
    cast.offer(cast.di(), morning(4), "06:00-06:30")
    since = checkpoint()
    cast.pick("Di", morning(4))
    cast.pick("Bo", evening(3))
    cast.confirm()
    expect letters_to("cy", since) == [
      Letter {
        subject: visits_changed,
        text: """
          Please don't come on:
          - Thursday morning, March 4

          Your visits, by the clocks in UTC:
          - Wednesday morning, March 3, at 8:30 AM

          Read the current care notes and entry instructions on the trip first.
          """,
      },
    ]

    expect letters_to("bo", since) == [
      Letter {
        subject: visits_changed,
        text: """
          Your visits, by the clocks in UTC:
          - Tuesday evening, March 2, at 7:30 PM
          - Wednesday evening, March 3, at 7:30 PM (changed)

          Read the current care notes and entry instructions on the trip first.
          """,
      },
    ]

    expect letters_to("di", since) == [
      Letter {
        subject: "Visits for Biscuit",
        text: "Your visits, by the clocks in UTC:\n- Thursday morning, March 4, at 6:30 AM\n\n{read_first}",
      },
    ]
  })
}

test "reopening names every visit that each helper has lost" {
  play(() => {
    (cast, since) = (Cast.with_di(), checkpoint())
    cast.ann.send(Server.plans.reopen(cast.trip_id))
    expect letters_to("bo", since).map(forbidden)
      == [["Tuesday evening, March 2", "Wednesday evening, March 3"]]
    expect letters_to("cy", since).map(forbidden)
      == [["Wednesday morning, March 3", "Thursday morning, March 4"]]
  })
}

test "a shorter trip names the visit that it drops, ahead of one that needs someone" {
  play(() => {
    cast = Cast.confirmed()
    cast.withdraw(cast.bo, evening(2))
    wait(30s)
    since = checkpoint()
    shorter = Details { ..biscuit(), final_date: march(3), final_part: :evening }
    cast.revise(shorter)
    [letter] = letters_to("cy", since) else panic("Cy gets one letter")
    expect letter.subject == visits_changed and forbidden(letter) == ["Thursday morning, March 4"]
    expect letter.text.contains("Nobody is coming on:\n- Tuesday evening, March 2")
    expect letters_to("bo", since).is_empty()
  })
}

// Ann gives Bo's Wednesday evening to Cy while the relay is down.
fn swapped_in_outage() -> (Cast, Checkpoint) {
  (cast, since) = (Cast.with_di(), checkpoint())
  set_peer("smtp", :down)
  cast.offer_and_pick("Cy", evening(3), "19:00-21:00")
  cast.confirm()
  (cast, since)
}

test "a visit that's given back before the mail goes is only forbidden to whoever lost it last" {
  (hours, line) = each(
    ("18:00-20:00", "Wednesday evening, March 3, at 8:00 PM"),
    ("18:00-19:45", "Wednesday evening, March 3, at 7:45 PM (changed)"),
  )

  play(() => {
    (cast, since) = swapped_in_outage()
    cast.offer_and_pick("Bo", evening(3), hours)
    cast.confirm()
    restart_with_relay()
    letters = letters_to("bo", since)
    expect letters.all(it => not it.text.contains("don't"))
      and letters.any(it => listed(it).has(line))
    expect letters_to("cy", since).flat_map(forbidden) == ["Wednesday evening, March 3"]
  })
}

test "a helper who is swapped out is still told not to come once their replacement has been" {
  play(() => {
    (cast, since) = swapped_in_outage()
    wait_until(3, "19:00")  // Bo thinks that they're due at 20:00.
    cast.tick_off(cast.cy, evening(3), arrival(3, "19:00"))
    restart_with_relay()
    expect letters_to("bo", since).map(forbidden) == [["Wednesday evening, March 3"]]
  })
}

test "the news of a lost visit outlasts a relay that's down for days" {
  play(() => {
    (_, since) = swapped_in_outage()
    wait_until(5, "13:00")
    restart_with_relay()
    expect letters_to("bo", since).map(forbidden) == [["Wednesday evening, March 3"]]
  })
}

test "a lost visit and new care notes both outlast an outage and a restart" {
  play(() => {
    (cast, since) = swapped_in_outage()
    cast.revise(with_new_dose())
    restart_with_relay()
    letters = letters_to("bo", since)
    expect letters.flat_map(forbidden) == ["Wednesday evening, March 3"]
    expect letters.count(it => it.text.starts_with(notes_changed)) == 1
  })
}
