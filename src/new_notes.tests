// The mail about new care notes and entry instructions.
import calls { Edit, Seen }
import tasks
import server/scenarios { checkpoint, set_peer, wait }
import ./cast { Cast, key_place, wait_until }
import ./entry
import ./examples { biscuit, evening, march, morning, with_new_dose }
import ./inbox { letters_to, notes_changed, read_first, restart_with_relay, visits_changed }
import ./letters { Letter }
import ./main { play }
import ./plans
import ./trip_details { Details }
import ./trips

with scenarios

test "new care notes are mailed to the helpers alone, with neither dose, and only once" {
  play(() => {
    cast = Cast.with_di()
    cast.offer(cast.di(), morning(4), "06:00-08:00")
    since = checkpoint()
    cast.revise(with_new_dose())
    for name in ["bo", "cy"] {
      [letter] = letters_to(name, since) else panic("each helper gets one letter")
      expect letter.subject == "The care notes for Biscuit have changed"
      expect letter.text.starts_with(notes_changed)
    }

    expect since.places_reached("unit").is_empty()
    cast.revise(with_new_dose())
    wait(30s)
    expect since.outgoing_calls("MAIL").size == 2
  })
}

test "new entry instructions are mailed only to a helper who is still to come, with neither text" {
  play(() => {
    cast = Cast.confirmed()
    wait_until(3, "20:00")
    for slot in [evening(2), evening(3)] { cast.tick_off_on_time(cast.bo, slot) }

    since = checkpoint()
    _ = cast.ann.send(Server.entry.write(cast.trip_id, Edit.of(key_place, "Lockbox 2580")))
    expect letters_to("cy", since) == [
      Letter {
        subject: "The entry instructions for Biscuit have changed",
        text: """
          The entry instructions have changed. Read them on the trip before your next visit.

          Your visits, by the clocks in UTC:
          - Thursday morning, March 4, at 7:45 AM

          Read the current care notes and entry instructions on the trip first.
          """,
      },
    ]

    expect since.places_reached(key_place).is_empty() and since.places_reached("Lockbox").is_empty()
    _ = cast.ann.send(Server.entry.write(cast.trip_id, Edit.of("Lockbox 2580", "Lockbox 2580")))
    wait(30s)
    expect since.outgoing_calls("MAIL").size == 1
  })
}

test "one edit that drops a visit and changes the dose says both, with the visit first" {
  play(() => {
    (cast, since) = (Cast.with_di(), checkpoint())
    cast.revise(Details { ..with_new_dose(), final_date: march(3) })
    [letter] = letters_to("bo", since) else panic("Bo gets one letter")
    expect letter.subject == "Your visits and the care notes for Biscuit have changed"
    expect letter.text.starts_with(
      "Please don't come on:\n- Wednesday evening, March 3\n\n{notes_changed}"
    )
  })
}

test "a friend with no visit hears of a longer trip, but not of its new dose" {
  play(() => {
    (cast, since) = (Cast.with_di(), checkpoint())
    cast.revise(Details { ..with_new_dose(), final_part: :evening })
    expect letters_to("di", since).map(it => it.subject) == ["Biscuit needs a visitor"]
    expect letters_to("bo", since).map(it => it.text.starts_with("{notes_changed}\n\nNobody"))
      == [true]
  })
}

test "new care notes are still told of if the plan is reopened before the mail goes" {
  play(() => {
    (cast, since) = (Cast.with_di(), checkpoint())
    set_peer("smtp", :down)
    cast.revise(with_new_dose())
    cast.ann.send(Server.plans.reopen(cast.trip_id))
    restart_with_relay()
    expect letters_to("bo", since).count(it => it.text.starts_with(notes_changed)) == 1
  })
}

test "whoever is given a visit is told to read the notes first, which may have changed unannounced" {
  play(() => {
    cast = Cast.confirmed()
    cast.ann.send(Server.plans.reopen(cast.trip_id))
    cast.revise(with_new_dose())
    wait(30s)
    since = checkpoint()
    cast.confirm()
    for name in ["bo", "cy"] {
      expect letters_to(name, since).map(it => it.text.ends_with(read_first)) == [true]
    }

    expect since.places_reached("unit").is_empty() and since.places_reached(key_place).is_empty()
  })
}

test "a swap, new notes and a new door code at the same moment are each told of" {
  play(() => {
    (cast, since) = (Cast.with_di(), checkpoint())
    cast.offer_and_pick("Cy", evening(3), "19:00-21:00")
    racers = [
      cast.ann.new_call(Server.plans.confirm(cast.trip_id, Seen.of(cast.proposal().changes))),
      cast.ann.new_call(Server.trips.update(cast.trip_id, Edit.of(biscuit(), with_new_dose()))),
      cast.ann.new_call(Server.entry.write(cast.trip_id, Edit.of(key_place, "Lockbox 2580"))),
    ]

    simulate(only: [], () => {
      expect tasks.map_index(3, i => racers[i].send().status() < 300) == [true, true, true]
      expect letters_to("bo", since).map(it => it.subject).sorted() == [
        "The care notes for Biscuit have changed",
        "The entry instructions for Biscuit have changed",
        visits_changed,
      ]
    })
  })
}
