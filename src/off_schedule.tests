// The mail about visits that are too soon or too late.
import server/scenarios { checkpoint, set_peer, wait }
import ./cast { arrival, Cast, wait_until }
import ./examples { biscuit, evening, march, morning, with_new_dose }
import ./inbox { forbidden, letters_to, listed, notes_changed, off_schedule, restart_with_relay }
import ./letters { Letter }
import ./main { play }
import ./trip_details { Details }

with scenarios

test "a visit that becomes too soon is mailed to its helper and the owner, and then its new time" {
  play(() => {
    (cast, since) = (Cast.with_di(), checkpoint())
    wait_until(2, "19:29")
    set_peer("smtp", :down)
    wait_until(2, "22:00")
    cast.tick_off(cast.bo, evening(2), arrival(2, "22:00"))
    restart_with_relay()
    too_soon = "Wednesday morning, March 3, at 8:30 AM (Too soon, due from 9:00 AM to 11:00 AM)"
    expect letters_to("ann", since) == [
      Letter {
        subject: off_schedule,
        text: """
          Off schedule, going by when the visit before was really made:
          - {too_soon}

          Let times move or swap helpers, and confirm. If nothing fits, ask the vet.
          """,
      },
    ]

    expect letters_to("cy", since).map(it => (it.subject, listed(it)))
      == [(Text(off_schedule), [too_soon, too_soon, "Thursday morning, March 4, at 7:45 AM"])]
    expect letters_to("bo", since).is_empty()

    later = checkpoint()
    cast.pick("Cy", morning(3))
    cast.confirm()
    expect letters_to("cy", later).map(listed) == [
      ["Wednesday morning, March 3, at 9:00 AM (changed)", "Thursday morning, March 4, at 7:45 AM"],
    ]
    expect later.outgoing_calls("MAIL").size == 1
  })
}

test "each correction that sets, changes or clears a mark is mailed, even to whoever made it" {
  play(() => {
    cast = Cast.after_bo_came(2, "21:30", ticked_at: "23:00")
    corrections: List<(Text, Text, Text)> = [
      ("21:31", off_schedule, " (Too soon, due from 8:31 AM to 10:31 AM)"),
      ("21:45", off_schedule, " (Too soon, due from 8:45 AM to 10:45 AM)"),
      ("19:29", off_schedule, " (Too late, due from 6:29 AM to 8:29 AM)"),
      ("19:30", "A visit to Biscuit is back on schedule", ""),
    ]

    for (time, subject, mark) in corrections {
      since = checkpoint()
      cast.correct(
        if mark.is_empty() { copy cast.ann } else { copy cast.bo },
        evening(2),
        arrival(2, time),
      )
      for name in ["ann", "cy"] {
        expect letters_to(name, since).map(it => (it.subject, listed(it)[0]))
          == [(subject, "Wednesday morning, March 3, at 8:30 AM{mark}")]
      }

      expect since.outgoing_calls("MAIL").size == 2
    }

    last = checkpoint()
    cast.correct(cast.bo, evening(2), arrival(2, "20:00"))
    expect letters_to("cy", last).is_empty() and last.outgoing_calls("MAIL").is_empty()
  })
}

test "an email about new care notes marks a visit that's too soon, and losing the mark is no news" {
  play(() => {
    cast = Cast.after_bo_came(2, "23:00")
    wait(30s)
    since = checkpoint()
    cast.revise(with_new_dose())
    [letter] = letters_to("cy", since) else panic("Cy gets one letter")
    expect letter.subject == "The care notes for Biscuit have changed"
      and letter.text.starts_with(notes_changed)
    expect listed(letter)
        .filter(it => it.contains("8:30"))
        .map(it => it.ends_with("(Too soon, due from 10:00 AM to 12:00 PM)"))
      == [true, true]
    expect letters_to("ann", since).is_empty()

    wait_until(3, "09:01")
    later = checkpoint()
    cast.tick_off_on_time(cast.cy, morning(3))
    expect letters_to("ann", later).map(it => it.subject)
      == ["Two doses for Biscuit were too close together"]
    expect later.outgoing_calls("MAIL").size == 1
  })
}

test "a helper who was told to come later hears if new limits clear the mark" {
  play(() => {
    cast = Cast.after_bo_came(2, "22:00", ticked_at: "23:00")
    wait(30s)
    since = checkpoint()
    cast.revise(Details { ..biscuit(), shortest_gap: 10 })
    expect letters_to("cy", since).map(it => it.subject)
      == ["A visit to Biscuit is back on schedule"]
  })
}

test "a mark that's cleared before its mail goes isn't in it" {
  play(() => {
    cast = Cast.after_bo_came(2, "19:30", ticked_at: "23:00")
    since = checkpoint()
    set_peer("smtp", :down)
    for time in ["23:00", "19:30"] { cast.correct(cast.bo, evening(2), arrival(2, time)) }
    restart_with_relay()
    expect letters_to("cy", since).map(it => it.text.contains("Too soon")) == [false, false]
  })
}

test "a helper who is due after their half day still hears of a new dose and of losing the visit" {
  play(() => {
    cast = Cast.confirmed()
    wait_until(4, "12:15")
    cast.tick_off(cast.bo, evening(3), arrival(4, "02:00"))  // This makes Cy due from 13:00.
    wait(30s)
    since = checkpoint()
    cast.revise(with_new_dose())
    expect letters_to("cy", since).map(it => it.text.starts_with(notes_changed)) == [true]
    later = checkpoint()
    cast.revise(Details { ..with_new_dose(), final_date: march(3), final_part: :evening })
    expect letters_to("cy", later).map(forbidden) == [["Thursday morning, March 4"]]
  })
}
