import calls { Edit, Seen }
import tasks
import server/scenarios { Checkpoint, checkpoint, kill, set_peer, start, wait }
import ./cast { arrival, Cast, key_place, wait_until }
import ./entry
import ./examples { biscuit, clock_time, evening, march, morning }
import ./friends
import ./histories { History, World }
import ./inbox { forbidden, letters_to, listed, notices_since, restart_with_relay }
import ./letters { Letter }
import ./main { play }
import ./plans
import ./trip_details { Details }
import ./trips
import ./diary

with scenarios

test "confirming mails each helper their own times, but not how to get in" {
  play(() => {
    cast = Cast()
    since = checkpoint()
    cast.pick_all()
    cast.confirm()
    wait(30s)
    [letter] = notices_since(since, to: "bo") else panic("Bo gets one letter")
    expect listed(letter)
      == ["Tuesday evening, March 2, at 7:30 PM", "Wednesday evening, March 3, at 8:00 PM"]
    expect letter.text.contains("https://app.example{cast.path()}")
      and not letter.text.contains(key_place)
    expect letters_to("ann", since).is_empty()
  })
}

test "a withdrawal is mailed to everyone else, even if the server crashes first" {
  play(() => {
    (cast, since) = (Cast.with_di(), checkpoint())
    set_peer("smtp", :down)
    cast.withdraw(cast.cy, morning(3))
    wait(1s)
    kill()
    set_peer("smtp", :ok)
    start([])
    wait(10m)
    for name in ["ann", "bo"] {
      expect letters_to(name, since)
        .any(it => it.text.starts_with("Nobody is coming on:\n- Wednesday morning"))
    }

    expect letters_to("cy", since).is_empty()
  })
}

const called_off = "Please don't come for your visits to Biscuit on the trip of March 2 to March 4."

test "friends are told of the visits that a removal or a longer trip leaves uncovered" {
  play(() => {
    (cast, since) = (Cast.with_di(), checkpoint())
    cast.ann.send(Server.friends.remove(cast.trip_id, Seen.of(cast.friend("Cy"))))
    expect letters_to("bo", since)
        .map(it => it.text.starts_with("Nobody is coming on:\n- Wednesday morning"))
      == [true]
    expect letters_to("cy", since).map(it => it.text.starts_with(called_off)) == [true]

    later = checkpoint()
    longer = Edit.of(biscuit(), Details { ..biscuit(), final_part: :evening })
    _ = cast.ann.send(Server.trips.update(cast.trip_id, longer))
    expect letters_to("bo", later).map(it => it.text.contains("- Thursday evening")) == [true]
    expect letters_to("ann", since).is_empty()
  })
}

test "an edit that uncovers no more visits mails nobody" {
  play(() => {
    cast = Cast.confirmed()
    cast.withdraw(cast.cy, morning(3))
    wait(30s)
    since = checkpoint()
    wider = Edit.of(biscuit(), Details { ..biscuit(), longest_gap: 14 })
    _ = cast.ann.send(Server.trips.update(cast.trip_id, wider))
    expect letters_to("bo", since).is_empty() and letters_to("cy", since).is_empty()
  })
}

test "a swap is mailed to both helpers, and a deleted trip to all of them" {
  play(() => {
    (cast, since) = (Cast.with_di(), checkpoint())
    cast.offer_and_pick("Bo", morning(4), "07:00-09:00")
    cast.confirm()
    expect letters_to("bo", since).map(it => it.text.contains("Thursday morning")) == [true]
    expect letters_to("cy", since).map(listed)
      == [["Thursday morning, March 4", "Wednesday morning, March 3, at 8:30 AM"]]

    later = checkpoint()
    cast.ann.send(Server.trips.delete(cast.trip_id, Seen.of(4)))
    for name in ["bo", "cy"] {
      expect letters_to(name, later).map(it => it.text.starts_with(called_off)) == [true]
    }
  })
}

test "a helper whose time moves is mailed the new one" {
  play(() => {
    (cast, since) = (Cast.with_di(), checkpoint())
    cast.pick("Bo", evening(3))
    cast.confirm()
    expect letters_to("bo", since).is_empty()  // Bo was picked again, but kept the time.

    // Cy's earlier time on Wednesday brings Bo's evening forward.
    cast.withdraw(cast.cy, morning(3))
    cast.offer_and_pick("Cy", morning(3), "05:00-06:45")
    cast.pick("Bo", evening(3))
    wait(30s)
    later = checkpoint()
    cast.confirm()
    expect cast.bookings() == ["Bo 19:30", "Cy 06:45", "Bo 19:45", "Cy 07:45"]
    [letter] = letters_to("bo", later) else panic("Bo gets one letter")
    expect listed(letter) == [
      "Tuesday evening, March 2, at 7:30 PM",
      "Wednesday evening, March 3, at 7:45 PM (changed)",
    ]
    expect letters_to("ann", later).is_empty()
  })
}

test "a helper whose visits are all over isn't told that they're canceled" {
  play(() => {
    cast = Cast.confirmed()
    wait_until(4, "00:00")  // Only Cy has a visit to come.
    since = checkpoint()
    cast.ann.send(Server.trips.delete(cast.trip_id, Seen.of(4)))
    expect letters_to("cy", since).size == 1 and letters_to("bo", since).is_empty()
  })
}

test "reopening tells the helpers, while offers and ticks mail nobody" {
  play(() => {
    (cast, since) = (Cast.with_di(), checkpoint())
    cast.offer(cast.cy, evening(2), "18:00-20:00")
    cast.withdraw(cast.cy, evening(2))
    wait_until(2, "19:30")
    cast.tick_off_on_time(cast.bo, evening(2))
    wait(30s)
    expect notices_since(since).is_empty()
    cast.ann.send(Server.plans.reopen(cast.trip_id))
    expect letters_to("cy", since)
        .map(it => it.text.contains("You have no confirmed visits ahead."))
      == [true]
  })
}

test "a newer letter waits until the relay has taken the older one" {
  play(() => {
    (cast, since) = (Cast.with_di(), checkpoint())
    set_peer("smtp", :slow(20s))
    cast.ann.send(Server.plans.reopen(cast.trip_id))
    wait(2s)
    set_peer("smtp", :ok)
    cast.confirm()
    wait(10s)
    expect since.outgoing_calls("MAIL bo@example.com").size == 1
    expect letters_to("bo", since).map(it => it.text.contains("at 7:30 PM")) == [false, true]
  })
}

// ## Visits that are lost or moved

const visits_changed = "Your visits for Biscuit have changed"
const read_first = "Read the current care notes and entry instructions on the trip first."

test "a replaced helper is first told not to come, and a time that moved is marked" {
  play(() => {
    cast = Cast.with_di()
    cast.offer(cast.di(), morning(4), "06:00-06:30")
    since = checkpoint()
    cast.pick("Di", morning(4))
    cast.pick("Bo", evening(3))
    cast.confirm()
    expect letters_to("cy", since) == [
      Letter {
        subject: visits_changed,
        text: """
          Please don't come on:
          - Thursday morning, March 4

          Your visits, by the clocks in UTC:
          - Wednesday morning, March 3, at 8:30 AM

          Read the current care notes and entry instructions on the trip first.
          """,
      },
    ]

    expect letters_to("bo", since) == [
      Letter {
        subject: visits_changed,
        text: """
          Your visits, by the clocks in UTC:
          - Tuesday evening, March 2, at 7:30 PM
          - Wednesday evening, March 3, at 7:30 PM (changed)

          Read the current care notes and entry instructions on the trip first.
          """,
      },
    ]

    expect letters_to("di", since) == [
      Letter {
        subject: "Visits for Biscuit",
        text: "Your visits, by the clocks in UTC:\n- Thursday morning, March 4, at 6:30 AM\n\n{read_first}",
      },
    ]
  })
}

test "reopening names every visit that each helper has lost" {
  play(() => {
    (cast, since) = (Cast.with_di(), checkpoint())
    cast.ann.send(Server.plans.reopen(cast.trip_id))
    expect letters_to("bo", since).map(forbidden)
      == [["Tuesday evening, March 2", "Wednesday evening, March 3"]]
    expect letters_to("cy", since).map(forbidden)
      == [["Wednesday morning, March 3", "Thursday morning, March 4"]]
  })
}

test "a shorter trip names the visit that it drops, ahead of one that needs someone" {
  play(() => {
    cast = Cast.confirmed()
    cast.withdraw(cast.bo, evening(2))
    wait(30s)
    since = checkpoint()
    shorter = Details { ..biscuit(), final_date: march(3), final_part: :evening }
    cast.revise(shorter)
    [letter] = letters_to("cy", since) else panic("Cy gets one letter")
    expect letter.subject == visits_changed and forbidden(letter) == ["Thursday morning, March 4"]
    expect letter.text.contains("Nobody is coming on:\n- Tuesday evening, March 2")
    expect letters_to("bo", since).is_empty()
  })
}

// Ann gives Bo's Wednesday evening to Cy while the relay is down.
fn swapped_in_outage() -> (Cast, Checkpoint) {
  (cast, since) = (Cast.with_di(), checkpoint())
  set_peer("smtp", :down)
  cast.offer_and_pick("Cy", evening(3), "19:00-21:00")
  cast.confirm()
  (cast, since)
}

test "a visit that's given back before the mail goes is only forbidden to whoever lost it last" {
  (hours, line) = each(
    ("18:00-20:00", "Wednesday evening, March 3, at 8:00 PM"),
    ("18:00-19:45", "Wednesday evening, March 3, at 7:45 PM (changed)"),
  )

  play(() => {
    (cast, since) = swapped_in_outage()
    cast.offer_and_pick("Bo", evening(3), hours)
    cast.confirm()
    restart_with_relay()
    letters = letters_to("bo", since)
    expect letters.all(it => not it.text.contains("don't"))
      and letters.any(it => listed(it).has(line))
    expect letters_to("cy", since).flat_map(forbidden) == ["Wednesday evening, March 3"]
  })
}

test "a replaced helper is still told not to come once their replacement has been" {
  play(() => {
    (cast, since) = swapped_in_outage()
    wait_until(3, "19:00")  // Bo thinks that they're due at 20:00.
    cast.tick_off(cast.cy, evening(3), arrival(3, "19:00"))
    restart_with_relay()
    expect letters_to("bo", since).map(forbidden) == [["Wednesday evening, March 3"]]
  })
}

test "the news of a lost visit outlasts a relay that's down for days" {
  play(() => {
    (_, since) = swapped_in_outage()
    wait_until(5, "13:00")
    restart_with_relay()
    expect letters_to("bo", since).map(forbidden) == [["Wednesday evening, March 3"]]
  })
}

test "a notice that an earlier release queued is read as having no news and no days" {
  saved = `{"trip_id":"trip","cat":"Biscuit","user_id":"bo"}`
  notice = json.decode_saved<Notice>(saved)
  expect notice.news == News {} and notice.days is none and notice.lapse is none
  expect notice.double_doses.is_empty()
}

// After each step, this writes every letter that has been queued so far, as if the relay had been
// down until then.
test "however late the mail is, it names each visit that was taken, and none that's to be made" (
  history: History,
) {
  id = each("bo", "cy")
  var world = World(history.season), queued = List<News>(), taken = Set<Slot>()
  for step in history.steps() {
    next = world.after(step) else continue
    if recipients(step.actor(), world.trip, next.trip, none, next.now).has(id) {
      queued.push(news_for(world.trip, next.trip, none, id, next.now))
    }

    own = next.trip.rota.visits.filter(visit => visit.helper_id == id).map(visit => visit.slot)
    for i, was in world.trip.rota.visits {
      is_lost = was.helper_id == id and not own.has(was.slot)
      if is_lost and world.trip.rota.is_to_come(i, next.now) and step.actor() == "ann" {
        taken.add(was.slot)
      }
    }

    world = next
    var named = List<Text>()
    for news in queued {
      letter = letters.update(world.trip, id, news, "https://app.example/trip", world.now)
      lost = forbidden(letter).filter(line => not line.contains("(Called off"))
      expect lost.is_empty() or letter.subject == visits_changed
      named += lost
    }

    for slot in own { expect not named.has(slot.label()) }
    for slot in taken { expect own.has(slot) or named.has(slot.label()) }
  }
}

// ## Care notes and entry instructions

const notes_changed = "The care notes have changed. Read them on the trip before your next visit."

fn with_new_dose() -> Details {
  Details { ..biscuit(), care_notes: "Half a tin, then 1 unit." }
}

test "new care notes are mailed to the helpers alone, with neither dose, and only once" {
  play(() => {
    cast = Cast.with_di()
    cast.offer(cast.di(), morning(4), "06:00-08:00")
    since = checkpoint()
    cast.revise(with_new_dose())
    for name in ["bo", "cy"] {
      [letter] = letters_to(name, since) else panic("each helper gets one letter")
      expect letter.subject == "The care notes for Biscuit have changed"
      expect letter.text.starts_with(notes_changed)
    }

    expect since.places_reached("unit").is_empty()
    cast.revise(with_new_dose())
    wait(30s)
    expect since.outgoing_calls("MAIL").size == 2
  })
}

test "new entry instructions are mailed only to a helper who is still to come, with neither text" {
  play(() => {
    cast = Cast.confirmed()
    wait_until(3, "20:00")
    for slot in [evening(2), evening(3)] { cast.tick_off_on_time(cast.bo, slot) }

    since = checkpoint()
    _ = cast.ann.send(Server.entry.write(cast.trip_id, Edit.of(key_place, "Lockbox 2580")))
    expect letters_to("cy", since) == [
      Letter {
        subject: "The entry instructions for Biscuit have changed",
        text: """
          The entry instructions have changed. Read them on the trip before your next visit.

          Your visits, by the clocks in UTC:
          - Thursday morning, March 4, at 7:45 AM

          Read the current care notes and entry instructions on the trip first.
          """,
      },
    ]

    expect since.places_reached(key_place).is_empty() and since.places_reached("Lockbox").is_empty()
    _ = cast.ann.send(Server.entry.write(cast.trip_id, Edit.of("Lockbox 2580", "Lockbox 2580")))
    wait(30s)
    expect since.outgoing_calls("MAIL").size == 1
  })
}

test "one edit that drops a visit and changes the dose says both, with the visit first" {
  play(() => {
    (cast, since) = (Cast.with_di(), checkpoint())
    cast.revise(Details { ..with_new_dose(), final_date: march(3) })
    [letter] = letters_to("bo", since) else panic("Bo gets one letter")
    expect letter.subject == "Your visits and the care notes for Biscuit have changed"
    expect letter.text.starts_with(
      "Please don't come on:\n- Wednesday evening, March 3\n\n{notes_changed}"
    )
  })
}

test "a friend with no visit hears of a longer trip, but not of its new dose" {
  play(() => {
    (cast, since) = (Cast.with_di(), checkpoint())
    cast.revise(Details { ..with_new_dose(), final_part: :evening })
    expect letters_to("di", since).map(it => it.subject) == ["Biscuit needs a visitor"]
    expect letters_to("bo", since).map(it => it.text.starts_with("{notes_changed}\n\nNobody"))
      == [true]
  })
}

test "a lost visit and new care notes both outlast an outage and a restart" {
  play(() => {
    (cast, since) = swapped_in_outage()
    cast.revise(with_new_dose())
    restart_with_relay()
    letters = letters_to("bo", since)
    expect letters.flat_map(forbidden) == ["Wednesday evening, March 3"]
    expect letters.count(it => it.text.starts_with(notes_changed)) == 1
  })
}

test "new care notes are still told of if the plan is reopened before the mail goes" {
  play(() => {
    (cast, since) = (Cast.with_di(), checkpoint())
    set_peer("smtp", :down)
    cast.revise(with_new_dose())
    cast.ann.send(Server.plans.reopen(cast.trip_id))
    restart_with_relay()
    expect letters_to("bo", since).count(it => it.text.starts_with(notes_changed)) == 1
  })
}

test "whoever is given a visit is told to read the notes first, which may have changed unannounced" {
  play(() => {
    cast = Cast.confirmed()
    cast.ann.send(Server.plans.reopen(cast.trip_id))
    cast.revise(with_new_dose())
    wait(30s)
    since = checkpoint()
    cast.confirm()
    for name in ["bo", "cy"] {
      expect letters_to(name, since).map(it => it.text.ends_with(read_first)) == [true]
    }

    expect since.places_reached("unit").is_empty() and since.places_reached(key_place).is_empty()
  })
}

test "a swap, new notes and a new door code at the same moment are each told of" {
  play(() => {
    (cast, since) = (Cast.with_di(), checkpoint())
    cast.offer_and_pick("Cy", evening(3), "19:00-21:00")
    racers = [
      cast.ann.new_call(Server.plans.confirm(cast.trip_id, Seen.of(cast.proposal().changes))),
      cast.ann.new_call(Server.trips.update(cast.trip_id, Edit.of(biscuit(), with_new_dose()))),
      cast.ann.new_call(Server.entry.write(cast.trip_id, Edit.of(key_place, "Lockbox 2580"))),
    ]

    simulate(only: [], () => {
      expect tasks.map_index(3, i => racers[i].send().status() < 300) == [true, true, true]
      expect letters_to("bo", since).map(it => it.subject).sorted() == [
        "The care notes for Biscuit have changed",
        "The entry instructions for Biscuit have changed",
        visits_changed,
      ]
    })
  })
}

// ## Too soon and too late

const off_schedule = "A visit to Biscuit is off schedule"

test "a visit that becomes too soon is mailed to its helper and the owner, and then its new time" {
  play(() => {
    (cast, since) = (Cast.with_di(), checkpoint())
    wait_until(2, "19:29")
    set_peer("smtp", :down)
    wait_until(2, "22:00")
    cast.tick_off(cast.bo, evening(2), arrival(2, "22:00"))
    restart_with_relay()
    too_soon = "Wednesday morning, March 3, at 8:30 AM (Too soon, due from 9:00 AM to 11:00 AM)"
    expect letters_to("ann", since) == [
      Letter {
        subject: off_schedule,
        text: """
          Off schedule, going by when the visit before was really made:
          - {too_soon}

          Let times move or swap helpers, and confirm. If nothing fits, ask the vet.
          """,
      },
    ]

    expect letters_to("cy", since).map(it => (it.subject, listed(it)))
      == [(Text(off_schedule), [too_soon, too_soon, "Thursday morning, March 4, at 7:45 AM"])]
    expect letters_to("bo", since).is_empty()

    later = checkpoint()
    cast.pick("Cy", morning(3))
    cast.confirm()
    expect letters_to("cy", later).map(listed) == [
      ["Wednesday morning, March 3, at 9:00 AM (changed)", "Thursday morning, March 4, at 7:45 AM"],
    ]
    expect later.outgoing_calls("MAIL").size == 1
  })
}

test "each correction that sets, changes or clears a mark is mailed, even to whoever made it" {
  play(() => {
    cast = Cast.after_bo_came(2, "21:30", ticked_at: "23:00")
    corrections: List<(Text, Text, Text)> = [
      ("21:31", off_schedule, " (Too soon, due from 8:31 AM to 10:31 AM)"),
      ("21:45", off_schedule, " (Too soon, due from 8:45 AM to 10:45 AM)"),
      ("19:29", off_schedule, " (Too late, due from 6:29 AM to 8:29 AM)"),
      ("19:30", "A visit to Biscuit is back on schedule", ""),
    ]

    for (time, subject, mark) in corrections {
      since = checkpoint()
      cast.correct(
        if mark.is_empty() { copy cast.ann } else { copy cast.bo },
        evening(2),
        arrival(2, time),
      )
      for name in ["ann", "cy"] {
        expect letters_to(name, since).map(it => (it.subject, listed(it)[0]))
          == [(subject, "Wednesday morning, March 3, at 8:30 AM{mark}")]
      }

      expect since.outgoing_calls("MAIL").size == 2
    }

    last = checkpoint()
    cast.correct(cast.bo, evening(2), arrival(2, "20:00"))
    expect letters_to("cy", last).is_empty() and last.outgoing_calls("MAIL").is_empty()
  })
}

test "an email about new care notes marks a visit that's too soon, and losing the mark is no news" {
  play(() => {
    cast = Cast.after_bo_came(2, "23:00")
    wait(30s)
    since = checkpoint()
    cast.revise(with_new_dose())
    [letter] = letters_to("cy", since) else panic("Cy gets one letter")
    expect letter.subject == "The care notes for Biscuit have changed"
      and letter.text.starts_with(notes_changed)
    expect listed(letter)
        .filter(it => it.contains("8:30"))
        .map(it => it.ends_with("(Too soon, due from 10:00 AM to 12:00 PM)"))
      == [true, true]
    expect letters_to("ann", since).is_empty()

    wait_until(3, "09:01")
    later = checkpoint()
    cast.tick_off_on_time(cast.cy, morning(3))
    expect letters_to("ann", later).map(it => it.subject)
      == ["Two doses for Biscuit were too close together"]
    expect later.outgoing_calls("MAIL").size == 1
  })
}

test "a helper who was told to come later hears if new limits clear the mark" {
  play(() => {
    cast = Cast.after_bo_came(2, "22:00", ticked_at: "23:00")
    wait(30s)
    since = checkpoint()
    cast.revise(Details { ..biscuit(), shortest_gap: 10 })
    expect letters_to("cy", since).map(it => it.subject)
      == ["A visit to Biscuit is back on schedule"]
  })
}

test "a mark that's cleared before its mail goes isn't in it" {
  play(() => {
    cast = Cast.after_bo_came(2, "19:30", ticked_at: "23:00")
    since = checkpoint()
    set_peer("smtp", :down)
    for time in ["23:00", "19:30"] { cast.correct(cast.bo, evening(2), arrival(2, time)) }
    restart_with_relay()
    expect letters_to("cy", since).map(it => it.text.contains("Too soon")) == [false, false]
  })
}

test "a helper who is due after their half day still hears of a new dose and of losing the visit" {
  play(() => {
    cast = Cast.confirmed()
    wait_until(4, "12:15")
    cast.tick_off(cast.bo, evening(3), arrival(4, "02:00"))  // This makes Cy due from 13:00.
    wait(30s)
    since = checkpoint()
    cast.revise(with_new_dose())
    expect letters_to("cy", since).map(it => it.text.starts_with(notes_changed)) == [true]
    later = checkpoint()
    cast.revise(Details { ..with_new_dose(), final_date: march(3), final_part: :evening })
    expect letters_to("cy", later).map(forbidden) == [["Thursday morning, March 4"]]
  })
}

// ## Visits that are called off

const cys_time = "Wednesday morning, March 3, at 8:30 AM"

fn called_off_by(dose: Str) -> Text {
  "{cys_time} (Called off, since the dose at {dose} on March 3 has taken its place)"
}

test "a visit that's called off is mailed once to its helper and the owner, and to nobody else" {
  play(() => {
    cast = Cast.with_di()
    wait_until(3, "07:30")
    since = checkpoint()
    cast.tick_off(cast.bo, evening(2), arrival(3, "07:30"))
    expect letters_to("cy", since) == [
      Letter {
        subject: "Your visit to Biscuit is called off",
        text: """
          Please don't come on:
          - {called_off_by("7:30 AM")}

          Another dose would be too soon. If you've already been, tick it off with the time that you came.

          Your visits, by the clocks in UTC:
          - Thursday morning, March 4, at 7:45 AM

          {read_first}
          """,
      },
    ]

    expect letters_to("ann", since) == [
      Letter {
        subject: "A visit to Biscuit is called off",
        text: "Called off:\n- {called_off_by("7:30 AM")}\n\nAsk the vet about the next dose.",
      },
    ]

    // It stays called off, so that's no news.
    cast.correct(cast.bo, evening(2), arrival(3, "07:15"))
    wait_until(3, "19:31")
    expect notices_since(since).size == 2
  })
}

test "corrections call a visit off at over six hours too soon, and bring it back" {
  play(() => {
    cast = Cast.after_bo_came(3, "03:30", ticked_at: "07:30")
    expect cast.row(cast.ann, evening(3)).mark is none
    expect cast.row(cast.ann, morning(3)).mark is some(:due(:too_soon, hours))
      and (hours.from.time, hours.until.time) == (clock_time("14:30"), clock_time("16:30"))
    wait(30s)
    since = checkpoint()
    cast.correct(cast.bo, evening(2), arrival(3, "03:31"))
    bos_time = "Wednesday evening, March 3, at 8:00 PM"
    too_late = "{bos_time} (Too late, due from 2:31 PM to 4:31 PM)"
    expect letters_to("ann", since).map(listed) == [[called_off_by("3:31 AM"), too_late]]
    expect letters_to("bo", since).map(it => (it.subject, listed(it)[0]))
      == [(Text(off_schedule), too_late)]
    expect letters_to("cy", since).map(forbidden) == [[called_off_by("3:31 AM")]]

    later = checkpoint()
    cast.correct(cast.ann, evening(2), arrival(2, "19:30"))
    expect cast.board(cast.ann).rows.all(row => row.mark is none)
    [letter] = letters_to("cy", later) else panic("Cy gets one letter")
    expect letter.subject == "Your visit to Biscuit is no longer called off"
    expect letter.text.starts_with("Please come after all on:\n- {cys_time}\n\nYour visits")
    expect letters_to("ann", later).map(it => it.text)
      == ["No longer called off:\n- {cys_time}\n\nBack within the vet's limits:\n- {bos_time}"]
    expect letters_to("bo", later).map(it => it.subject)
      == ["A visit to Biscuit is back on schedule"]
  })
}

test "a helper who is brought back isn't asked to come at a time that's too soon or long past" {
  (day, time, rest) = each(
    (3, "03:30", " (Too soon, due from 2:30 PM to 4:30 PM)\n\nOff schedule"),
    (2, "19:30", "\n\nThat time has passed"),
  )

  play(() => {
    cast = Cast.after_bo_came(3, "07:30")
    wait_until(3, "12:30")  // Wednesday morning has ended.
    since = checkpoint()
    cast.correct(cast.bo, evening(2), arrival(day, time))
    expect letters_to("cy", since)
      .any(it => it.text.starts_with("No longer called off:\n- {cys_time}{rest}"))
  })
}

test "a helper whose overdue visit is called off after its half day is told, and isn't chased" {
  play(() => {
    cast = Cast.confirmed()
    wait_until(3, "08:00")
    set_peer("smtp", :down)
    since = checkpoint()
    wait_until(3, "13:00")  // The email that calls Cy overdue is waiting.
    cast.tick_off(cast.bo, evening(2), arrival(3, "07:30"))
    restart_with_relay()
    expect letters_to("cy", since).map(forbidden) == [[called_off_by("7:30 AM")]]
  })
}

test "an edit that changes the dose and calls a visit off says both, with the visit first" {
  play(() => {
    cast = Cast.after_bo_came(3, "03:30", ticked_at: "07:30")
    cast.withdraw(cast.bo, evening(3))
    wait(30s)
    since = checkpoint()
    cast.revise(Details { ..with_new_dose(), shortest_gap: 11.25 })
    expect letters_to("cy", since).map(it => (it.subject, forbidden(it))) == [
      (Text("Your visits and the care notes for Biscuit have changed"), [called_off_by("3:30 AM")]),
    ]
  })
}

test "an edit that changes the dose and brings a visit back has its own subject for each reader" {
  play(() => {
    cast = Cast.after_bo_came(3, "03:31")
    wait_until(3, "04:00")
    since = checkpoint()
    cast.revise(Details { ..with_new_dose(), shortest_gap: 10.75 })
    expect ["cy", "bo", "ann", "di"].map(name => letters_to(name, since).map(it => it.subject)) == [
      ["Your visits and the care notes for Biscuit have changed"],
      ["The care notes for Biscuit have changed"],
      ["A visit to Biscuit is no longer called off"],
      [],
    ]

    expect listed(letters_to("cy", since)[0])[0]
      == "{cys_time} (Too soon, due from 2:16 PM to 4:31 PM)"
  })
}

test "a late tick and the next helper's at the same moment both stand, and leave nothing called off" {
  play(() => {
    cast = Cast.confirmed()
    wait_until(3, "08:30")
    since = checkpoint()
    racers = [
      cast.bo.new_call(Server.diary.tick_off(cast.trip_id, evening(2), arrival(3, "07:30"), "")),
      cast.cy.new_call(Server.diary.tick_off(cast.trip_id, morning(3), arrival(3, "08:30"), "")),
    ]

    simulate(only: [], () => {
      expect tasks.map_index(2, i => racers[i].send().status() < 300) == [true, true]
      expect cast.board(cast.ann).rows.map(row => row.status) == [:done, :done, :covered, :covered]
      expect letters_to("bo", since).is_empty()
    })
  })
}

// As above, this writes every letter that has been queued so far after each step.
test "however late the mail is, a helper is told to stay away just while they're called off" (
  history: History,
) {
  id = each("bo", "cy")
  var world = World(history.season), queued = List<News>()
  for step in history.steps() {
    next = world.after(step) else continue
    if recipients(step.actor(), world.trip, next.trip, none, next.now).has(id) {
      queued.push(news_for(world.trip, next.trip, none, id, next.now))
    }

    world = next
    mail = queued.map(
      news => letters.update(world.trip, id, news, "https://app.example/trip", world.now)
    )
    for i, visit in world.trip.rota.visits {
      if visit.helper_id != id { continue }
      label = visit.slot.label()
      mentions = mail.flat_map(listed).filter(line => line.starts_with("{label}, at"))
      warnings = mail.flat_map(forbidden).filter(line => line.starts_with(label))
      if status.of_visit(world.trip.rota, i, world.now) is :called_off {
        // Someone who leaves stays on a visit that's over, but gets no mail while they're away.
        has_left = not world.trip.friends.has(id) or world.trip.lapsed_visits.has(visit.slot)
        expect mentions == warnings and (has_left or not warnings.is_empty())
      } else {
        expect warnings.is_empty()
      }
    }
  }
}

// The visits that a letter written now would ask for someone to make.
fn asked_for(world: World) -> List<Text> {
  letter = letters.update(world.trip, "ann", News {}, "https://app.example/trip", world.now)
  rest = letter.text.cut_text("Nobody is coming on:\n").1 else return []
  listed(Letter { ..letter, text: rest.cut_text("\n\n").0 })
}

test "no letter asks for a dose that has been given, and each new request goes to everyone else" (
  history: History,
) {
  var world = World(history.season)
  for step in history.steps() {
    next = world.after(step) else continue
    (rota, asked) = (next.trip.rota, asked_for(next))
    for i, visit in rota.visits {
      dose = rota.visits[..i].filter_map(it => it.real_time()).max() else rota.last_visit
      is_given = dose > visit.time or dose + rota.limits.shortest > visit.time + 6 * 60
      is_empty = rota.is_confirmed and visit.helper_id is none
      if is_given or not is_empty {
        expect not asked.has(visit.slot.label())
      } else if not visit.is_over(next.now) {
        expect asked.has(visit.slot.label())
      }
    }

    were_asked = asked_for(World { ..world, now: next.now })
    if asked.any(it => not were_asked.has(it)) and step is not :reopen {
      told = recipients(step.actor(), world.trip, next.trip, none, next.now)
      for id in world.trip.friends.keys() + ["ann"] { expect id == step.actor() or told.has(id) }
    }

    world = next
  }
}
