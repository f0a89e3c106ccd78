// When notices go, and that they outlast a crash. What each kind says is tested in
// lost_visits.tests, new_notes.tests, off_schedule.tests, called_off.tests, lapses.tests and
// double_doses.tests.
import calls { Edit, Seen }
import server/scenarios { checkpoint, kill, set_peer, start, wait }
import ./cast { Cast, key_place, wait_until }
import ./examples { biscuit, evening, march, morning }
import ./friends
import ./inbox { letters_to, listed, notices_since }
import ./main { play }
import ./plans
import ./trip_details { Details }
import ./trips

with scenarios

test "confirming mails each helper their own times, but not how to get in" {
  play(() => {
    cast = Cast()
    since = checkpoint()
    cast.pick_all()
    cast.confirm()
    wait(30s)
    [letter] = notices_since(since, to: "bo") else panic("Bo gets one letter")
    expect listed(letter)
      == ["Tuesday evening, March 2, at 7:30 PM", "Wednesday evening, March 3, at 8:00 PM"]
    expect letter.text.contains("https://app.example{cast.path()}")
      and not letter.text.contains(key_place)
    expect letters_to("ann", since).is_empty()
  })
}

test "a withdrawal is mailed to everyone else, even if the server crashes first" {
  play(() => {
    (cast, since) = (Cast.with_di(), checkpoint())
    set_peer("smtp", :down)
    cast.withdraw(cast.cy, morning(3))
    wait(1s)
    kill()
    set_peer("smtp", :ok)
    start([])
    wait(10m)
    for name in ["ann", "bo"] {
      expect letters_to(name, since)
        .any(it => it.text.starts_with("Nobody is coming on:\n- Wednesday morning"))
    }

    expect letters_to("cy", since).is_empty()
  })
}

const called_off = "Please don't come for your visits to Biscuit on the trip of March 2 to March 4."

test "friends are told of the visits that a removal or a longer trip leaves uncovered" {
  play(() => {
    (cast, since) = (Cast.with_di(), checkpoint())
    cast.ann.send(Server.friends.remove(cast.trip_id, Seen.of(cast.friend("Cy"))))
    expect letters_to("bo", since)
        .map(it => it.text.starts_with("Nobody is coming on:\n- Wednesday morning"))
      == [true]
    expect letters_to("cy", since).map(it => it.text.starts_with(called_off)) == [true]

    later = checkpoint()
    longer = Edit.of(biscuit(), Details { ..biscuit(), final_part: :evening })
    _ = cast.ann.send(Server.trips.update(cast.trip_id, longer))
    expect letters_to("bo", later).map(it => it.text.contains("- Thursday evening")) == [true]
    expect letters_to("ann", since).is_empty()
  })
}

test "an edit that uncovers no more visits mails nobody" {
  play(() => {
    cast = Cast.confirmed()
    cast.withdraw(cast.cy, morning(3))
    wait(30s)
    since = checkpoint()
    wider = Edit.of(biscuit(), Details { ..biscuit(), longest_gap: 14 })
    _ = cast.ann.send(Server.trips.update(cast.trip_id, wider))
    expect letters_to("bo", since).is_empty() and letters_to("cy", since).is_empty()
  })
}

test "a swap is mailed to both helpers, and a deleted trip to all of them" {
  play(() => {
    (cast, since) = (Cast.with_di(), checkpoint())
    cast.offer_and_pick("Bo", morning(4), "07:00-09:00")
    cast.confirm()
    expect letters_to("bo", since).map(it => it.text.contains("Thursday morning")) == [true]
    expect letters_to("cy", since).map(listed)
      == [["Thursday morning, March 4", "Wednesday morning, March 3, at 8:30 AM"]]

    later = checkpoint()
    cast.ann.send(Server.trips.delete(cast.trip_id, Seen.of(4)))
    for name in ["bo", "cy"] {
      expect letters_to(name, later).map(it => it.text.starts_with(called_off)) == [true]
    }
  })
}

test "a helper whose time moves is mailed the new one" {
  play(() => {
    (cast, since) = (Cast.with_di(), checkpoint())
    cast.pick("Bo", evening(3))
    cast.confirm()
    expect letters_to("bo", since).is_empty()  // Bo was picked again, but kept the time.

    // Cy's earlier time on Wednesday brings Bo's evening forward.
    cast.withdraw(cast.cy, morning(3))
    cast.offer_and_pick("Cy", morning(3), "05:00-06:45")
    cast.pick("Bo", evening(3))
    wait(30s)
    later = checkpoint()
    cast.confirm()
    expect cast.bookings() == ["Bo 19:30", "Cy 06:45", "Bo 19:45", "Cy 07:45"]
    [letter] = letters_to("bo", later) else panic("Bo gets one letter")
    expect listed(letter) == [
      "Tuesday evening, March 2, at 7:30 PM",
      "Wednesday evening, March 3, at 7:45 PM (changed)",
    ]
    expect letters_to("ann", later).is_empty()
  })
}

test "a helper whose visits are all over isn't told that they're canceled" {
  play(() => {
    cast = Cast.confirmed()
    wait_until(4, "00:00")  // Only Cy has a visit to come.
    since = checkpoint()
    cast.ann.send(Server.trips.delete(cast.trip_id, Seen.of(4)))
    expect letters_to("cy", since).size == 1 and letters_to("bo", since).is_empty()
  })
}

test "reopening tells the helpers, while offers and ticks mail nobody" {
  play(() => {
    (cast, since) = (Cast.with_di(), checkpoint())
    cast.offer(cast.cy, evening(2), "18:00-20:00")
    cast.withdraw(cast.cy, evening(2))
    wait_until(2, "19:30")
    cast.tick_off_on_time(cast.bo, evening(2))
    wait(30s)
    expect notices_since(since).is_empty()
    cast.ann.send(Server.plans.reopen(cast.trip_id))
    expect letters_to("cy", since)
        .map(it => it.text.contains("You have no confirmed visits ahead."))
      == [true]
  })
}

test "a newer letter waits until the relay has taken the older one" {
  play(() => {
    (cast, since) = (Cast.with_di(), checkpoint())
    set_peer("smtp", :slow(20s))
    cast.ann.send(Server.plans.reopen(cast.trip_id))
    wait(2s)
    set_peer("smtp", :ok)
    cast.confirm()
    wait(10s)
    expect since.outgoing_calls("MAIL bo@example.com").size == 1
    expect letters_to("bo", since).map(it => it.text.contains("at 7:30 PM")) == [false, true]
  })
}

test "a notice that an earlier release queued is read as having no news and no days" {
  saved = `{"trip_id":"trip","cat":"Biscuit","user_id":"bo"}`
  expect json.decode_saved<SavedNotice>(saved).notice()
    == Notice { trip_id: "trip", cat: "Biscuit", user_id: "bo", kind: :change(News {}, none) }
}

test "each kind of notice is saved just as the last release saved it" {
  (kind, saved) = each<(Kind, Text)>(
    (
      :change(
        News { old_bookings: [(evening(2), 1170)], rewritten: :care_notes },
        (march(2), march(4)),
      ),
      `{"trip_id":"trip","cat":"Biscuit","days":["2027-03-02","2027-03-04"],"user_id":"bo","news":{"old_bookings":[[{"date":"2027-03-02","part":"evening"},1170]],"rewritten":"care_notes","remarked":[],"were_called_off":[]},"double_doses":[]}`,
    ),
    (
      :lapse(Lapse { slot: evening(2), helper_id: "bo", time: 1170, noticed_at: 1201 }),
      `{"trip_id":"trip","cat":"Biscuit","user_id":"bo","news":{"old_bookings":[],"remarked":[],"were_called_off":[]},"lapse":{"slot":{"date":"2027-03-02","part":"evening"},"helper_id":"bo","time":1170,"noticed_at":1201},"double_doses":[]}`,
    ),
    (
      :double_doses([evening(2)]),
      `{"trip_id":"trip","cat":"Biscuit","user_id":"bo","news":{"old_bookings":[],"remarked":[],"were_called_off":[]},"double_doses":[{"date":"2027-03-02","part":"evening"}]}`,
    ),
  )

  notice = Notice { trip_id: "trip", cat: "Biscuit", user_id: "bo", kind }
  expect json.encode(notice.saved()) == saved
  expect json.decode_saved<SavedNotice>(saved).notice() == notice
}
