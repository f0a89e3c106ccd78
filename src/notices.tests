import calls { Edit, Seen }
import server/scenarios { Checkpoint, checkpoint, kill, set_peer, start, wait }
import ./cast { Cast, key_place }
import ./diary
import ./examples { biscuit, evening, morning }
import ./friends
import ./main { play }
import ./plans
import ./trip_details { Details }
import ./trips

with scenarios

fn mail_to(name: Str, since: Checkpoint) -> List<Text> {
  wait(30s)
  since.outgoing_calls("MAIL {name}@example.com").map(call => call.body.replace("\r", ""))
}

// Waits for the mail about the confirmation to have gone.
fn settled_cast() -> (Cast, Checkpoint) {
  cast = Cast.confirmed()
  wait(30s)
  (cast, checkpoint())
}

test "confirming mails each helper their own times, but not how to get in" {
  play(() => {
    cast = Cast()
    since = checkpoint()
    cast.pick_all()
    cast.confirm()
    [letter] = mail_to("bo", since) else panic("Bo gets one letter")
    expect letter.lines().filter(line => line.starts_with("- "))
      == ["- Tuesday evening, March 2, at 7:30 PM", "- Wednesday evening, March 3, at 8:00 PM"]
    expect letter.contains("https://app.example{cast.path()}") and not letter.contains(key_place)
    expect mail_to("ann", since).is_empty()
  })
}

test "a withdrawal is mailed to everyone else, even if the server crashes first" {
  play(() => {
    (cast, since) = settled_cast()
    set_peer("smtp", :down)
    cast.withdraw(cast.cy, morning(3))
    wait(1s)
    kill()
    set_peer("smtp", :ok)
    start([])
    wait(10m)
    for name in ["ann", "bo"] {
      expect mail_to(name, since)
        .any(it => it.starts_with("Nobody is coming on:\n- Wednesday morning"))
    }

    expect mail_to("cy", since).is_empty()
  })
}

test "friends are told of the visits that a removal or a longer trip leaves uncovered" {
  play(() => {
    (cast, since) = settled_cast()
    cast.ann.send(Server.friends.remove(cast.trip_id, Seen.of(cast.friend("Cy"))))
    expect mail_to("bo", since)
        .map(it => it.starts_with("Nobody is coming on:\n- Wednesday morning"))
      == [true]
    expect mail_to("cy", since).map(it => it.contains("Please don't visit Biscuit.")) == [true]

    later = checkpoint()
    longer = Edit.of(biscuit(), Details { ..biscuit(), final_part: :evening })
    _ = cast.ann.send(Server.trips.update(cast.trip_id, longer))
    expect mail_to("bo", later).map(it => it.contains("- Thursday evening")) == [true]
    expect mail_to("ann", since).is_empty()
  })
}

test "an edit that uncovers no more visits mails nobody" {
  play(() => {
    cast = Cast.confirmed()
    cast.withdraw(cast.cy, morning(3))
    wait(30s)
    since = checkpoint()
    wider = Edit.of(biscuit(), Details { ..biscuit(), longest_gap: 14 })
    _ = cast.ann.send(Server.trips.update(cast.trip_id, wider))
    expect mail_to("bo", since).is_empty() and mail_to("cy", since).is_empty()
  })
}

test "a swap is mailed to both helpers, and a deleted trip to all of them" {
  play(() => {
    (cast, since) = settled_cast()
    cast.offer_and_pick("Bo", morning(4), "07:00-09:00")
    cast.confirm()
    expect mail_to("bo", since).map(it => it.contains("Thursday morning")) == [true]
    expect mail_to("cy", since).map(it => it.contains("Thursday morning")) == [false]

    later = checkpoint()
    cast.ann.send(Server.trips.delete(cast.trip_id, Seen.of(4)))
    for name in ["bo", "cy"] {
      expect mail_to(name, later).map(it => it.contains("Please don't visit Biscuit.")) == [true]
    }
  })
}

test "a helper whose time moves is mailed the new one" {
  play(() => {
    (cast, since) = settled_cast()
    cast.pick("Bo", evening(3))
    cast.confirm()
    expect mail_to("bo", since).is_empty()  // Bo was picked again, but kept the time.

    // Cy's earlier time on Wednesday brings Bo's evening forward.
    cast.withdraw(cast.cy, morning(3))
    cast.offer_and_pick("Cy", morning(3), "05:00-06:45")
    cast.pick("Bo", evening(3))
    wait(30s)
    later = checkpoint()
    cast.confirm()
    expect cast.bookings() == ["Bo 19:30", "Cy 06:45", "Bo 19:45", "Cy 07:45"]
    [letter] = mail_to("bo", later) else panic("Bo gets one letter")
    expect letter.lines().filter(line => line.starts_with("- "))
      == ["- Tuesday evening, March 2, at 7:30 PM", "- Wednesday evening, March 3, at 7:45 PM"]
    expect mail_to("ann", later).is_empty()
  })
}

test "a helper whose visits are all over isn't told that they're canceled" {
  play(() => {
    cast = Cast.confirmed()
    wait(63h)  // It's now midnight after Wednesday, and only Cy has a visit to come.
    since = checkpoint()
    cast.ann.send(Server.trips.delete(cast.trip_id, Seen.of(4)))
    expect mail_to("cy", since).size == 1 and mail_to("bo", since).is_empty()
  })
}

test "reopening tells the helpers, while offers and ticks mail nobody" {
  play(() => {
    (cast, since) = settled_cast()
    cast.offer(cast.cy, evening(2), "18:00-20:00")
    cast.withdraw(cast.cy, evening(2))
    wait(34h + 30m)
    cast.bo.send(Server.diary.tick_off(cast.trip_id, evening(2), ""))
    wait(30s)
    expect since.outgoing_calls("MAIL").is_empty()
    cast.ann.send(Server.plans.reopen(cast.trip_id))
    expect mail_to("cy", since).map(it => it.contains("You have no confirmed visits ahead."))
      == [true]
  })
}

test "a newer letter waits until the relay has taken the older one" {
  play(() => {
    (cast, since) = settled_cast()
    set_peer("smtp", :slow(20s))
    cast.ann.send(Server.plans.reopen(cast.trip_id))
    wait(2s)
    set_peer("smtp", :ok)
    cast.confirm()
    wait(10s)
    expect since.outgoing_calls("MAIL bo@example.com").size == 1
    expect mail_to("bo", since).map(it => it.contains("at 7:30 PM")) == [false, true]
  })
}
