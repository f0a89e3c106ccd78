import calls { Seen }
import server/scenarios { Checkpoint, checkpoint, kill, set_peer, start, wait }
import ./cast { arrival, Cast, wait_until }
import ./examples { evening, morning }
import ./histories { History, World }
import ./inbox { letters_to, notices_since, restart_with_relay }
import ./main { play }
import ./trips

with scenarios

const to_owner = "A visit to Biscuit is overdue"
const to_helper = "Your visit to Biscuit is overdue"
const missed = "A visit to Biscuit was missed"

fn subjects(name: Str, since: Checkpoint) -> List<Text> {
  letters_to(name, since).map(letter => letter.subject)
}

// It's 19:00 on Tuesday, and Bo is due at 19:30.
fn before_bos_visit() -> (Cast, Checkpoint) {
  cast = Cast.with_di()
  wait_until(2, "19:00")
  (cast, checkpoint())
}

test "an overdue visit is mailed to its helper and the owner alone, once, with no app open" {
  play(() => {
    (cast, since) = before_bos_visit()
    wait_until(2, "20:00")
    expect since.outgoing_calls("MAIL").is_empty()
    wait_until(2, "20:02")
    expect subjects("ann", since) == [to_owner] and subjects("bo", since) == [to_helper]
    for name in ["ann", "bo"] {
      expect letters_to(name, since)[0].text
        .contains("on Tuesday evening, March 2, confirmed for 7:30 PM")
    }

    kill()
    start([])
    cast.offer(cast.cy, evening(3), "18:00-20:00")
    wait_until(3, "02:04")
    expect since.outgoing_calls("MAIL").size == 2
  })
}

test "it goes when the server or the relay is back" {
  is_server_down = each(true, false)
  play(() => {
    (_, since) = before_bos_visit()
    if is_server_down { kill() } else { set_peer("smtp", :down) }
    wait_until(2, "21:00")
    if is_server_down { start([]) } else { set_peer("smtp", :ok) }
    wait(if is_server_down { 1m } else { 15m })
    expect subjects("ann", since) == [to_owner] and subjects("bo", since) == [to_helper]
  })
}

type Ending = ticked_off | withdrawn | later_tick | deleted

test "it doesn't go after an outage if the trip no longer gives that warning" {
  ending = each(Ending.ticked_off, :withdrawn, :later_tick, :deleted)
  play(() => {
    (cast, since) = before_bos_visit()
    set_peer("smtp", :down)
    wait_until(2, "20:01")
    wait(30s)  // The overdue emails are tried, and have to wait.
    match ending {
      :ticked_off => cast.tick_off_on_time(cast.bo, evening(2))
      :withdrawn => cast.withdraw(cast.bo, evening(2))
      :later_tick => {
        wait_until(3, "08:30")
        cast.tick_off_on_time(cast.cy, morning(3))
      }
      :deleted => cast.ann.send(Server.trips.delete(cast.trip_id, Seen.of(4)))
    }

    restart_with_relay()
    expect not subjects("bo", since).has(to_helper)
    expect subjects("ann", since).sorted()
      == if ending is :withdrawn { [Text(missed), "Biscuit needs a visitor"] } else { [] }
  })
}

test "it doesn't go for a visit that was due over 24 hours ago" {
  (is_server_down, is_too_old) = (each(true, false), each(true, false))
  play(() => {
    (_, since) = before_bos_visit()
    if is_server_down { kill() } else { set_peer("smtp", :down) }
    wait_until(3, if is_too_old { "19:31" } else { "19:10" })
    if is_server_down { start([]) } else { set_peer("smtp", :ok) }
    wait(15m)
    expect subjects("cy", since) == [to_helper]
    expect subjects("bo", since).size == if is_too_old { 0 } else { 1 }
  })
}

test "a missed visit is mailed to the owner alone, once no time is left for it" {
  play(() => {
    cast = Cast.confirmed()
    cast.withdraw(cast.bo, evening(2))
    wait_until(2, "20:00")  // This is when the longest gap ends.
    since = checkpoint()
    expect subjects("ann", since).is_empty()
    wait_until(2, "20:01")
    expect letters_to("ann", since).map(it => (it.subject, it.text.contains("Tuesday evening")))
      == [(Text(missed), true)]
    wait_until(3, "02:02")
    expect since.outgoing_calls("MAIL").size == 1
  })
}

test "a replacement who's overdue in turn causes a new email" {
  play(() => {
    cast = Cast.after_bo_came(2, "20:00", ticked_at: "23:00")
    wait_until(3, "09:05")  // Cy was due at 08:30.
    cast.correct(cast.bo, evening(2), arrival(2, "20:30"))
    cast.offer_and_pick("Bo", morning(3), "09:10-09:10")
    cast.offer_and_pick("Bo", evening(3), "18:00-21:00")
    cast.offer_and_pick("Cy", morning(4), "06:00-09:00")
    cast.confirm()
    wait_until(3, "09:40")
    since = checkpoint()
    wait_until(3, "09:42")
    expect subjects("ann", since) == [to_owner] and subjects("bo", since) == [to_helper]
    expect subjects("cy", since).is_empty()
  })
}

test "nobody is called overdue until 30 minutes into the due hours" {
  play(() => {
    cast = Cast.after_bo_came(2, "23:00")
    wait(30s)
    since = checkpoint()
    wait_until(3, "10:30")
    expect notices_since(since).is_empty()
    wait_until(3, "10:31")
    expect subjects("cy", since) == [to_helper]

    // It stays overdue, so that's no news.
    cast.correct(cast.bo, evening(2), arrival(2, "22:00"))
    expect subjects("cy", since) == [to_helper]
  })
}

test "a waiting email doesn't hurry a helper whose visit has since become too soon" {
  is_back_in_time = each(true, false)
  play(() => {
    cast = Cast.after_bo_came(2, "19:30", ticked_at: "23:00")
    since = checkpoint()
    set_peer("smtp", :down)
    wait_until(3, "09:05")  // Cy is overdue.
    cast.correct(cast.bo, evening(2), arrival(2, "23:00"))
    if not is_back_in_time { wait_until(3, "11:05") }
    restart_with_relay()
    expect subjects("cy", since).count(it => it == to_helper) == if is_back_in_time { 0 } else { 1 }
  })
}

test "whatever happens to a trip, no lapse begins between one look and the next" (
  history: History,
) {
  var world = World(history.season), watch = Watch {}
  for step in history.steps() {
    next = world.after(step) else continue
    for now in world.now..=next.now {
      if now % 15 > 1 { continue }  // A lapse begins a minute after some quarter hour.
      looked = watch.after_looking(world.trip.rota, now)
      if watch.next_look is some(due) and due <= now {
        watch = looked
      } else {
        expect looked.told.all(lapse => watch.told.has(lapse))
      }
    }

    world = next
    watch = watch.after_looking(world.trip.rota, world.now)
    expect watch.next_look.map(due => due > world.now) != false
  }
}
