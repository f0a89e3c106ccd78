import calls { Edit }
import tasks
import server/scenarios {
  Checkpoint, checkpoint, close, kill, listen_at, set_peer, start, wait, write_bytes,
}
import ./cast { arrival, Cast, key_place, moment_at, wait_until }
import ./diary
import ./examples { biscuit, evening, march, morning }
import ./inbox { reminders_to }
import ./main { play }
import ./trip { LongText }
import ./trip_details { Details }
import ./trips
import ./plans

with scenarios

fn subjects(name: Str, since: Checkpoint) -> List<Text> {
  reminders_to(name, since).map(it => it.subject)
}

// How many Ann, Bo, Cy and Di have had.
fn counts(since: Checkpoint) -> List<Int> {
  ["ann", "bo", "cy", "di"].map(it => reminders_to(it, since).size)
}

fn change_notes(cast: Cast, care_notes: LongText) {
  cast.revise(Details { ..biscuit(), care_notes })
}

const bos_first = "Reminder: Biscuit at 7:30 PM"
const anns_last = "was the owner's last, at 7:00 AM on Tuesday, March 2."

test "a helper alone is reminded an hour ahead, once, with a link in place of the way in" {
  play(() => {
    (cast, since) = (Cast.with_di(), checkpoint())
    wait_until(2, "18:29")
    wait(59s)
    expect counts(since) == [0, 0, 0, 0]
    wait_until(2, "18:31")
    [letter] = reminders_to("bo", since) else panic("Bo gets one reminder")
    expect letter.subject == bos_first and letter.text.contains("Tuesday evening, March 2")
    expect letter.text.contains("Half a tin, then 2 units.") and letter.text.contains(anns_last)
    expect letter.text.contains("https://app.example{cast.path()}")
    expect since.places_reached(key_place).is_empty()

    wait_until(2, "18:45")
    kill()
    start([])
    change_notes(cast, "Half a tin, then 1 unit.")
    wait_until(2, "23:00")
    expect counts(since) == [0, 1, 0, 0]
  })
}

test "a reminder has the notes, the real time and the mark as they stand, and a new time gets another" {
  play(() => {
    (cast, since) = (Cast.with_di(), checkpoint())
    wait_until(2, "22:00")
    cast.tick_off(cast.bo, evening(2), arrival(2, "22:00"))
    change_notes(cast, "Half a tin, then 1 unit.")
    wait_until(3, "07:35")
    [first] = reminders_to("cy", since) else panic("Cy gets one reminder")
    marked = "8:30 AM (Too soon, due from 9:00 AM to 11:00 AM)"
    expect first.subject == "Reminder: Biscuit at {marked}" and first.text.contains(marked)
    expect first.text.contains("then 1 unit.") and not first.text.contains("2 units")
    expect first.text.contains("was made at 10:00 PM on Tuesday, March 2.")

    wait_until(3, "07:45")
    cast.pick("Cy", morning(3))
    cast.confirm()
    wait_until(3, "07:59")
    expect counts(since) == [0, 1, 1, 0]
    wait_until(3, "08:05")
    [_, second] = reminders_to("cy", since) else panic("Cy gets a second one")
    expect second.subject == "Reminder: Biscuit at 9:00 AM" and not second.text.contains("Too soon")
  })
}

test "a reminder says that the visit just before is overdue, or was missed" {
  (has_withdrawn, lapse) = each((false, "is overdue"), (true, "was missed"))
  play(() => {
    (cast, since) = (Cast.with_di(), checkpoint())
    if has_withdrawn { cast.withdraw(cast.bo, evening(2)) }
    wait_until(3, "07:35")
    [letter] = reminders_to("cy", since) else panic("Cy gets one reminder")
    expect letter.text.contains("on Tuesday evening, March 2, {lapse}")
      and letter.text.contains(anns_last)
  })
}

test "a helper who has withdrawn gets none, and a replacement gets one at once" {
  play(() => {
    (cast, since) = (Cast.with_di(), checkpoint())
    wait_until(2, "18:00")
    cast.withdraw(cast.bo, evening(2))
    wait_until(2, "19:00")
    cast.offer(cast.di(), evening(2), "19:00-20:00")
    cast.pick("Di", evening(2))
    cast.confirm()
    wait_until(2, "19:01")
    expect subjects("di", since) == [bos_first] and counts(since) == [0, 0, 0, 1]
  })
}

test "a helper who is called off gets none, unless they're brought back before their time" {
  is_brought_back = each(false, true)
  play(() => {
    (cast, since) = (Cast.with_di(), checkpoint())
    wait_until(3, "07:00")
    cast.tick_off(cast.bo, evening(2), arrival(3, "07:00"))
    wait_until(3, "08:00")
    expect subjects("cy", since).is_empty()
    if is_brought_back {
      cast.correct(cast.ann, evening(2), arrival(2, "19:30"))
      wait_until(3, "08:05")
      expect subjects("cy", since) == ["Reminder: Biscuit at 8:30 AM"]
      return
    }

    wait_until(3, "19:05")
    [_, letter] = reminders_to("bo", since) else panic("Bo gets one for each visit")
    expect letter.subject == "Reminder: Biscuit at 8:00 PM" and subjects("cy", since).is_empty()
    expect letter.text.contains("was made at 7:00 AM on Wednesday, March 3.")
    expect not letter.text.contains("overdue") and not letter.text.contains("missed")
  })
}

test "a reopened plan reminds nobody, and confirming it again gives one reminder" {
  is_confirmed_again = each(false, true)
  play(() => {
    (cast, since) = (Cast.with_di(), checkpoint())
    cast.ann.send(Server.plans.reopen(cast.trip_id))
    if is_confirmed_again { cast.confirm() }
    wait_until(2, "23:59")
    expect counts(since) == [0, if is_confirmed_again { 1 } else { 0 }, 0, 0]
  })
}

test "after an outage it goes late, unless the confirmed time has passed" {
  is_server_down = each(true, false)
  (back_at, checked_at, count) =
    each(("19:00", "19:05", 1), ("19:28", "19:31", 1), ("19:31", "23:00", 0))
  play(() => {
    (cast, since) = (Cast.with_di(), checkpoint())
    wait_until(2, "18:00")
    if is_server_down { kill() } else { set_peer("smtp", :down) }
    wait_until(2, back_at)
    if is_server_down { start([]) } else { set_peer("smtp", :ok) }
    wait_until(2, checked_at)
    expect counts(since) == [0, count, 0, 0]
  })
}

test "a reminder that's waiting for the relay doesn't go once the visit is ticked off" {
  play(() => {
    (cast, since) = (Cast.with_di(), checkpoint())
    wait_until(2, "18:00")
    set_peer("smtp", :down)
    wait_until(2, "18:45")
    cast.tick_off(cast.bo, evening(2), arrival(2, "18:45"))
    wait_until(2, "19:00")
    set_peer("smtp", :ok)
    wait_until(2, "23:00")
    expect counts(since) == [0, 0, 0, 0]
  })
}

test "care notes reach the helper whole, whatever was typed" {
  notes: LongText = each("é".repeat(2_000), "One\n.\n.Two\rThree\u{0}\u{1b} 🐈")
  play(() => {
    (cast, since) = (Cast.with_di(), checkpoint())
    change_notes(cast, notes)
    wait_until(2, "18:35")
    expect reminders_to("bo", since)
        .map(it => it.text.replace("\n", "").contains(notes.replace("\r", "").replace("\n", "")))
      == [true]
  })
}

// ## Never twice

type Loss = swapped | reopened | dropped | called_off

// Cy loses Thursday morning, and gets it back at the same time.
fn lose_and_get_back(cast: Cast, loss: Loss) {
  match loss {
    :swapped => {
      cast.offer_and_pick("Bo", morning(4), "07:45-07:45")
      cast.confirm()
      wait(1m)
      cast.pick("Cy", morning(4))
    }
    :reopened => cast.ann.send(Server.plans.reopen(cast.trip_id))
    :dropped => {
      shorter = Details { ..biscuit(), final_date: march(3), final_part: :evening }
      _ = cast.ann.send(Server.trips.update(cast.trip_id, Edit.of(biscuit(), shorter)))
      _ = cast.ann.send(Server.trips.update(cast.trip_id, Edit.of(shorter, biscuit())))
      cast.offer_and_pick("Cy", morning(4), "07:45-07:45")
    }
    :called_off => {
      cast.tick_off(cast.bo, evening(3), arrival(4, "06:00"))
      wait(1m)
      cast.correct(cast.bo, evening(3), arrival(3, "20:00"))
      return
    }
  }

  cast.confirm()
}

test "a helper who loses a visit and gets it back has had one reminder, whenever the first could go" {
  (loss, is_relay_down) = (each(Loss.swapped, :reopened, :dropped, :called_off), each(false, true))
  play(() => {
    (cast, since) = (Cast.with_di(), checkpoint())
    wait_until(4, "06:00")
    if is_relay_down { set_peer("smtp", :down) }
    wait_until(4, "07:00")
    lose_and_get_back(cast, loss)
    if is_relay_down { set_peer("smtp", :ok) }
    wait_until(4, "07:05")
    expect cast.bookings()[3] == "Cy 07:45"
    expect subjects("cy", since) == ["Reminder: Biscuit at 8:30 AM", "Reminder: Biscuit at 7:45 AM"]
    expect subjects("bo", since).size == if loss is :swapped and not is_relay_down { 3 } else { 2 }
  })
}

test "a reminder that the relay may have taken isn't sent again" {
  trouble = each(scenarios.PeerResponse.drop, :stall)
  play(() => {
    (cast, since) = (Cast.with_di(), checkpoint())
    wait_until(2, "18:29")
    set_peer("smtp", trouble)
    wait_until(2, "18:45")
    set_peer("smtp", :ok)
    wait_until(2, "19:30")
    expect counts(since) == [0, 1, 0, 0]
  })
}

test "whatever fails as a reminder goes, nobody gets two" {
  set_time_limit(3m)
  play(() => {
    (cast, since) = (Cast.with_di(), checkpoint())
    wait_until(2, "18:28", jump: 1h)  // A shorter run leaves time for more faults.
    wait_until(2, "18:29")
    wait(59s)
    simulate(() => wait(3s))
    wait(15m)
    expect counts(since) is [0, 0 | 1, 0, 0]
  })
}

test "a correction and new notes, just as a reminder goes, leave it one reminder" {
  play(() => {
    (cast, since) = (Cast.with_di(), checkpoint())
    wait_until(3, "07:00")
    cast.tick_off(cast.bo, evening(2), arrival(3, "07:00"))
    wait_until(3, "08:00")
    correction = Edit.of(arrival(3, "07:00"), arrival(2, "19:30"))
    new_notes = Edit.of(biscuit(), Details { ..biscuit(), care_notes: "1 unit." })
    racers = [
      cast.bo.new_call(Server.diary.correct(cast.trip_id, evening(2), correction)),
      cast.ann.new_call(Server.trips.update(cast.trip_id, new_notes)),
    ]

    simulate(only: [], () => {
      expect tasks.map_index(2, i => racers[i].send().status() < 300) == [true, true]
      wait(5m)
      expect subjects("cy", since) == ["Reminder: Biscuit at 8:30 AM"]
    })
  })
}

// ## A relay that the test plays, to act in the middle of a mail

// It's 07:29 on Wednesday. Bo is overdue, and Cy's reminder is the next mail.
fn before_cys_reminder() -> Cast {
  cast = Cast.with_di()
  wait_until(3, "07:29")
  start(["SMTP=127.0.0.1:2525"])
  cast
}

fn say(line: Str) -> Text { write_bytes("relay", "{line}\r\n", 5m).bytes().utf8_lossy() }

// Returns the mail, or none if the server broke off before its end.
fn receive(answer: Str, meanwhile: fn()) -> Text? {
  listen_at("relay", 2525)
  for line in ["220 relay", "250 relay", "250 ok", "250 ok"] { _ = say(line) }
  meanwhile()
  text = say("354 go on")
  if not text.ends_with("\r\n.\r\n") { return none }
  _ = say(answer)
  close("relay")
  text.replace("=\r\n", "")
}

test "a reminder that stops being true while the relay is being reached is written again" {
  play(() => {
    cast = before_cys_reminder()
    expect receive("250 ok", () => cast.tick_off_on_time(cast.bo, evening(2))) is none
    expect receive("250 ok", () => {}) is some(text)
      and text.contains("was made at 7:30 PM")
      and not text.contains("overdue")
    expect Clock.now() < moment_at(3, "07:31")
  })
}

test "a reminder that the relay puts off at the very end is sent again" {
  play(() => {
    _ = before_cys_reminder()
    for answer in ["451 try later", "250 ok"] {
      expect receive(answer, () => {}) is some(text)
        and text.contains("Reminder: Biscuit at 8:30 AM")
    }
  })
}
