// What happens when two doses in a row are much too close together.
import test_tabs { css }
import server/scenarios { Checkpoint, checkpoint, set_peer, TestClient }
import ./cast { arrival, Cast, wait_until }
import ./examples { biscuit, clock_time, evening, morning }
import ./histories { History, World }
import ./home { badges_for }
import ./inbox { letters_to, listed, notices_since, restart_with_relay }
import ./letters { Letter }
import ./main { play }
import ./trip_details { Details }

with scenarios

const subject = "Two doses for Biscuit were too close together"

// The pairs of doses in each such email to Ann.
fn reported(since: Checkpoint) -> List<List<Text>> {
  letters_to("ann", since).filter(letter => letter.subject == subject).map(listed)
}

fn warned_of(cast: Cast, person: TestClient) -> List<Text> {
  tab = person.open_tab(cast.path())
  lines = tab.texts(css(".close-doses li"))
  expect lines.is_empty() or tab.has_text(css(".close-doses"), "Ask the vet now.")
  tab.close()
  lines
}

test "the owner is emailed once, and the trip warns until a later tick or a correction"
    with test_tabs {
  is_corrected = each(false, true)
  play(() => {
    cast = Cast.after_bo_came(3, "07:00")
    wait_until(3, "08:30")
    since = checkpoint()
    cast.tick_off(cast.cy, morning(3), arrival(3, "08:30"))
    expect letters_to("ann", since) == [
      Letter {
        subject,
        text: """
          Ask the vet now. These doses were more than an hour short of the shortest gap:
          - 7:00 AM on Wednesday, March 3, and 8:30 AM on Wednesday, March 3

          If a time is wrong, correct it on the trip.
          """,
      },
    ]

    for person in [copy cast.ann, copy cast.bo] {
      expect warned_of(cast, person) == ["Wed, Mar 3, 7:00 AM and Wed, Mar 3, 8:30 AM"]
      expect badges_for(person) == ["1 off schedule"]
    }

    if is_corrected {
      cast.correct(cast.ann, evening(2), arrival(2, "19:30"))
    } else {
      wait_until(3, "20:00")
      expect badges_for(cast.ann) == ["1 off schedule"]
      cast.tick_off_on_time(cast.bo, evening(3))
    }

    expect badges_for(cast.ann) == ["All covered"] and warned_of(cast, cast.ann).is_empty()
    expect reported(since).size == 1 and notices_since(since).size == 1
  })
}

test "just an hour short is let go, and a correction to a minute more isn't" with test_tabs {
  play(() => {
    cast = Cast.after_bo_came(2, "22:00")
    wait_until(3, "08:05")
    since = checkpoint()
    cast.tick_off(cast.cy, morning(3), arrival(3, "08:00"))
    expect reported(since).is_empty() and badges_for(cast.ann) == ["All covered"]
    cast.correct(cast.cy, morning(3), arrival(3, "07:59"))
    expect reported(since) == [["10:00 PM on Tuesday, March 2, and 7:59 AM on Wednesday, March 3"]]
    expect warned_of(cast, cast.ann) == ["Tue, Mar 2, 10:00 PM and Wed, Mar 3, 7:59 AM"]
  })
}

test "the owner's last visit counts as a dose" with test_tabs {
  play(() => {
    cast = Cast.with_di()
    wait_until(2, "18:30")
    since = checkpoint()
    cast.tick_off(cast.bo, evening(2), arrival(2, "16:30"))
    expect reported(since) == [["7:00 AM on Tuesday, March 2, and 4:30 PM on Tuesday, March 2"]]
    expect cast.row(cast.cy, morning(3)).mark is some(:due(:too_late, hours))
      and (hours.from.time, hours.until.time) == (clock_time("03:30"), clock_time("05:30"))
    expect badges_for(cast.ann) == ["2 off schedule"]
  })
}

test "the owner hears of the two doses before the visit that they put off schedule" {
  play(() => {
    cast = Cast.with_di()
    wait_until(2, "18:30")
    since = checkpoint()
    cast.tick_off(cast.bo, evening(2), arrival(2, "16:30"))
    expect letters_to("ann", since).map(it => it.subject)
      == [subject, "A visit to Biscuit is off schedule"]
  })
}

test "a correction that leaves the two too close is no news, unless they'd been cleared" {
  play(() => {
    cast = Cast.after_bo_came(3, "07:00")
    wait_until(3, "08:30")
    since = checkpoint()
    cast.tick_off(cast.cy, morning(3), arrival(3, "08:30"))
    for (day, time, count) in [(3, "06:45", 1), (2, "19:30", 1), (3, "07:00", 2)] {
      _ = reported(since)
      cast.correct(cast.ann, evening(2), arrival(day, time))
      expect reported(since).size == count
    }
  })
}

test "one tick that's too close on both sides gets one email, even if it's no longer the latest" {
  play(() => {
    cast = Cast.with_di()
    wait_until(4, "07:45")
    cast.tick_off(cast.bo, evening(2), arrival(3, "01:00"))
    cast.tick_off(cast.bo, evening(3), arrival(3, "20:00"))
    cast.tick_off_on_time(cast.cy, morning(4))
    since = checkpoint()
    cast.tick_off(cast.cy, morning(3), arrival(3, "10:30"))
    expect reported(since) == [
      [
        "1:00 AM on Wednesday, March 3, and 10:30 AM on Wednesday, March 3",
        "10:30 AM on Wednesday, March 3, and 8:00 PM on Wednesday, March 3",
      ],
    ]
    expect cast.board(cast.ann).warnings.is_empty()
  })
}

test "a card doesn't say that a trip is over if it ended with a double dose" with test_tabs {
  play(() => {
    cast = Cast.with_di()
    wait_until(4, "07:45")
    cast.tick_off(cast.bo, evening(3), arrival(4, "06:00"))
    cast.tick_off_on_time(cast.cy, morning(4))
    wait_until(4, "21:00")
    expect badges_for(cast.ann) == ["1 off schedule"]
    cast.correct(cast.bo, evening(3), arrival(3, "20:00"))
    expect badges_for(cast.ann) == ["Over"]
  })
}

type Meanwhile = nothing | later_tick | corrected | cleared

test "the email outlasts an outage and a restart, and is true when it's sent" {
  (meanwhile, first_time) = each<(Meanwhile, Text?)>(
    (:nothing, "7:00 AM"),
    (:later_tick, "7:00 AM"),
    (:corrected, "6:45 AM"),
    (:cleared, none),
  )

  play(() => {
    cast = Cast.after_bo_came(3, "07:00")
    wait_until(3, "08:30")
    since = checkpoint()
    set_peer("smtp", :down)
    cast.tick_off(cast.cy, morning(3), arrival(3, "08:30"))
    wait_until(3, "20:00")
    match meanwhile {
      :nothing => {}
      :later_tick => cast.tick_off_on_time(cast.bo, evening(3))
      :corrected => cast.correct(cast.bo, evening(2), arrival(3, "06:45"))
      :cleared => cast.correct(cast.bo, evening(2), arrival(2, "19:30"))
    }

    restart_with_relay()
    expect reported(since).map(lines => Text(lines[0].first_bytes(7)))
      == [first_time].filter_map(it => it)
  })
}

test "a longer shortest gap can make the trip warn, but mails nobody" {
  play(() => {
    cast = Cast.after_bo_came(2, "22:00")
    wait_until(3, "08:05")
    cast.tick_off(cast.cy, morning(3), arrival(3, "08:00"))
    since = checkpoint()
    cast.revise(Details { ..biscuit(), shortest_gap: 11.25 })
    expect cast.board(cast.ann).warnings.double_dose == morning(3) and reported(since).is_empty()
  })
}

// Each two doses in a row that are over an hour short, by their half days' numbers. -1 is the
// owner's.
fn short_gaps(rota: Rota) -> List<(Int, Int)> {
  doses = [(-1, rota.last_visit)]
    + rota.visits.filter_map(it => it.real_time().map(time => (it.slot.number(), time)))
  List
    .filled_by(doses.size - 1, i => (doses[i], doses[i + 1]))
    .filter(((first, second)) => first.1 + rota.limits.shortest > second.1 + 60)
    .map(((first, second)) => (first.0, second.0))
}

test "whatever happens to a trip, just the short gaps that a tick or a correction makes are found" (
  history: History,
) {
  var world = World(history.season)
  for step in history.steps() {
    next = world.after(step) else continue
    (before, after) = (copy world.trip.rota, next.trip.rota)
    made = short_gaps(after).filter(gap => not short_gaps(before).has(gap)).map(gap => gap.1)
    expect newly_found(before, after).map(slot => slot.number())
      == if step is :tick_off(_, _, _) | :correct(_, _) { made } else { [] }
    world = next
  }
}
