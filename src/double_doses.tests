// What happens when two doses in a row are much too close together.
import test_tabs { css }
import server/scenarios { Checkpoint, checkpoint, TestClient }
import ./cast { arrival, Cast, wait_until }
import ./examples { clock_time, evening, morning }
import ./home { badges_for }
import ./letters { Letter }
import ./main { play }
import ./notices { letters_to, listed, notices_since }

with scenarios

const subject = "Two doses for Biscuit were too close together"

// The pairs of doses in each such email to Ann.
fn reported(since: Checkpoint) -> List<List<Text>> {
  letters_to("ann", since).filter(letter => letter.subject == subject).map(listed)
}

fn warned_of(cast: Cast, person: TestClient) -> List<Text> {
  tab = person.open_tab(cast.path())
  lines = tab.texts(css(".close-doses li"))
  expect lines.is_empty() or tab.has_text(css(".close-doses"), "Ask the vet now.")
  tab.close()
  lines
}

// Bo's dose at 07:00 on Wednesday has called Cy off, and it's now Cy's time.
fn before_cys_tick() -> (Cast, Checkpoint) {
  (cast, _) = Cast.with_di()
  wait_until(3, "07:00")
  cast.tick_off(cast.bo, evening(2), arrival(3, "07:00"))
  wait_until(3, "08:30")
  (cast, checkpoint())
}

test "the owner is emailed once, and the trip warns until a later tick or a correction"
    with test_tabs {
  is_corrected = each(false, true)
  play(() => {
    (cast, since) = before_cys_tick()
    cast.tick_off(cast.cy, morning(3), arrival(3, "08:30"))
    expect letters_to("ann", since) == [
      Letter {
        subject,
        text: """
          Ask the vet now. These doses were more than an hour short of the shortest gap:
          - 7:00 AM on Wednesday, March 3, and 8:30 AM on Wednesday, March 3

          If a time is wrong, correct it on the trip.
          """,
      },
    ]

    for person in [copy cast.ann, copy cast.bo] {
      expect warned_of(cast, person) == ["Wed, Mar 3, 7:00 AM and Wed, Mar 3, 8:30 AM"]
      expect badges_for(person) == ["1 off schedule"]
    }

    if is_corrected {
      cast.correct(cast.ann, evening(2), arrival(2, "19:30"))
    } else {
      wait_until(3, "20:00")
      expect badges_for(cast.ann) == ["1 off schedule"]
      cast.tick_off_on_time(cast.bo, evening(3))
    }

    expect badges_for(cast.ann) == ["All covered"] and warned_of(cast, cast.ann).is_empty()
    expect reported(since).size == 1 and notices_since(since).size == 1
  })
}

test "just an hour short is let go, and a correction to a minute more isn't" with test_tabs {
  play(() => {
    (cast, _) = Cast.with_di()
    wait_until(2, "22:00")
    cast.tick_off(cast.bo, evening(2), arrival(2, "22:00"))
    wait_until(3, "08:05")
    since = checkpoint()
    cast.tick_off(cast.cy, morning(3), arrival(3, "08:00"))
    expect reported(since).is_empty() and badges_for(cast.ann) == ["All covered"]
    cast.correct(cast.cy, morning(3), arrival(3, "07:59"))
    expect reported(since) == [["10:00 PM on Tuesday, March 2, and 7:59 AM on Wednesday, March 3"]]
    expect warned_of(cast, cast.ann) == ["Tue, Mar 2, 10:00 PM and Wed, Mar 3, 7:59 AM"]
  })
}

test "the owner's last visit counts as a dose" with test_tabs {
  play(() => {
    (cast, _) = Cast.with_di()
    wait_until(2, "18:30")
    since = checkpoint()
    cast.tick_off(cast.bo, evening(2), arrival(2, "16:30"))
    expect reported(since) == [["7:00 AM on Tuesday, March 2, and 4:30 PM on Tuesday, March 2"]]
    expect cast.row(cast.cy, morning(3)).mark is some(:due(:too_late, hours))
      and (hours.from.time, hours.until.time) == (clock_time("03:30"), clock_time("05:30"))
    expect badges_for(cast.ann) == ["2 off schedule"]
  })
}
