import calls { Seen }
import test_tabs { css }
import server/scenarios { anonymous, becomes_true, TestClient }
import server/two_worlds
import ./account { joined }
import ./cast { arrival, Cast, key_place, wait_until }
import ./examples { biscuit, clock_time, evening, march, morning }
import ./friends
import ./main { play }
import ./plans
import ./trip_details { Details }
import ./trips

with scenarios

fn read_by(person: TestClient, cast: Cast) -> Text? {
  person.send(Server.entry.instructions(cast.trip_id)).map(text => "{text}")
}

test "a friend is sent the instructions once they're confirmed, and not before" with test_tabs {
  play(() => {
    cast = Cast()
    cast.pick_all()
    tab = cast.bo.open_tab(cast.path())
    expect tab.is_visible("You'll see how to get in while you have a confirmed visit.")
    expect not tab.received_text().contains(key_place)
    cast.confirm()
    expect becomes_true(3s, () => tab.is_visible(key_place))
    expect tab.received_text().contains(key_place) and not tab.is_visible("Edit instructions")
  })
}

test "the owner changes the instructions, and a helper can't" with test_tabs {
  play(() => {
    cast = Cast.confirmed()
    tab = cast.ann.open_tab(cast.path())
    tab.click("Edit instructions")
    tab.type("Entry instructions", "Lockbox 2580")
    tab.click("Save")
    expect tab.texts(css(".secret")) == ["Lockbox 2580"]
      and read_by(cast.bo, cast) == "Lockbox 2580"
    writing = Server.entry.write(cast.trip_id, Edit.of("Lockbox 2580", "Ring twice"))
    expect cast.bo.send(writing) fails e and e.kind is :forbidden
  })
}

test "a helper keeps the instructions only while they have a visit" {
  play(() => {
    cast = Cast.confirmed()
    cast.withdraw(cast.bo, evening(2))
    expect read_by(cast.bo, cast) == key_place
    cast.offer_and_pick("Cy", evening(3), "18:00-21:00")
    cast.confirm()
    expect read_by(cast.bo, cast) is none

    cast.ann.send(Server.friends.remove(cast.trip_id, Seen.of(cast.friend("Cy"))))
    expect read_by(cast.cy, cast) fails e and e.kind is :not_found
  })
}

test "the instructions are hidden again a day after a helper's last visit" {
  play(() => {
    cast = Cast.confirmed()
    wait_until(4, "20:00")  // Bo's last visit was at 20:00 on Wednesday.
    expect read_by(cast.bo, cast) == key_place
    wait_until(4, "20:01")
    expect read_by(cast.bo, cast) is none
    expect read_by(cast.cy, cast) == key_place and read_by(cast.ann, cast) == key_place
  })
}

test "a reopening leaves the instructions with a helper who has just been, and with no other" {
  play(() => {
    cast = Cast.with_di()
    wait_until(2, "19:35")
    cast.tick_off(cast.bo, evening(2), arrival(2, "19:30"))
    cast.ann.send(Server.plans.reopen(cast.trip_id))
    expect read_by(cast.bo, cast) == key_place and read_by(cast.cy, cast) is none
  })
}

test "a removed helper who gets hold of the new link isn't shown the new door code" {
  play(() => {
    cast = Cast.confirmed()
    wait_until(2, "19:30")
    cast.tick_off_on_time(cast.bo, evening(2))
    cast.ann.send(Server.friends.remove(cast.trip_id, Seen.of(cast.friend("Bo"))))
    _ = cast.ann.send(Server.entry.write(cast.trip_id, Edit.of(key_place, "Code 1234")))
    _ = cast.bo.send(Server.friends.accept(cast.code()))
    expect read_by(cast.bo, cast) is none
  })
}

test "however a helper went, only being confirmed again brings the instructions back" {
  (is_removed, is_ticked_off) = (each(false, true), each(false, true))
  play(() => {
    cast = Cast.confirmed()
    wait_until(3, "00:00")  // Bo's visit on Tuesday evening is over.
    if is_ticked_off { cast.tick_off_on_time(cast.bo, evening(2)) }

    if is_removed {
      cast.ann.send(Server.friends.remove(cast.trip_id, Seen.of(cast.friend("Bo"))))
    } else {
      cast.bo.send(Server.friends.leave(cast.trip_id))
    }

    for friend in [copy cast.bo, copy cast.cy] {
      _ = friend.send(Server.friends.accept(cast.code()))
    }

    cast.offer_and_pick("Bo", evening(3), "18:00-21:00")
    expect read_by(cast.bo, cast) is none and read_by(cast.cy, cast) == key_place
    cast.confirm()
    expect read_by(cast.bo, cast) == key_place
    wait_until(4, "20:00")  // This is a day after Bo's new visit.
    expect read_by(cast.bo, cast) == key_place
  })
}

// The test below copies this correction, which it couldn't make up.
fn correct_own_cats_visit(owner: TestClient, bo: TestClient) {
  today = Details {
    ..biscuit(),
    last_visit_date: march(1).plus_days(-1) else never,
    last_visit_time: clock_time("21:45"),
    final_date: march(1),
  }

  cast = Cast { trip_id: owner.send(Server.trips.post(today, "UTC")), ann: owner, bo, cy: bo }
  _ = bo.send(Server.friends.accept(cast.code()))
  cast.offer_and_pick("Bo", morning(1), "09:00-11:00")
  cast.confirm()
  cast.tick_off(bo, morning(1), arrival(1, "09:00"))
  cast.correct(owner, morning(1), arrival(1, "08:55"))
}

// This plays the scene twice, changing only the instructions, and then has the outsiders try every
// export. It fails if they're sent anything different.
test "nothing gives the instructions away to a picked friend, a former helper or a stranger" {
  set_time_limit(5m)
  two_worlds.run(play, worlds => {
    cast = Cast.confirmed()
    cast.withdraw(cast.cy, morning(3))
    cast.withdraw(cast.cy, morning(4))
    cast.offer_and_pick("Cy", morning(3), "07:00-09:00")
    correct_own_cats_visit(cast.cy, cast.bo)
    _ = worlds.secretly_either(
      owner: cast.ann,
      outsiders: [copy cast.cy, joined("Mal"), anonymous()],
      () => cast.ann.post_call(Server.entry.write(cast.trip_id, Edit.of(key_place, "Code 1234"))),
      () => cast.ann.post_call(Server.entry.write(cast.trip_id, Edit.of(key_place, "Code 9876"))),
    )
  })
}
