import test_tabs { css }
import server/scenarios { TestClient }
import ./cast { Cast, wait_until }
import ./examples { biscuit, evening, march, morning }
import ./friends
import ./histories { History, World }
import ./main { play }
import ./trip_details { Details }
import ./trips

with scenarios

test "the first screen says how each trip stands, soonest first" with test_tabs {
  play(() => {
    cast = Cast.confirmed()
    cast.withdraw(cast.bo, evening(2))
    earlier = Details { ..biscuit(), cat: "Pickle", last_visit_date: march(1) }
    _ = cast.bo.send(Server.trips.post(earlier, "UTC"))
    tab = cast.bo.open_tab("/")
    expect tab.texts(css(".trip-cards h2")) == ["Pickle", "Biscuit"]
    expect tab.texts(css(".standing .muted")) == ["Your trip", "Helping Ann"]
    expect tab.texts(css(".standing .badge")) == ["0 of 6 visits offered", "1 uncovered"]
    wait_until(4, "13:00")
    tab.reload()
    expect tab.texts(css(".standing .badge")) == ["Over", "Over"]
  })
}

test "a helper's next visits are listed, and those that are over aren't" with test_tabs {
  play(() => {
    cast = Cast.confirmed()
    expect cast.ann.send(Server.home.visits()).is_empty()
    tab = cast.cy.open_tab("/")
    expect tab.texts(css(".next-visits strong")) == ["Wed, Mar 3, 8:30 AM", "Thu, Mar 4, 7:45 AM"]
    expect tab.texts(css(".standing .badge")) == ["All covered"]
    tab.close()
    wait_until(3, "13:00")
    expect cast.cy.send(Server.home.visits()).map(it => it.time.date) == [march(4)]
  })
}

test "a trip that's under way counts a visit as missed or as uncovered, and not as both" {
  play(() => {
    cast = Cast.confirmed()
    for slot in [evening(2), evening(3)] { cast.withdraw(cast.bo, slot) }
    wait_until(3, "00:00")
    expect cast.ann.send(Server.home.trips()).map(it => it.standing)
      == [Standing.needs_attention(missed: 1, overdue: 0, off_schedule: 0, uncovered: 1)]
  })
}

test "a helper's visits for two cats are listed together, soonest first" {
  play(() => {
    cast = Cast.confirmed()
    details = Details { ..biscuit(), cat: "Pickle", final_date: march(2), final_part: :evening }
    other = Cast { ..cast, trip_id: cast.ann.send(Server.trips.post(details, "UTC")) }
    _ = cast.bo.send(Server.friends.accept(other.code()))
    other.offer_and_pick("Bo", evening(2), "20:00-21:00")
    other.confirm()
    expect cast.bo.send(Server.home.visits()).map(it => it.cat) == ["Biscuit", "Pickle", "Biscuit"]
  })
}

pub fn badges_for(person: TestClient) -> List<Text> {
  tab = person.open_tab("/")
  badges = tab.texts(css(".standing .badge"))
  tab.close()
  badges
}

test "a card says that a visit was missed, until a later one is ticked off" with test_tabs {
  play(() => {
    cast = Cast.confirmed()
    cast.withdraw(cast.bo, evening(2))
    wait_until(2, "19:45")
    expect badges_for(cast.ann) == ["1 uncovered"] and badges_for(cast.cy) == ["1 uncovered"]
    wait_until(2, "21:00")
    expect badges_for(cast.ann) == ["1 missed"] and badges_for(cast.cy) == ["1 missed"]
    wait_until(3, "07:00")
    expect badges_for(cast.ann) == ["1 missed"] and badges_for(cast.cy) == ["1 missed"]
    wait_until(3, "08:30")
    cast.tick_off_on_time(cast.cy, morning(3))
    expect badges_for(cast.ann) == ["All covered"] and badges_for(cast.cy) == ["All covered"]
  })
}

test "a card says that a visit isn't ticked off, beside any that are uncovered" with test_tabs {
  play(() => {
    cast = Cast.confirmed()
    wait_until(2, "20:00")  // Bo was due at 19:30.
    expect badges_for(cast.ann) == ["All covered"]
    wait_until(2, "20:01")
    expect badges_for(cast.ann) == ["1 not ticked off"]
    cast.withdraw(cast.cy, morning(4))
    expect badges_for(cast.ann) == ["1 not ticked off", "1 uncovered"]
  })
}

test "a first screen that's left open stops saying that all is covered" with test_tabs {
  play(() => {
    cast = Cast.confirmed()
    wait_until(2, "19:59")  // Bo was due at 19:30.
    tab = cast.ann.open_tab("/")
    expect tab.texts(css(".standing .badge")) == ["All covered"]
    wait_until(2, "20:02")
    expect tab.texts(css(".standing .badge")) == ["1 not ticked off"]
  })
}

test "a card counts each visit that needs attention once, and a lapse until a later tick" (
  history: History,
) {
  var world = World(history.season)
  for step in history.steps() {
    world = world.after(step) else continue
    (rota, now) = (world.trip.rota, world.now)
    doses = ([rota.last_visit] + rota.visits.filter_map(it => it.real_time())).reversed()
    is_doubled = doses.size > 1 and doses[0] - doses[1] < rota.limits.shortest - 60
    :needs_attention(missed, overdue, off_schedule, uncovered) = standing(rota, now) else {
      expect not is_doubled
      continue
    }

    statuses = List.filled_by(rota.visits.size, i => status.of_visit(rota, i, now))
    recent = statuses[(statuses.find_last_where(it => it is :done) else 0)..]
    expect missed == recent.count(it => it is :missed)
    expect overdue == recent.count(it => it is :overdue)
    is_under_way = rota.visits.any(visit => not visit.is_closed_to_offers(now))
    called_off = if is_under_way { recent.count(it => it is :called_off) } else { 0 }
    expect off_schedule
      == statuses.count(it => it is :off_schedule) + called_off + if is_doubled { 1 } else { 0 }
    expect uncovered == statuses.count(it => it is :uncovered)
  }
}
