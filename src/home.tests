import test_tabs { css }
import server/scenarios { wait }
import ./cast { Cast }
import ./examples { biscuit, evening, march }
import ./friends
import ./main { play }
import ./trip_details { Details }
import ./trips

with scenarios

test "the first screen says how each trip stands, soonest first" with test_tabs {
  play(() => {
    cast = Cast.confirmed()
    cast.withdraw(cast.bo, evening(2))
    earlier = Details { ..biscuit(), cat: "Pickle", last_visit_date: march(1) }
    _ = cast.bo.send(Server.trips.post(earlier, "UTC"))
    tab = cast.bo.open_tab("/")
    expect tab.texts(css(".trip-cards h2")) == ["Pickle", "Biscuit"]
    expect tab.texts(css(".standing .muted")) == ["Your trip", "Helping Ann"]
    expect tab.texts(css(".standing .badge")) == ["0 of 6 visits offered", "1 uncovered"]
    wait(76h)
    tab.reload()
    expect tab.texts(css(".standing .badge")) == ["Over", "Over"]
  })
}

test "a helper's next visits are listed, and those that are over aren't" with test_tabs {
  play(() => {
    cast = Cast.confirmed()
    expect cast.ann.send(Server.home.visits()).is_empty()
    tab = cast.cy.open_tab("/")
    expect tab.texts(css(".next-visits strong")) == ["Wed, Mar 3, 8:30 AM", "Thu, Mar 4, 7:45 AM"]
    expect tab.texts(css(".standing .badge")) == ["All covered"]
    tab.close()
    wait(52h)
    expect cast.cy.send(Server.home.visits()).map(it => it.time.date) == [march(4)]
  })
}

test "a trip that's under way counts only the uncovered visits that aren't over" {
  play(() => {
    cast = Cast.confirmed()
    for slot in [evening(2), evening(3)] { cast.withdraw(cast.bo, slot) }
    wait(39h)
    expect cast.ann.send(Server.home.trips()).map(it => it.standing) == [Standing.uncovered(1)]
  })
}

test "a helper's visits for two cats are listed together, soonest first" {
  play(() => {
    cast = Cast.confirmed()
    details = Details { ..biscuit(), cat: "Pickle", final_date: march(2), final_part: :evening }
    other = Cast { ..cast, trip_id: cast.ann.send(Server.trips.post(details, "UTC")) }
    _ = cast.bo.send(Server.friends.accept(other.code()))
    other.offer_and_pick("Bo", evening(2), "20:00-21:00")
    other.confirm()
    expect cast.bo.send(Server.home.visits()).map(it => it.cat) == ["Biscuit", "Pickle", "Biscuit"]
  })
}
