import test_tabs { css }
import server/scenarios { wait }
import ./cast { Cast }
import ./examples { biscuit, evening, march }
import ./main { play }
import ./trip_details { Details }
import ./trips

with scenarios

test "the first screen says how each trip stands, soonest first" with test_tabs {
  play(() => {
    cast = Cast.confirmed()
    cast.withdraw(cast.bo, evening(2))
    earlier = Details { ..biscuit(), cat: "Pickle", last_visit_date: march(1) }
    _ = cast.bo.send(Server.trips.post(earlier, "UTC"))
    tab = cast.bo.open_tab("/")
    expect tab.texts(css(".trip-cards h2")) == ["Pickle", "Biscuit"]
    expect tab.texts(css(".standing .muted")) == ["Your trip", "Helping Ann"]
    expect tab.texts(css(".standing .badge")) == ["0 of 6 visits offered", "1 uncovered"]
    wait(76h)
    tab.reload()
    expect tab.texts(css(".standing .badge")) == ["Over", "Over"]
  })
}

test "a helper's next visits are listed, and those that are over aren't" with test_tabs {
  play(() => {
    cast = Cast.confirmed()
    expect cast.ann.send(Server.home.visits()).is_empty()
    tab = cast.cy.open_tab("/")
    expect tab.texts(css(".next-visits strong")) == ["Wed, Mar 3, 8:30 AM", "Thu, Mar 4, 7:45 AM"]
    expect tab.texts(css(".standing .badge")) == ["All covered"]
    tab.close()
    wait(52h)
    expect cast.cy.send(Server.home.visits()).map(it => it.time.date) == [march(4)]
  })
}
