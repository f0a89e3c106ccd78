import test_tabs { BrowserTab, css }
import time
import server/scenarios
import ./account { joined }
import ./examples { biscuit, clock_time, march }
import ./main { play }

with scenarios

fn fill_in_biscuit(tab: BrowserTab) {
  tab.type("Cat's name", "Biscuit")
  tab.type("Day of your last visit", "2027-03-02")
  tab.type("Time of your last visit", "07:00")
  tab.type("Need help through", "2027-03-04")
  tab.type("Final visit that day", "morning")
  tab.type("Shortest gap, in hours", "11.5")
  tab.type("Longest gap, in hours", "13")
}

test "an owner posts a trip once, even if the reply is lost" with test_tabs {
  play(() => {
    tab = joined("Ann").open_tab("/")
    tab.click("Post a trip")
    fill_in_biscuit(tab)
    tab.type("Entry instructions", "Side door")
    tab.set_network(:lost_reply(1))
    tab.click("Post the trip")
    scenarios.wait(10s)
    expect tab.is_visible("The vet asks for 11 h 30 min to 13 h between visits.")
    expect tab.is_visible("Side door")
    tab.click("Trips")
    expect tab.texts(css(".trip-cards h2")) == ["Biscuit"]
    expect tab.is_visible("Tue, Mar 2 to Thu, Mar 4")
  })
}

test "a mistake in the form is explained, and what was typed stays" with test_tabs {
  play(() => {
    tab = joined("Ann").open_tab("/new-trip")
    fill_in_biscuit(tab)
    tab.type("Longest gap, in hours", "10")
    tab.click("Post the trip")
    expect tab.texts(css(".field-error")) == ["The longest gap can't be less than the shortest."]
    expect tab.value("Cat's name") == "Biscuit"
  })
}

test "a trip that no offers could fit is refused" {
  play(() => {
    ann = joined("Ann")
    refusals: List<(Details, Text)> = [
      (Details { ..biscuit(), final_date: march(2) }, "The final visit has to come after"),
      (Details { ..biscuit(), final_date: march(2).plus_days(61) else never }, "A trip can last"),
      (
        Details { ..biscuit(), shortest_gap: 23, longest_gap: 24 },
        "Tuesday evening, March 2 can't",
      ),
      (
        Details { ..biscuit(), last_visit_date: march(1).plus_days(-1) else never },
        "Sunday evening, February 28 can't",
      ),
    ]

    for (details, reason) in refusals {
      expect ann.send(Server.trips.post(details, "UTC")) fails e and e.message.starts_with(reason)
    }

    expect ann.send(Server.trips.post(biscuit(), "Mars")) fails e
      and e.message == "Choose a time zone."
  })
}

test "a trip can be posted after the owner has left, or at the end of the calendar" {
  play(() => {
    ann = joined("Ann")
    _ = ann.send(Server.trips.post(Details { ..biscuit(), last_visit_date: march(1) }, "UTC"))
    day = time.Date { year: 9999, month: 12, day: 31 }
    late = Details { ..biscuit(), last_visit_date: day, final_date: day, final_part: :evening }
    _ = ann.send(Server.trips.post(late, "America/New_York"))
  })
}

test "a time zone is found by its city" {
  play(() => {
    expect joined("Ann").send(Server.trips.zones("new york")) == ["America/New_York"]
  })
}
