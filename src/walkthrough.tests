// Follows the example in README.md, so change them together.
import test_tabs { BrowserTab, css, open_tab }
import server/scenarios { becomes_true, checkpoint }
import ./account { join_by_form }
import ./cast { key_place }
import ./inbox { letters_to, listed }
import ./main { play }

with scenarios

const evening = "Tuesday evening, March 2"
const morning = "Wednesday morning, March 3"

fn post_trip(ann: BrowserTab) {
  ann.click("Post a trip")
  ann.type("Cat's name", "Biscuit")
  ann.type("Day of your last visit", "2027-03-02")
  ann.type("Time of your last visit", "07:00")
  ann.type("Need help through", "2027-03-03")
  ann.type("Final visit that day", "morning")
  ann.type("Shortest gap, in hours", "11")
  ann.type("Longest gap, in hours", "13")
  ann.type("Entry instructions", key_place)
  ann.click("Post the trip")
}

test "two newcomers get from making accounts to a confirmed plan" with test_tabs {
  play(() => {
    ann = open_tab("/")
    join_by_form(ann, "Ann")
    post_trip(ann)

    code = ann.value(css("input[readonly]")).cut_last('/').1 else panic("it's a link")
    bo = open_tab("/join/{code}", browser: "private window")
    join_by_form(bo, "Bo")
    bo.click("Join this trip")
    for (visit, from, until) in [(evening, "17:00", "22:00"), (morning, "08:30", "10:00")] {
      bo.click("Offer a time for {visit}")
      bo.type("From", from)
      bo.type("Until", until)
      bo.click("Send offer")
    }

    expect becomes_true(3s, () => ann.count(css(".pick")) == 2)
    for visit in [evening, morning] { ann.click("Pick Bo for {visit}") }
    expect ann.is_visible("Every visit fits")
    expect ann.texts(css(".proposed")) == ["7:30 PM", "8:30 AM"] and not bo.is_visible(key_place)

    since = checkpoint()
    ann.click("Confirm the plan")
    expect becomes_true(3s, () => bo.is_visible(key_place))
    expect bo.texts(css(".own-visits strong")) == ["7:30 PM", "8:30 AM"]
    expect letters_to("Bo", since).map(listed)
      == [["{evening}, at 7:30 PM", "{morning}, at 8:30 AM"]]
  })
}
