import test_tabs { css, open_tab }
import server/scenarios
import ./account { join_by_form, joined }
import ./main { play }

test "a posted trip is listed for its owner alone" with scenarios, test_tabs {
  play(() => {
    tab = open_tab("/")
    join_by_form(tab, "ann")
    tab.type("Cat's name", "Biscuit")
    tab.click("Post the trip")
    expect tab.texts(css("main li")) == ["Biscuit"]
    expect joined("bo").send(Server.trips.mine()).is_empty()
  })
}
