import test_tabs { css, open_tab }
import server/scenarios { anonymous, becomes_true }
import ./account { join_by_form, joined }
import ./board
import ./cast { Cast }
import ./main { play }

with scenarios

test "someone new follows the link, creates an account and joins the trip" with test_tabs {
  play(() => {
    cast = Cast()
    owner = cast.ann.open_tab(cast.path())
    owner.click("Copy link")
    expect (owner.copied() else "").ends_with("/join/{cast.code()}")

    tab = open_tab("/join/{cast.code()}", browser: "phone")
    expect tab.has_text(css(".alert"), "A friend has asked for help with their cat.")
    join_by_form(tab, "di")
    expect tab.is_visible("Ann needs help with Biscuit")
    tab.click("Join this trip")
    expect tab.address() == cast.path() and not tab.is_visible("Copy link")
    addresses: List<Text> = ["bo@example.com", "cy@example.com", "di@example.com"]
    expect becomes_true(2s, () => owner.texts(css(".friends small")) == addresses)
  })
}

test "accepting a link twice, or one's own, adds nobody" {
  play(() => {
    cast = Cast()
    for person in [copy cast.ann, copy cast.bo] {
      expect person.send(Server.friends.accept(cast.code())) == cast.trip_id
    }

    expect cast.ann.send(Server.friends.circle(cast.trip_id)).friends.size == 2
  })
}

test "a removed friend loses the trip, and can't come back by the old link" with test_tabs {
  play(() => {
    cast = Cast()
    (old_code, tab) = (cast.code(), cast.ann.open_tab(cast.path()))
    tab.click("Remove Bo")
    tab.click("Remove")
    expect tab.texts(css(".friends small")) == ["cy@example.com"]
    expect cast.bo.send(Server.board.show(cast.trip_id)) fails e and e.kind is :not_found
    expect cast.bo.send(Server.friends.accept(old_code)) fails e
      and e.message.starts_with("That link no longer works.")
  })
}

test "a new link ends the old one, and friends stay until they leave" with test_tabs {
  play(() => {
    cast = Cast()
    (old_code, owner) = (cast.code(), cast.ann.open_tab(cast.path()))
    owner.click("New link")
    owner.click("Make a new link")
    expect joined("Di").send(Server.friends.invitation(old_code)) fails e and e.kind is :not_found

    tab = cast.bo.open_tab(cast.path())
    tab.click("Leave this trip")
    tab.click("Leave")
    expect tab.is_visible("No trips yet")
  })
}

test "only the owner sees the link and the addresses, or removes anyone" {
  play(() => {
    cast = Cast()
    (id, cy) = (cast.trip_id, Seen.of(cast.friend("Cy")))
    expect cast.bo.send(Server.friends.circle(id)) fails e and e.kind is :forbidden
    expect cast.bo.send(Server.friends.replace_link(id)) fails e and e.kind is :forbidden
    expect cast.bo.send(Server.friends.remove(id, cy)) fails e and e.kind is :forbidden
    expect cast.ann.send(Server.friends.leave(id)) fails e and e.kind is :forbidden
    expect anonymous().send(Server.friends.invitation(cast.code())) fails e
      and e.kind is :signed_out
  })
}

test "a helper's page is sent neither the link nor anyone else's address" with test_tabs {
  play(() => {
    cast = Cast.confirmed()
    for path in ["/", cast.path()] {
      received = cast.bo.open_tab(path).received_text()
      expect received.contains("Biscuit") and not received.contains(cast.code())
      expect not received.contains("ann@example.com") and not received.contains("cy@example.com")
    }
  })
}
