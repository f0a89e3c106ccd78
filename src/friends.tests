import test_tabs { css, open_tab }
import server/scenarios { anonymous, becomes_true, checkpoint, TestClient, wait }
import ./account { join_by_form, joined, joined_as }
import ./board
import ./cast { Cast, wait_until }
import ./examples { evening }
import ./main { play }
import ./plans

with scenarios

test "someone new follows the link, creates an account and joins the trip" with test_tabs {
  play(() => {
    cast = Cast()
    owner = cast.ann.open_tab(cast.path())
    owner.click("Copy link")
    expect (owner.copied() else "").ends_with("/join/{cast.code()}")

    tab = open_tab("/join/{cast.code()}", browser: "phone")
    expect tab.has_text(css(".alert"), "A friend has asked for help with their cat.")
    join_by_form(tab, "di")
    expect tab.is_visible("Ann needs help with Biscuit")
    tab.click("Join this trip")
    expect tab.address() == cast.path() and not tab.is_visible("Copy link")
    addresses: List<Text> = ["bo@example.com", "cy@example.com", "di@example.com"]
    expect becomes_true(2s, () => owner.texts(css(".friends small")) == addresses)
  })
}

test "accepting a link twice, or one's own, adds nobody" {
  play(() => {
    cast = Cast()
    for person in [copy cast.ann, copy cast.bo] {
      expect person.send(Server.friends.accept(cast.code())) == cast.trip_id
    }

    expect cast.ann.send(Server.friends.circle(cast.trip_id)).friends.size == 2
  })
}

test "a removed friend loses the trip, and can't come back by the old link" with test_tabs {
  play(() => {
    cast = Cast()
    (old_code, tab) = (cast.code(), cast.ann.open_tab(cast.path()))
    tab.click("Remove Bo")
    tab.click("Remove")
    expect tab.texts(css(".friends small")) == ["cy@example.com"]
    expect cast.bo.send(Server.board.show(cast.trip_id)) fails e and e.kind is :not_found
    expect cast.bo.send(Server.friends.accept(old_code)) fails e
      and e.message.starts_with("That link no longer works.")
  })
}

test "a new link ends the old one, and friends stay until they leave" with test_tabs {
  play(() => {
    cast = Cast()
    (old_code, owner) = (cast.code(), cast.ann.open_tab(cast.path()))
    owner.click("New link")
    owner.click("Make a new link")
    expect joined("Di").send(Server.friends.invitation(old_code)) fails e and e.kind is :not_found

    tab = cast.bo.open_tab(cast.path())
    tab.click("Leave this trip")
    tab.click("Leave")
    expect tab.is_visible("No trips yet")
  })
}

test "only the owner sees the link and the addresses, or removes anyone" {
  play(() => {
    cast = Cast()
    (id, cy) = (cast.trip_id, Seen.of(cast.friend("Cy")))
    expect cast.bo.send(Server.friends.circle(id)) fails e and e.kind is :forbidden
    expect cast.bo.send(Server.friends.replace_link(id)) fails e and e.kind is :forbidden
    expect cast.bo.send(Server.friends.remove(id, cy)) fails e and e.kind is :forbidden
    expect cast.ann.send(Server.friends.leave(id)) fails e and e.kind is :forbidden
    expect anonymous().send(Server.friends.invitation(cast.code())) fails e
      and e.kind is :signed_out
  })
}

test "a helper's page is sent neither the link nor anyone else's address" with test_tabs {
  play(() => {
    cast = Cast.confirmed()
    for path in ["/", cast.path()] {
      received = cast.bo.open_tab(path).received_text()
      expect received.contains("Biscuit") and not received.contains(cast.code())
      expect not received.contains("ann@example.com") and not received.contains("cy@example.com")
    }
  })
}

// ## Addresses

// The second makes an address of 60 characters, with nowhere to break it.
const sam_mailboxes: List<Text> = ["sam", "sam{"w".repeat(45)}"]

fn offering_sams(cast: Cast) -> List<TestClient> {
  sam_mailboxes.map(mailbox => {
    sam = joined_as("Sam", mailbox)
    _ = sam.send(Server.friends.accept(cast.code()))
    cast.offer(sam, evening(3), "19:30-20:30")
    sam
  })
}

test "the owner can tell two Sams apart by their addresses, which no friend is sent"
    with test_tabs {
  play(() => {
    cast = Cast.confirmed()
    sams = offering_sams(cast)
    since = checkpoint()
    addresses = sam_mailboxes.map(it => "{it}@example.com")
    tab = cast.ann.open_tab(cast.path())
    lanes = "[aria-label^='Wednesday evening'] .lane"
    expect tab.texts(css("{lanes} .name")) == ["Bo", "Sam", "Sam"]
    shown = tab.texts(css("{lanes} .address"))
    expect shown[0] == "bo@example.com" and shown[1..].sorted() == addresses

    tab.click(css("{lanes}:last-child .pick"))
    expect tab.texts(css(".changes li"))
      == ["Wednesday evening, March 3: Sam ({shown[2]}) at 8:00 PM, in place of Bo"]
    tabs = (sams + [copy cast.bo]).map(friend => friend.open_tab(cast.path()))
    tab.click("Confirm the changes")
    wait(30s)
    expect sams.map(sam => cast.row(sam, evening(3)).own_offer?.confirmed_time is not none)
      == addresses.map(address => address == shown[2])
    for friend in tabs {
      expect friend.has_text(css(".timeline"), "Sam at 8:00 PM")
      expect not friend.received_text().contains("@example.com")
    }

    expect since.places_reached(shown[2]) == [:mail(shown[2])]
    expect since.outgoing_calls("MAIL").all(mail => not mail.body.contains("@"))
  })
}

test "an old offer from someone who has left has no address" {
  play(() => {
    cast = Cast.confirmed()
    wait_until(3, "00:00")  // Tuesday evening has just ended.
    cast.bo.send(Server.friends.leave(cast.trip_id))
    expect cast.row(cast.ann, evening(2)).offers.map(it => it.email is none) == [true]
  })
}

test "a long address leaves each window and button in view on a phone" with test_tabs {
  set_time_limit(3m)
  play(() => {
    cast = Cast.confirmed()
    _ = offering_sams(cast)
    longest = cast.ann.send(Server.friends.circle(cast.trip_id)).friends[3]
    expect longest.email.size == 60
    cast.ann.send(Server.plans.pick(cast.trip_id, evening(3), longest.id))
    tab = cast.ann.open_tab(cast.path())
    tab.resize(390, 800)
    expect not tab.overflows_horizontally(css("html"))
    expect not tab.overflows_horizontally(css(".changes"))
    expect not tab.overflows_horizontally(css(".address", text: longest.email))
    boxes = tab.bounding_boxes(css(".lane .hours, .lane .pick, .lane .address"))
    expect boxes.size == 18 and boxes.all(box => 0 <= box.x and box.x + box.width <= 390)
  })
}
