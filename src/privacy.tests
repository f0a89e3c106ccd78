import server/scenarios { anonymous }
import server/two_worlds
import ./account { joined }
import ./examples { biscuit, march }
import ./main { play }

// The proof leaves out the mutations, and a link. This tries every export, and hands the stranger
// the link too, which shows only the names of the owner and the cat until it's accepted.
test "nothing tells a stranger a trip's dates or notes, even with its link" with scenarios {
  set_time_limit(5m)
  other = Details { ..biscuit(), care_notes: "", last_visit_date: march(5), final_date: march(9) }
  two_worlds.run(play, except: ["POST /_calls/friends/accept"], worlds => {
    (ann, mal) = (joined("Ann"), joined("Mal"))
    _ = mal.send(Server.trips.post(Details { ..biscuit(), cat: "Pickle" }, "UTC"))
    _ = worlds.secretly_either(
      owner: ann,
      outsiders: [mal, anonymous()],
      () => ann.post_call(Server.trips.post(biscuit(), "UTC", "Side door")),
      () => ann.post_call(Server.trips.post(other, "UTC", "Back door")),
    )
  })
}
