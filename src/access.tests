import server/access_test { Customer }
import server/scenarios
import ./account { joined }
import ./examples { biscuit }
import ./main { play }
import ./trip_details { Details }
import ./trips

// This finds each export by itself, and fails if one lets a user see or change what's another's.
test "each route keeps users apart" with scenarios {
  set_time_limit(5m)
  access_test.run(play, set_up_users, [
    :shared("/_calls/account/join"),
    :shared("/_calls/reset/*"),
    :shared("/_calls/trips/zones"),  // It reads no saved data.
  ])
}

// This is called for each of two users, on one server.
fn set_up_users(name: Str) -> Customer {
  (owner, signed_out) = (joined(name), joined("old-{name}"))
  expect signed_out.post("/_calls/sign_out", "").status() == 204
  _ = owner.send(Server.trips.post(Details { ..biscuit(), cat: "{name}'s cat" }, "UTC"))
  Customer { people: [owner], refused: [(signed_out, "/_calls/account/my_name")] }
}
