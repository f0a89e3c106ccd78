import calls { Seen }
import server/access_test { Customer }
import server/scenarios
import ./account { joined }
import ./cast { Cast }
import ./examples { biscuit, clock_time, evening, four_slots, march }
import ./friends
import ./main { play }
import ./trip_details { Details }
import ./trips
import ./plans
import ./offers

// This finds each export by itself, and fails if one lets a user see or change what's another's.
test "each route keeps users apart" with scenarios {
  set_time_limit(5m)
  access_test.run(play, set_up_users, [
    :shared("/_calls/account/join"),
    :shared("/_calls/reset/*"),
    :shared_input("/_calls/friends/*", "code"),  // A link works for whoever has it.

    // Being removed from one trip doesn't end the owner's links to others. friends.tests shows that
    // it ends that trip's.
    :outlives_removal("/_calls/friends/invitation /_calls/friends/accept"),
    :shared("/_calls/trips/zones"),  // It reads no saved data.
  ])
}

// This is called for each of two users, on one server.
fn set_up_users(name: Str) -> Customer {
  (owner, signed_out) = (joined(name), joined("old-{name}"))
  expect signed_out.post("/_calls/sign_out", "").status() == 204
  trip_id = owner.send(Server.trips.post(Details { ..biscuit(), cat: "{name}'s cat" }, "UTC"))
  circle = Server.friends.circle(trip_id)
  (helper, leaver, spare) = (joined("helper-{name}"), joined("left-{name}"), joined("spare-{name}"))
  for friend in [copy helper, copy leaver, spare] {
    _ = friend.send(Server.friends.accept(owner.send(circle).invite_code))
  }

  onlooker = joined("onlooker-{name}")
  _ = onlooker.send(Server.friends.accept(owner.send(circle).invite_code))
  everyone = owner.send(circle).friends
  owner.send(Server.friends.remove(trip_id, Seen.of(everyone[2])))
  use_the_trip(Cast { trip_id, ann: owner, bo: helper, cy: leaver })
  Customer {
    people: [copy owner, onlooker, helper],
    refused: [(signed_out, "/_calls/account/my_name")],
    leavers: [(leaver, owner.new_call(Server.friends.remove(trip_id, Seen.of(everyone[1]))))],
  }
}

// The test copies these calls, which it couldn't make up.
fn use_the_trip(cast: Cast) {
  friend_id = cast.ann.send(Server.friends.circle(cast.trip_id)).friends[0].id
  for slot in four_slots() {
    cast.offer(cast.bo, slot, if slot.part is :morning { "06:00-08:00" } else { "18:00-20:00" })
    cast.ann.send(Server.plans.pick(cast.trip_id, slot, friend_id))
  }

  cast.confirm()
  cast.withdraw(cast.bo, evening(3))
  (from, until) = (clock_time("18:00"), clock_time("20:00"))
  cast.bo.send(Server.offers.make(cast.trip_id, :evening, [march(2), march(3)], from, until))
}
