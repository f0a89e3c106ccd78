import calls { Edit, Seen }
import server/access_test { Customer }
import server/scenarios { TestClient }
import ./account { joined }
import ./cast { arrival, Cast }
import ./diary
import ./examples { biscuit, clock_time, evening, four_slots, march, morning }
import ./friends
import ./main { play }
import ./offers
import ./plans
import ./trip_details { Details }
import ./trips

// This finds each export by itself, and fails if one lets a user see or change what's another's.
test "each route keeps users apart" with scenarios {
  set_time_limit(5m)
  access_test.run(play, set_up_users, [
    :shared("/_calls/account/join"),
    :shared("/_calls/reset/*"),
    :shared_input("/_calls/friends/*", "code"),  // A link works for whoever has it.

    // Being removed from one trip doesn't end the owner's links to others. friends.tests shows that
    // it ends that trip's.
    :outlives_removal("/_calls/friends/invitation /_calls/friends/accept"),
    :shared("/_calls/trips/zones"),  // It reads no saved data.
  ])
}

// This is called for each of two users, on one server. The owner also helps with their helper's
// cat, so that every query has something to show them.
fn set_up_users(name: Str) -> Customer {
  (owner, helper) = (joined(name), joined("helper-{name}"))
  (onlooker, leaver) = (joined("onlooker-{name}"), joined("left-{name}"))
  (spare, signed_out) = (joined("spare-{name}"), joined("old-{name}"))
  expect signed_out.post("/_calls/sign_out", "").status() == 204

  trip_id = post_for(name, owner, [copy helper, copy leaver, spare, copy onlooker])
  use_the_trip(Cast { trip_id, ann: owner, bo: helper, cy: leaver })
  use_the_trip(Cast {
    trip_id: post_for(name, helper, [copy owner]),
    ann: helper,
    bo: owner,
    cy: leaver,
  })

  tick_off_and_delete(name, owner, helper)

  everyone = owner.send(Server.friends.circle(trip_id)).friends
  owner.send(Server.friends.remove(trip_id, Seen.of(everyone[2])))
  Customer {
    people: [copy owner, onlooker, helper],
    refused: [(signed_out, "/_calls/account/my_name")],
    leavers: [(leaver, owner.new_call(Server.friends.remove(trip_id, Seen.of(everyone[1]))))],
  }
}

fn post_for(name: Str, owner: TestClient, joining: [TestClient]) -> Text {
  details = Details { ..biscuit(), cat: "{name}'s cat" }
  trip_id = owner.send(Server.trips.post(details, "UTC", "{name}'s door code"))
  code = owner.send(Server.friends.circle(trip_id)).invite_code
  for friend in joining { _ = friend.send(Server.friends.accept(code)) }
  trip_id
}

// The test copies these calls, which it couldn't make up.
fn use_the_trip(cast: Cast) {
  friend_id = cast.ann.send(Server.friends.circle(cast.trip_id)).friends[0].id
  for slot in four_slots() {
    cast.offer(cast.bo, slot, if slot.part is :morning { "06:00-08:00" } else { "18:00-20:00" })
    cast.ann.send(Server.plans.pick(cast.trip_id, slot, friend_id))
  }

  cast.confirm()
  cast.withdraw(cast.bo, evening(3))
  (from, until) = (clock_time("18:00"), clock_time("20:00"))
  cast.bo.send(Server.offers.make(cast.trip_id, :evening, [march(2), march(3)], from, until))
}

// A visit can only be ticked off near its time, so this trip's one visit is this morning's.
fn tick_off_and_delete(name: Str, owner: TestClient, helper: TestClient) {
  cast = Cast { trip_id: post_for(name, owner, [copy helper]), ann: owner, bo: helper, cy: helper }
  saved = owner.send(Server.trips.for_editing(cast.trip_id))
  today = Details {
    ..saved,
    last_visit_date: march(1).plus_days(-1) else never,
    last_visit_time: clock_time("21:45"),
    final_date: march(1),
  }

  _ = owner.send(Server.trips.update(cast.trip_id, Edit.of(saved, today)))
  cast.offer(helper, morning(1), "09:00-11:00")
  cast.pick("helper-{name}", morning(1))
  cast.confirm()
  helper.send(
    Server.diary.tick_off(cast.trip_id, morning(1), arrival(1, "09:00"), "{name}'s cat ate well")
  )
  cast.correct(owner, morning(1), arrival(1, "08:55"))
  owner.send(Server.trips.delete(post_for(name, owner, []), Seen.of(0)))
}
