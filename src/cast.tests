// The people in most scenes: Ann, who has posted the trip in examples.tests, and two friends.
import server/scenarios { TestClient }
import ./account { joined }
import ./examples { biscuit }
import ./friends
import ./trips

pub data Cast { trip_id: Text, ann: TestClient, bo: TestClient, cy: TestClient }

pub fn Cast.new() -> Cast {
  ann = joined("Ann")
  trip_id = ann.send(Server.trips.post(biscuit(), "UTC"))
  cast = Cast { trip_id, ann, bo: joined("Bo"), cy: joined("Cy") }
  for friend in [copy cast.bo, copy cast.cy] { _ = friend.send(Server.friends.accept(cast.code())) }
  cast
}

pub fn Cast.path(self) -> Text { "/trips/{@trip_id}" }

pub fn Cast.code(self) -> Text { @ann.send(Server.friends.circle(@trip_id)).invite_code }

pub fn Cast.friend(self, name: Str) -> friends.Friend {
  everyone = @ann.send(Server.friends.circle(@trip_id)).friends
  everyone.first_where(it => it.name == name) else panic("they haven't joined")
}
