// The people in most scenes: Ann, who has posted the trip in examples.tests, and her friends.
import calls { Edit, Seen }
import time
import server/scenarios { TestClient, wait }
import ../share/slots { Slot }
import ./account { joined }
import ./board { Board }
import ./diary { Arrival }
import ./examples { biscuit, clock_time, evening, march, morning }
import ./friends
import ./offers
import ./plans { Proposal }
import ./trip_details { Details }
import ./trips

pub const key_place = "The key is under the blue pot."

pub data Cast {
  trip_id: Text,
  ann: TestClient,
  bo: TestClient,
  cy: TestClient,
  third_friend: TestClient? = none,
}

pub fn Cast.new() -> Cast { Cast.of_trip(biscuit(), "UTC") }

pub fn Cast.of_trip(details: Details, zone: Str) -> Cast {
  ann = joined("Ann")
  trip_id = ann.send(Server.trips.post(details, zone, key_place))
  cast = Cast { trip_id, ann, bo: joined("Bo"), cy: joined("Cy") }
  for friend in [copy cast.bo, copy cast.cy] { _ = friend.send(Server.friends.accept(cast.code())) }
  cast
}

pub fn Cast.di(self) -> TestClient { @third_friend else panic("only `Cast.with_di` has Di") }

pub fn Cast.path(self) -> Text { "/trips/{@trip_id}" }

pub fn Cast.code(self) -> Text { @ann.send(Server.friends.circle(@trip_id)).invite_code }

pub fn Cast.friend(self, name: Str) -> friends.Friend {
  everyone = @ann.send(Server.friends.circle(@trip_id)).friends
  everyone.first_where(it => it.name == name) else panic("they haven't joined")
}

pub fn Cast.board(self, person: TestClient) -> Board { person.send(Server.board.show(@trip_id)) }

// `hours` is written as in "18:00-20:30".
pub fn Cast.offer(self, friend: TestClient, slot: Slot, hours: Str) {
  (from, until) = (clock_time(hours[..5]), clock_time(hours[6..]))
  friend.send(Server.offers.make(@trip_id, slot.part, [slot.date], from, until))
}

pub fn Cast.row(self, person: TestClient, slot: Slot) -> board.Row {
  @board(person).rows.first_where(row => row.slot == slot) else panic("it's not in the trip")
}

pub fn Cast.withdraw(self, friend: TestClient, slot: Slot) {
  offer = @row(friend, slot).own_offer else panic("they have no offer")
  friend.send(Server.offers.withdraw(@trip_id, Seen.of(offer)))
}

pub fn Cast.pick(self, name: Str, slot: Slot) {
  @ann.send(Server.plans.pick(@trip_id, slot, @friend(name).id))
}

pub fn Cast.offer_and_pick(self, name: Str, slot: Slot, hours: Str) {
  @offer(if name == "Bo" { copy @bo } else { copy @cy }, slot, hours)
  @pick(name, slot)
}

pub fn Cast.proposal(self) -> Proposal { @board(@ann).proposal else panic("the owner gets one") }

pub fn Cast.confirm(self) {
  @ann.send(Server.plans.confirm(@trip_id, Seen.of(@proposal().changes)))
}

// A day is a date in March, so 1 is Monday, 2 is Tuesday, 3 is Wednesday and 4 is Thursday.
pub fn moment_at(day: Int, of_day: Str) -> Moment {
  time.parse("2027-03-{day.zero_pad(2)}T{of_day}:00Z") else panic("not a time")
}

// The clock moves in short jumps, so that it skips no reminder's hour.
pub fn wait_until(day: Int, of_day: Str, jump: Duration = 5m) {
  span = moment_at(day, of_day) - Clock.now()
  wait(span, jumps: span.ms() / jump.ms() + 1)
}

pub fn arrival(day: Int, time: Str) -> Arrival {
  Arrival { date: march(day), time: clock_time(time) }
}

pub fn Cast.tick_off(self, friend: TestClient, slot: Slot, came: Arrival) {
  friend.send(Server.diary.tick_off(@trip_id, slot, came, ""))
}

// The friend says that they came at their confirmed time.
pub fn Cast.tick_off_on_time(self, friend: TestClient, slot: Slot) {
  confirmed = @row(friend, slot).time else panic("it has no time")
  @tick_off(friend, slot, Arrival { date: confirmed.date, time: confirmed.time })
}

pub fn Cast.correct(self, person: TestClient, slot: Slot, came: Arrival) {
  saved = @row(person, slot).report?.came else panic("it hasn't been ticked off")
  change = Edit.of(Arrival { date: saved.date, time: saved.time }, came)
  _ = person.send(Server.diary.correct(@trip_id, slot, change))
}

// This gives Bo 7:30 PM, Cy 8:30 AM, Bo 8:00 PM and Cy 7:45 AM.
pub fn Cast.pick_all(self) {
  @offer_and_pick("Bo", evening(2), "17:00-22:00")
  @offer_and_pick("Cy", morning(3), "08:30-10:00")
  @offer_and_pick("Bo", evening(3), "18:00-20:00")
  @offer_and_pick("Cy", morning(4), "06:00-07:45")
}

pub fn Cast.confirmed() -> Cast {
  cast = Cast()
  cast.pick_all()
  cast.confirm()
  cast
}

// The same, once Di has joined with no visit and the mail about the confirmation has gone.
pub fn Cast.with_di() -> Cast {
  cast = Cast { ..Cast.confirmed(), third_friend: joined("Di") }
  _ = cast.di().send(Server.friends.accept(cast.code()))
  wait(30s)
  cast
}

// The same, just after Bo has ticked off Tuesday evening and said that they came at this time. They
// do that on the spot, unless `ticked_at` is a later time on that day.
pub fn Cast.after_bo_came(day: Int, time: Str, ticked_at: Str? = none) -> Cast {
  cast = Cast.with_di()
  wait_until(day, ticked_at else time)
  cast.tick_off(cast.bo, evening(2), arrival(day, time))
  cast
}

pub fn Cast.revise(self, details: Details) {
  saved = @ann.send(Server.trips.for_editing(@trip_id))
  _ = @ann.send(Server.trips.update(@trip_id, Edit.of(saved, details)))
}

// Each visit, as in "Bo 19:30", or "- 19:30" if it's uncovered.
pub fn Cast.bookings(self) -> List<Text> {
  @board(@ann).rows.map(row => {
    time = row.time else return "unconfirmed"
    "{row.helper else "-"} {time.time.hour.zero_pad(2)}:{time.time.minute.zero_pad(2)}"
  })
}
