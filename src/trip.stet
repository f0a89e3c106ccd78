// A trip, as it's saved.
import calls
import time
import server/store
import ../share/slots { Slot }
import ./home_clock { HomeClock }
import ./rota { Rota }
import ./spacing { Minute }

// A form shows the message that follows each `where`. A name has one line, since it goes in the
// subject of an email.
pub type CatName = Text
  where not it.is_blank() and it.char_count() <= 40 and it.bytes.all(byte => byte >= ' '),
    "Enter a name of up to 40 characters."

pub type LongText = Text where it.char_count() <= 2_000, "Keep this to 2,000 characters."

pub data Trip {
  owner_id: Text,
  cat: CatName,
  care_notes: LongText,
  zone: Text,  // Such as Europe/London.
  invite_code: Text,
  friends: Map<Text, Text> = Map(),  // Their email addresses, by user id.
  rota: Rota,

  // Visits whose helper has since left and joined again. They stay as a record, but let nobody in.
  visits_before_rejoining: List<Slot> = [],
}

pub Trip is store.Row { visits_before_rejoining as "lapsed_visits" }

pub fn Trip.clock(self) -> HomeClock {
  HomeClock(@zone) catch _ { panic("the zone was found when the trip was posted") }
}

// The days of its first and final visits.
pub fn Trip.days(self) -> (time.Date, time.Date) {
  (@rota.visits[0].slot.date, @rota.visits[@rota.visits.size - 1].slot.date)
}

pub fn Trip.includes(self, user_id: Str) -> Bool { @owner_id == user_id or @friends.has(user_id) }

// The indexes of this person's confirmed visits. For the owner, that's everyone's.
pub fn Trip.visits_concerning(self, user_id: Str) -> List<Int> {
  List.filled_by(@rota.visits.size, i => i).filter(i => {
    @rota.visits[i].helper_id is some(id) and (user_id == id or user_id == @owner_id)
  })
}

// A trip is saved and sent whole, so its size needs a limit.
const max_friends = 30

pub fn Trip.add_friend(edit self, id: Str, email: Str) {
  if @friends.size >= max_friends {
    fail calls.invalid("This trip already has {max_friends} friends, which is as many as it can.")
  }

  @friends[id] = email
  earlier = @rota.visits.filter(
    visit => visit.helper_id == id and not @visits_before_rejoining.has(visit.slot)
  )
  @visits_before_rejoining += earlier.map(visit => visit.slot)
}

pub fn Trip.remove_friend(edit self, id: Str, now: Minute) {
  claim not @friends.has(id)
  claim every visit in @rota.visits {
    visit.is_closed_to_offers(now) or (visit.helper_id != id and not visit.offers.has(id))
  }

  // Nobody waits for someone who has gone.
  claim every i, visit in @rota.visits {
    if @rota.is_to_come(i, now) { visit.helper_id != id }
  }

  @friends.retain((other, _) => other != id)
  @rota.withdraw_from_all(id, now)
}
