// Who may see and do what. Queries and mutations get their rows from these functions, and don't
// test the user themselves.
part of state

// A trip, for its owner or a friend. A stranger can't tell it from one that doesn't exist.
pub fn State.trip(self, user: User, id: Str) -> Trip {
  claim if succeeds { result.owner_id == user.id or result.friends.has(user.id) }

  @trip_for(user.id, id)
    else fail calls.not_found("That trip has been deleted, or you aren't part of it.")
}

// The same for mail, which is sent when its reader isn't there.
pub fn State.trip_for(self, user_id: Str, id: Str) -> Trip? {
  claim if result is some(found) { found.owner_id == user_id or found.friends.has(user_id) }

  if @trips.get(id) is some(trip) and trip.includes(user_id) { trip } else { none }
}

pub fn is_owner(user: User, trip: Trip) -> Bool { trip.owner_id == user.id }

pub fn State.own_trip(self, user: User, id: Str) -> Trip {
  claim if succeeds { result.owner_id == user.id }

  trip = @trip(user, id)
  if not is_owner(user, trip) { fail calls.forbidden("Only the cat's owner can do that.") }
  trip
}

pub fn State.friends_trip(self, user: User, id: Str) -> Trip {
  claim if succeeds { result.owner_id != user.id and result.friends.has(user.id) }

  trip = @trip(user, id)
  if is_owner(user, trip) {
    fail calls.forbidden("This is your own trip, so that's for your friends to do.")
  }

  trip
}

// Whether the user may correct the time that this visit was really made.
pub fn may_correct(user: User, trip: Trip, visit: Visit) -> Bool {
  is_owner(user, trip) or visit.helper_id == user.id
}

pub fn State.trip_to_correct(self, user: User, id: Str, slot: Slot) -> Trip {
  trip = @trip(user, id)
  if not may_correct(user, trip, trip.rota.visit(slot)) {
    fail calls.forbidden("Only its helper or the cat's owner can correct a visit's time.")
  }

  trip
}

// The trips that the user owns or has joined, each with its id.
pub fn State.trips_of(self, user: User) -> List<(Text, Trip)> {
  claim every (_, trip) in result { trip.owner_id == user.id or trip.friends.has(user.id) }

  @trips.all_with_key(it => it.person, user.id).to_list()
}

// ## Entry instructions

// A helper may need to go back for something, but shouldn't keep a door's code for good.
const minutes_of_grace = 24 * 60

// This is the only way to read them, as main.stet claims. It gives none to any other friend.
pub fn State.entry_instructions(self, user: User, trip_id: Str, now: Minute) -> LongText? {
  claim if succeeds and result is not none {
    @trips.get(trip_id) is some(saved)
      and (saved.owner_id == user.id
        or (saved.friends.has(user.id) and any visit in saved.rota.visits {
          visit.helper_id == user.id
            and now <= visit.time + 24 * 60
            and not saved.visits_before_rejoining.has(visit.slot)
        }))
  }

  trip = @trip(user, trip_id)
  is_helper = trip.rota.visits.any(visit => {
    visit.helper_id == user.id
      and now <= visit.time + minutes_of_grace
      and not trip.visits_before_rejoining.has(visit.slot)
  })

  if not (is_owner(user, trip) or is_helper) { return none }
  stored = try @entries.get(trip_id)
  stored.read(private_rows.read_as(trip.owner_id))?.instructions
}

// ## Links

// All that a link shows. It leaves out the dates, so the owner can see who has learned those.
pub data Invited { trip_id: Text, owner_id: Text, cat: Text, has_joined: Bool }

pub fn State.invited(self, user: User, code: Str) -> Invited {
  (trip_id, trip) = @trips.find(it => it.invite_code, code)
    else fail calls.not_found("That link no longer works. Ask the cat's owner for a new one.")

  Invited { trip_id, owner_id: trip.owner_id, cat: trip.cat, has_joined: trip.includes(user.id) }
}

// Returns the trip's id. Accepting twice, or accepting one's own link, changes nothing.
pub fn State.accept_link(edit self, user: User, email: Str, code: Str) -> Text {
  id = @invited(user, code).trip_id
  var trip = @trips.get(id) else panic("it has just been found")
  if not trip.includes(user.id) {
    trip.add_friend(user.id, email)
    @save_trip(id, trip)
  }

  id
}
