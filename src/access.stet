// Who may see and do what. Queries and mutations get their rows from these functions, and don't
// test the user themselves.
part of state

// A stranger can't tell a trip that isn't theirs from one that doesn't exist.
pub fn State.trip(self, user: User, id: Str) -> Trip {
  claim if succeeds { result.owner_id == user.id }

  if @trips.get(id) is some(trip) and trip.owner_id == user.id { return trip }
  fail calls.not_found("That trip has been deleted, or you aren't part of it.")
}

// Each comes with its id.
pub fn State.trips_of(self, user: User) -> List<(Text, Trip)> {
  @trips.all_with_key(it => it.owner, user.id).to_list()
}
