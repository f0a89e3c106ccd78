// Who may see and do what. Queries and mutations get their rows from these functions, and don't
// test the user themselves.
part of state

pub fn State.trips_of(self, user: User) -> List<Trip> {
  @trips.all_with_key(it => it.owner, user.id).values()
}
