// Posting a trip.
import server/backend { Tx, User }
import ./state { State }
import ./trip { CatName, Trip }

export query mine(user: User, db: State) -> List<Text> { db.trips_of(user).map(it => it.cat) }

export mutation post(user: User, edit db: State, edit tx: Tx, cat: CatName) {
  db.save_trip(tx.new_id(), Trip { owner_id: user.id, cat })
}
