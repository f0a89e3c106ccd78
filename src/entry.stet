// How to get into the home. access.stet says who may read that.
import calls { Edit }
import server/backend { Now, User }
import ./home_clock { minute_of }
import ./state { State }
import ./trip { LongText }

// This is none for a friend who may not see them.
export query instructions(user: User, db: State, now: Now, trip_id: Text) -> LongText? {
  db.entry_instructions(user, trip_id, minute_of(now))
}

export mutation write(
  user: User,
  edit db: State,
  now: Now,
  trip_id: Text,
  change: Edit<LongText>,
) -> LongText {
  _ = db.own_trip(user, trip_id)
  text = change.over(db.entry_instructions(user, trip_id, minute_of(now)) else "")
  db.save_entry(trip_id, user, text)
  text
}
