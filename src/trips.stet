// Posting a trip.
import text_search
import tzdata
import server/backend { Now, Tx, User }
import ./home_clock { HomeClock, minute_of }
import ./rota { Rota }
import ./state { State }
import ./trip { LongText, Trip }
import ./trip_details { Details }

export mutation post(
  user: User,
  edit db: State,
  edit tx: Tx,
  details: Details,
  zone: Text,
  entry: LongText = "",
) -> Text {
  rota = Rota(details.terms(HomeClock(zone)), minute_of(tx.now))
  id = tx.new_id()
  Details { cat, care_notes, .. } = details
  db.save_trip(id, Trip {
    owner_id: user.id,
    cat,
    care_notes,
    zone,
    invite_code: tx.new_id(),
    rota,
  })

  db.save_entry(id, user, entry)

  id
}

// The first few time zones whose names have this text.
export query zones(_user: User, search: Text) -> List<Text> {
  var found = tzdata.names().filter(name => text_search.contains(name.replace("_", " "), search))
  found.truncate(20)
  found
}
