// Proves that a reply, or a refusal, doesn't depend on what its caller may not know. Nothing calls
// this code. It calls the exports themselves, so it covers the lines that pick the user.
import calls { CallError, Edit }
import error
import server/backend { Now, User }
import ./board
import ./entry
import ./friends
import ./home_clock { minute_of }
import ./spacing { Minute }
import ./state { State }
import ./trip { LongText }
import ./trip_details { Details }
import ./trips

type Outcome<T> = replied(T) | refused(CallError) | failed(error.Error)

fn outcome<T>(call: fn() -> T fails CallError | error.Error) -> Outcome<T> {
  :replied(call() catch refusal {
    match refusal {
      CallError(reason) => return :refused(reason)
      error.Error(reason) => return :failed(reason)
    }
  })
}

// Rule 4, with none of the code that applies it.
spec fn may_enter(db: State, user_id: Str, trip_id: Str, now: Minute) -> Bool {
  trip = db.saved_trip(trip_id) else return false
  trip.owner_id == user_id
    or (trip.friends.has(user_id) and any visit in trip.rota.visits {
      visit.helper_id == user_id
        and now <= visit.time + 24 * 60
        and not trip.visits_before_rejoining.has(visit.slot)
    })
}

// As main.stet claims, only these two exports read any entry instructions. Whichever trip they're
// asked about, it makes no difference what the instructions are for a home that the user can't
// enter.
pub fn hidden_instructions_change_no_reply(
  edit db: State,
  user: User,
  now: Now,
  asked_id: Text,
  change: Edit<LongText>,
  hidden_id: Str,
  owner: User,
  other_instructions: LongText,
) -> ProofOnly<Bool> fails nothing {
  claim result

  before = entry_replies(db, user, now, asked_id, change)
  db.save_entry(hidden_id, owner, other_instructions)
  after = entry_replies(db, user, now, asked_id, change)
  proof_only(may_enter(db, user.id, hidden_id, minute_of(now)) or identical(before, after))
}

fn entry_replies(
  db: State,
  user: User,
  now: Now,
  trip_id: Text,
  change: Edit<LongText>,
) -> (Outcome<LongText?>, Outcome<LongText>) {
  var scratch = copy db
  (
    outcome(() => entry.instructions(user, db, now, trip_id)),
    // allow(lost-edit): Only the reply matters.
    outcome(() => entry.write(user, edit scratch, now, trip_id, change)),
  )
}

// A stranger who asks about a trip is told just what they would be if it had been deleted.
pub fn stranger_cant_tell_that_a_trip_exists(
  edit db: State,
  user: User,
  now: Now,
  trip_id: Text,
) -> ProofOnly<Bool> fails nothing {
  claim result

  spec is_stranger = db.saved_trip(trip_id) is some(trip)
    and trip.owner_id != user.id
    and not trip.friends.has(user.id)
  before = trip_replies(db, user, now, trip_id)
  db.delete_trip(trip_id)
  after = trip_replies(db, user, now, trip_id)
  proof_only(not is_stranger or identical(before, after))
}

// Every query that takes a trip's id. Add any new one here.
data TripReplies {
  board: Outcome<board.Board>,
  circle: Outcome<friends.Circle>,
  details: Outcome<Details>,
  instructions: Outcome<LongText?>,
}

fn trip_replies(db: State, user: User, now: Now, trip_id: Text) -> TripReplies {
  TripReplies {
    board: outcome(() => board.show(user, db, now, trip_id)),
    circle: outcome(() => friends.circle(user, db, trip_id)),
    details: outcome(() => trips.for_editing(user, db, trip_id)),
    instructions: outcome(() => entry.instructions(user, db, now, trip_id)),
  }
}
