// How a visit stands, in the words that the screens use.
import ./rota { Rota }
import ./spacing { Minute }

pub type Status =
  | open  // The plan hasn't been confirmed yet.
  | covered
  | uncovered  // The plan has been confirmed, and nobody is coming.
  | missed     // It's uncovered, and it's too late for anyone to keep to the limits.

pub fn of_visit(rota: Rota, index: Int, now: Minute) -> Status {
  visit = rota.visits[index]
  if visit.helper_id is not none { return :covered }
  if not rota.is_confirmed { return :open }
  if visit.time < now and rota.room_for(index, now) is none { :missed } else { :uncovered }
}
