// What one change means for one person, which the trip no longer shows afterwards. It's saved with
// their notice, and compared with the trip when the letter is written, since that may be much
// later.
import json { Json }
import ../share/slots { Slot }
import ./rota { Rota, Visit }
import ./spacing { Minute }

// The texts that a helper goes by. A letter says that one has changed, and never quotes it.
pub table Topic      | label: Str {
  care_notes         | "care notes"
  entry_instructions | "entry instructions"
}

pub Topic is Json

pub data News {
  // The visits that were taken from them or moved, each with the time that it had.
  old_bookings: List<(Slot, Minute)> = [],
  rewritten: Topic? = none,

  // The visits whose mark was set, changed or cleared.
  remarked: List<Slot> = [],

  // The visits that were called off just before the change. They may have to come after all.
  were_called_off: List<Slot> = [],
}

pub News is Json

// The visits that aren't theirs any more. One that has passed still counts, since its new helper
// may have only just given the dose.
pub fn News.lost_visits(self, rota: Rota, user_id: Str) -> List<Slot> {
  // Nobody is told to stay away from a visit that's theirs.
  claim every visit in rota.visits {
    if visit.helper_id == user_id { not result.has(visit.slot) }
  }

  // Only getting a visit back keeps it off the list.
  claim every (slot, _) in @old_bookings {
    result.has(slot)
      or any visit in rota.visits { visit.slot == slot and visit.helper_id == user_id }
  }

  own = rota.visits.filter(visit => visit.helper_id == user_id).map(visit => visit.slot)
  @old_bookings.map(((slot, _)) => slot).filter(slot => not own.has(slot))
}

pub fn News.has_moved(self, visit: Visit) -> Bool {
  @old_bookings.any(((slot, time)) => slot == visit.slot and time != visit.time)
}
