// What an owner types about a trip, and the terms that it stands for.
import calls
import time
import ../share/slots { Part, Slot }
import ./home_clock { ClockTime, HomeClock }
import ./rota { Terms }
import ./spacing { Gap, Limits }
import ./trip { CatName, LongText, Trip }

pub type Hundredths = Decimal(2)

pub type Hours = Hundredths
  where 1 <= it <= 24 and it.units % 25 == 0,
    "Enter 1 to 24 hours, in whole, half or quarter hours, such as 11.5."

pub data Details {
  cat: CatName,
  care_notes: LongText = "",
  last_visit_date: time.Date,
  last_visit_time: ClockTime,
  final_date: time.Date,
  final_part: Part = :evening,
  shortest_gap: Hours,
  longest_gap: Hours,
}

pub fn Details.of_trip(trip: Trip) -> Details {
  rota = trip.rota
  (last_visit, final) =
    (trip.clock().wall_time(rota.last_visit), rota.visits[rota.visits.size - 1].slot)
  Details {
    cat: trip.cat,
    care_notes: trip.care_notes,
    last_visit_date: last_visit.date,
    last_visit_time: last_visit.time,
    final_date: final.date,
    final_part: final.part,
    shortest_gap: hours_in(rota.limits.shortest),
    longest_gap: hours_in(rota.limits.longest),
  }
}

// A trip is saved and sent whole, so its size needs a limit.
const max_days = 60

// The visits run from the slot after the owner's last one, through the final one.
pub fn Details.terms(self, clock: HomeClock) -> Terms {
  if @longest_gap < @shortest_gap {
    fail calls.invalid("The longest gap can't be less than the shortest.", field: "longest_gap")
  }

  last_visit = clock.typed_minute(@last_visit_date, @last_visit_time)
  first = clock.slot_at(last_visit).number() + 1
  final = Slot { date: @final_date, part: @final_part }.number()
  if final < first {
    fail calls.invalid("The final visit has to come after your last one.", field: "final_date")
  }

  if final - first >= 2 * max_days {
    fail calls.invalid("A trip can last up to {max_days} days.", field: "final_date")
  }

  slots = List.filled_by(final - first + 1, i => Slot.from_number(first + i))
  Terms {
    last_visit,
    limits: Limits { shortest: minutes_in(@shortest_gap), longest: minutes_in(@longest_gap) },
    slots: slots.map(slot => (slot, clock.hours_of(slot))),
  }
}

fn minutes_in(hours: Hours) -> Gap { hours.units * 60 / 100 }

fn hours_in(minutes: Gap) -> Hours { Hundredths.units(minutes * 100 / 60) }
