// Values that the tests share. A scene starts on Monday 2027-03-01, just after 09:00 UTC.
import time
import ../share/slots { Slot }
import ./home_clock { HomeClock }
import ./rota { Rota }
import ./trip { Trip }
import ./trip_details { Details }

pub fn march(day: Int) -> time.Date { time.Date.of(2027, 3, day) else panic("not in March") }

pub fn clock_time(text: Str) -> time.TimeOfDay {
  time.TimeOfDay.parse(text) else panic("not a time")
}

pub fn morning(day: Int) -> Slot { Slot { date: march(day), part: :morning } }
pub fn evening(day: Int) -> Slot { Slot { date: march(day), part: :evening } }

// Ann leaves after 07:00 on Tuesday, March 2. Biscuit needs four visits, from that evening through
// Thursday morning, 11 to 13 hours apart.
pub fn biscuit() -> Details {
  Details {
    cat: "Biscuit",
    care_notes: "Half a tin, then 2 units.",
    last_visit_date: march(2),
    last_visit_time: clock_time("07:00"),
    final_date: march(4),
    final_part: :morning,
    shortest_gap: 11,
    longest_gap: 13,
  }
}

pub fn with_new_dose() -> Details {
  Details { ..biscuit(), care_notes: "Half a tin, then 1 unit." }
}

// Biscuit's trip, as it is saved.
pub fn saved_trip(owner_id: Str) -> Trip {
  rota = Rota(biscuit().terms(HomeClock("UTC")), 0)
  Trip { owner_id, cat: "Biscuit", care_notes: "", zone: "UTC", invite_code: "code", rota }
}

pub fn four_slots() -> List<Slot> { [evening(2), morning(3), evening(3), morning(4)] }
