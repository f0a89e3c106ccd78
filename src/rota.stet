// A trip's visits, with who has offered what and who is coming when. Only this module can change a
// rota, and each of its functions is proved to keep the claims on these two types.
part offering
part planning
part revising

import calls
import server/store
import ../share/slots { Slot }
import ./spacing { exactly, Limits, Minute, Need, Run, Window }

pub type ReportNote = Text where it.char_count() <= 500, "Keep the note to 500 characters."

// A helper's word that they've made a visit. `at` is when they said so.
pub data Report { at: Minute, note: ReportNote }

pub type Visit {
  pub readonly slot: Slot,
  pub readonly hours: Window,  // All of its morning or evening.

  // Without a helper this only holds the visit's place, so that its neighbors' gaps have an end.
  pub readonly time: Minute,
  pub readonly offers: Map<Text, Window> = Map(),  // by friend's id
  pub readonly picked_id: Text? = none,  // The owner's choice, which waits to be confirmed.
  pub readonly helper_id: Text? = none,  // The friend whom the owner has confirmed.
  pub readonly report: Report? = none,
}
  // A confirmed time lies inside its helper's window.
  claim if @helper_id is some(id) {
    @offers.get(id) is some(window) and window.from <= @time <= window.until
  }

pub type Rota {
  pub readonly last_visit: Minute,  // The owner's last one before leaving.
  pub readonly limits: Limits,
  pub readonly visits: List<Visit>,
  pub readonly is_confirmed: Bool = false,

  // Visits that were ticked off, and that an edit has since dropped from the trip.
  pub readonly dropped_ticks: List<Slot> = [],
}
  // Every time is within the owner's limits from the visit before.
  claim every i in 0..@visits.size {
    gap = @visits[i].time - if i == 0 { @last_visit } else { @visits[i - 1].time }
    @limits.shortest <= gap <= @limits.longest
  }

pub Visit is store.Row
pub Rota is store.Row

// What the owner asks for. Each slot comes with its hours.
pub data Terms { last_visit: Minute, limits: Limits, slots: List<(Slot, Window)> }

// Nobody can offer, withdraw or be picked for a visit that's over.
pub fn Visit.is_over(self, now: Minute) -> Bool { @report is not none or @hours.until < now }

pub fn Rota.visit(self, slot: Slot) -> read Visit { @visits[@index_of(slot)] }

fn Rota.index_of(self, slot: Slot) -> Int {
  @visits.find_where(visit => visit.slot == slot)
    else fail calls.invalid("{slot.label()} isn't part of this trip.")
}

// The index of a visit that can still be changed.
fn Rota.open_index(self, slot: Slot, now: Minute) -> Int {
  index = @index_of(slot)
  if @visits[index].is_over(now) { fail calls.invalid("The visit on {slot.label()} is over.") }
  index
}

fn still_ahead(window: Window, now: Minute) -> Window {
  Window { from: max(window.from, now), until: window.until }
}
