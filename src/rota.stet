// A trip's visits, with who has offered what and who is coming when. Only this module can change a
// rota, and each of its functions is proved to keep the claims on these two types.
part counting
part offering
part planning
part reopening
part reporting
part revising

import calls
import server/store
import ../share/slots { Slot }
import ./spacing { exactly, Limits, Minute, Need, Run, Window }

pub type ReportNote = Text where it.char_count() <= 500, "Keep the note to 500 characters."

// A helper's word that they've made a visit. `at` is when they said so, and `came` is when they
// were there, which earlier releases didn't ask.
pub data Report { at: Minute, note: ReportNote, came: Minute? = none }

pub type Visit {
  pub readonly slot: Slot,
  pub readonly hours: Window,  // All of its morning or evening.

  // Without a helper this only holds the visit's place, so that its neighbors' gaps have an end.
  pub readonly time: Minute,
  pub readonly offers: Map<Text, Window> = Map(),  // by friend's id
  pub readonly picked_id: Text? = none,  // The owner's choice, which waits to be confirmed.
  pub readonly helper_id: Text? = none,  // The friend whom the owner has confirmed.
  pub readonly report: Report? = none,
}
  // A confirmed time lies inside its helper's window.
  claim if @helper_id is some(id) {
    @offers.get(id) is some(window) and window.from <= @time <= window.until
  }
  // Its time and its offers are in its own half day.
  claim @hours.from <= @time <= @hours.until
  claim every _, window in @offers { @hours.from <= window.from and window.until <= @hours.until }
  // Whoever made a visit stays on it.
  claim if @report is not none { @helper_id is not none }

// A visit that was ticked off, and that an edit has since dropped from the trip. `time` is its
// real time. Earlier releases didn't save it.
pub data DroppedTick { slot: Slot, time: Minute? }

pub DroppedTick is store.Row {
  version = 2
  fn upgrade(take old: Slot) -> DroppedTick { DroppedTick { slot: old, time: none } }
}

pub type Rota {
  pub readonly last_visit: Minute,  // The owner's last one before leaving.
  pub readonly limits: Limits,
  pub readonly visits: List<Visit>,
  pub readonly is_confirmed: Bool = false,
  pub readonly dropped_ticks: List<DroppedTick> = [],
}
  // Every gap is within the owner's limits, up to the first visit that has been made. That one may
  // have been dropped from the trip since.
  // allow(slow-guard): A trip has up to 120 visits.
  claim every i, visit in @visits {
    gap = visit.time - if i == 0 { @last_visit } else { @visits[i - 1].time }
    @limits.shortest <= gap <= @limits.longest
      or (any j in 0..=i { @visits[j].report is not none })
      or any tick in @dropped_ticks { tick.slot.number() < visit.slot.number() }
  }
  // Each half day has one visit.
  claim every i, visit in @visits { visit.slot.number() == @visits[0].slot.number() + i }
  // A visit that has been made doesn't come back as a new one.
  // allow(slow-guard): A trip has up to 120 visits, and only two a day can be ticked off.
  claim every tick in @dropped_ticks {
    every visit in @visits { visit.slot != tick.slot }
  }
  // Nor is the first gap measured from before it.
  claim every tick in @dropped_ticks {
    if @visits.size > 0
        and tick.slot.number() < @visits[0].slot.number()
        and tick.time is some(time) {
      time <= @last_visit
    }
  }
  // A helper's time is always shown, since the screens hide times until the plan is confirmed.
  claim every visit in @visits { @is_confirmed or visit.helper_id is none }

pub Visit is store.Row
pub Rota is store.Row

// What the owner asks for. Each slot comes with its hours.
pub data Terms { last_visit: Minute, limits: Limits, slots: List<(Slot, Window)> }
  where every i, (slot, hours) in slots {
    slot.number() == slots[0].0.number() + i and hours.from <= hours.until
  }

// Whether it has been ticked off or its half day has ended. Nobody can then offer or be picked for
// it, though its helper may be still to come, as `Rota.is_to_come` says.
pub fn Visit.is_closed_to_offers(self, now: Minute) -> Bool {
  // The other claims rely on this, so only this one would notice a mistake in it.
  claim result == not (@report is none and now <= @hours.until)

  @report is not none or @hours.until < now
}

// When it was really made. A tick that doesn't say counts at the confirmed time, or when it was
// ticked if that's earlier.
pub fn Visit.real_time(self) -> Minute? {
  // The other claims rely on this, so only this one would notice a mistake in it.
  claim match @report {
    some(report) if report.came is not none => result == report.came
    some(report) => result == if report.at < @time { report.at } else { @time }
    none => result is none
  }

  @report.map(report => report.came else min(@time, report.at))
}

// What a helper has been promised, and whether they've come.
pub spec fn Visit.booking(self) -> (Slot, Window, Minute, Text?, Report?) {
  (@slot, @hours, @time, @helper_id, @report)
}

// Only what's inside the visits may differ.
pub spec fn Rota.has_frame_of(self, before: Rota) -> Bool {
  @has_terms_of(before) and @is_confirmed == before.is_confirmed
}

pub spec fn Rota.has_terms_of(self, before: Rota) -> Bool {
  (@last_visit, @limits, @visits.size) == (before.last_visit, before.limits, before.visits.size)
    and @dropped_ticks == before.dropped_ticks
}

// The visits of a confirmed plan that emails ask for someone to make.
pub fn Rota.wanted(self, now: Minute) -> List<Slot> {
  // That would be a second dose, if one has taken the visit's place.
  claim every i, visit in @visits {
    if @is_displaced(i) { not result.has(visit.slot) }
  }

  if not @is_confirmed { return [] }
  List
    .filled_by(@visits.size, i => i)
    .filter(i => @visits[i].helper_id is none and @is_to_come(i, now) and not @is_displaced(i))
    .map(i => @visits[i].slot)
}

pub fn Rota.visit(self, slot: Slot) -> read Visit { @visits[@index_of(slot)] }

fn Rota.find(self, slot: Slot) -> read Visit? { @visits.first_where(visit => visit.slot == slot) }

fn Rota.index_of(self, slot: Slot) -> Int {
  @visits.find_where(visit => visit.slot == slot)
    else fail calls.invalid("{slot.label()} isn't part of this trip.")
}

// The index of a visit that's still open to offers.
fn Rota.open_index(self, slot: Slot, now: Minute) -> Int {
  index = @index_of(slot)
  if @visits[index].is_closed_to_offers(now) { refuse_as_over(slot) }
  index
}

fn refuse_as_over(slot: Slot) { fail calls.invalid("The visit on {slot.label()} is over.") }

fn still_ahead(window: Window, now: Minute) -> Window {
  Window { from: max(window.from, now), until: window.until }
}
