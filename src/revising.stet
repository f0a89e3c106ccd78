// What an owner does when the trip itself changes.
part of rota

// Fails if no offers could ever fit these terms.
pub fn Rota.new(terms: Terms, now: Minute) -> Rota {
  var rota = Rota { last_visit: terms.last_visit, limits: terms.limits, visits: [] }
  rota.revise(terms, now)
  rota
}

// Takes new dates or limits. A visit that's still in the trip keeps its offers, its pick and its
// helper, and one that's added has none.
pub fn Rota.revise(edit self, terms: Terms, now: Minute) {
  // A helper who still has a visit has it at the same time.
  claim every visit in @visits {
    visit.helper_id is none or any was in old @visits {
      was.slot == visit.slot and was.helper_id == visit.helper_id and was.time == visit.time
    }
  }

  if terms.slots.first_where(((slot, _)) => @dropped_ticks.has(slot)) is some((made, _)) {
    fail calls.invalid(
      "The visit on {made.label()} has been made, so it can't be planned again. Enter it as the last visit."
    )
  }

  visits = terms.slots.map(((slot, hours)) => @carried_over(slot, hours))
  needs = visits.map(visit => {
    is_new = not @visits.any(it => it.slot == visit.slot)
    if is_new {
      Need { window: still_ahead(visit.hours, now) }
    } else {
      @need_without_pick(visit, now)
    }
  })

  times = Run { start: terms.last_visit, limits: terms.limits, needs }.find_times()
  if visits.get(times.size) is some(stuck) { fail calls.invalid(why_not(stuck)) }

  self = Rota {
    last_visit: terms.last_visit,
    limits: terms.limits,
    visits: List.filled_by(times.size, i => Visit { ..visits[i], time: times[i] }),
    is_confirmed: @is_confirmed and visits.any(visit => @is_held(visit, now)),
    dropped_ticks: @dropped_ticks + @ticks_outside(terms),
  }
}

fn Rota.ticks_outside(self, terms: Terms) -> List<Slot> {
  made = @visits.filter(visit => visit.report is not none).map(visit => visit.slot)
  made.filter(slot => not terms.slots.any(((kept, _)) => kept == slot))
}

// A new visit's time is a stand-in, which `revise` replaces.
fn Rota.carried_over(self, slot: Slot, hours: Window) -> Visit {
  @visits.first_where(it => it.slot == slot) else Visit { slot, hours, time: hours.until }
}

fn why_not(stuck: Visit) -> Text {
  if stuck.helper_id is none {
    "{stuck.slot.label()} can't work: with those gaps, its visit would be in the past or in another part of the day. Check the last visit and the gaps."
  } else {
    "The confirmed time on {stuck.slot.label()} wouldn't be within the limits. Reopen the plan first, or if that visit has been made, enter it as the last visit."
  }
}

// Takes back each confirmed time that's still ahead, and keeps its helper as the pick.
pub fn Rota.reopen(edit self, now: Minute) {
  if not @is_confirmed { fail calls.invalid("This plan isn't confirmed.") }
  @is_confirmed = @visits.any(visit => not visit.is_ahead(now))
  for edit visit in @visits {
    if visit.is_ahead(now) { visit.release() }
  }
}

fn Visit.is_ahead(self, now: Minute) -> Bool { now < @time and not @is_over(now) }

fn Visit.release(edit self) {
  if @picked_id is none { @picked_id = @helper_id }
  @helper_id = none
}
