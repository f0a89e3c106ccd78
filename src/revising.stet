// What an owner does when the trip itself changes.
part of rota

// Fails if no offers could ever fit these terms.
pub fn Rota.new(terms: Terms, now: Minute) -> Rota {
  claim if succeeds {
    result.follows(terms) and result.visits.all(visit => visit.is_blank())
  }

  empty = Rota { last_visit: terms.last_visit, limits: terms.limits, visits: [] }
  Rota { ..empty, visits: empty.visits_under(terms, now) }
}

// How an edit can go against a visit that has been made. trips.stet puts each into words.
pub type Clash =
  | ends_before(DroppedTick)
  | plans_again(Slot)  // An earlier edit dropped it.
  | backdates(Slot)    // The trip would follow it, with a last visit that's earlier.
  | overtakes(Slot)    // The trip would keep it, with a last visit that isn't earlier.

// `dropped_ticks` is what the trip would have with these terms.
fn Rota.clash_with(self, terms: Terms, dropped_ticks: [DroppedTick]) -> Clash? {
  cut_off = dropped_ticks.filter(it => terms.ends_before(it.slot) and not @ends_before(it.slot))
  if cut_off.max_by(it => it.slot.number()) is some(tick) { return :ends_before(tick) }
  if dropped_ticks.first_where(it => terms.includes(it.slot)) is some(tick) {
    return :plans_again(tick.slot)
  }

  if dropped_ticks.first_where(it => terms.backdates(it)) is some(tick) {
    return :backdates(tick.slot)
  }

  if terms.last_visit == @last_visit { return none }
  made = try @visits.first_where(visit => terms.overtakes(visit))
  :overtakes(made.slot)
}

// Takes new dates or limits. A visit that's still in the trip keeps its offers, its pick and its
// helper, and one that's added has none.
pub fn Rota.revise(edit self, terms: Terms, now: Minute) {
  claim if fails { identical(self, old self) } else { @follows(terms) }

  // A visit that stays keeps its helper and their time, and any other is blank.
  claim every visit in @visits {
    every was in old @visits {
      if was.slot == visit.slot { visit.is_carried_over_from(was) }
    }
  }

  claim every visit in @visits {
    visit.is_blank() or any was in old @visits { was.slot == visit.slot }
  }

  claim @remembers_ticks_of(old self)

  // No visit that has been made is left off the end. Earlier releases may have left some there.
  claim every tick in @dropped_ticks {
    if @ends_before(tick.slot) { (old self).ends_before(tick.slot) }
  }

  // The first gap isn't measured from before a visit that has been made.
  claim every was in old @visits {
    if was.real_time() is some(made) and @starts_after(was.slot) { made <= @last_visit }
  }

  // Nor is the last visit moved past one that follows it and has been made.
  claim every visit in @visits {
    if @last_visit != old @last_visit and visit.real_time() is some(made) { @last_visit < made }
  }

  claim @breaks_no_more_gaps_than(old self)

  // A visit that showed as uncovered still does, and one of a first plan still doesn't.
  claim every visit in @visits {
    every was in old @visits {
      if was.slot == visit.slot { @is_confirmed == old @is_confirmed }
    }
  }

  dropped_ticks = @dropped_ticks + @ticks_outside(terms)
  if @clash_with(terms, dropped_ticks) is some(clash) { fail clash }
  visits = @visits_under(terms, now)

  // Each tick that excuses a gap is still in the trip, or is listed as dropped.
  prove every was in @visits {
    was.report is none
      or dropped_ticks.has(was.as_dropped())
      or any visit in visits { visit.slot == was.slot and visit.report is not none }
  }

  prove every i, visit in visits {
    if @has_tick_by(visit.slot) {
      (any j in 0..=i { visits[j].report is not none })
        or any tick in dropped_ticks { tick.slot.number() < visit.slot.number() }
    }
  }

  self = Rota {
    last_visit: terms.last_visit,
    limits: terms.limits,
    is_confirmed: @is_confirmed and visits.any(visit => @find(visit.slot) is not none),
    visits,
    dropped_ticks,
  }
}

// The visits for these terms' slots, with times that fit their limits.
fn Rota.visits_under(self, terms: Terms, now: Minute) -> List<Visit> {
  claim if succeeds {
    result.size == terms.slots.size and every i, visit in result {
      visit.slot == terms.slots[i].0
        and (visit.is_blank() or any was in @visits { was.slot == visit.slot })
        and every was in @visits { was.slot != visit.slot or visit.is_carried_over_from(was) }
    }
  }

  claim if succeeds {
    timed = Schedule { last_visit: terms.last_visit, limits: terms.limits, visits: result }
    every i, visit in result {
      if visit.helper_id is not none and visit.report is none {
        terms.limits.allow(timed.gap_before(i)) or @has_broken_gap_before(visit.slot)
      }
    }
  }

  claim if succeeds {
    every i, visit in result {
      gap = visit.time - if i == 0 { terms.last_visit } else { result[i - 1].time }
      terms.limits.shortest <= gap <= terms.limits.longest or @has_tick_by(visit.slot)
    }
  }

  // A visit that's added starts at the end of its half day, where it's least likely to be
  // displaced.
  drafted =
    terms.slots.map(((slot, hours)) => @find(slot) else Visit { slot, hours, time: hours.until })
  draft = Schedule { last_visit: terms.last_visit, limits: terms.limits, visits: drafted }
  needs = List.filled_by(drafted.size, i => @need_in(draft, i, now))
  run = Run { start: terms.last_visit, limits: terms.limits, needs }
  times = run.find_times()
  if terms.slots.get(times.size) is some((stuck, _)) { fail calls.invalid(@why_not(stuck)) }

  visits = List.filled_by(times.size, i => {
    time = if @stays_put_in(draft, i, now) { drafted[i].time } else { times[i] }
    Visit { ..drafted[i], time }
  })

  prove every i, (slot, _) in terms.slots { drafted[i].slot == slot and visits[i].slot == slot }
  spec planned = Schedule { ..draft, visits }
  prove planned.is_retimed_from(draft, times)
  prove every i in 0..times.size { planned.counted_time(i) == times[i] } by {
    planned.counts_as_found(draft, times, i)
  }

  prove every visit in drafted { visit.report is none or @has_tick_by(visit.slot) }
  prove every i, visit in drafted {
    @has_tick_by(visit.slot) or every j in 0..=i { drafted[j].report is none }
  }

  prove every i, visit in drafted { @has_tick_by(visit.slot) or run.needs[i].excused_gap is none }
  prove every i, visit in visits { @has_tick_by(visit.slot) or visit.time == times[i] } by {
    planned.keeps_its_place(i)
  }

  visits
}

spec fn Rota.has_broken_gap_before(self, slot: Slot) -> Bool {
  any i, visit in @visits { visit.slot == slot and not @limits.allow(@gap_before(i)) }
}

fn Rota.need_in(self, draft: Schedule, index: Int, now: Minute) -> Need {
  excused_gap = @excused_gap(draft, index)
  if @stays_put_in(draft, index, now) {
    return Need { window: exactly(draft.counted_time(index)), excused_gap }
  }

  wish = if @find(draft.visits[index].slot) is some(kept) { @wish(kept) } else { none }
  Need { window: draft.open_hours(index, now), wish, excused_gap }
}

// A visit that only the new terms would displace has to move, unless its gap is excused.
fn Rota.stays_put_in(self, draft: Schedule, index: Int, now: Minute) -> Bool {
  visit = draft.visits[index]
  (@find(visit.slot) is not none and @is_held(visit, now))
    or (draft.is_displaced(index) and now <= visit.time and @excused_gap(draft, index) is not none)
}

// The gap that a visit of the draft may have before it, if only a real time is to blame for its
// breaking the new limits.
fn Rota.excused_gap(self, draft: Schedule, index: Int) -> Int? {
  spec shown = draft.visits[index]
  claim if result is not none {
    @has_tick_by(shown.slot) or any i in 0..=index { draft.visits[i].report is not none }
  }

  claim if result is not none and shown.helper_id is not none and shown.report is none {
    @has_broken_gap_before(shown.slot) or every kept in @visits { kept.slot != shown.slot }
  }

  visit = draft.visits[index]
  was = @visits.find_where(it => it.slot == visit.slot) else return draft.gap_as_planned(index)
  if was == 0 and index > 0 { return none }  // The visit before it is new.

  proof @is_on_schedule(was)
  prove if was > 0 {
    @has_tick_by(visit.slot) or @limits.allow(@gap_before(was - 1))
  } by {
    @is_on_schedule(was - 1)
  }

  if @is_already_broken(was) { return draft.gap_before(index) }
  if draft.is_made_and_planned_well(index) { return draft.gap_before(index) }
  if @may_run_from_new_time(was, draft, index) { return draft.gap_before(index) }
  none
}

// Whether a real time has put the gap before this visit outside the limits.
fn Rota.is_already_broken(self, index: Int) -> Bool { not @limits.allow(@gap_before(index)) }

// Whether this visit has been made, and its planned time is within the limits from the one before.
fn Schedule.is_made_and_planned_well(self, index: Int) -> Bool {
  visit = @visits[index]
  planned_before = if index == 0 { @last_visit } else { @visits[index - 1].time }
  visit.report is not none and @limits.allow(visit.time - planned_before)
}

// A new shortest gap can displace the visit before this one, or bring it back. That mustn't put a
// helper who has yet to come outside the limits, but any other gap may change with it. The visit is
// at `was` in this rota, and at `index` in the draft.
fn Rota.may_run_from_new_time(self, was: Int, draft: Schedule, index: Int) -> Bool {
  visit = draft.visits[index]
  (visit.helper_id is none or visit.report is not none)
    and index > 0
    and @is_already_broken(was - 1)
    and draft.is_displaced(index - 1) != @is_displaced(was - 1)
}

// The furthest from the limits that an added visit would be, if it were timed from the planned time
// of the one before. Excusing that keeps a real time from stopping a trip getting longer.
fn Schedule.gap_as_planned(self, index: Int) -> Int? {
  if @visits[..index].all(visit => visit.report is none) { return none }
  previous = @visits[index - 1]
  if previous.report is none and not @is_displaced(index - 1) { return none }
  if @is_displaced(index) { return @gap_before(index) }

  early_by = previous.time - @time_before(index)
  early_by + if early_by < 0 { @limits.shortest } else { @limits.longest }
}

fn Terms.includes(self, slot: Slot) -> Bool { @slots.any(((other, _)) => other == slot) }

fn Terms.ends_before(self, slot: Slot) -> Bool {
  @slots.last() is some((final, _)) and final.number() < slot.number()
}

// Whether the trip would start after this visit, but with a last visit that's earlier than it.
fn Terms.backdates(self, tick: DroppedTick) -> Bool {
  (first, _) = @slots.first() else return false
  tick.slot.number() < first.number() and tick.time is some(time) and @last_visit < time
}

// Whether the trip would keep this visit, but with a last visit that isn't before it was made.
fn Terms.overtakes(self, visit: Visit) -> Bool {
  visit.real_time() is some(time) and time <= @last_visit and @includes(visit.slot)
}

// It has these limits, and a visit for just these slots.
pub spec fn Rota.follows(self, terms: Terms) -> Bool {
  (@last_visit, @limits, @visits.size) == (terms.last_visit, terms.limits, terms.slots.size)
    and every i, visit in @visits { visit.slot == terms.slots[i].0 }
}

// Each confirmed time that's still to be kept, and is outside the limits, already was.
pub spec fn Rota.breaks_no_more_gaps_than(self, before: Rota) -> Bool {
  every i, visit in @visits {
    if visit.helper_id is not none
        and visit.report is none
        and not (@limits.shortest <= @gap_before(i) <= @limits.longest) {
      any j, was in before.visits {
        (was.slot, was.helper_id, was.time, was.report)
            == (visit.slot, visit.helper_id, visit.time, visit.report)
          and not (before.limits.shortest <= before.gap_before(j) <= before.limits.longest)
      }
    }
  }
}

spec fn Rota.starts_after(self, slot: Slot) -> Bool {
  @visits.size > 0 and slot.number() < @visits[0].slot.number()
}

fn Rota.ends_before(self, slot: Slot) -> Bool {
  @visits.last() is some(final) and final.slot.number() < slot.number()
}

// Nothing has changed, except perhaps a time that nobody was confirmed for.
pub spec fn Visit.is_carried_over_from(self, was: Visit) -> Bool {
  (@hours, @picked_id, @helper_id, @report) == (was.hours, was.picked_id, was.helper_id, was.report)
    and identical(@offers, was.offers)
    and ((@helper_id is none and @report is none) or @time == was.time)
}

// Each visit that was ever ticked off is still in the trip, or is listed as dropped.
pub spec fn Rota.remembers_ticks_of(self, before: Rota) -> Bool {
  (every tick in before.dropped_ticks { @dropped_ticks.has(tick) }) and every was in before.visits {
    was.report is none
      or @dropped_ticks.has(was.as_dropped())
      or any visit in @visits { visit.slot == was.slot }
  }
}

pub spec fn Visit.is_blank(self) -> Bool {
  @offers.is_empty() and @picked_id is none and @helper_id is none and @report is none
}

fn Rota.ticks_outside(self, terms: Terms) -> List<DroppedTick> {
  claim every visit in @visits {
    visit.report is none or result.has(visit.as_dropped()) or terms.includes(visit.slot)
  }

  dropped = @visits.filter(visit => visit.report is not none and not terms.includes(visit.slot))
  dropped.map(visit => visit.as_dropped())
}

fn Visit.as_dropped(self) -> DroppedTick { DroppedTick { slot: @slot, time: @real_time() } }

fn Rota.why_not(self, stuck: Slot) -> Text {
  if @find(stuck)?.helper_id is none {
    "{stuck.label()} can't work: with those gaps, its visit would be in the past or in another part of the day. Check the last visit and the gaps."
  } else {
    "The confirmed time on {stuck.label()} wouldn't be within the limits. Reopen the plan first, or if that visit has been made, enter it as the last visit."
  }
}
