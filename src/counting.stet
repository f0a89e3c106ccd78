// The time that each visit counts at, which the gaps on either side of it run from. A dose can be
// so late that it takes the place of a visit after it. That visit is then "displaced".
part of rota

// A visit that's this much too soon, or less, keeps its place.
const hours_too_soon = 6

// All that the gaps depend on. An edit needs them before it has a rota.
data Schedule { last_visit: Minute, limits: Limits, visits: [Visit] }

// The latest real time of any visit before this one, including the owner's last.
fn Schedule.dose_before(self, index: Int) -> Minute {
  require 0 <= index <= @visits.size
  claim never panics
  claim @last_visit <= result and every i in 0..index {
    if @visits[i].real_time() is some(time) { time <= result }
  }

  claim result == @last_visit or any i in 0..index { @visits[i].real_time() == result }

  var latest = @last_visit
  for i in 0..index {
    if @visits[i].real_time() is some(time) { latest = max(latest, time) }
  }

  latest
}

// The earliest planned time at which this visit would keep its place. It's wide so that it can't
// overflow, which lets claims call it.
fn Schedule.earliest_place(self, index: Int) -> i128 {
  i128(@dose_before(index)) + max(0, @limits.shortest - hours_too_soon * 60)
}

fn Schedule.is_displaced(self, index: Int) -> Bool {
  @visits[index].report is none and @visits[index].time < @earliest_place(index)
}

// Real times are kept in order, so for a visit that was made, the latest dose is its own.
fn Schedule.counted_time(self, index: Int) -> Minute {
  visit = @visits[index]
  if visit.report is not none or @is_displaced(index) {
    @dose_before(index + 1)
  } else {
    visit.time
  }
}

fn Schedule.time_before(self, index: Int) -> Minute {
  if index == 0 { @last_visit } else { @counted_time(index - 1) }
}

fn Schedule.gap_before(self, index: Int) -> Int { @counted_time(index) - @time_before(index) }

fn Rota.schedule(self) -> Schedule {
  Schedule { last_visit: @last_visit, limits: @limits, visits: @visits }
}

pub fn Rota.dose_before(self, index: Int) -> Minute { @schedule().dose_before(index) }
pub fn Rota.is_displaced(self, index: Int) -> Bool { @schedule().is_displaced(index) }
pub fn Rota.counted_time(self, index: Int) -> Minute { @schedule().counted_time(index) }
pub fn Rota.time_before(self, index: Int) -> Minute { @schedule().time_before(index) }
pub fn Rota.gap_before(self, index: Int) -> Int { @schedule().gap_before(index) }

// When the limits let a visit be, going by the one before it.
pub fn Rota.due_hours(self, index: Int) -> Window { @limits.after(exactly(@time_before(index))) }

// The index of the latest visit that has been ticked off.
pub fn Rota.latest_tick(self) -> Int? { @visits.find_last_where(visit => visit.report is not none) }

// Once a later visit has been made, whatever went wrong with this one is only history.
pub fn Rota.has_later_tick(self, index: Int) -> Bool {
  @latest_tick() is some(latest) and index < latest
}

// Whether someone may yet come to make a visit. Its due hours can run past the end of its half day.
// The sum is wide for the same reason as in `earliest_place`.
pub fn Rota.is_to_come(self, index: Int, now: Minute) -> Bool {
  // The other claims rely on this, so only this one would notice a mistake in it.
  spec shown = @visits[index]
  spec is_due = now <= @time_before(index) + @limits.longest
  spec is_latest = every i, later in @visits { i <= index or later.report is none }
  claim result
    == (shown.report is none
      and (now <= shown.hours.until or (is_due and is_latest and not @is_displaced(index))))

  not @visits[index].is_closed_to_offers(now)
    or (@visits[index].report is none
      and not @has_later_tick(index)
      and not @is_displaced(index)
      and now <= i128(@time_before(index)) + @limits.longest)
}

// When the owner's first visit back is due, if the final visit counts at this time. Earlier
// releases let a trip be ended before a dose, and the earliest didn't keep its time, so this may be
// unknown.
pub fn Rota.due_back(self, final_time: Minute) -> Window? {
  if @dropped_ticks.any(tick => tick.time is none and @ends_before(tick.slot)) { return none }

  var latest = max(final_time, @dose_before(@visits.size))
  for tick in @dropped_ticks { latest = max(latest, tick.time else latest) }
  @limits.after(exactly(latest))
}

// Whether a visit's time is at least the shortest gap after every earlier visit that was made,
// including the owner's last.
pub spec fn Rota.is_clear_of_doses(self, index: Int) -> Bool {
  latest = @visits[index].time - @limits.shortest
  @last_visit <= latest and every i in 0..index {
    if @visits[i].real_time() is some(dose) { dose <= latest }
  }
}

// The other claims rely on the counted time, so only this one would notice a mistake in it.
pub proof fn Rota.counts_by_the_rule(self, index: Int) {
  require 0 <= index < @visits.size

  spec visit = @visits[index]
  spec dose = @dose_before(index)
  claim match visit.real_time() {
    some(made) => made < dose or @counted_time(index) == made
    none if dose > visit.time or dose + @limits.shortest > visit.time + 6 * 60 =>
      @counted_time(index) == dose
    none => @counted_time(index) == visit.time
  }
}

// ## Lemmas for the changes that give visits new times

// Whether this is `before` with new planned times, for which a search found `times`. A visit that
// kept its time was found where it counts, and any other is clear of the dose or of the one before.
spec fn Schedule.is_retimed_from(self, before: Schedule, times: [Minute]) -> Bool {
  (@last_visit, @limits) == (before.last_visit, before.limits)
    and @visits.size == before.visits.size == times.size
    and every i, was in before.visits {
      visit = @visits[i]
      gap = times[i] - if i == 0 { @last_visit } else { times[i - 1] }
      visit.report == was.report
        and ((visit.time == was.time and times[i] == before.counted_time(i))
          or (visit.report is none
            and visit.time == times[i]
            and (before.earliest_place(i) <= times[i] or @limits.shortest <= gap)))
    }
}

proof fn Schedule.counts_as_found(self, before: Schedule, times: [Minute], index: Int) {
  require @is_retimed_from(before, times) and 0 <= index < times.size
  claim @counted_time(index) == times[index]

  prove every i, was in before.visits { @visits[i].real_time() == was.real_time() }
  prove @dose_before(index) == before.dose_before(index)
  prove @dose_before(index + 1) == before.dose_before(index + 1)

  if index > 0 { @counts_as_found(before, times, index - 1) }
  @follows_doses(index)
}

proof fn Schedule.follows_doses(self, index: Int) {
  require 0 <= index <= @visits.size
  claim @dose_before(index) <= @time_before(index)
}

// A gap that's within the limits doesn't end at a displaced visit.
proof fn Schedule.keeps_its_place(self, index: Int) {
  require 0 <= index < @visits.size
  claim if @is_displaced(index) {
    @gap_before(index) <= 0 and @visits[index].time - @time_before(index) < @limits.shortest
  }

  @follows_doses(index)
}

// Whether this visit or an earlier one has been made, even if it has since been dropped.
spec fn Rota.has_tick_by(self, slot: Slot) -> Bool {
  (any visit in @visits {
    visit.report is not none and (visit.slot == slot or visit.slot.number() < slot.number())
  }) or any tick in @dropped_ticks { tick.slot.number() < slot.number() }
}

proof fn Rota.is_on_schedule(self, index: Int) {
  require 0 <= index < @visits.size
  claim if not @has_tick_by(@visits[index].slot) {
    @last_visit + @limits.shortest <= @visits[index].time
      and @counted_time(index) == @visits[index].time
      and @limits.allow(@gap_before(index))
  }

  if index > 0 { @is_on_schedule(index - 1) }
}

// A visit's gap runs from the same time for as long as nothing before it changes.
pub proof fn Rota.counts_like(self, before: Rota, index: Int) {
  require 0 <= index < @visits.size
  claim if @has_terms_of(before) and every i in 0..index {
    (@visits[i].time, @visits[i].report) == (before.visits[i].time, before.visits[i].report)
  } {
    @time_before(index) == before.time_before(index)
  }
}

// Whether a visit is still to come doesn't depend on who has it.
proof fn Rota.comes_like(self, before: Rota, index: Int, now: Minute) {
  require 0 <= index < @visits.size
  require @has_terms_of(before) and every i, was in before.visits {
    (@visits[i].hours, @visits[i].time, @visits[i].report) == (was.hours, was.time, was.report)
  }

  claim @is_to_come(index, now) == before.is_to_come(index, now)

  prove every i, was in before.visits { @visits[i].real_time() == was.real_time() }
  prove @dose_before(index) == before.dose_before(index)

  @counts_like(before, index)
}
