// The time that each visit counts at, which the gaps on either side of it run from. A dose can be
// so late that it takes the place of a visit after it. That visit is then "displaced".
part of rota

// A visit that's this much too soon, or less, keeps its place.
const hours_too_soon = 6

// All that the gaps depend on. An edit needs them before it has a rota.
data Schedule { last_visit: Minute, limits: Limits, visits: [Visit] }

// The latest real time of any visit before this one, including the owner's last.
fn Schedule.dose_before(self, index: Int) -> Minute {
  claim @last_visit <= result and every i in 0..index {
    if @visits[i].real_time() is some(time) { time <= result }
  }

  claim result == @last_visit or any i in 0..index { @visits[i].real_time() == result }

  var latest = @last_visit
  for i in 0..index {
    if @visits[i].real_time() is some(time) { latest = max(latest, time) }
  }

  latest
}

// The earliest planned time at which this visit would keep its place.
fn Schedule.earliest_place(self, index: Int) -> Minute {
  @dose_before(index) + max(0, @limits.shortest - hours_too_soon * 60)
}

fn Schedule.is_displaced(self, index: Int) -> Bool {
  @visits[index].report is none and @visits[index].time < @earliest_place(index)
}

// Real times are kept in order, so for a visit that was made, the latest dose is its own.
fn Schedule.counted_time(self, index: Int) -> Minute {
  visit = @visits[index]
  if visit.report is not none or @is_displaced(index) {
    @dose_before(index + 1)
  } else {
    visit.time
  }
}

fn Schedule.time_before(self, index: Int) -> Minute {
  if index == 0 { @last_visit } else { @counted_time(index - 1) }
}

fn Schedule.gap_before(self, index: Int) -> Int { @counted_time(index) - @time_before(index) }

fn Rota.schedule(self) -> Schedule {
  Schedule { last_visit: @last_visit, limits: @limits, visits: @visits }
}

pub fn Rota.dose_before(self, index: Int) -> Minute { @schedule().dose_before(index) }
pub fn Rota.is_displaced(self, index: Int) -> Bool { @schedule().is_displaced(index) }
pub fn Rota.counted_time(self, index: Int) -> Minute { @schedule().counted_time(index) }
pub fn Rota.time_before(self, index: Int) -> Minute { @schedule().time_before(index) }
pub fn Rota.gap_before(self, index: Int) -> Int { @schedule().gap_before(index) }

// When the limits let a visit be, going by the one before it.
pub fn Rota.due_hours(self, index: Int) -> Window { @limits.after(exactly(@time_before(index))) }

// Whether a visit's time is at least the shortest gap after every earlier visit that was made,
// including the owner's last.
pub spec fn Rota.is_clear_of_doses(self, index: Int) -> Bool {
  latest = @visits[index].time - @limits.shortest
  @last_visit <= latest and every i in 0..index {
    if @visits[i].real_time() is some(dose) { dose <= latest }
  }
}
