// Finds exact times for a run of visits, so that each is inside its window and each gap is within
// the vet's limits. Nothing here knows about dates, time zones or people.

// Minutes since 1970 in UTC, so a gap is time that really passes, even if the clocks change.
pub type Minute = Int

// A length of time in minutes, from 1 to 24 hours.
pub type Gap = Int where 60 <= it <= 1440

// Both ends are included. A window that ends before it begins is empty.
pub data Window { from: Minute, until: Minute }

pub fn exactly(time: Minute) -> Window { Window { from: time, until: time } }

pub fn Window.has(self, time: Minute) -> Bool { @from <= time <= @until }

pub fn Window.is_empty(self) -> Bool { @until < @from }

pub fn Window.overlap(self, other: Window) -> Window {
  Window { from: max(@from, other.from), until: min(@until, other.until) }
}

fn Window.nearest(self, time: Minute) -> Minute { max(@from, min(time, @until)) }

pub data Limits { shortest: Gap, longest: Gap } where shortest <= longest

pub fn Limits.allow(self, gap: Int) -> Bool { @shortest <= gap <= @longest }

// Whether a gap is within the limits, or is no further outside them than one that's excused.
pub spec fn Limits.tolerate(self, gap: Int, excused_gap: Int?) -> Bool {
  (@shortest <= gap or (excused_gap is some(excused) and excused <= gap))
    and (gap <= @longest or (excused_gap is some(excused) and gap <= excused))
}

fn Limits.least(self, excused_gap: Int?) -> Int { min(excused_gap else @shortest, @shortest) }

fn Limits.most(self, excused_gap: Int?) -> Int { max(excused_gap else @longest, @longest) }

// When a visit is due, if the one before it is somewhere in `window`.
pub fn Limits.after(self, window: Window, excused_gap: Int? = none) -> Window {
  Window { from: window.from + @least(excused_gap), until: window.until + @most(excused_gap) }
}

fn Limits.before(self, window: Window, excused_gap: Int?) -> Window {
  Window { from: window.from - @most(excused_gap), until: window.until - @least(excused_gap) }
}

// `wish` is a time to keep if that's possible, such as the one that a visit already has.
// `excused_gap` is a gap before the visit that may stay, even if it's outside the limits.
pub data Need { window: Window, wish: Minute? = none, excused_gap: Int? = none }

// `start` is the time of the visit before the first one.
pub data Run { start: Minute, limits: Limits, needs: List<Need> }

// Whether these are good times for the run's first `times.size` visits. This is the brief's rule,
// and shares no code with the search below.
pub spec fn Run.accepts(self, times: [Minute]) -> Bool {
  times.size <= @needs.size and every i in 0..times.size {
    gap = times[i] - if i == 0 { @start } else { times[i - 1] }
    @needs[i].window.from <= times[i] <= @needs[i].window.until
      and @limits.tolerate(gap, @needs[i].excused_gap)
  }
}

// Times as many visits as can be timed, from the first on. If there are fewer times than visits,
// the next visit is the first that can't work. Gaps stay as near to 12 hours as they can.
pub fn Run.find_times(self) -> List<Minute> {
  claim @accepts(result)

  // No other choice of times gets any further.
  claim every other: List<Minute> {
    if @accepts(other) { other.size <= result.size }
  }

  var times = List<Minute>()
  workable = @workable()
  for i, range in workable {
    invariant times.size == i and @accepts(times)
    invariant if i > 0 { workable[i - 1].has(times[i - 1]) }

    previous = times.last() else @start

    // An excuse is only used if no time would be within the limits.
    var open = range.overlap(@limits.after(exactly(previous)))
    if open.is_empty() {
      open = range.overlap(@limits.after(exactly(previous), @needs[i].excused_gap))
    }

    times.push(open.nearest(@needs[i].wish else (previous + 12 * 60)))
  }

  times
}

// The times that each visit could have, going by the visits before it. The list stops short at the
// first visit that has none.
pub fn Run.reachable(self) -> List<Window> {
  claim result.size <= @needs.size
  claim every i in 0..result.size { @is_step(result, i) and not result[i].is_empty() }
  claim every times: List<Minute> {
    if @accepts(times) { times.size <= result.size }
  }

  var ranges = List<Window>()
  for i in 0..@needs.size {
    invariant ranges.size == i
    invariant every times: List<Minute> {
      if @accepts(times) and 0 < i <= times.size { ranges[i - 1].has(times[i - 1]) }
    }

    range = @needs[i].window.overlap(@due(ranges, i))
    if range.is_empty() { break }
    ranges.push(range)
  }

  ranges
}

// Whether a range has just the times in its window that may follow some time in the one before.
spec fn Run.is_step(self, ranges: [Window], index: Int) -> Bool {
  need = @needs[index]
  (from, until) = if index == 0 {
    (@start, @start)
  } else {
    (ranges[index - 1].from, ranges[index - 1].until)
  }

  ranges[index].from == max(need.window.from, from + @limits.least(need.excused_gap))
    and ranges[index].until == min(need.window.until, until + @limits.most(need.excused_gap))
}

// When the limits let a visit be, given the ranges of those before it.
pub fn Run.due(self, ranges: [Window], index: Int) -> Window {
  previous = if index == 0 { exactly(@start) } else { ranges[index - 1] }
  @limits.after(previous, @needs[index].excused_gap)
}

// Narrows each reachable range to the times from which the later visits can still be reached.
pub fn Run.workable(self) -> List<Window> {
  spec reachable = @reachable()
  claim result.size == reachable.size
  claim every i in 0..result.size {
    reachable[i].from <= result[i].from <= result[i].until <= reachable[i].until
  }

  claim every i in 1..result.size {
    @limits.leads_into(result[i - 1], result[i], @needs[i].excused_gap)
  }

  var ranges = @reachable()
  for i in reverse 1..ranges.size {
    ranges[i - 1] = ranges[i - 1].overlap(@limits.before(ranges[i], @needs[i].excused_gap))
  }

  ranges
}

// Whether every time in `earlier` has some time in `later` that may follow it.
spec fn Limits.leads_into(self, earlier: Window, later: Window, excused_gap: Int?) -> Bool {
  later.from <= earlier.from + @most(excused_gap)
    and earlier.until + @least(excused_gap) <= later.until
}
