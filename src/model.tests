// A slow, plain model of a trip, written from NOTES.md. It says which steps of a history are
// refused, and what the others leave. It shares no code with the rota, the search or the clock.
import ./histories { Friend, History, Season, Step, World }
import ./rota { Rota }

// Times are minutes that have really passed since the first morning began.
data Call {
  half: Int,
  time: Int,
  offers: Map<Text, (Int, Int)> = Map(),
  picked: Text? = none,
  helper: Text? = none,
  came: Int? = none,  // Its real time, once it's ticked off.
}

data Agreed { last_half: Int, last_time: Int, final_half: Int, shortest: Int, longest: Int }

data Model {
  season: Season,
  now: Int = 7 * 60,
  agreed: Agreed,
  calls: List<Call>,
  is_confirmed: Bool = false,
  made: Map<Int, Int> = Map(),  // Each half day's real time, even if its visit has been dropped.
}

data Refused {}

fn refuse_if(is_refused: Bool) {
  if is_refused { fail Refused {} }
}

fn Model.new(season: Season) -> Model {
  agreed = Agreed { last_half: 0, last_time: 420, final_half: 4, shortest: 660, longest: 780 }
  Model {
    season,
    agreed,
    calls: List.filled_by(4, i => Call { half: i + 1, time: 1140 + i * 720 }),
  }
}

// The time when the clocks show so many minutes past the start of a half day.
fn Model.at(self, half: Int, minutes: Int) -> Int {
  shown = half * 720 + minutes
  if shown < 26 * 60 { return shown }
  match @season {
    :winter => shown
    :clocks_forward => shown - 60
    :clocks_back => shown + 60
  }
}

fn Model.end_of(self, half: Int) -> Int {
  @at(half, if half % 2 == 0 { 720 } else { 719 })
}

fn Model.is_closed_to_offers(self, call: Call) -> Bool {
  call.came is not none or @now > @end_of(call.half)
}

fn Model.index_of(self, half: Int) -> Int {
  @calls.find_where(call => call.half == half) else fail Refused {}
}

fn Model.open_index(self, half: Int) -> Int {
  index = @index_of(half)
  refuse_if(@is_closed_to_offers(@calls[index]))
  index
}

// Its helper can still give it up after its half day, for as long as it's due.
fn Model.may_drop(self, index: Int, friend: Friend) -> Bool {
  call = @calls[index]
  if not @is_closed_to_offers(call) { return true }
  if call.helper != friend.name or @is_displaced(index) { return false }
  not @made.any((half, _) => call.half <= half) and @now <= @counts_at(index - 1) + @agreed.longest
}

// The picked friend's window, if they can still be given the visit.
fn Model.picked_window(self, call: Call) -> (Int, Int)? {
  (from, until) = try call.offers.get(try call.picked)
  was_due = call.picked == call.helper and call.time < @now
  if @is_closed_to_offers(call) or until < @now or was_due { none } else { (from, until) }
}

fn Model.latest_dose(self, index: Int) -> Int {
  @calls[..index].filter_map(call => call.came).max() else @agreed.last_time
}

// Whether that dose would take this visit's place, if it were planned for this time.
fn Model.would_displace(self, index: Int, time: Int) -> Bool {
  @latest_dose(index) > time or @latest_dose(index) + @agreed.shortest - time > 360
}

fn Model.is_displaced(self, index: Int) -> Bool {
  @calls[index].came is none and @would_displace(index, @calls[index].time)
}

fn Model.counts_at(self, index: Int) -> Int {
  if index < 0 { return @agreed.last_time }
  @calls[index].came
    else (if @is_displaced(index) { @latest_dose(index) } else { @calls[index].time })
}

// ## Finding times

// Every bound in a history is on a quarter hour or a minute before one, and so is every best time.
fn Model.times_in(self, from: Int, until: Int) -> List<Int> {
  var times = List<Int>()
  for time in max(from, @now)..=until {
    if time % 15 is 0 | 14 { times.push(time) }
  }

  times
}

fn Model.is_held(self, call: Call) -> Bool {
  call.helper is not none or (@is_confirmed and call.time < @now)
}

// The times that each visit could be given. None says that it stays as it is.
fn Model.choices(self) -> List<List<Int>?> {
  List.filled_by(@calls.size, i => match @picked_window(@calls[i]) {
    some((from, until)) => some(@times_in(from, until))
    none if @is_held(@calls[i]) or @is_displaced(i) => none
    none => some(@times_in(@at(@calls[i].half, 0), @end_of(@calls[i].half)))
  })
}

fn Agreed.allows(self, gap: Int, excuse: Int? = none) -> Bool {
  if @shortest <= gap <= @longest { return true }
  broken = excuse else return false
  broken <= gap < @shortest or @longest < gap <= broken
}

fn Model.gap_before(self, index: Int) -> Int { @counts_at(index) - @counts_at(index - 1) }

// The broken gaps that don't block confirming, since neither end has a pick.
fn Model.excuses(self) -> List<Int?> {
  List.filled_by(@calls.size, i => {
    is_picked = @calls[max(i - 1, 0)..i + 1].any(call => @picked_window(call) is not none)
    if is_picked or @agreed.allows(@gap_before(i)) { none } else { some(@gap_before(i)) }
  })
}

fn Model.first_stuck(self) -> Int? {
  var reached: List<Int> = [@agreed.last_time]
  excuses = @excuses()
  for i, choice in @choices() {
    times = choice else [@counts_at(i)]
    reached =
      times.filter(time => reached.any(earlier => @agreed.allows(time - earlier, excuses[i])))
    if reached.is_empty() { return i }
  }

  none
}

// Of the choices that let the later visits be made, each gets the nearest to its wish.
fn Model.set_times(edit self, open: [List<Int>?], wishes: [Int?], excuses: [Int?]) {
  var choices = List.filled_by(open.size, i => open[i] else [@counts_at(i)])
  for i in reverse 1..choices.size {
    choices[i - 1] = choices[i - 1].filter(
      time => choices[i].any(later => @agreed.allows(later - time, excuses[i]))
    )
  }

  var previous = @agreed.last_time
  for i, times in choices {
    wish = wishes[i] else (previous + 720)
    allowed = times.filter(time => @agreed.allows(time - previous, excuses[i]))
    previous = allowed.min_by(time => (not @agreed.allows(time - previous), (time - wish).abs()))
      else fail Refused {}
    if open[i] is not none { @calls[i].time = previous }
  }
}

// ## Steps

fn Model.after(self, step: Step) -> Model? {
  var next = copy self
  next.take_step(step) catch _ { return none }
  next
}

fn Model.take_step(edit self, step: Step) {
  agreed = copy @agreed
  match step {
    :offer(friend, half, start, length) => @offer(friend, half, start, length)
    :withdraw(friend, half) => {
      index = @index_of(half)
      refuse_if(not @may_drop(index, friend))
      @calls[index].drop(friend)
    }
    :tick_off(friend, half, ago) => @tick_off(friend, half, @now - ago * 15)
    :correct(half, ago) => {
      refuse_if(not @made.has(half))
      @set_real_time(half, @now - ago * 15)
    }
    :leave(friend) | :remove(friend) => for i in 0..@calls.size {
      if @may_drop(i, friend) { @calls[i].drop(friend) }
    }
    :pick(friend, half) => {
      index = @open_index(half)
      @calls[index].picked = friend.map(it => Text(it.name))
      refuse_if(friend is not none and @picked_window(@calls[index]) is none)
    }
    :confirm => @confirm()
    :reopen => @reopen()
    :set_limits(under_13_hours, slack) => {
      shortest = 13 * 60 - under_13_hours * 15
      @revise(Agreed { ..agreed, shortest, longest: shortest + slack * 15 })
    }
    :set_final(half) => @revise(Agreed { ..agreed, final_half: half })
    :set_last_visit(half, at) =>
      @revise(Agreed { ..agreed, last_half: half, last_time: @at(half, 360 + at * 15) })
    :wait(length) => @now += length * 15
    :wait_until(half, at) => @now = max(@now, @at(half, 360 + at * 15))
  }
}

fn Model.offer(edit self, friend: Friend, half: Int, start: Int, length: Int) {
  (from, until) = (@at(half, 360 + start * 15), @at(half, 360 + (start + length) * 15))
  refuse_if(until < @now or until > @end_of(half))
  edit call = @calls[@open_index(half)]
  refuse_if(call.helper == friend.name and not (from <= call.time <= until))
  call.offers[friend.name] = (from, until)
}

fn Call.drop(edit self, friend: Friend) {
  @offers.retain((name, _) => name != friend.name)
  if @picked == friend.name { @picked = none }
  if @helper == friend.name { @helper = none }
}

fn Model.due_from(self, index: Int) -> Int { @counts_at(index - 1) + @agreed.shortest }

fn Model.tick_off(edit self, friend: Friend, half: Int, came: Int) {
  index = @index_of(half)
  refuse_if(@calls[index].helper != friend.name or @made.has(half))
  refuse_if(@now < @calls[index].time - 60 and @now < @due_from(index))
  @set_real_time(half, came)
}

fn Model.set_real_time(edit self, half: Int, came: Int) {
  index = @index_of(half)
  refuse_if(came > @now or came <= @agreed.last_time)
  refuse_if(@calls[index].time - came > 360 and came < @due_from(index))
  @calls[index].came = came
  @made[half] = came
  times = @made.keys().sorted().map(it => @made[it])
  for i in 1..times.size { refuse_if(times[i] <= times[i - 1]) }
}

fn Model.confirm(edit self) {
  is_picked = @calls.map(call => @picked_window(call) is not none)
  refuse_if(not @is_confirmed and is_picked.has(false))
  @set_times(
    @choices(),
    @calls.map(call => if @is_confirmed { call.time } else { none }),
    @excuses(),
  )
  for i in 0..@calls.size {
    if is_picked[i] { @calls[i].helper = @calls[i].picked }
    @calls[i].picked = none
  }

  @is_confirmed = true
}

fn Model.reopen(edit self) {
  refuse_if(not @is_confirmed)
  for i, call in copy @calls {
    if call.came is not none or call.time <= @now { continue }
    if @picked_window(call) is none { @calls[i].picked = call.helper }
    @calls[i].helper = none
  }
}

fn Model.revise(edit self, agreed: Agreed) {
  refuse_if(agreed.final_half <= agreed.last_half)
  refuse_if(@made.any((half, _) => agreed.final_half < half))
  refuse_if(@made.any((half, time) => half <= agreed.last_half and agreed.last_time < time))
  refuse_if(
    @made.any(
      (half, time) => agreed.last_half < half <= agreed.final_half and time <= agreed.last_time
    )
  )
  var calls = List<Call>()
  for half in agreed.last_half + 1..=agreed.final_half {
    kept = @calls.first_where(it => it.half == half)
    refuse_if(kept is none and @made.has(half))
    calls.push(kept else Call { half, time: @end_of(half) })
  }

  keeps_any = calls.any(call => @calls.any(it => it.half == call.half))
  next = Model { ..self, agreed, calls, is_confirmed: @is_confirmed and keeps_any }
  var choices = List<List<Int>?>(), wishes = List<Int?>(), excuses = List<Int?>()
  for i, call in next.calls {
    (is_kept, excuse) = (@calls.any(it => it.half == call.half), @excuse_in(next, i))
    is_left_displaced = next.is_displaced(i) and excuse is not none and @now <= call.time
    times =
      @times_in(@at(call.half, 0), @end_of(call.half)).filter(it => not next.would_displace(i, it))
    choices.push(if (is_kept and @is_held(call)) or is_left_displaced { none } else { some(times) })
    wishes.push(if is_kept and @is_confirmed { call.time } else { none })
    excuses.push(excuse)
  }

  self = next
  @set_times(choices, wishes, excuses)
}

// The gap that an edit lets through before one of the visits that it leaves.
fn Model.excuse_in(self, next: Model, i: Int) -> Int? {
  (call, agreed) = (next.calls[i], next.agreed)
  was = @calls.find_where(it => it.half == call.half) else {
    previous = try next.calls.get(i - 1)
    is_after_tick = next.calls[..i].any(it => it.came is not none)
    if previous.came is none and not (is_after_tick and next.is_displaced(i - 1)) { return none }
    if next.is_displaced(i) { return 0 }
    late_by = next.counts_at(i - 1) - previous.time
    return if late_by > 0 { agreed.shortest - late_by } else { agreed.longest - late_by }
  }

  if i > 0 and was == 0 { return none }
  planned_gap = call.time - if i == 0 { agreed.last_time } else { next.calls[i - 1].time }
  is_start_moved = i > 0
    and not @agreed.allows(@gap_before(was - 1))
    and next.counts_at(i - 1) != @counts_at(was - 1)
  is_excused = not @agreed.allows(@gap_before(was))
    or (call.came is not none and agreed.allows(planned_gap))
    or (is_start_moved and (call.helper is none or call.came is not none))
  if is_excused { some(next.gap_before(i)) } else { none }
}

// ## Comparing

// The real visits in the model's terms. `origin` is when the first morning began.
fn calls_of(rota: Rota, season: Season, origin: Int) -> List<Call> {
  rota.visits.map(visit => Call {
    half: visit.slot.number() - season.slot(0).number(),
    time: visit.time - origin,
    offers: Map.of(
      visit.offers.keys(),
      id => (id, (visit.offers[id].from - origin, visit.offers[id].until - origin)),
    ),
    picked: visit.picked_id,
    helper: visit.helper_id,
    came: visit.real_time().map(time => time - origin),
  })
}

fn expect_agreement(history: History) {
  var world = World(history.season), model = Model(history.season)
  origin = world.now - model.now
  for step in history.steps() {
    (real, modeled) = (world.after(step), model.after(step))
    expect (step, real is none) == (step, modeled is none)
    world = real else continue
    model = modeled else continue

    rota = world.trip.rota
    expect calls_of(rota, history.season, origin) == model.calls
    expect rota.is_confirmed == model.is_confirmed
    expect rota.first_snag(world.now)?.index == model.first_stuck()
  }
}

test "a trip accepts and refuses what the model does, and ends up the same" (history: History) {
  expect_agreement(history)
}
