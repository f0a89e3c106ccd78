// A slow, plain model of a trip, written from NOTES.md. It says which steps of a history are
// refused, and what the others leave. It shares no code with the rota, the search or the clock.
import ./histories { Friend, History, Season, Step, World }
import ./rota { Rota }

// Times are minutes that have really passed since the first morning began.
data Call {
  half: Int,
  time: Int,
  offers: Map<Text, (Int, Int)> = Map(),
  picked: Text? = none,
  helper: Text? = none,
  came: Int? = none,  // Its real time, once it's ticked off.
}

fn Call.counts_at(self) -> Int { @came else @time }

data Agreed { last_half: Int, last_time: Int, final_half: Int, shortest: Int, longest: Int }

data Model {
  season: Season,
  now: Int = 7 * 60,
  agreed: Agreed,
  calls: List<Call>,
  is_confirmed: Bool = false,
  made: Map<Int, Int> = Map(),  // Each half day's real time, even if its visit has been dropped.
}

data Refused {}

fn refuse_if(is_refused: Bool) {
  if is_refused { fail Refused {} }
}

fn Model.new(season: Season) -> Model {
  agreed = Agreed { last_half: 0, last_time: 420, final_half: 4, shortest: 660, longest: 780 }
  Model {
    season,
    agreed,
    calls: List.filled_by(4, i => Call { half: i + 1, time: 1140 + i * 720 }),
  }
}

// The time when the clocks show so many minutes past the start of a half day.
fn Model.at(self, half: Int, minutes: Int) -> Int {
  shown = half * 720 + minutes
  if shown < 26 * 60 { return shown }
  match @season {
    :winter => shown
    :clocks_forward => shown - 60
    :clocks_back => shown + 60
  }
}

fn Model.end_of(self, half: Int) -> Int {
  @at(half, if half % 2 == 0 { 720 } else { 719 })
}

fn Model.is_over(self, call: Call) -> Bool { call.came is not none or @now > @end_of(call.half) }

fn Model.index_of(self, half: Int) -> Int {
  @calls.find_where(call => call.half == half) else fail Refused {}
}

fn Model.open_index(self, half: Int) -> Int {
  index = @index_of(half)
  refuse_if(@is_over(@calls[index]))
  index
}

// The picked friend's window, if they can still be given the visit.
fn Model.picked_window(self, call: Call) -> (Int, Int)? {
  (from, until) = try call.offers.get(try call.picked)
  was_due = call.picked == call.helper and call.time < @now
  if @is_over(call) or until < @now or was_due { none } else { (from, until) }
}

// ## Finding times

// Every bound in a history is on a quarter hour or a minute before one, and so is every best time.
fn Model.times_in(self, from: Int, until: Int) -> List<Int> {
  var times = List<Int>()
  for time in max(from, @now)..=until {
    if time % 15 is 0 | 14 { times.push(time) }
  }

  times
}

fn Model.choices_without_pick(self, call: Call) -> List<Int> {
  if call.helper is not none or (@is_confirmed and call.time < @now) { return [call.counts_at()] }
  @times_in(@at(call.half, 0), @end_of(call.half))
}

fn Model.choices(self) -> List<List<Int>> {
  @calls.map(call => match @picked_window(call) {
    some((from, until)) => @times_in(from, until)
    none => @choices_without_pick(call)
  })
}

fn Agreed.allows(self, gap: Int, excuse: Int? = none) -> Bool {
  if @shortest <= gap <= @longest { return true }
  broken = excuse else return false
  broken <= gap < @shortest or @longest < gap <= broken
}

fn Model.gap_before(self, index: Int) -> Int {
  @calls[index].counts_at()
    - if index == 0 { @agreed.last_time } else { @calls[index - 1].counts_at() }
}

// The broken gaps that don't block confirming, since neither end has a pick.
fn Model.excuses(self) -> List<Int?> {
  List.filled_by(@calls.size, i => {
    is_picked = @calls[max(i - 1, 0)..i + 1].any(call => @picked_window(call) is not none)
    if is_picked or @agreed.allows(@gap_before(i)) { none } else { some(@gap_before(i)) }
  })
}

fn Model.first_stuck(self) -> Int? {
  var reached: List<Int> = [@agreed.last_time]
  excuses = @excuses()
  for i, times in @choices() {
    reached =
      times.filter(time => reached.any(earlier => @agreed.allows(time - earlier, excuses[i])))
    if reached.is_empty() { return i }
  }

  none
}

// Of the choices that let the later visits be made, each gets the nearest to its wish.
fn Model.set_times(edit self, take choices: List<List<Int>>, wishes: [Int?], excuses: [Int?]) {
  for i in reverse 1..choices.size {
    choices[i - 1] = choices[i - 1].filter(
      time => choices[i].any(later => @agreed.allows(later - time, excuses[i]))
    )
  }

  var previous = @agreed.last_time
  for i, times in choices {
    wish = wishes[i] else (previous + 720)
    allowed = times.filter(time => @agreed.allows(time - previous, excuses[i]))
    previous = allowed.min_by(time => (not @agreed.allows(time - previous), (time - wish).abs()))
      else fail Refused {}
    if @calls[i].came is none { @calls[i].time = previous }
  }
}

// ## Steps

fn Model.after(self, step: Step) -> Model? {
  var next = copy self
  next.take_step(step) catch _ { return none }
  next
}

fn Model.take_step(edit self, step: Step) {
  agreed = copy @agreed
  match step {
    :offer(friend, half, start, length) => @offer(friend, half, start, length)
    :withdraw(friend, half) => @calls[@open_index(half)].drop(friend)
    :tick_off(friend, half, ago) => @tick_off(friend, half, @now - ago * 15)
    :correct(half, ago) => {
      refuse_if(not @made.has(half))
      @set_real_time(half, @now - ago * 15)
    }
    :leave(friend) | :remove(friend) => for i in 0..@calls.size {
      if not @is_over(@calls[i]) { @calls[i].drop(friend) }
    }
    :pick(friend, half) => {
      index = @open_index(half)
      @calls[index].picked = friend.map(it => Text(it.name))
      refuse_if(friend is not none and @picked_window(@calls[index]) is none)
    }
    :confirm => @confirm()
    :reopen => @reopen()
    :set_limits(under_13_hours, slack) => {
      shortest = 13 * 60 - under_13_hours * 15
      @revise(Agreed { ..agreed, shortest, longest: shortest + slack * 15 })
    }
    :set_final(half) => @revise(Agreed { ..agreed, final_half: half })
    :set_last_visit(half, at) =>
      @revise(Agreed { ..agreed, last_half: half, last_time: @at(half, 360 + at * 15) })
    :wait(length) => @now += length * 15
    :wait_until(half, at) => @now = max(@now, @at(half, 360 + at * 15))
  }
}

fn Model.offer(edit self, friend: Friend, half: Int, start: Int, length: Int) {
  (from, until) = (@at(half, 360 + start * 15), @at(half, 360 + (start + length) * 15))
  refuse_if(until < @now or until > @end_of(half))
  edit call = @calls[@open_index(half)]
  refuse_if(call.helper == friend.name and not (from <= call.time <= until))
  call.offers[friend.name] = (from, until)
}

fn Call.drop(edit self, friend: Friend) {
  @offers.retain((name, _) => name != friend.name)
  if @picked == friend.name { @picked = none }
  if @helper == friend.name { @helper = none }
}

fn Model.tick_off(edit self, friend: Friend, half: Int, came: Int) {
  index = @index_of(half)
  refuse_if(@calls[index].helper != friend.name or @made.has(half))
  refuse_if(@now < @calls[index].time - 60)
  @set_real_time(half, came)
}

fn Model.set_real_time(edit self, half: Int, came: Int) {
  index = @index_of(half)
  refuse_if(came > @now or @calls[index].time - came > 360 or came <= @agreed.last_time)
  @calls[index].came = came
  @made[half] = came
  times = @made.keys().sorted().map(it => @made[it])
  for i in 1..times.size { refuse_if(times[i] <= times[i - 1]) }
}

fn Model.confirm(edit self) {
  is_picked = @calls.map(call => @picked_window(call) is not none)
  refuse_if(not @is_confirmed and is_picked.has(false))
  @set_times(
    @choices(),
    @calls.map(call => if @is_confirmed { call.time } else { none }),
    @excuses(),
  )
  for i in 0..@calls.size {
    if is_picked[i] { @calls[i].helper = @calls[i].picked }
    @calls[i].picked = none
  }

  @is_confirmed = true
}

fn Model.reopen(edit self) {
  refuse_if(not @is_confirmed)
  @is_confirmed = false
  for i, call in copy @calls {
    if call.came is not none or call.time <= @now {
      @is_confirmed = true
    } else {
      if @picked_window(call) is none { @calls[i].picked = call.helper }
      @calls[i].helper = none
    }
  }
}

fn Model.revise(edit self, agreed: Agreed) {
  refuse_if(agreed.final_half <= agreed.last_half)
  refuse_if(@made.any((half, time) => half <= agreed.last_half and agreed.last_time < time))
  refuse_if(
    @made.any(
      (half, time) => agreed.last_half < half <= agreed.final_half and time <= agreed.last_time
    )
  )
  var calls = List<Call>(), choices = List<List<Int>>(), wishes = List<Int?>(), keeps_any = false
  for half in agreed.last_half + 1..=agreed.final_half {
    if @calls.first_where(it => it.half == half) is some(call) {
      calls.push(call)
      choices.push(@choices_without_pick(call))
      wishes.push(if @is_confirmed { call.time } else { none })
      keeps_any = true
    } else {
      refuse_if(@made.has(half))
      calls.push(Call { half, time: 0 })
      choices.push(@times_in(@at(half, 0), @end_of(half)))
      wishes.push(none)
    }
  }

  next = Model { ..self, agreed, calls, is_confirmed: @is_confirmed and keeps_any }
  excuses = List.filled_by(next.calls.size, i => {
    was = @calls.find_where(it => it.half == next.calls[i].half) else {
      previous = try next.calls.get(i - 1)
      late_by = (try previous.came) - previous.time
      return if late_by > 0 { agreed.shortest - late_by } else { agreed.longest - late_by }
    }

    if i > 0 and was == 0 { return none }
    planned_gap = next.calls[i].time
      - if i == 0 { agreed.last_time } else { next.calls[i - 1].time }
    is_excused = not @agreed.allows(@gap_before(was))
      or (@calls[was].came is not none and agreed.allows(planned_gap))
    if is_excused { some(next.gap_before(i)) } else { none }
  })

  self = next
  @set_times(choices, wishes, excuses)
}

// ## Comparing

// The real visits in the model's terms. `origin` is when the first morning began.
fn calls_of(rota: Rota, season: Season, origin: Int) -> List<Call> {
  rota.visits.map(visit => Call {
    half: visit.slot.number() - season.slot(0).number(),
    time: visit.time - origin,
    offers: Map.of(
      visit.offers.keys(),
      id => (id, (visit.offers[id].from - origin, visit.offers[id].until - origin)),
    ),
    picked: visit.picked_id,
    helper: visit.helper_id,
    came: visit.real_time().map(time => time - origin),
  })
}

fn expect_agreement(history: History) {
  var world = World(history.season), model = Model(history.season)
  origin = world.now - model.now
  for step in history.steps() {
    (real, modeled) = (world.after(step), model.after(step))
    expect (step, real is none) == (step, modeled is none)
    world = real else continue
    model = modeled else continue

    rota = world.trip.rota
    expect calls_of(rota, history.season, origin) == model.calls
    expect rota.is_confirmed == model.is_confirmed
    expect rota.first_snag(world.now)?.index == model.first_stuck()
  }
}

test "a trip accepts and refuses what the model does, and ends up the same" (history: History) {
  expect_agreement(history)
}
