// What the owner does to a rota: pick offers, see whether they can work, and confirm them.
part of rota

// A pick changes nobody's time until it's confirmed. None takes the pick back.
pub fn Rota.pick(edit self, slot: Slot, friend_id: Text?, now: Minute) {
  @visits[@open_index(slot, now)].set_pick(friend_id, now)
}

fn Visit.set_pick(edit self, friend_id: Text?, now: Minute) {
  @picked_id = friend_id
  id = friend_id else return
  if not @offers.has(id) { fail calls.invalid("That offer has been withdrawn.") }
  if not @can_go_to(id, now) { fail calls.invalid("That time has passed.") }
}

// The picked friend and their window, unless it's too late for them.
pub fn Visit.pick(self, now: Minute) -> (Text, Window)? {
  id = try @picked_id
  if @can_go_to(id, now) { (id, @offers[id]) } else { none }
}

// A helper whose time has come may have been already, so they can't be given a second one.
pub fn Visit.can_go_to(self, friend_id: Str, now: Minute) -> Bool {
  window = @offers.get(friend_id) else return false
  not @is_over(now) and now <= window.until and (@helper_id != friend_id or now <= @time)
}

// Whether its time stays as it is: someone is expecting to come then, or it has already passed.
fn Rota.is_held(self, visit: Visit, now: Minute) -> Bool {
  visit.helper_id is not none or (@is_confirmed and visit.time < now)
}

fn Rota.need(self, visit: Visit, now: Minute) -> Need {
  (_, window) = visit.pick(now) else return @need_without_pick(visit, now)
  Need { window: still_ahead(window, now), wish: @wish(visit) }
}

fn Rota.need_without_pick(self, visit: Visit, now: Minute) -> Need {
  if @is_held(visit, now) { return Need { window: exactly(visit.time) } }
  Need { window: still_ahead(visit.hours, now), wish: @wish(visit) }
}

// Once people have seen a visit's time, it moves as little as it can.
fn Rota.wish(self, visit: Visit) -> Minute? {
  if @is_confirmed { visit.time } else { none }
}

fn Rota.run(self, now: Minute) -> Run {
  Run { start: @last_visit, limits: @limits, needs: @visits.map(visit => @need(visit, now)) }
}

// The times that confirming would give. The list stops short at the first visit that can't work.
pub fn Rota.proposed_times(self, now: Minute) -> List<Minute> { @run(now).find_times() }

// A visit that can't work. After the visits before it, the limits make it `due` at some time when
// it isn't `possible`.
pub data Snag { index: Int, due: Window, possible: Window }

pub fn Rota.first_snag(self, now: Minute) -> Snag? {
  run = @run(now)
  index = run.find_times().size
  need = try run.needs.get(index)
  Snag { index, due: run.due(run.reachable(), index), possible: need.window }
}

// The times at which this visit would fit in with the others, whoever made it.
pub fn Rota.room_for(self, index: Int, now: Minute) -> Window? {
  var run = @run(now)
  run.needs[index] = Need { window: still_ahead(@visits[index].hours, now) }
  ranges = run.workable()

  // A snag further on is another visit's trouble, but one at the next visit leaves this no room.
  if ranges.size < min(index + 2, @visits.size) { return none }
  ranges[index]
}

// Gives each picked friend their time. A first plan needs a pick for every visit. After that a
// visit may stay uncovered, so that one gap doesn't hold up the filling of another.
pub fn Rota.confirm(edit self, now: Minute) {
  claim @visits.size == old @visits.size

  // Nobody's time moves unless the owner has picked again for their visit.
  claim every i, was in old @visits {
    if was.helper_id is not none and was.picked_id is none {
      @visits[i].time == was.time and @visits[i].helper_id == was.helper_id
    }
  }

  // Nobody is given a visit that they weren't picked for, or a time that has passed.
  claim every i, was in old @visits {
    if @visits[i].helper_id != was.helper_id {
      @visits[i].helper_id == was.picked_id and @visits[i].time >= now
    }
  }

  // A visit that has been made is never planned a second time.
  claim every i, was in old @visits {
    if was.report is not none and was.helper_id is not none {
      @visits[i].time == was.time and @visits[i].helper_id == was.helper_id
    }
  }

  claim if succeeds and not old @is_confirmed {
    every visit in @visits { visit.helper_id is not none }
  }

  // With every visit picked, a plan is only refused if no times at all would fit it.
  spec run = old @run(now)
  claim if fails and (old @visits).all(visit => visit.pick(now) is not none) {
    every times: List<Minute> { not (run.accepts(times) and times.size == @visits.size) }
  }

  if not @is_confirmed and @visits.first_where(it => it.pick(now) is none) is some(unpicked) {
    fail calls.invalid("Pick an offer for {unpicked.slot.label()} first.")
  }

  times = @proposed_times(now)
  if @visits.get(times.size) is some(stuck) {
    fail calls.invalid("{stuck.slot.label()} can't work with these picks.")
  }

  @visits = List.filled_by(times.size, i => @visits[i].confirmed_at(times[i], now))
  @is_confirmed = true
}

fn Visit.confirmed_at(self, time: Minute, now: Minute) -> Visit {
  proved require if @pick(now) is some((_, window)) {
    window.has(time)
  } else {
    time == @time or (@helper_id is none and @hours.has(time))
  }

  helper_id = if @pick(now) is some((id, _)) { some(id) } else { copy @helper_id }
  Visit { ..self, time, helper_id, picked_id: none }
}
