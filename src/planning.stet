// What the owner does to a rota: pick offers, see whether they can work, and confirm them.
part of rota

// A pick changes nobody's time until it's confirmed. None takes the pick back.
pub fn Rota.pick(edit self, slot: Slot, friend_id: Text?, now: Minute) {
  claim succeeds == any was in old @visits {
    was.slot == slot
      and if friend_id is some(id) { was.can_go_to(id, now) } else { not was.is_over(now) }
  }

  claim @has_frame_of(old self)
  claim every i, was in old @visits {
    picked_id = if succeeds and was.slot == slot { friend_id } else { was.picked_id }
    identical(@visits[i], Visit { ..was, picked_id })
  }

  @visits[@open_index(slot, now)].set_pick(friend_id, now)
}

fn Visit.set_pick(edit self, friend_id: Text?, now: Minute) {
  if friend_id is some(id) {
    if not @offers.has(id) { fail calls.invalid("That offer has been withdrawn.") }
    if not @can_go_to(id, now) { fail calls.invalid("That time has passed.") }
  }

  @picked_id = friend_id
}

// The picked friend and their window, unless it's too late for them.
pub fn Visit.pick(self, now: Minute) -> (Text, Window)? {
  claim match result {
    some((id, window)) => @picked_id == id and @offers.get(id) == window and @can_go_to(id, now)
    none => not (@picked_id is some(id) and @can_go_to(id, now))
  }

  id = try @picked_id
  if @can_go_to(id, now) { (id, @offers[id]) } else { none }
}

// A helper whose time has come may have been already, so they can't be given a second one.
pub fn Visit.can_go_to(self, friend_id: Str, now: Minute) -> Bool {
  claim result
    == (@offers.get(friend_id) is some(offer)
      and not (@is_over(now) or offer.until < now or (@helper_id == friend_id and @time < now)))

  window = @offers.get(friend_id) else return false
  not @is_over(now) and now <= window.until and (@helper_id != friend_id or now <= @time)
}

// Whether the first `times.size` visits could be given these times. This is the brief's rule, in
// terms of offers and picks, and shares no code with the search or with the needs below.
pub spec fn Rota.fits(self, times: [Minute], now: Minute) -> Bool {
  @keeps_gaps(times) and every i, time in times {
    visit = @visits[i]
    if visit.pick(now) is some((_, offer)) {
      offer.from <= time <= offer.until and now <= time
    } else if visit.helper_id is not none or (@is_confirmed and visit.time < now) {
      time == visit.time
    } else {
      visit.hours.from <= time <= visit.hours.until and now <= time
    }
  }
}

pub spec fn Rota.keeps_gaps(self, times: [Minute]) -> Bool {
  times.size <= @visits.size and every i, time in times {
    @limits.shortest <= time - (if i == 0 { @last_visit } else { times[i - 1] }) <= @limits.longest
  }
}

pub spec fn Rota.can_time(self, count: Int, now: Minute) -> Bool {
  any times: List<Minute> { times.size >= count and @fits(times, now) }
}

// Whether its time stays as it is: someone is expecting to come then, or it has already passed.
fn Rota.is_held(self, visit: Visit, now: Minute) -> Bool {
  visit.helper_id is not none or (@is_confirmed and visit.time < now)
}

fn Rota.need(self, visit: Visit, now: Minute) -> Need {
  (_, window) = visit.pick(now) else return @need_without_pick(visit, now)
  Need { window: still_ahead(window, now), wish: @wish(visit) }
}

fn Rota.need_without_pick(self, visit: Visit, now: Minute) -> Need {
  if @is_held(visit, now) { return Need { window: exactly(visit.time) } }
  Need { window: still_ahead(visit.hours, now), wish: @wish(visit) }
}

// Once people have seen a visit's time, it moves as little as it can.
fn Rota.wish(self, visit: Visit) -> Minute? {
  if @is_confirmed { visit.time } else { none }
}

fn Rota.run(self, now: Minute) -> Run {
  claim every times: List<Minute> { result.accepts(times) == @fits(times, now) }

  Run { start: @last_visit, limits: @limits, needs: @visits.map(visit => @need(visit, now)) }
}

// The times that confirming would give. The list stops short at the first visit that can't work.
pub fn Rota.proposed_times(self, now: Minute) -> List<Minute> {
  claim @fits(result, now) and not @can_time(result.size + 1, now)

  @run(now).find_times()
}

// A visit that can't work. After the visits before it, the limits make it `due` at some time when
// it isn't `possible`.
pub data Snag { index: Int, due: Window, possible: Window }

pub fn Rota.first_snag(self, now: Minute) -> Snag? {
  claim match result {
    some(snag) => 0 <= snag.index < @visits.size
      and @can_time(snag.index, now)
      and not @can_time(snag.index + 1, now)
    none => @can_time(@visits.size, now)
  }

  run = @run(now)
  index = run.find_times().size
  need = try run.needs.get(index)
  Snag { index, due: run.due(run.reachable(), index), possible: need.window }
}

// The times at which this visit would fit in with the others, whoever made it.
pub fn Rota.room_for(self, index: Int, now: Minute) -> Window? {
  var run = @run(now)
  reached = run.reachable().size
  run.needs[index] = Need { window: still_ahead(@visits[index].hours, now) }
  ranges = run.workable()

  // A snag that's further on already is another visit's trouble. But this has no room if there's
  // one at the next visit, or if making it late would cause one.
  if ranges.size < max(reached, min(index + 2, @visits.size)) { return none }
  ranges[index]
}

// Whether this visit could be given a time from now on, if no other helper's time moved. Picks
// don't count, since they change nothing until they're confirmed.
pub spec fn Rota.has_time_left(self, index: Int, now: Minute) -> Bool {
  any times: List<Minute> { times.size == @visits.size and @fits_late(index, times, now) }
}

spec fn Rota.fits_late(self, index: Int, times: [Minute], now: Minute) -> Bool {
  @keeps_gaps(times) and every i, time in times {
    visit = @visits[i]
    if i != index and (visit.helper_id is not none or (@is_confirmed and visit.time < now)) {
      time == visit.time
    } else {
      visit.hours.from <= time <= visit.hours.until and now <= time
    }
  }
}

pub fn Rota.can_still_be_made(self, index: Int, now: Minute) -> Bool {
  claim result == @has_time_left(index, now)

  var needs = @visits.map(visit => @need_without_pick(visit, now))
  needs[index] = Need { window: still_ahead(@visits[index].hours, now) }
  run = Run { start: @last_visit, limits: @limits, needs }
  prove every times: List<Minute> { run.accepts(times) == @fits_late(index, times, now) }
  run.find_times().size == @visits.size
}

// Gives each picked friend their time. A first plan needs a pick for every visit. After that a
// visit may stay uncovered, so that one gap doesn't hold up the filling of another.
pub fn Rota.confirm(edit self, now: Minute) {
  claim @has_terms_of(old self)
  claim if fails { identical(self, old self) } else { @is_confirmed }

  // Each picked friend gets their visit, at the time that was proposed.
  claim if succeeds {
    every i, was in old @visits {
      @visits[i].is_confirmed_from(was, now)
        and @visits[i].time == (old self).proposed_times(now)[i]
    }
  }

  // Nobody's time moves unless the owner has picked again for their visit.
  claim every i, was in old @visits {
    if was.helper_id is not none and was.picked_id is none {
      @visits[i].time == was.time and @visits[i].helper_id == was.helper_id
    }
  }

  // Nobody is given a visit that they weren't picked for, or a time that has passed.
  claim every i, was in old @visits {
    if @visits[i].helper_id != was.helper_id {
      @visits[i].helper_id == was.picked_id and @visits[i].time >= now
    }
  }

  // A visit that has been made is never planned a second time.
  claim every i, was in old @visits {
    if was.report is not none and was.helper_id is not none {
      @visits[i].time == was.time and @visits[i].helper_id == was.helper_id
    }
  }

  claim if succeeds and not old @is_confirmed {
    every visit in @visits { visit.helper_id is not none }
  }

  // A plan is only refused if no times at all would fit it, or it's the first and lacks a pick.
  claim succeeds
    == (old @can_time(@visits.size, now)
      and (old @is_confirmed or every was in old @visits { was.pick(now) is not none }))

  // Replacements who fit between the times as they stand are accepted, whatever stays uncovered.
  claim every times: List<Minute> {
    if old @is_confirmed and (old self).moves_only_picks(times, now) { succeeds }
  }

  if not @is_confirmed and @visits.first_where(it => it.pick(now) is none) is some(unpicked) {
    fail calls.invalid("Pick an offer for {unpicked.slot.label()} first.")
  }

  times = @proposed_times(now)
  if @visits.get(times.size) is some(stuck) {
    fail calls.invalid("{stuck.slot.label()} can't work with these picks.")
  }

  @visits = List.filled_by(times.size, i => @visits[i].confirmed_at(times[i], now))
  @is_confirmed = true
}

pub spec fn Visit.is_confirmed_from(self, was: Visit, now: Minute) -> Bool {
  (@slot, @hours, @report) == (was.slot, was.hours, was.report)
    and identical(@offers, was.offers)
    and @picked_id is none
    and if was.pick(now) is none {
      @helper_id == was.helper_id and (was.helper_id is none or @time == was.time)
    } else {
      @helper_id == was.picked_id and @time >= now
    }
}

spec fn Rota.moves_only_picks(self, times: [Minute], now: Minute) -> Bool {
  times.size == @visits.size and @keeps_gaps(times) and every i, visit in @visits {
    match visit.pick(now) {
      some((_, offer)) => offer.from <= times[i] <= offer.until and now <= times[i]
      none => times[i] == visit.time
    }
  }
}

fn Visit.confirmed_at(self, time: Minute, now: Minute) -> Visit {
  proved require if @pick(now) is some((_, window)) {
    window.has(time)
  } else {
    time == @time or (@helper_id is none and @hours.has(time))
  }

  helper_id = if @pick(now) is some((id, _)) { some(id) } else { copy @helper_id }
  Visit { ..self, time, helper_id, picked_id: none }
}
