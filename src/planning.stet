// What the owner does to a rota: pick offers, see whether they can work, and confirm them.
part of rota

// A pick changes nobody's time until it's confirmed. None takes the pick back.
pub fn Rota.pick(edit self, slot: Slot, friend_id: Text?, now: Minute) {
  claim succeeds == any was in old @visits {
    was.slot == slot
      and if friend_id is some(id) {
        was.can_go_to(id, now)
      } else {
        not was.is_closed_to_offers(now)
      }
  }

  claim @has_frame_of(old self)
  claim every i, was in old @visits {
    picked_id = if succeeds and was.slot == slot { friend_id } else { was.picked_id }
    identical(@visits[i], Visit { ..was, picked_id })
  }

  @visits[@open_index(slot, now)].set_pick(friend_id, now)
}

fn Visit.set_pick(edit self, friend_id: Text?, now: Minute) {
  if friend_id is some(id) {
    if not @offers.has(id) { fail calls.invalid("That offer has been withdrawn.") }
    if not @can_go_to(id, now) { fail calls.invalid("That time has passed.") }
  }

  @picked_id = friend_id
}

// The picked friend and their window, unless it's too late for them.
pub fn Visit.pick(self, now: Minute) -> (Text, Window)? {
  claim match result {
    some((id, window)) => @picked_id == id and @offers.get(id) == window and @can_go_to(id, now)
    none => not (@picked_id is some(id) and @can_go_to(id, now))
  }

  id = try @picked_id
  if @can_go_to(id, now) { (id, @offers[id]) } else { none }
}

// A helper whose time has come may have been already, so they can't be given a second one.
pub fn Visit.can_go_to(self, friend_id: Str, now: Minute) -> Bool {
  claim result
    == (@offers.get(friend_id) is some(offer)
      and not (@is_closed_to_offers(now)
        or offer.until < now
        or (@helper_id == friend_id and @time < now)))

  window = @offers.get(friend_id) else return false
  not @is_closed_to_offers(now)
    and now <= window.until
    and (@helper_id != friend_id or now <= @time)
}

// Whether the first `times.size` visits could count at these times. This is the brief's rule, in
// terms of offers and picks, and shares no code with the search or with the needs below.
pub spec fn Rota.fits(self, times: [Minute], now: Minute) -> Bool {
  times.size <= @visits.size and every i, time in times {
    visit = @visits[i]
    is_beside_pick = visit.pick(now) is not none or (i > 0 and @visits[i - 1].pick(now) is not none)
    @keeps_gap(times, i, is_beside_pick)
      and if visit.pick(now) is some((_, offer)) {
        offer.from <= time <= offer.until and now <= time
      } else {
        @could_count_at(i, time, now)
      }
  }
}

// A visit that isn't being given to anyone stays as it is if it has a helper, has passed or is
// displaced. Any other may move within its half day, but not to where it would be displaced.
spec fn Rota.could_count_at(self, index: Int, time: Minute, now: Minute) -> Bool {
  visit = @visits[index]
  if visit.helper_id is not none or (@is_confirmed and visit.time < now) or @is_displaced(index) {
    time == @counted_time(index)
  } else {
    visit.hours.from <= time <= visit.hours.until
      and now <= time
      and @schedule().earliest_place(index) <= time
  }
}

// A gap has to be within the limits if either end of it is being given to someone. Any other may
// stay as far outside them as a real time has put it.
pub spec fn Rota.keeps_gap(self, times: [Minute], index: Int, is_strict: Bool) -> Bool {
  gap = times[index] - if index == 0 { @last_visit } else { times[index - 1] }
  @limits.shortest <= gap <= @limits.longest
    or (not is_strict
      and min(@gap_before(index), @limits.shortest)
        <= gap
        <= max(@gap_before(index), @limits.longest))
}

pub spec fn Rota.can_time(self, count: Int, now: Minute) -> Bool {
  any times: List<Minute> { times.size >= count and @fits(times, now) }
}

// Whether its time stays as it is: someone is expecting to come then, or it has already passed.
fn Rota.is_held(self, visit: Visit, now: Minute) -> Bool {
  visit.helper_id is not none or (@is_confirmed and visit.time < now)
}

fn Rota.need(self, index: Int, now: Minute) -> Need {
  visit = @visits[index]
  if visit.pick(now) is some((_, window)) {
    return Need { window: still_ahead(window, now), wish: @wish(visit) }
  }

  follows_pick = index > 0 and @visits[index - 1].pick(now) is not none
  if follows_pick { @need_without_pick(index, now) } else { @need_as_it_stands(index, now) }
}

fn Rota.need_as_it_stands(self, index: Int, now: Minute) -> Need {
  Need { ..@need_without_pick(index, now), excused_gap: @gap_before(index) }
}

fn Rota.need_without_pick(self, index: Int, now: Minute) -> Need {
  if @stays_put(index, now) { return Need { window: exactly(@counted_time(index)) } }
  Need { window: @schedule().open_hours(index, now), wish: @wish(@visits[index]) }
}

// Moving a displaced visit would change what the next gap runs from, so only a pick does that.
fn Rota.stays_put(self, index: Int, now: Minute) -> Bool {
  @is_held(@visits[index], now) or @is_displaced(index)
}

// Where the planned time of a visit with no helper may move to.
fn Schedule.open_hours(self, index: Int, now: Minute) -> Window {
  still_ahead(@visits[index].hours, max(now, Int(@earliest_place(index))))
}

// Once people have seen a visit's time, it moves as little as it can.
fn Rota.wish(self, visit: Visit) -> Minute? {
  if @is_confirmed { visit.time } else { none }
}

fn Rota.run(self, now: Minute) -> Run {
  claim every times: List<Minute> { result.accepts(times) == @fits(times, now) }

  Run {
    start: @last_visit,
    limits: @limits,
    needs: List.filled_by(@visits.size, i => @need(i, now)),
  }
}

// The same needs, if this visit went to someone who could come at any time that's left.
fn Rota.run_with_open_visit(self, take needs: List<Need>, index: Int, now: Minute) -> Run {
  needs[index] = Need { window: still_ahead(@visits[index].hours, now) }
  if index + 1 < needs.size { needs[index + 1].excused_gap = none }
  Run { start: @last_visit, limits: @limits, needs }
}

// The times that confirming would give. The list stops short at the first visit that can't work.
pub fn Rota.proposed_times(self, now: Minute) -> List<Minute> {
  claim @fits(result, now) and not @can_time(result.size + 1, now)

  @run(now).find_times()
}

// A visit that can't work. After the visits before it, the limits make it `due` at some time when
// it isn't `possible`.
pub data Snag { index: Int, due: Window, possible: Window }

pub fn Rota.first_snag(self, now: Minute) -> Snag? {
  claim match result {
    some(snag) => 0 <= snag.index < @visits.size
      and @can_time(snag.index, now)
      and not @can_time(snag.index + 1, now)
    none => @can_time(@visits.size, now)
  }

  run = @run(now)
  index = run.find_times().size
  need = try run.needs.get(index)
  Snag { index, due: run.due(run.reachable(), index), possible: need.window }
}

// For each visit, the times at which it would fit in with the others, whoever made it.
pub fn Rota.rooms(self, now: Minute) -> List<Window?> {
  run = @run(now)
  reached = run.reachable().size
  List.filled_by(@visits.size, index => {
    // allow(repeated-copy): Each visit changes its own copy, and the search reads all of it anyway.
    ranges = @run_with_open_visit(run.needs, index, now).workable()

    // A snag that's further on already is another visit's trouble. But this has no room if there's
    // one at the next visit, or if making it late would cause one.
    if ranges.size < max(reached, min(index + 2, @visits.size)) {
      none
    } else {
      some(ranges[index])
    }
  })
}

// Whether this visit could be given a time from now on, if no other helper's time moved. Picks
// don't count, since they change nothing until they're confirmed.
pub spec fn Rota.has_time_left(self, index: Int, now: Minute) -> Bool {
  any times: List<Minute> { times.size == @visits.size and @fits_late(index, times, now) }
}

spec fn Rota.fits_late(self, index: Int, times: [Minute], now: Minute) -> Bool {
  times.size <= @visits.size and every i, time in times {
    @keeps_gap(times, i, i == index or i == index + 1)
      and if i == index {
        @visits[i].hours.from <= time <= @visits[i].hours.until and now <= time
      } else {
        @could_count_at(i, time, now)
      }
  }
}

pub fn Rota.can_still_be_made(self, index: Int, now: Minute) -> Bool {
  claim result == @has_time_left(index, now)

  needs = List.filled_by(@visits.size, i => @need_as_it_stands(i, now))
  run = @run_with_open_visit(needs, index, now)
  prove every times: List<Minute> { run.accepts(times) == @fits_late(index, times, now) }
  run.find_times().size == @visits.size
}

// Gives each picked friend their time. A first plan needs a pick for every visit. After that a
// visit may stay uncovered, so that one gap doesn't hold up the filling of another.
pub fn Rota.confirm(edit self, now: Minute) {
  claim @has_terms_of(old self)
  claim if fails { identical(self, old self) } else { @is_confirmed }

  // Each picked friend gets their visit, at the time that was proposed, and nobody else's changes.
  claim if succeeds {
    every i, was in old @visits { @visits[i].is_confirmed_from(was, now) }
  }

  claim if succeeds {
    every i in 0..@visits.size { @counted_time(i) == (old self).proposed_times(now)[i] }
  }

  // Whoever is given a time gets one that's within the limits from the visit before.
  claim every i, was in old @visits {
    if succeeds and was.pick(now) is not none {
      @limits.shortest <= @gap_before(i) <= @limits.longest
    }
  }

  // Nor is it too soon after any dose, whatever visits lie between.
  claim every i, was in old @visits {
    if succeeds and was.pick(now) is not none { @is_clear_of_doses(i) }
  }

  claim @breaks_no_more_gaps_than(old self)

  claim if succeeds and not old @is_confirmed {
    every visit in @visits { visit.helper_id is not none }
  }

  // A plan is only refused if no times at all would fit it, or it's the first and lacks a pick.
  claim succeeds
    == (old @can_time(@visits.size, now)
      and (old @is_confirmed or every was in old @visits { was.pick(now) is not none }))

  // Replacements who fit between the times as they stand are accepted, whatever stays uncovered,
  // and whatever other gaps a real time has broken.
  claim every times: List<Minute> {
    if old @is_confirmed and (old self).moves_only_picks(times, now) { succeeds }
  }

  if not @is_confirmed and @visits.first_where(it => it.pick(now) is none) is some(unpicked) {
    fail calls.invalid("Pick an offer for {unpicked.slot.label()} first.")
  }

  times = @proposed_times(now)
  if @visits.get(times.size) is some(stuck) {
    fail calls.invalid("{stuck.slot.label()} can't work with these picks.")
  }

  visits = List.filled_by(times.size, i => @confirmed_at(i, times[i], now))
  spec planned = Schedule { ..@schedule(), visits }
  prove planned.is_retimed_from(@schedule(), times)
  prove every i in 0..times.size { planned.counted_time(i) == times[i] } by {
    planned.counts_as_found(@schedule(), times, i)
  }

  prove every i in 0..times.size { planned.dose_before(i) <= planned.time_before(i) } by {
    planned.follows_doses(i)
  }

  prove every i in 0..times.size {
    @has_tick_by(visits[i].slot) or (visits[i].time == times[i] and @keeps_gap(times, i, true))
  } by {
    @is_on_schedule(i)
  }

  @visits = visits
  @is_confirmed = true
}

// A pick gives the visit to that friend, at a time that hasn't passed. Without one, it keeps its
// helper and their time. A visit that has been made has no pick, so it's never planned again.
pub spec fn Visit.is_confirmed_from(self, was: Visit, now: Minute) -> Bool {
  (@slot, @hours, @report) == (was.slot, was.hours, was.report)
    and identical(@offers, was.offers)
    and @picked_id is none
    and if was.pick(now) is none {
      @helper_id == was.helper_id and (was.helper_id is none or @time == was.time)
    } else {
      @helper_id == was.picked_id and @time >= now
    }
}

spec fn Rota.moves_only_picks(self, times: [Minute], now: Minute) -> Bool {
  times.size == @visits.size and every i, visit in @visits {
    is_beside_pick = visit.pick(now) is not none or (i > 0 and @visits[i - 1].pick(now) is not none)
    (not is_beside_pick or @keeps_gap(times, i, true)) and match visit.pick(now) {
      some((_, offer)) => offer.from <= times[i] <= offer.until and now <= times[i]
      none => times[i] == @counted_time(i)
    }
  }
}

// `time` is what the search found. For a visit that stays put, that may be a real time, which
// mustn't replace the planned one.
fn Rota.confirmed_at(self, index: Int, time: Minute, now: Minute) -> Visit {
  proved require if @visits[index].pick(now) is some((_, window)) {
    window.has(time)
  } else {
    @stays_put(index, now) or @visits[index].hours.has(time)
  }

  visit = @visits[index]
  if visit.pick(now) is some((id, _)) {
    return Visit { ..visit, time, helper_id: id, picked_id: none }
  }

  Visit { ..visit, time: if @stays_put(index, now) { visit.time } else { time }, picked_id: none }
}
