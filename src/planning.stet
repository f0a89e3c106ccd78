// What the owner does to a rota: pick offers, see whether they can work, and confirm them.
part of rota

// A pick changes nobody's time until it's confirmed. None takes the pick back.
pub fn Rota.pick(edit self, slot: Slot, friend_id: Text?, now: Minute) {
  @visits[@open_index(slot, now)].set_pick(friend_id, now)
}

fn Visit.set_pick(edit self, friend_id: Text?, now: Minute) {
  @picked_id = friend_id
  id = friend_id else return
  if not @offers.has(id) { fail calls.invalid("That offer has been withdrawn.") }
  if @pick(now) is none { fail calls.invalid("That time has passed.") }
}

// The picked friend and their window, unless it's too late for them. A helper whose time has come
// may have been already, so they can't be given a second one.
pub fn Visit.pick(self, now: Minute) -> (Text, Window)? {
  id = try @picked_id
  window = try @offers.get(id)
  if @is_over(now) or window.until < now or (@helper_id == id and @time < now) { return none }
  (id, window)
}

// Whether its time stays as it is: someone is expecting to come then, or it has already passed.
fn Rota.is_held(self, visit: Visit, now: Minute) -> Bool {
  visit.helper_id is not none or (@is_confirmed and visit.time < now)
}

// A visit with no pick and no helper could be at any of its hours.
fn Rota.need(self, visit: Visit, now: Minute) -> Need {
  wish = if @is_confirmed { some(visit.time) } else { none }
  if visit.pick(now) is some((_, window)) { return Need { window: still_ahead(window, now), wish } }
  if @is_held(visit, now) { return Need { window: exactly(visit.time) } }
  Need { window: still_ahead(visit.hours, now), wish }
}

fn Rota.run(self, now: Minute) -> Run {
  Run { start: @last_visit, limits: @limits, needs: @visits.map(visit => @need(visit, now)) }
}

// The times that confirming would give. The list stops short at the first visit that can't work.
pub fn Rota.proposed_times(self, now: Minute) -> List<Minute> { @run(now).find_times() }

// A visit that can't work. After the visits before it, the limits make it `due` at some time when
// it isn't `possible`.
pub data Snag { index: Int, due: Window, possible: Window }

pub fn Rota.first_snag(self, now: Minute) -> Snag? {
  run = @run(now)
  ranges = run.reachable()
  need = try run.needs.get(ranges.size)
  Snag { index: ranges.size, due: run.due(ranges, ranges.size), possible: need.window }
}

// The times at which this visit would fit in with the others, whoever made it.
pub fn Rota.room_for(self, index: Int, now: Minute) -> Window? {
  var run = @run(now)
  run.needs[index] = Need { window: still_ahead(@visits[index].hours, now) }
  ranges = run.workable()

  // A snag further on is another visit's trouble, but one at the next visit leaves this no room.
  if ranges.size < min(index + 2, @visits.size) { return none }
  ranges[index]
}
