// What friends do to a rota: offer a window, change it or withdraw.
part of rota

// Adds this friend's offer, or replaces the one that they had made.
pub fn Rota.offer(edit self, friend_id: Str, slot: Slot, window: Window, now: Minute) {
  claim succeeds == any was in old @visits {
    was.slot == slot
      and not was.is_closed_to_offers(now)
      and was.hours.from <= window.from <= window.until <= was.hours.until
      and now <= window.until
      and (was.helper_id != friend_id or window.from <= was.time <= window.until)
  }

  claim @differs_only_in_offers(old self, friend_id)
  claim every i, was in old @visits {
    @visits[i].offers.get(friend_id)
      == if succeeds and was.slot == slot { some(window) } else { was.offers.get(friend_id) }
  }

  @visits[@open_index(slot, now)].offer(friend_id, window, now)
}

pub spec fn Rota.differs_only_in_offers(self, before: Rota, friend_id: Str) -> Bool {
  @has_frame_of(before) and every i, was in before.visits {
    visit = @visits[i]
    visit.booking() == was.booking()
      and visit.picked_id == was.picked_id
      and visit.has_others_offers_of(was, friend_id)
  }
}

spec fn Visit.has_others_offers_of(self, was: Visit, friend_id: Str) -> Bool {
  every id: Text { id == friend_id or @offers.get(id) == was.offers.get(id) }
}

fn Visit.offer(edit self, friend_id: Str, window: Window, now: Minute) {
  if window.is_empty() {
    fail calls.invalid("This has to come after the start.", field: "until")
  }

  if not (@hours.has(window.from) and @hours.has(window.until)) {
    fail calls.invalid(match @slot.part {
      :morning => "A morning's window has to end by noon."
      :evening => "An evening's window has to be between noon and 11:59 PM."
    })
  }

  if window.until < now {
    fail calls.invalid("That window has passed for {@slot.label()}.")
  }

  if @helper_id == friend_id and not window.has(@time) {
    fail calls.invalid(
      "You're confirmed for {@slot.label()}, so your window has to include that time. If you can't make it, withdraw instead."
    )
  }

  @offers[friend_id] = window
}

// Offers close with the half day, but a helper can give up their visit while it's still to come.
pub fn Rota.can_withdraw(self, index: Int, friend_id: Str, now: Minute) -> Bool {
  visit = @visits[index]
  not visit.is_closed_to_offers(now) or (visit.helper_id == friend_id and @is_to_come(index, now))
}

pub fn Rota.withdraw(edit self, friend_id: Str, slot: Slot, now: Minute) {
  claim @keeps_others(old self, friend_id)
  claim if succeeds {
    any visit in @visits { visit.slot == slot and visit.helper_id != friend_id }
  }

  claim succeeds == any i, was in old @visits {
    was.slot == slot
      and (not was.is_closed_to_offers(now)
        or (was.helper_id == friend_id and (old self).is_to_come(i, now)))
  }

  claim @has_frame_of(old self)
  claim every i, was in old @visits {
    if succeeds and was.slot == slot {
      @visits[i].is_without(friend_id, was)
    } else {
      identical(@visits[i], was)
    }
  }

  index = @index_of(slot)
  if not @can_withdraw(index, friend_id, now) { refuse_as_over(slot) }
  @visits[index].withdraw(friend_id)
}

// The visits that are no longer to come stay as a record of who came.
pub fn Rota.withdraw_from_all(edit self, friend_id: Str, now: Minute) {
  claim @keeps_others(old self, friend_id)
  claim @has_frame_of(old self)
  claim every i, was in old @visits {
    if (old self).can_withdraw(i, friend_id, now) {
      @visits[i].is_without(friend_id, was)
    } else {
      identical(@visits[i], was)
    }
  }

  // Nobody waits for someone who has gone.
  claim every i, visit in @visits {
    if @is_to_come(i, now) { visit.helper_id != friend_id }
  }

  spec before = self
  is_open = List.filled_by(@visits.size, i => @can_withdraw(i, friend_id, now))
  for i, edit visit in @visits {
    if is_open[i] { visit.withdraw(friend_id) }
  }

  prove every i in 0..@visits.size { @is_to_come(i, now) == before.is_to_come(i, now) } by {
    @comes_like(before, i, now)
  }
}

// No time has moved, and everyone but this friend still has their visits.
spec fn Rota.keeps_others(self, before: Rota, friend_id: Str) -> Bool {
  @visits.size == before.visits.size and every i, was in before.visits {
    @visits[i].time == was.time
      and (was.helper_id == friend_id or @visits[i].helper_id == was.helper_id)
  }
}

// This friend's offer, pick and confirmation have gone, and nothing else has changed.
pub spec fn Visit.is_without(self, friend_id: Str, was: Visit) -> Bool {
  (@slot, @hours, @time, @report) == (was.slot, was.hours, was.time, was.report)
    and @helper_id == (if was.helper_id == friend_id { none } else { was.helper_id })
    and @picked_id == (if was.picked_id == friend_id { none } else { was.picked_id })
    and not @offers.has(friend_id)
    and @has_others_offers_of(was, friend_id)
}

fn Visit.withdraw(edit self, friend_id: Str) {
  proved require @report is none

  if @helper_id == friend_id { @helper_id = none }
  if @picked_id == friend_id { @picked_id = none }
  _ = @offers.swap_remove(friend_id)
}
