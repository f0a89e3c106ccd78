// Saying that a visit has been made, and when.
part of rota

// A tick that's any earlier is more likely to be on the wrong visit.
const minutes_early = 60

// And a real time that's any earlier is more likely to be a slip of AM for PM.
const hours_early = 6

// Neither of those limits turns away a helper who comes once their visit is due.
fn Rota.earliest_allowed(self, index: Int, minutes_before: Int) -> Minute {
  min(@visits[index].time - minutes_before, @due_hours(index).from)
}

pub fn Rota.can_be_ticked_off(self, index: Int, friend_id: Str, now: Minute) -> Bool {
  visit = @visits[index]
  visit.helper_id == friend_id
    and visit.report is none
    and @earliest_allowed(index, minutes_early) <= now
}

pub fn Rota.tick_off(
  edit self,
  friend_id: Str,
  slot: Slot,
  came: Minute,
  note: ReportNote,
  now: Minute,
) {
  claim succeeds == any i, was in old @visits {
    was.slot == slot
      and was.helper_id == friend_id
      and was.report is none
      and (was.time - 60 <= now or (old self).time_before(i) + old @limits.shortest <= now)
      and (old self).could_be_real_time(i, came, now)
  }

  // A helper who has come in their due hours can say so at once, unless a later visit has been
  // made.
  claim every i, was in old @visits {
    if (was.slot, was.report) == (slot, none)
        and was.helper_id == friend_id
        and (old self).due_hours(i).has(came)
        and came <= now
        and (every j, later in old @visits { j <= i or later.report is none })
        and every tick in old @dropped_ticks { tick.slot.number() < slot.number() } {
      succeeds
    }
  }

  claim @has_frame_of(old self)
  claim every i, was in old @visits {
    report = if succeeds and was.slot == slot {
      some(Report { at: now, note, came })
    } else {
      was.report
    }

    identical(@visits[i], Visit { ..was, report })
  }

  index = @index_of(slot)
  visit = @visits[index]
  if visit.helper_id != friend_id { fail calls.forbidden("That visit isn't yours.") }
  if visit.report is not none { fail calls.invalid("You've already ticked off that visit.") }
  @check_tick(index, friend_id, came, now) catch refusal {
    if not (@is_displaced(index) and came <= @dose_before(index)) { fail refusal }

    // The trip can't record a dose from before the late one, so only they can let the owner know.
    fail calls.invalid(
      "{refusal.message} If you did come then, tell the owner now. There may have been two doses."
    )
  }

  @visits[index].report = Report { at: now, note, came }
}

fn Rota.check_tick(self, index: Int, friend_id: Str, came: Minute, now: Minute) {
  if not @can_be_ticked_off(index, friend_id, now) {
    fail calls.invalid(
      "It's too early. You can tick off a visit from an hour before its time, or once the shortest gap has passed."
    )
  }

  @check_real_time(index, came, now)
}

// access.stet says who may do this.
pub fn Rota.correct(edit self, slot: Slot, came: Minute, now: Minute) {
  claim succeeds == any i, was in old @visits {
    was.slot == slot and was.report is not none and (old self).could_be_real_time(i, came, now)
  }

  claim @has_frame_of(old self)
  claim every i, was in old @visits {
    if succeeds and was.slot == slot and was.report is some(report) {
      identical(@visits[i], Visit { ..was, report: Report { ..report, came } })
    } else {
      identical(@visits[i], was)
    }
  }

  index = @index_of(slot)
  report = @visits[index].report else fail calls.invalid("That visit hasn't been ticked off.")
  @check_real_time(index, came, now)
  @visits[index].report = Report { ..report, came }
}

// It isn't in the future, or both over six hours early and before the due hours. And the visits
// that were made stay in order.
pub spec fn Rota.could_be_real_time(self, index: Int, came: Minute, now: Minute) -> Bool {
  (@visits[index].time - 6 * 60 <= came or @time_before(index) + @limits.shortest <= came)
    and came <= now
    and @last_visit < came
    and (every i, other in @visits {
      if other.real_time() is some(time) {
        (i >= index or time < came) and (i <= index or came < time)
      }
    })
    and every tick in @dropped_ticks {
      if @visits[index].slot.number() < tick.slot.number() and tick.time is some(time) {
        came < time
      }
    }
}

fn Rota.check_real_time(self, index: Int, came: Minute, now: Minute) {
  claim succeeds == @could_be_real_time(index, came, now)

  visit = @visits[index]
  if now < came { fail calls.invalid("That time is in the future.") }
  if came < @earliest_allowed(index, hours_early * 60) {
    fail calls.invalid(
      "That's over {hours_early} hours before the confirmed time. Check the day, and AM or PM."
    )
  }

  if came <= @last_visit {
    fail calls.invalid("That has to be after the owner's last visit.")
  }

  for other in @visits { check_order(visit.slot, came, other.slot, other.real_time()) }
  for tick in @dropped_ticks {
    if visit.slot.number() < tick.slot.number() {
      check_order(visit.slot, came, tick.slot, tick.time)
    }
  }
}

fn check_order(slot: Slot, came: Minute, other: Slot, others_time: Minute?) {
  time = others_time else return
  if other.number() < slot.number() and came <= time {
    fail calls.invalid("That has to be after the visit that was made on {other.label()}.")
  }

  if slot.number() < other.number() and time <= came {
    fail calls.invalid("That has to be before the visit that was made on {other.label()}.")
  }
}
