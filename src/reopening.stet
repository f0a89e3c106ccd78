// Reopening a confirmed plan, so that its times can be worked out again.
part of rota

// Takes back each confirmed time that's still ahead, and keeps its helper as the pick, unless the
// owner has picked someone who can still come. Those visits are then uncovered.
pub fn Rota.reopen(edit self, now: Minute) {
  claim succeeds == old @is_confirmed
  claim @has_frame_of(old self)
  claim every i, was in old @visits {
    if succeeds and was.report is none and now < was.time {
      picked_id = if was.pick(now) is none { was.helper_id } else { was.picked_id }
      identical(@visits[i], Visit { ..was, picked_id, helper_id: none })
    } else {
      identical(@visits[i], was)
    }
  }

  // No visit that had someone coming is left with nobody to confirm.
  claim every i, was in old @visits {
    if was.helper_id is not none and @visits[i].helper_id is none {
      @visits[i].pick(now) is not none
    }
  }

  if not @is_confirmed { fail calls.invalid("This plan isn't confirmed.") }
  for edit visit in @visits {
    if visit.can_be_reopened(now) { visit.release(now) }
  }
}

// Whether this is just what reopening `before` would leave.
pub fn Rota.is_reopening_of(self, before: Rota, now: Minute) -> Bool {
  var reopened = copy before
  reopened.reopen(now) catch _ { return false }
  reopened == self
}

// Once its time has come, its helper may have been.
pub fn Visit.can_be_reopened(self, now: Minute) -> Bool {
  now < @time and not @is_closed_to_offers(now)
}

fn Visit.release(edit self, now: Minute) {
  proved require @report is none

  if @pick(now) is none { @picked_id = @helper_id }
  @helper_id = none
}
