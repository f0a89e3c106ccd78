// What can be done to a trip as a whole.
import calls
import icons { Icon }
import router
import widgets/dialog
import widgets/menus
import ../../src/board { Board }
import ../../src/friends
import ../../src/plans
import ../../src/trips

pub view OwnerMenu(trip: Board) {
  live decision = calls.deciding_on(trip.rows.count(row => row.helper is not none))

  fn reopen() {
    detail = "Helpers lose their upcoming times, and the entry instructions, until you confirm again. They stay picked."
    if await dialog.confirm(
      "Reopen the plan?",
      detail: detail,
      accept: "Reopen",
      is_destructive: true,
    ) {
      await Server.plans.reopen(trip.id)
    }
  }

  fn delete() {
    detail = "Every visit is canceled, and this can't be undone."
    if await dialog.confirm(
      "Delete this trip?",
      detail: detail,
      accept: "Delete",
      is_destructive: true,
    ) {
      await Server.trips.delete(trip.id, @decision.seen)
      router.push("/")
    }
  }

  <div class="row">
    <a class="button" href="/trips/{trip.id}/edit"><Icon name={icons.pencil}/>"Edit trip"</a>
    <menus.Menu aria-label="More" class="icon">
      view label() { <Icon name={icons.ellipsis}/> }
      if trip.is_confirmed {
        <menus.MenuItem on.click={await reopen()}>"Reopen the plan"</menus.MenuItem>
      }
      <menus.MenuItem on.click={await delete()}>"Delete the trip"</menus.MenuItem>
    </menus.Menu>
  </div>
}

pub view LeaveButton(trip: Board) {
  fn leave() {
    var detail = "Your offers go, and any visits of yours become uncovered."
    if trip.rows.any(row => row.may_tick_off) {
      detail += " If you've made a visit, tick it off first."
    }

    if await dialog.confirm(
      "Leave this trip?",
      detail: detail,
      accept: "Leave",
      is_destructive: true,
    ) {
      await Server.friends.leave(trip.id)
      router.push("/")
    }
  }

  <button on.click={await leave()}><Icon name={icons.log_out}/>"Leave this trip"</button>
}
