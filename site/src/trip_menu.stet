// What can be done to a trip as a whole.
import router
import widgets/dialog
import ../../src/board { Board }
import ../../src/friends

pub view LeaveButton(trip: Board) {
  fn leave() {
    detail = "Your offers go, and any visits of yours become uncovered."
    if await dialog.confirm(
      "Leave this trip?",
      detail: detail,
      accept: "Leave",
      is_destructive: true,
    ) {
      await Server.friends.leave(trip.id)
      router.push("/")
    }
  }

  <button class="ghost" on.click={await leave()}>"Leave this trip"</button>
}
