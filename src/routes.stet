// The server's routes.
import server/backend
import server/http
import ./account
import ./account_mail
import ./board
import ./diary
import ./entry
import ./friends
import ./home
import ./notice_mail
import ./offers
import ./plans
import ./reminder_mail
import ./reset
import ./state { database }
import ./trips

// To keep one user from filling the server, add `calls_per_tenant` (`stet doc OVERLOAD`).
pub fn config() -> http.Config {
  http.Config {
    logged_params: ["id"],  // The log shows each mutation's id, so it mustn't be a secret.
  }
}

// A file's add_routes serves its queries and mutations.
pub fn add(edit router: backend.Router) {
  account.add_routes(edit router)
  board.add_routes(edit router)
  diary.add_routes(edit router)
  entry.add_routes(edit router)
  friends.add_routes(edit router)
  home.add_routes(edit router)
  offers.add_routes(edit router)
  plans.add_routes(edit router)
  reset.add_routes(edit router)
  trips.add_routes(edit router)
  backend.add_sign_out(edit router, database)
  router.background(() => account_mail.send_codes(database))
  router.background(() => account_mail.send_links(database))
  router.background(() => notice_mail.send_all())
  router.background(() => reminder_mail.send_all())
  router.background(() => state.start_missing_timers())
  router.background(() => state.keep_watch())
  router.background(() => state.keep_reminding())
}

// Says who sent each request.
pub fn identify(request: backend.Credentials) -> backend.Identity {
  backend.identify(request, database.members())
}
