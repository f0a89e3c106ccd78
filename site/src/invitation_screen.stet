// What a trip's link opens.
import icons { Icon }
import router
import ../../src/friends
import ./layout { Shell }

view InvitationScreen(code: Text) at "/join/{code}" in Shell {
  live invitation = await Server.friends.invitation(code)

  <title>"Help with {@invitation.cat}"</title>
  <div class="card stack invitation">
    <span class="cat-mark"><Icon name={icons.cat}/></span>
    <h1>"{@invitation.owner} needs help with {@invitation.cat}"</h1>
    if @invitation.trip_id is some(trip_id) {
      <p class="muted">"You're already part of this trip."</p>
      <a class="button primary" href="/trips/{trip_id}">"See the visits"</a>
    } else {
      <p class="muted">
        "Join to see the visits and offer any hours that suit you. It commits you to nothing, and {@invitation.owner} will see your name and email address."
      </p>
      <button
        class="primary"
        on.click={
          trip_id = await Server.friends.accept(code)
          router.replace("/trips/{trip_id}")
        }
      >
        "Join this trip"
      </button>
    }
  </div>
}
