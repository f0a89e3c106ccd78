// The owner's list of who has joined, with the link that lets them.
import avatar { Avatar }
import browser
import calls
import icons { Icon }
import widgets/dialog
import widgets/toasts
import ../../src/friends { Friend }

pub view FriendsCard(trip_id: Text) {
  live circle = Server.friends.circle(trip_id)

  <section class="card stack" aria-label="Friends">
    <h2><Icon name={icons.users}/>"Friends"</h2>
    if @circle is some(circle) {
      if not circle.friends.is_empty() {
        <ul class="list friends">
          for friend in circle.friends { <FriendRow trip_id={trip_id} friend={friend}/> }
        </ul>
      }
      <InviteLink trip_id={trip_id} code={circle.invite_code}/>
    }
  </section>
}

view InviteLink(trip_id: Text, code: Text) {
  var origin = ""
  live link = "{@origin}/join/{code}"

  // The server draws this view too, and has no window to ask.
  task find_origin { @origin = window.location.origin }

  fn copy_link() {
    if await Clipboard.write(@link) {
      toasts.show("Copied. Send it to the friends that you'd like to ask.", kind: :success)
    } else {
      toasts.show(
        "This browser wouldn't copy it. Select the link and copy it yourself.",
        kind: :error,
      )
    }
  }

  fn replace_link() {
    detail = "The old link will stop working. Friends who have already joined stay."
    if await dialog.confirm("Make a new link?", detail: detail, accept: "Make a new link") {
      await Server.friends.replace_link(trip_id)
    }
  }

  <label>
    "Link for friends"
    <input readonly value={@link}/>
    <small>"Whoever has it can join, and see when you're away."</small>
  </label>
  <div class="row">
    <button class="small" on.click={await copy_link()}><Icon name={icons.link}/>"Copy link"</button>
    <button class="small ghost" on.click={await replace_link()}>"New link"</button>
  </div>
}

view FriendRow(trip_id: Text, friend: Friend) {
  live decision = calls.deciding_on(friend)

  fn remove() {
    detail = "Their offers go, and any visits of theirs become uncovered. The trip gets a new link."
    if await dialog.confirm(
      "Remove {friend.name}?",
      detail: detail,
      accept: "Remove",
      is_destructive: true,
    ) {
      await Server.friends.remove(trip_id, @decision.seen)
    }
  }

  <li>
    <Avatar name={friend.name}/>
    <div>{friend.name} <small>{friend.email}</small></div>
    if friend.visit_count > 0 {
      <span class="badge">{friend.visit_count.with_noun("visit", "visits")}</span>
    }
    <button class="ghost icon small" aria-label="Remove {friend.name}" on.click={await remove()}>
      <Icon name={icons.x}/>
    </button>
  </li>
}
