// How to get in. The server sends the text only to those who may see it.
import editing { Draft }
import icons { Icon }
import ../../src/board { Board }
import ../../src/entry
import ../../src/trip { LongText }

pub view EntryCard(trip: Board, instructions: LongText?) {
  var is_editing = false

  <section class="card stack entry" aria-label="Getting in">
    <h2>
      <Icon name={if instructions is none { icons.lock } else { icons.key_round }}/>"Getting in"
    </h2>
    if instructions is some(text) {
      if @is_editing {
        <EntryForm trip_id={trip.id} text={text} on.close={@is_editing = false}/>
      } else {
        if text.is_blank() {
          <p class="muted">"There are no instructions yet."</p>
        } else {
          <p class="typed secret">{text}</p>
        }
        if trip.is_owner {
          <small class="muted">
            "Only confirmed helpers see this, until a day after their last visit."
          </small>
          <div>
            <button class="small" on.click={@is_editing = true}>"Edit instructions"</button>
          </div>
        }
      }
    } else {
      <p class="muted">"You'll see how to get in while you have a confirmed visit."</p>
    }
  </section>
}

view EntryForm(trip_id: Text, text: LongText, on.close) {
  var draft = Draft.of(text)

  <form
    edits={edit @draft}
    key={trip_id}
    data-never-store=""
    on.submit={
      await Server.entry.write(trip_id, form)
      on.close()
    }
  >
    <textarea aria-label="Entry instructions" rows="4" value={edit @draft} autofocus></textarea>
    <footer>
      <button class="small primary">"Save"</button>
      <button type="button" class="small ghost" on.click={on.close()}>"Cancel"</button>
    </footer>
  </form>
}
