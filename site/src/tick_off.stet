// A helper says that they've made a visit, and they or the owner can correct when.
import editing { Draft }
import icons { Icon }
import widgets/dialog
import ../../src/board { Board, Row }
import ../../src/diary { Arrival }
import ../../src/home_clock { WallTime }
import ./layout { Field }

pub view TickOffButton(trip: Board, row: Row) {
  var is_open = false

  <button class="small primary" aria-label="Tick off {row.slot.label()}" on.click={@is_open = true}>
    <Icon name={icons.check}/>
    "I've been"
  </button>
  if @is_open {
    <dialog.Dialog aria-label="Tick off the visit" on.close={@is_open = false}>
      // allow(unchecked-edit): The fields only suggest the time now, and a visit is ticked off once.
      <form key={row.number} on.submit={await Server.diary.tick_off(trip.id, row.slot, form)}>
        <hgroup>
          <h2>"How was {trip.cat}?"</h2>
          <p>
            "This tells {trip.owner} and the other friends that the visit on {row.slot.label()} has been made. The next gap runs from the time that you give."
          </p>
        </hgroup>
        <div class="pair">
          <Field
            label="Day you came"
            name="date"
            type="date"
            value={row.likely_arrival?.date}
            required
          />
          <Field
            label="Time you came"
            name="time"
            type="time"
            value={row.likely_arrival?.time}
            required
            autofocus
          />
        </div>
        <div>
          <label>"Note, if you like" <textarea name="note" rows="3"></textarea></label>
        </div>
        <footer>
          <button class="primary">"Mark as done"</button>
          <button type="button" class="ghost" on.click={@is_open = false}>"Cancel"</button>
        </footer>
      </form>
    </dialog.Dialog>
  }
}

pub view CorrectButton(trip_id: Text, row: Row, came: WallTime) {
  var is_open = false

  <button
    class="small ghost"
    aria-label="Correct the time of {row.slot.label()}"
    on.click={@is_open = true}
  >
    <Icon name={icons.pencil}/>
    "Correct the time"
  </button>
  if @is_open {
    <CorrectionDialog trip_id={trip_id} row={row} came={came} on.close={@is_open = false}/>
  }
}

view CorrectionDialog(trip_id: Text, row: Row, came: WallTime, on.close) {
  var draft = Draft.of(Arrival { date: came.date, time: came.time })

  <dialog.Dialog aria-label="Correct the time" on.close={on.close()}>
    <form
      edits={edit @draft}
      key={row.number}
      on.submit={
        await Server.diary.correct(trip_id, row.slot, form)
        on.close()
      }
    >
      <hgroup>
        <h2>{row.slot.label()}</h2>
        <p>
          "When was this visit really made? The next gap runs from then, but no confirmed time will move."
        </p>
      </hgroup>
      <div class="pair">
        <Field label="Day of the visit" type="date" value={edit @draft.date} required/>
        <Field label="Time of the visit" type="time" value={edit @draft.time} required autofocus/>
      </div>
      <footer>
        <button class="primary">"Save"</button>
        <button type="button" class="ghost" on.click={on.close()}>"Cancel"</button>
      </footer>
    </form>
  </dialog.Dialog>
}
