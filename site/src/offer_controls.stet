// What a friend can do about one visit.
import calls
import icons { Icon }
import widgets/dialog
import ../../src/board { Board, Row }
import ../../src/offers { OwnOffer }
import ../../src/status { ShownMark }
import ./layout { Field }
import ./wording { day_text, mark_aside, time_text, window_text }

pub view OfferControls(trip: Board, row: Row) {
  var is_open = false

  <div class="row controls">
    if row.own_offer is some(offer) {
      if not row.is_closed_to_offers {
        <button
          class="small"
          aria-label="Change my window for {row.slot.label()}"
          on.click={@is_open = true}
        >
          "Change my window"
        </button>
      }
      <WithdrawButton trip={trip} offer={offer} mark={row.mark}/>
    } else {
      <button
        class="small"
        aria-label="Offer a time for {row.slot.label()}"
        on.click={@is_open = true}
      >
        <Icon name={icons.plus}/>
        "Offer a time"
      </button>
    }
  </div>
  if @is_open {
    <OfferDialog trip={trip} row={row} on.close={@is_open = false}/>
  }
}

// Once a dose has taken a visit's place, only a time that's far enough from it could bring it back.
pub fn takes_offers(row: Row) -> Bool {
  not row.is_closed_to_offers and (row.displaced_by is none or row.room is not none)
}

view WithdrawButton(trip: Board, offer: OwnOffer, mark: ShownMark?) {
  live decision = calls.deciding_on(offer)

  fn withdraw() {
    if offer.confirmed_time is some(time) {
      question = "Withdraw from {offer.slot.label()}?"
      at = "{time_text(time)}{mark_aside(mark, time.date)}"
      detail = if mark is some(:called_off(_)) {
        "You were to come at {at}. The visit will be uncovered, and nobody will be asked to make it."
      } else {
        "You're expected at {at}. The visit will be uncovered until {trip.owner} finds someone else."
      }

      if not await dialog.confirm(
        question,
        detail: detail,
        accept: "Yes, withdraw",
        is_destructive: true,
      ) {
        return
      }
    }

    await Server.offers.withdraw(trip.id, @decision.seen)
  }

  <button
    class="small ghost"
    aria-label="Withdraw from {offer.slot.label()}"
    on.click={await withdraw()}
  >
    "Withdraw"
  </button>
}

view OfferDialog(trip: Board, row: Row, on.close) {
  live part = row.slot.part
  live other_days = trip.rows.filter(other => {
    other.slot.part == @part
      and other.number != row.number
      and not other.is_closed_to_offers
      and other.displaced_by is none
      and other.own_offer is none
  })

  <dialog.Dialog aria-label="Offer a time" on.close={on.close()}>
    // allow(unchecked-edit): Nobody else can change this friend's window.
    <form
      key={row.number}
      on.submit={
        await Server.offers.make(trip.id, @part, form)
        on.close()
      }
    >
      <hgroup>
        <h2>{row.slot.label()}</h2>
        <p>"When could you arrive? You'll be given one exact time inside your window."</p>
      </hgroup>
      <div class="pair">
        <Field
          label="From"
          name="from"
          type="time"
          value={row.own_offer?.window.from.time}
          required
          autofocus
        />
        <Field
          label="Until"
          name="until"
          type="time"
          value={row.own_offer?.window.until.time}
          required
        />
      </div>
      if row.room is some(room) {
        <p class="muted">
          "As the plan stands, any time " <strong>{window_text(room)}</strong> " would fit."
        </p>
      }
      <input type="hidden" name="dates" value={row.slot.date}/>
      if not @other_days.is_empty() {
        <fieldset>
          <legend>"The same hours on other {@part.name}s"</legend>
          <div class="days">
            for other in @other_days {
              <label>
                <input type="checkbox" name="dates" value={other.slot.date}/>
                {day_text(other.slot.date)}
              </label>
            }
          </div>
        </fieldset>
      }
      <footer>
        <button class="primary">"Send offer"</button>
        <button type="button" class="ghost" on.click={on.close()}>"Cancel"</button>
      </footer>
    </form>
  </dialog.Dialog>
}
