// A trip's visits in order.
import icons { Icon }
import ../../src/board { Board, Row }
import ./lanes { Lanes }
import ./offer_controls { OfferControls }
import ./wording { day_text, gap_text, time_text, window_text }

pub view Timeline(trip: Board) {
  <ol class="timeline" aria-label="Visits">
    <li class="bookend">
      <span class="part-mark"><Icon name={icons.luggage}/></span>
      <p>
        "{trip.owner}'s last visit: "
        <strong>"{day_text(trip.last_visit.date)}, {time_text(trip.last_visit)}"</strong>
      </p>
    </li>
    for row in trip.rows { <VisitCard trip={trip} row={row}/> }
  </ol>
}

view VisitCard(trip: Board, row: Row) {
  <li id="visit-{row.number}">
    <p class="gap" class.known={row.gap is not none}>
      if row.gap is some(minutes) { <span>"{gap_text(minutes)} later"</span> }
    </p>
    <article
      class="card visit"
      class.stuck={trip.proposal?.problem?.slot == row.slot}
      aria-label={row.slot.label()}
    >
      <header>
        <span class="part-mark {row.slot.part.name}">
          <Icon name={if row.slot.part is :morning { icons.sun } else { icons.moon }}/>
        </span>
        <h3>"{day_text(row.slot.date)} " <span>{row.slot.part.name}</span></h3>
        if row.proposed is some(time) { <strong class="time proposed">{time_text(time)}</strong> }
      </header>
      if not row.is_over {
        if row.room is some(room) {
          <p class="room">"Fits " <strong>{window_text(room)}</strong></p>
        }
        if not row.offers.is_empty() { <Lanes trip={trip} row={row}/> }
        if not trip.is_owner { <OfferControls trip={trip} row={row}/> }
      }
    </article>
  </li>
}
