// A trip's visits in order.
import icons { Icon }
import ../../src/board { Board, Row }
import ./lanes { Lanes }
import ./offer_controls { OfferControls }
import ./wording { day_text, time_text }

pub view Timeline(trip: Board) {
  <ol class="timeline" aria-label="Visits">
    <li class="bookend">
      <span class="part-mark"><Icon name={icons.luggage}/></span>
      <p>
        "{trip.owner}'s last visit: "
        <strong>"{day_text(trip.last_visit.date)}, {time_text(trip.last_visit)}"</strong>
      </p>
    </li>
    for row in trip.rows { <VisitCard trip={trip} row={row}/> }
  </ol>
}

view VisitCard(trip: Board, row: Row) {
  <li id="visit-{row.number}">
    <article class="card visit" aria-label={row.slot.label()}>
      <header>
        <span class="part-mark {row.slot.part.name}">
          <Icon name={if row.slot.part is :morning { icons.sun } else { icons.moon }}/>
        </span>
        <h3>"{day_text(row.slot.date)} " <span>{row.slot.part.name}</span></h3>
      </header>
      if not row.is_over {
        if not row.offers.is_empty() { <Lanes row={row}/> }
        if not trip.is_owner { <OfferControls trip={trip} row={row}/> }
      }
    </article>
  </li>
}
