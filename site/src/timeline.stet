// A trip's visits in order.
import icons { Icon }
import ../../src/board { Board, Row }
import ./axis { Axis }
import ./lanes { Lanes }
import ./offer_controls { OfferControls, takes_offers }
import ./status_badge { MarkBadge, StatusBadge }
import ./tick_off { CorrectButton }
import ./wording { arrival_text, day_text, gap_text, displaced_text, time_text, window_text }

pub view Timeline(trip: Board) {
  live axis = Axis.around(trip.rows)

  <ol class="timeline" aria-label="Visits">
    <li class="bookend">
      <span class="part-mark"><Icon name={icons.luggage}/></span>
      <p>
        "{trip.owner}'s last visit: "
        <strong>"{day_text(trip.last_visit.date)}, {time_text(trip.last_visit)}"</strong>
      </p>
    </li>
    for row in trip.rows { <VisitCard trip={trip} row={row} axis={@axis}/> }
    if trip.homecoming is some(due) {
      <li>
        <p class="gap"></p>
        <div class="bookend">
          <span class="part-mark"><Icon name={icons.house}/></span>
          <p>
            "{trip.owner}'s first visit back is due "
            <strong>"{day_text(due.from.date)}, {window_text(due)}"</strong>
          </p>
        </div>
      </li>
    }
  </ol>
}

view VisitCard(trip: Board, row: Row, axis: Axis) {
  <li id="visit-{row.number}">
    <p class="gap" class.known={row.gap is not none}>
      if row.gap is some(minutes) {
        // A visit can be made so late that it's after the next one's planned time.
        <span>"{gap_text(minutes.abs())} {if minutes < 0 { "earlier" } else { "later" }}"</span>
      }
    </p>
    <article
      class="card visit"
      class.stuck={trip.proposal?.problem?.slot == row.slot or row.status is :uncovered}
      aria-label={row.slot.label()}
    >
      <header>
        <span class="part-mark {row.slot.part.name}">
          <Icon name={if row.slot.part is :morning { icons.sun } else { icons.moon }}/>
        </span>
        <div class="title">
          <h3>"{day_text(row.slot.date)} " <span>{row.slot.part.name}</span></h3>
          if row.helper is none {
            if row.displaced_by is some(dose) {
              <p class="displaced">{displaced_text(dose, row.slot.date)}</p>
            } else if row.room is some(room) {
              <p class="room">"Any time " <strong>{window_text(room)}</strong> " would fit"</p>
            }
          }
        </div>
        <div class="outcome">
          <Times row={row}/>
          <StatusBadge row={row}/>
        </div>
      </header>
      if row.report is some(report) {
        <div class="report">
          if not report.note.is_blank() { <p class="typed">{report.note}</p> }
          <div class="row">
            <small class="muted">
              "Ticked off {day_text(report.at.date)}, {time_text(report.at)}"
            </small>
            if report.may_correct {
              <CorrectButton trip_id={trip.id} row={row} came={report.came}/>
            }
          </div>
        </div>
      }
      if not row.is_closed_to_offers and not row.offers.is_empty() {
        <Lanes trip={trip} row={row} axis={axis}/>
      }
      if row.may_withdraw or (not trip.is_owner and takes_offers(row)) {
        <OfferControls trip={trip} row={row}/>
      }
    </article>
  </li>
}

view Times(row: Row) {
  if row.time is some(time) {
    if row.helper is some(helper) {
      <span class="booking">"{helper} at " <strong class="time">{time_text(time)}</strong></span>
      <MarkBadge mark={row.mark} day={row.slot.date}/>
    } else {
      <span class="muted">"Planned for {time_text(time)}"</span>
    }
  }
  if row.report is some(report) {
    <strong class="came">{arrival_text(report.came, row.slot)}</strong>
  }
  if row.proposed is some(time) {
    if row.time is not none { <Icon name={icons.arrow_right} aria-label="changing to"/> }
    if row.offers.first_where(it => it.is_picked and not it.is_confirmed) is some(newcomer) {
      <span>"{newcomer.name} at"</span>
    }
    <strong class="time proposed">{time_text(time)}</strong>
  }
}
