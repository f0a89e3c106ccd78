// Tells a friend when they're expected, and where help is still needed.
import icons { Icon }
import ../../src/board { Board }
import ./alerts { Alerts }
import ./status_badge { OwnMark }
import ./tick_off { TickOffButton }
import ./wording { arrival_text, time_text }

pub view HelperPanel(trip: Board) {
  live own_rows = trip.rows.filter(row => row.own_offer?.confirmed_time is not none)

  <section class="card stack panel" aria-label="Your visits">
    if @own_rows.is_empty() {
      <NoVisits trip={trip}/>
    } else {
      <h2>"Your visits"</h2>
      <ul class="list own-visits">
        for row in @own_rows {
          time = row.own_offer?.confirmed_time else continue
          <li>
            <div>
              <span>
                <strong>{time_text(time)}</strong>
                if row.report is some(report) { ", {arrival_text(report.came, row.slot)}" }
              </span>
              <small>{row.slot.label()}</small>
              <OwnMark mark={row.mark} day={row.slot.date}/>
            </div>
            if row.may_tick_off { <TickOffButton trip={trip} row={row}/> }
            if row.status is :done {
              <span class="badge success"><Icon name={icons.check}/>"Done"</span>
            }
          </li>
        }
      </ul>
    }
    <Alerts trip={trip}/>
  </section>
}

view NoVisits(trip: Board) {
  live offer_count = trip.rows.count(row => row.own_offer is not none)

  if trip.is_confirmed {
    <h2>"You have no visits in this plan"</h2>
    <p class="muted">"You can still offer a time as a backup, in case someone has to withdraw."</p>
  } else if @offer_count == 0 {
    <h2>"When could you visit {trip.cat}?"</h2>
    <p class="muted">
      "Offer a window for any morning or evening below. The wider it is, the easier it is to fit."
    </p>
  } else {
    <h2>"You've made {@offer_count.with_noun("offer", "offers")}"</h2>
    <p class="muted">"Your exact times will be here once {trip.owner} has confirmed the plan."</p>
  }
}
