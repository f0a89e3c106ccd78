// The first screen lists a person's trips.
import icons { Icon }
import ../../src/home { NextVisit, Standing, TripCard }
import ./layout { Shell }
import ./status_badge { OwnMark }
import ./wording { day_text, days_text, time_text }

view HomeScreen() at "/" in Shell {
  live trips = await Server.home.trips()
  live visits = await Server.home.visits()

  <header>
    <h1>"Trips"</h1>
    <a class="button primary" href="/new-trip"><Icon name={icons.plus}/>"Post a trip"</a>
  </header>
  if @trips.is_empty() {
    <div class="empty">
      <Icon name={icons.cat}/>
      <h2>"No trips yet"</h2>
      <p>"Going away? Post a trip. Helping a friend? Open the link that they sent you."</p>
    </div>
  }
  <ul class="trip-cards">
    for trip in @trips { <Card trip={trip}/> }
  </ul>
  if not @visits.is_empty() { <NextVisits visits={@visits}/> }
}

view NextVisits(visits: List<NextVisit>) {
  <section class="card stack slim">
    <h2><Icon name={icons.clock}/>"Your next visits"</h2>
    <ul class="list next-visits">
      for i, visit in visits key i {
        <li>
          <div>
            <strong>"{day_text(visit.time.date)}, {time_text(visit.time)}"</strong>
            <small>"{visit.cat}, at {visit.owner}'s"</small>
            <OwnMark mark={visit.mark} day={visit.time.date}/>
          </div>
          <a href="/trips/{visit.trip_id}">
            if visit.mark is some(:called_off(_)) { "See the trip" } else { "How to get in" }
          </a>
        </li>
      }
    </ul>
  </section>
}

view Card(trip: TripCard) {
  <li class="card" class.over={trip.standing is :over}>
    <span class="cat-mark"><Icon name={icons.cat}/></span>
    <div>
      <h2><a href="/trips/{trip.id}">{trip.cat}</a></h2>
      <p class="muted">{days_text(trip.first_day, trip.final_day)}</p>
    </div>
    <p class="standing">
      <span class="muted">
        if trip.owner is some(owner) { "Helping {owner}" } else { "Your trip" }
      </span>
      <span class="badges"><StandingBadges standing={trip.standing}/></span>
    </p>
  </li>
}

view StandingBadges(standing: Standing) {
  match standing {
    :gathering(offered, total) => {
      <span class="badge primary">"{offered} of {total.with_noun("visit", "visits")} offered"</span>
    }
    :covered => <span class="badge success">"All covered"</span>
    :needs_attention(missed, overdue, off_schedule, uncovered) => {
      if missed > 0 { <span class="badge danger">"{missed} missed"</span> }
      if overdue > 0 {
        <span class="badge warning">"{overdue} not ticked off"</span>
      }
      if off_schedule > 0 {
        <span class="badge danger">"{off_schedule} off schedule"</span>
      }
      if uncovered > 0 { <span class="badge danger">"{uncovered} uncovered"</span> }
    }
    :over => <span class="badge">"Over"</span>
  }
}
