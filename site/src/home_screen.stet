// The first screen lists a person's trips.
import icons { Icon }
import ../../src/home { TripCard }
import ./layout { Shell }
import ./wording { days_text }

view HomeScreen() at "/" in Shell {
  live trips = await Server.home.trips()

  <header>
    <h1>"Trips"</h1>
    <a class="button primary" href="/new-trip"><Icon name={icons.plus}/>"Post a trip"</a>
  </header>
  if @trips.is_empty() {
    <div class="empty">
      <Icon name={icons.cat}/>
      <h2>"No trips yet"</h2>
      <p>"Going away? Post a trip. Helping a friend? Open the link that they sent you."</p>
    </div>
  }
  <ul class="trip-cards">
    for trip in @trips { <Card trip={trip}/> }
  </ul>
}

view Card(trip: TripCard) {
  <li class="card" class.over={trip.is_over}>
    <span class="cat-mark"><Icon name={icons.cat}/></span>
    <div>
      <h2><a href="/trips/{trip.id}">{trip.cat}</a></h2>
      <p class="muted">{days_text(trip.first_day, trip.final_day)}</p>
    </div>
    <p class="standing">
      <span class="muted">
        if trip.owner is some(owner) { "Helping {owner}" } else { "Your trip" }
      </span>
      {trip.visit_count.with_noun("visit", "visits")}
    </p>
  </li>
}
