// The first screen lists a person's trips.
import ../../src/trips
import ./layout { Shell }

view HomeScreen() at "/" in Shell {
  live cats = await Server.trips.mine()

  <h1>"Your trips"</h1>
  <ul class="list">
    for i, cat in @cats key i { <li>{cat}</li> }
  </ul>
  <a class="button primary" href="/new-trip">"Post a trip"</a>
}
