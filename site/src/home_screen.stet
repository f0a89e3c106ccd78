// The first screen lists a person's trips.
import ../../src/trips
import ./layout { Field, Shell }

view HomeScreen() at "/" in Shell {
  live cats = await Server.trips.mine()

  <h1>"Your trips"</h1>
  <ul class="list">
    for i, cat in @cats key i { <li>{cat}</li> }
  </ul>
  <form class="card slim" on.submit={await Server.trips.post(form)}>
    <Field label="Cat's name" name="cat" required/>
    <button class="primary">"Post the trip"</button>
  </form>
}
