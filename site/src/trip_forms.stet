// The screens where an owner posts a trip and edits it.
import editing { Draft }
import locale
import router
import widgets/combobox
import ../../share/slots { Part }
import ../../src/trip_details { Details }
import ../../src/trips
import ./layout { Field, Shell }

view NewTripScreen() at "/new-trip" in Shell {
  var draft = Draft<Details>.blank()

  <title>"Post a trip"</title>
  <form
    class="trip-form"
    edits={edit @draft}
    key={1}
    on.submit={
      id = await Server.trips.post(form)
      form.reset()
      router.push("/trips/{id}")
    }
  >
    <hgroup>
      <h1>"Post a trip"</h1>
      <p>"Only the friends that you send its link to will see it."</p>
    </hgroup>
    <TripFields details={edit @draft}><ZoneField/></TripFields>
    <section class="card stack">
      <hgroup>
        <h2>"Getting in"</h2>
        <p>"Only confirmed helpers will see this. You can add it later."</p>
      </hgroup>
      <div>
        <label>
          "Entry instructions" <textarea name="entry" rows="2" data-never-store=""></textarea>
        </label>
      </div>
    </section>
    <footer>
      <button class="primary">"Post the trip"</button>
      <button type="button" class="ghost" on.click={router.push("/")}>"Cancel"</button>
    </footer>
  </form>
}

view EditTripScreen(id: Text) at "/trips/{id}/edit" in Shell {
  live details = await Server.trips.for_editing(id)
  var draft = Draft.of(@details)

  <title>"Edit the trip"</title>
  <form
    class="trip-form"
    edits={edit @draft}
    key={id}
    on.submit={
      await Server.trips.update(id, form)
      router.push("/trips/{id}")
    }
  >
    <hgroup>
      <h1>"Edit the trip"</h1>
      <p>
        "No confirmed time will move. Any visit outside the new dates is canceled, and its offers and notes go."
      </p>
    </hgroup>
    <TripFields details={edit @draft}></TripFields>
    <footer>
      <button class="primary">"Save"</button>
      <button type="button" class="ghost" on.click={router.push("/trips/{id}")}>"Cancel"</button>
    </footer>
  </form>
}

// `children` go below the dates.
view TripFields(edit details: Draft<Details>, children: view()) {
  <section class="card stack">
    <h2>"Your cat"</h2>
    <Field label="Cat's name" value={edit @details.cat} required autocomplete="off"/>
    <div>
      <label>
        "Care notes"
        <textarea rows="3" value={edit @details.care_notes}></textarea>
      </label>
      <small class="muted">
        "Food, insulin and the vet's number. Every friend can read these."
      </small>
    </div>
  </section>
  <section class="card stack">
    <h2>"While you're away"</h2>
    <div class="pair">
      <Field
        label="Day of your last visit"
        type="date"
        value={edit @details.last_visit_date}
        required
      />
      <Field
        label="Time of your last visit"
        type="time"
        value={edit @details.last_visit_time}
        required
      />
      <Field label="Need help through" type="date" value={edit @details.final_date} required/>
      <label>
        "Final visit that day"
        <select value={edit @details.final_part}>
          for part in Part.all { <option value={part.name}>{part.label}</option> }
        </select>
      </label>
    </div>
    children()
  </section>
  <section class="card stack">
    <hgroup>
      <h2>"What the vet advised"</h2>
      <p>"Every visit will be timed within these limits of the one before."</p>
    </hgroup>
    <div class="pair">
      <Field
        label="Shortest gap, in hours"
        inputmode="decimal"
        value={edit @details.shortest_gap}
        required
      />
      <Field
        label="Longest gap, in hours"
        inputmode="decimal"
        value={edit @details.longest_gap}
        required
      />
    </div>
  </section>
}

view ZoneField() {
  var search = ""
  live found = Server.trips.zones(@search)

  <div>
    <label>
      "Time zone at home"
      <combobox.SearchableSelect
        name="zone"
        options={@found.map(names => names.map(zone_option))}
        initial={locale.zone_name().map(zone_option)}
        mode={:auto_highlight}
        no_options="Try the nearest large city."
        on.search={@search = value}
        required
      />
    </label>
  </div>
}

fn zone_option(name: Text) -> combobox.Option {
  combobox.Option { value: name, label: name.replace("_", " ") }
}
