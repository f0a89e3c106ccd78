// One trip, as its owner or a friend sees it.
import icons { Icon }
import ../../src/board { Board }
import ../../src/entry
import ./entry_card { EntryCard }
import ./friends_card { FriendsCard }
import ./helper_panel { HelperPanel }
import ./layout { Shell }
import ./plan_panel { PlanPanel }
import ./timeline { Timeline }
import ./trip_menu { LeaveButton, OwnerMenu }
import ./wording { days_text, gap_text }

view TripScreen(id: Text) at "/trips/{id}" in Shell {
  live trip = await Server.board.show(id)
  live instructions = await Server.entry.instructions(id)

  // On a phone, a new trip's link and a helper's way in come before the long list of visits.
  live needs_details = if @trip.is_owner {
    @trip.rows.all(row => row.offers.is_empty())
  } else {
    @instructions is not none
  }

  <title>"Visits for {@trip.cat}"</title>
  <Heading trip={@trip}/>
  <div class="trip" class.details-first={@needs_details}>
    <div class="top">
      if @trip.proposal is some(proposal) {
        <PlanPanel trip={@trip} proposal={proposal}/>
      } else {
        <HelperPanel trip={@trip}/>
      }
    </div>
    <div class="visits"><Timeline trip={@trip}/></div>
    <aside class="stack">
      if @trip.is_owner { <FriendsCard trip_id={id}/> }
      <EntryCard trip={@trip} instructions={@instructions}/>
      <CareNotes trip={@trip}/>
    </aside>
  </div>
  if not @trip.is_owner { <div><LeaveButton trip={@trip}/></div> }
}

view Heading(trip: Board) {
  live days = days_text(trip.rows[0].slot.date, trip.rows[trip.rows.size - 1].slot.date)

  <header>
    <div class="row">
      <span class="cat-mark"><Icon name={icons.cat}/></span>
      <hgroup>
        <h1>"Visits for {trip.cat}"</h1>
        <p>"{trip.owner} needs help {@days}"</p>
      </hgroup>
    </div>
    if trip.is_owner { <OwnerMenu trip={trip}/> }
  </header>
}

view CareNotes(trip: Board) {
  <section class="card stack" aria-label="Care">
    <h2><Icon name={icons.stethoscope}/>"Care"</h2>
    <p>
      "The vet asks for "
      <strong>"{gap_text(trip.limits.shortest)} to {gap_text(trip.limits.longest)}"</strong>
      " between visits."
    </p>
    if not trip.care_notes.is_blank() {
      <p class="typed">{trip.care_notes}</p>
    }
    <small class="muted">"All times are by the clocks in {trip.zone.replace("_", " ")}."</small>
  </section>
}
