// One visit's offers, each on a line of its own.
import avatar { Avatar }
import icons { Icon }
import ../../src/board { Board, Offer, Row }
import ../../src/plans
import ./wording { window_text }

pub view Lanes(trip: Board, row: Row) {
  <ul class="lanes">
    for offer in row.offers {
      <li class="lane" class.chosen={offer.is_picked}>
        <span class="who">
          <Avatar name={offer.name}/>
          <span class="name">
            if offer.is_own { "You" } else { {offer.name} }
          </span>
        </span>
        <span class="when">
          <span class="hours">{window_text(offer.window)}</span>
          if offer.misses { <small class="misfit">"Doesn't fit"</small> }
        </span>
        if trip.is_owner {
          <PickButton trip_id={trip.id} row={row} offer={offer}/>
        }
      </li>
    }
  </ul>
}

view PickButton(trip_id: Text, row: Row, offer: Offer) {
  <button
    class="small pick"
    aria-label="Pick {offer.name} for {row.slot.label()}"
    aria-pressed={offer.is_picked}
    on.click={
      friend_id = if offer.is_picked { none } else { some(offer.friend_id) }
      await Server.plans.pick(trip_id, row.slot, friend_id)
    }
  >
    if offer.is_picked { <Icon name={icons.check}/> "Picked" } else { "Pick" }
  </button>
}
