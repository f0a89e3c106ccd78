// One visit's offers, each on a line of its own.
import avatar { Avatar }
import icons { Icon }
import ../../src/board { Board, Offer, Row }
import ../../src/plans
import ./axis { Axis }
import ./track { Scale, Track }
import ./wording { window_text }

pub view Lanes(trip: Board, row: Row, axis: Axis) {
  <ul class="lanes" class.picking={trip.is_owner}>
    <li class="ruler" aria-hidden="true"><Scale axis={axis}/></li>
    for offer in row.offers {
      <li class="lane" class.chosen={offer.is_picked or offer.is_confirmed}>
        <span class="who">
          <Avatar name={offer.name}/>
          <span class="name">
            if offer.is_own { "You" } else { {offer.name} }
          </span>
        </span>
        if offer.email is some(email) {
          <small class="address muted" id={address_id(row, offer)}>{email}</small>
        }
        <Track axis={axis} row={row} offer={offer}/>
        <span class="when">
          <span class="hours">{window_text(offer.window)}</span>
          if offer.misses { <small class="misfit">"Doesn't fit"</small> }
        </span>
        if offer.may_pick {
          <PickButton trip_id={trip.id} row={row} offer={offer}/>
        }
      </li>
    }
  </ul>
}

// Picking the helper who is already confirmed frees their time to move within their window.
view PickButton(trip_id: Text, row: Row, offer: Offer) {
  live label = if offer.is_confirmed {
    "Let {offer.name}'s time move on {row.slot.label()}"
  } else {
    "Pick {offer.name} for {row.slot.label()}"
  }

  <button
    class="small pick"
    class.ghost={row.helper is not none and not offer.is_picked}
    aria-label={@label}
    aria-describedby={address_id(row, offer)}
    aria-pressed={offer.is_picked}
    on.click={
      friend_id = if offer.is_picked { none } else { some(offer.friend_id) }
      await Server.plans.pick(trip_id, row.slot, friend_id)
    }
  >
    if offer.is_picked { <Icon name={icons.check}/> }
    {button_text(offer, is_covered: row.helper is not none)}
  </button>
}

// Two friends with one name have buttons with one label, which only their addresses tell apart.
fn address_id(row: Row, offer: Offer) -> HtmlName { "address-{row.number}-{offer.friend_id}" }

fn button_text(offer: Offer, is_covered: Bool) -> Str {
  if offer.is_confirmed {
    return if offer.is_picked { "May move" } else { "Let it move" }
  }

  if offer.is_picked { return "Picked" }
  if is_covered { "Swap in" } else { "Pick" }
}
