// One visit's offers, each on a line of its own.
import avatar { Avatar }
import ../../src/board { Offer, Row }
import ./wording { window_text }

pub view Lanes(row: Row) {
  <ul class="lanes">
    for offer in row.offers { <Lane offer={offer}/> }
  </ul>
}

view Lane(offer: Offer) {
  <li class="lane">
    <span class="who">
      <Avatar name={offer.name}/>
      <span class="name">
        if offer.is_own { "You" } else { {offer.name} }
      </span>
    </span>
    <span class="hours">{window_text(offer.window)}</span>
  </li>
}
