// The drawing of an offer. It repeats what's written beside it, so screen readers skip it.
import ../../share/slots { Part }
import ../../src/board { Offer, Row }
import ../../src/home_clock { WallWindow }
import ./axis { Axis }

// A bar for the window, over a band for the times that would fit, with a pin at the exact time.
pub view Track(axis: Axis, row: Row, offer: Offer) {
  live pinned = if offer.is_picked {
    row.proposed
  } else if offer.is_confirmed {
    row.time
  } else {
    none
  }

  <span class="track" aria-hidden="true">
    for hour in axis.ticks() {
      <i class="line" style.left="{axis.at_minute(hour * 60)}%"></i>
    }
    if row.helper is none and row.displaced_by is none and row.room is some(room) {
      <Stretch class="band" axis={axis} part={row.slot.part} window={room}/>
    }
    <Stretch
      class="bar"
      class.chosen={offer.is_picked or offer.is_confirmed}
      class.misses={offer.misses}
      axis={axis}
      part={row.slot.part}
      window={offer.window}
    />
    if @pinned is some(time) {
      <i class="pin" style.left="{axis.percent(row.slot.part, time)}%"></i>
    }
  </span>
}

view Stretch(axis: Axis, part: Part, window: WallWindow, ...i) {
  <i
    style.left="{axis.percent(part, window.from)}%"
    style.right="{100.0 - axis.percent(part, window.until)}%"
    ...
  ></i>
}

pub view Scale(axis: Axis) {
  <span class="scale" aria-hidden="true">
    for hour in axis.ticks() { <i style.left="{axis.at_minute(hour * 60)}%">"{hour}"</i> }
  </span>
}
