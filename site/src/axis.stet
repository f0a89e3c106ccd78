// Where times are drawn across the board. Mornings and evenings share one 12-hour axis, so visits
// that are 12 hours apart line up, and any drift shows.
import ../../share/slots { Part }
import ../../src/board { Row }
import ../../src/home_clock { WallTime }

// In whole hours since midnight or noon.
pub data Axis { first_hour: Int, last_hour: Int } where first_hour < last_hour

// Wide enough for every offer that's drawn, with an hour to spare on each side.
pub fn Axis.around(rows: [Row]) -> Axis {
  var minutes = List<Int>()
  for row in rows {
    if row.is_closed_to_offers { continue }
    for offer in row.offers {
      minutes.push(minutes_into(row.slot.part, offer.window.from))
      minutes.push(minutes_into(row.slot.part, offer.window.until))
    }
  }

  Axis {
    first_hour: ((minutes.min() else 0) / 60 - 1).clamp(0, 11),
    last_hour: ((minutes.max() else 720).ceil_div(60) + 1).clamp(1, 12),
  }
}

fn minutes_into(part: Part, wall: WallTime) -> Int {
  wall.time.hour * 60 + wall.time.minute - if part is :evening { 720 } else { 0 }
}

// How far along the axis a time is, from 0 to 100.
pub fn Axis.percent(self, part: Part, wall: WallTime) -> F64 {
  @at_minute(minutes_into(part, wall))
}

pub fn Axis.at_minute(self, minute: Int) -> F64 {
  length = (@last_hour - @first_hour) * 60
  F64((minute - @first_hour * 60).clamp(0, length)) * 100.0 / F64(length)
}

// The hours to label. The two ends are left out, and so is every other hour on a long axis.
pub fn Axis.ticks(self) -> List<Int> {
  step = if @last_hour - @first_hour > 7 { 2 } else { 1 }
  var hours = List<Int>()
  for hour in @first_hour + 1..@last_hour {
    if (hour - @first_hour - 1) % step == 0 { hours.push(hour) }
  }

  hours
}
