// Converts between saved times and what the clocks show at the cat's home. Everyone is shown that
// time, wherever they are, so that an owner abroad and a helper next door mean the same by 7:30.
import calls
import time
import tzdata
import zone
import ../share/slots { Part, Slot }
import ./spacing { Minute, Window }

pub type ClockTime = time.TimeOfDay where it.second == 0 and it.ms == 0, "Enter a whole minute."

// `zone_hint` is empty, except in the hour that repeats when the clocks go back.
pub data WallTime { date: time.Date, time: time.TimeOfDay, zone_hint: Text = "" }

pub data WallWindow { from: WallTime, until: WallTime }

// Such as "7:30 PM", for an email or a refusal.
pub fn time_text(wall: WallTime) -> Text {
  (hour, minute) = (wall.time.hour, wall.time.minute)
  text = "{(hour + 11) % 12 + 1}:{minute.zero_pad(2)} {if hour < 12 { "AM" } else { "PM" }} {wall.zone_hint}"
  text.trim()
}

pub type HomeClock { home: zone.Zone }

pub fn HomeClock.new(zone_name: Str) -> HomeClock {
  home = tzdata.load(zone_name) else fail calls.invalid("Choose a time zone.", field: "zone")
  HomeClock { home }
}

pub fn minute_of(moment: Moment) -> Minute { moment.seconds().floor_div(60) }

// A time that the clocks repeat means the first one, and a time that they skip moves forward.
fn HomeClock.minute_at(self, date: time.Date, of_day: time.TimeOfDay) -> Minute {
  match @home.to_moment(zone.LocalTime { date, time: of_day }) {
    :unique(moment) | :ambiguous(moment, _) | :skipped(_, moment) => minute_of(moment)
  }
}

// Refuses a time that the clocks skip, since moving it would save one that nobody chose.
pub fn HomeClock.typed_minute(self, date: time.Date, of_day: time.TimeOfDay) -> Minute {
  if @home.to_moment(zone.LocalTime { date, time: of_day }) is :skipped(_, _) {
    fail calls.invalid("The clocks go forward on {date}, and skip that time. Choose another.")
  }

  @minute_at(date, of_day)
}

// The same for a time that has just been read off the clock. While an hour is repeating, that means
// the latest time that it has shown, since the first would make the next dose an hour early.
pub fn HomeClock.recent_minute(
  self,
  date: time.Date,
  of_day: time.TimeOfDay,
  now: Minute,
) -> Minute {
  if @home.to_moment(zone.LocalTime { date, time: of_day }) is :ambiguous(first, second) {
    repeat = minute_of(second) - minute_of(first)
    is_repeating = not @wall_time(now).zone_hint.is_empty()
    if is_repeating and 0 <= now - minute_of(second) < repeat { return minute_of(second) }
  }

  @typed_minute(date, of_day)
}

pub fn HomeClock.wall_time(self, minute: Minute) -> WallTime {
  moment = Moment.from_seconds(minute * 60)
  local = @home.to_local(moment)
  is_repeated = @home.to_moment(local) is :ambiguous(_, _)
  zone_hint = if is_repeated { @home.offset_at(moment).name } else { "" }
  WallTime { date: local.date, time: local.time, zone_hint }
}

pub fn HomeClock.wall_window(self, window: Window) -> WallWindow {
  WallWindow { from: @wall_time(window.from), until: @wall_time(window.until) }
}

pub fn HomeClock.slot_at(self, minute: Minute) -> Slot {
  wall = @wall_time(minute)
  Slot { date: wall.date, part: if wall.time.hour < 12 { Part.morning } else { Part.evening } }
}

// A morning lasts from midnight to noon, and an evening from noon to a minute before midnight.
pub fn HomeClock.hours_of(self, slot: Slot) -> Window {
  (from, until) = match slot.part {
    :morning => (o_clock(0, 0), o_clock(12, 0))
    :evening => (o_clock(12, 0), o_clock(23, 59))
  }

  Window { from: @minute_at(slot.date, from), until: @minute_at(slot.date, until) }
}

fn o_clock(hour: time.Hour, minute: time.MinuteOrSecond) -> time.TimeOfDay {
  time.TimeOfDay { hour, minute, second: 0, ms: 0 }
}
