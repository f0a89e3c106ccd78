// How times are written on the page.
import locale
import time
import ../../share/slots { Slot }
import ../../src/home_clock { WallTime, WallWindow }
import ../../src/status { ShownMark }

pub fn time_text(wall: WallTime) -> Text {
  text = locale.time(wall.time)
  if wall.zone_hint.is_empty() { text } else { "{text} {wall.zone_hint}" }
}

// Such as "6:00–8:30 PM". An ending that both times have is written once.
pub fn window_text(window: WallWindow) -> Text {
  (from, until) = (time_text(window.from), time_text(window.until))
  if from == until { return from }
  (digits, ending) = from.cut_last(' ')
  if ending is not none and ending == until.cut_last(' ').1 { return "{digits}–{until}" }
  "{from}–{until}"
}

// Such as "Tue, Mar 9".
pub fn day_text(day: time.Date) -> Text {
  "{locale.date(day, :short_weekday)}, {locale.date(day, :month_and_day)}"
}

pub fn days_text(first: time.Date, final: time.Date) -> Text {
  if first == final { day_text(first) } else { "{day_text(first)} to {day_text(final)}" }
}

// Such as "came at 7:40 PM". It has the day too, if that isn't the visit's own.
pub fn arrival_text(came: WallTime, slot: Slot) -> Text {
  if came.date == slot.date {
    "came at {time_text(came)}"
  } else {
    "came {day_text(came.date)}, {time_text(came)}"
  }
}

// Such as "due 9:00–11:00 AM". It has the day too, if that isn't the visit's own.
pub fn due_text(hours: WallWindow, day: time.Date) -> Text {
  (due_day, text) = (hours.from.date, window_text(hours))
  if due_day == day { "due {text}" } else { "due {day_text(due_day)}, {text}" }
}

// What follows a visit's time in a sentence, such as " (Too soon, due 9:00–11:00 AM)".
pub fn mark_aside(mark: ShownMark?, day: time.Date) -> Text {
  match mark {
    some(:due(miss, hours)) => " ({miss.label}, {due_text(hours, day)})"
    some(:called_off(_)) => " (Called off)"
    none => ""
  }
}

// Why nobody should make a visit. It has the dose's day too, if that isn't the visit's own.
pub fn displaced_text(dose: WallTime, day: time.Date) -> Text {
  on_day = if dose.date == day { "" } else { " on {day_text(dose.date)}" }
  "The dose at {time_text(dose)}{on_day} has taken its place."
}

// Such as "12 h" or "11 h 30 min".
pub fn gap_text(minutes: Int) -> Text {
  if minutes < 60 { return "{minutes} min" }
  if minutes % 60 == 0 { "{minutes / 60} h" } else { "{minutes / 60} h {minutes % 60} min" }
}
