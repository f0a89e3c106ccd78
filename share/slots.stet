// A slot is one morning or one evening, by the clocks at the cat's home. Each has one visit.
import time

pub table Part | label: Str {
  morning      | "Morning"
  evening      | "Evening"
}

pub data Slot { date: time.Date, part: Part }

// Slots are numbered in order, two to a day.
pub fn Slot.number(self) -> Int { Int(@date.day_number()) * 2 + Int(@part) }

pub fn Slot.from_number(number: Int) -> Slot {
  part = if number.floor_mod(2) == 0 { Part.morning } else { Part.evening }
  Slot { date: time.Date.from_day_number(number.floor_div(2)), part }
}

const weekdays: [Str; 7] = [
  "Monday", "Tuesday", "Wednesday", "Thursday", "Friday", "Saturday", "Sunday",
]

// Such as "Tuesday morning, March 9".
pub fn Slot.label(self) -> Text {
  "{weekdays[@date.weekday() - 1]} {@part.name}, {day_label(@date)}"
}

// Such as "March 9".
pub fn day_label(date: time.Date) -> Text { "{time.month_names[date.month - 1]} {date.day}" }

// Such as "Tuesday, March 9".
pub fn weekday_label(date: time.Date) -> Text {
  "{weekdays[date.weekday() - 1]}, {day_label(date)}"
}
