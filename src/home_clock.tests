import ./examples { clock_time, march }

test "noon begins the evening" {
  clock = HomeClock("Asia/Tokyo")
  expect clock.slot_at(clock.minute_at(march(9), clock_time("11:59"))).label()
    == "Tuesday morning, March 9"
  expect clock.slot_at(clock.minute_at(march(9), clock_time("12:00"))).label()
    == "Tuesday evening, March 9"
}

test "the morning when the clocks go forward is an hour short" {
  hours = HomeClock("America/New_York").hours_of(Slot { date: march(14), part: :morning })
  expect hours.until - hours.from == 11 * 60
}

test "a time that the clocks skip is refused" {
  expect HomeClock("America/New_York").typed_minute(march(14), clock_time("02:30")) fails e
    and e.message.starts_with("The clocks go forward")
}

test "a time that the clocks repeat says which one it is" {
  clock = HomeClock("America/New_York")
  first = clock.minute_at(time.Date { year: 2027, month: 11, day: 7 }, clock_time("01:30"))
  hints = [first, first + 60, first + 120].map(minute => clock.wall_time(minute).zone_hint)
  expect hints == ["EDT", "EST", ""]
}

test "a slot's number leads back to it" (slot: Slot) {
  expect Slot.from_number(slot.number()) == slot
}

test "a real time in the hour that repeats means the latest, but only while it's repeating" {
  (clock, day) = (HomeClock("America/New_York"), time.Date { year: 2027, month: 11, day: 7 })
  first = clock.typed_minute(day, o_clock(1, 30))
  later_by = [0, 59, 60, 89, 90, 1440].map(
    wait => clock.recent_minute(day, o_clock(1, 30), first + wait) - first
  )
  expect later_by == [0, 0, 60, 60, 0, 0]
}
