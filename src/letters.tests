import ./examples { clock_time, march }

test "midnight and noon are both 12" {
  times = ["00:05", "12:00", "23:59"].map(it => WallTime { date: march(2), time: clock_time(it) })
  expect times.map(time_text) == ["12:05 AM", "12:00 PM", "11:59 PM"]
}
