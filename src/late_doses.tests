// What happens when a dose is given so late that it takes the place of the next visit.
import server/scenarios { wait }
import ./cast { arrival, Cast }
import ./examples { clock_time, evening, morning }
import ./main { play }

with scenarios

test "nobody is confirmed too soon after a dose that was given after the next visit's time" {
  has_cy_withdrawn = each(false, true)
  play(() => {
    cast = Cast.confirmed()
    di = cast.joined_di()
    if has_cy_withdrawn { cast.withdraw(cast.cy, morning(3)) }
    wait(48h + 30m)  // It's now 09:30 on Wednesday.
    cast.tick_off(cast.bo, evening(2), arrival(3, "09:30"))
    row = cast.row(cast.bo, evening(3))
    expect row.status == :off_schedule and row.gap == 10 * 60 + 30

    cast.offer(di, evening(3), "19:00-20:00")
    cast.pick("Di", evening(3))
    expect cast.proposal().problem?.slot == evening(3)
    expect cast.confirm() fails e and e.message.ends_with("can't work with these picks.")
    cast.offer(di, evening(3), "19:00-21:00")
    expect cast.row(di, evening(3)).room?.from.time == clock_time("20:30")
    cast.confirm()
    expect cast.bookings()[2..] == ["Di 20:30", "Cy 07:45"]
  })
}
