// Plays generated histories of a trip. If one broke a rule, a person would get a server error in
// place of a saved change or a reason.
import ./examples { biscuit, four_slots, saved_trip }
import ./home_clock { HomeClock }
import ./spacing { Minute, Window }
import ./trip_details { Details }

type Friend = bo | cy
type Index = Int where 0 <= it <= 3
type Quarters = Int where 0 <= it <= 12

type Step =
  | offer(friend: Friend, index: Index, start: Quarters, length: Quarters)
  | withdraw(friend: Friend, index: Index)
  | tick_off(friend: Friend, index: Index)
  | leave(friend: Friend)
  | pick(friend: Friend, index: Index)
  | confirm
  | reopen
  | extend
  | wait(hours: Quarters)

fn Step.actor(self) -> Str {
  match self {
    :offer(friend, _, _, _) | :withdraw(friend, _) | :tick_off(friend, _) | :leave(friend) =>
      friend.name
    else => "ann"
  }
}

fn Step.apply(self, edit trip: Trip, now: Minute) {
  slots = four_slots()
  match self {
    :offer(friend, index, start, length) => {
      from = trip.rota.visits[index].hours.from + 5 * 60 + start * 15
      trip.rota.offer(friend.name, slots[index], Window { from, until: from + length * 15 }, now)
    }
    :withdraw(friend, index) => trip.rota.withdraw(friend.name, slots[index], now)
    :tick_off(friend, index) => trip.rota.tick_off(friend.name, slots[index], "", now)
    :leave(friend) => trip.remove_friend(friend.name, now)
    :pick(friend, index) => trip.rota.pick(slots[index], Text(friend.name), now)
    :confirm => trip.rota.confirm(now)
    :reopen => trip.rota.reopen(now)
    :extend =>
      trip.rota.revise(Details { ..biscuit(), final_part: :evening }.terms(HomeClock("UTC")), now)
    :wait(_) => {}
  }
}

// Few generated histories would get as far as a plan by themselves.
fn steps_to_a_plan() -> List<Step> {
  var steps = List<Step>()
  for index in 0..4 {
    steps += [Step.offer(:bo, index, 2, 12), Step.pick(:bo, index)]
  }

  steps + [Step.confirm]
}

test "no history breaks a rule, or changes a visit that has been made" (steps: List<Step>) {
  var trip = saved_trip("ann")
  var now = trip.rota.last_visit
  for friend in Friend.all { trip.add_friend(friend.name, "") }
  for step in steps_to_a_plan() + steps {
    if step is :wait(hours) { now += hours * 60 }
    var after = copy trip
    step.apply(edit after, now) catch _ { continue }

    expect keeps_windows_and_gaps(after.rota) and invents_no_offers(step.actor(), trip, after)
    expect step.actor() == "ann" or is_own_part(step.actor(), trip, after)
    for i, was in trip.rota.visits {
      if was.report is none { continue }
      visit = after.rota.visits[i]
      expect (visit.time, visit.helper_id, visit.report) == (was.time, was.helper_id, was.report)
    }

    trip = after
  }
}
