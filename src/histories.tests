// Generated histories of a trip, which trip_rules.tests plays.
//
// Half days are counted from the first morning, which is 0. Ann starts with her last visit at 07:00
// on that morning, and visits in half days 1 to 4. If the clocks change, it's early in half day 2.
import time
import ../share/slots { Slot }
import ./examples { biscuit, saved_trip }
import ./home_clock { HomeClock }
import ./rota { Rota }
import ./spacing { Minute, Window }
import ./trip { Trip }
import ./trip_details { Details, Hundredths }

// Each has the day of its first morning, in New York.
pub table Season | month: time.Month | day: time.Day {
  winter         | 3                 | 2
  clocks_forward | 3                 | 13
  clocks_back    | 11                | 6
}

pub type Friend = bo | cy
pub type Half = Int where 0 <= it <= 5
pub type Quarters = Int where 0 <= it <= 12

// How many quarter hours ago a helper says that they came.
pub type Ago = Int where -1 <= it <= 52

// A time of day is so many quarter hours after 6 o'clock.
pub type Step =
  | offer(friend: Friend, half: Half, start: Quarters, length: Quarters)
  | withdraw(friend: Friend, half: Half)
  | tick_off(friend: Friend, half: Half, ago: Ago)
  | correct(half: Half, ago: Ago)
  | leave(friend: Friend)
  | remove(friend: Friend)
  | pick(friend: Friend?, half: Half)
  | confirm
  | reopen
  | set_limits(under_13_hours: Quarters, slack: Quarters)
  | set_final(half: Half)
  | set_last_visit(half: Half, at: Quarters)
  | wait(length: Quarters)
  | wait_until(half: Half, at: Quarters)

pub fn Step.actor(self) -> Str {
  match self {
    :offer(friend, _, _, _) | :withdraw(friend, _) | :tick_off(friend, _, _) | :leave(friend) =>
      friend.name
    else => "ann"
  }
}

pub type Going = withdraws | leaves | is_removed

// Single steps would seldom line up to make a replacement or a tick, or to undo an edit.
pub type Episode =
  | single(Step)
  | replace(friend: Friend, half: Half, start: Quarters, length: Quarters, is_confirmed: Bool)
  | make_visit(half: Half, at: Quarters)
  | tick_off_later(half: Half, next_at: Quarters, ago: Ago)
  | go_after_late_dose(half: Half, earlier: Quarters, later: Quarters, going: Going)
  | drop_and_restore(half: Half, at: Quarters, is_from_start: Bool)
  | start_from_made_visit(half: Half, at: Quarters, entered: Quarters, corrected: Quarters)

fn Episode.steps(self) -> List<Step> {
  match self {
    :single(step) => [step]
    :replace(friend, half, start, length, is_confirmed) => {
      picking: List<Step> = [:offer(friend, half, start, length), :pick(friend, half)]
      if is_confirmed { picking + [Step.confirm] } else { picking }
    }
    :make_visit(half, at) => [
      :wait_until(half, at),
      :tick_off(:bo, half, 0),
      :tick_off(:cy, half, 0),
    ]
    :tick_off_later(half, next_at, ago) => [
      :wait_until(min(half + 1, 5), next_at),
      :tick_off(:bo, half, ago),
      :tick_off(:cy, half, ago),
    ]
    // The dose is four to seven hours late, and the next helper goes once their half day is ending.
    :go_after_late_dose(half, earlier, later, going) => {
      (next, friend) = (min(half + 1, 5), if half % 2 == 0 { Friend.bo } else { Friend.cy })
      parting: Step = match going {
        :withdraws => :withdraw(friend, next)
        :leaves => :leave(friend)
        :is_removed => :remove(friend)
      }

      Episode.tick_off_later(half, 0, 15 + earlier).steps()
        + [Step.wait_until(next, 12), Step.wait(12), Step.wait(later), parting]
    }
    :drop_and_restore(half, at, true) => [:set_last_visit(half, at), :set_last_visit(0, 4)]
    :drop_and_restore(half, _, false) => [:set_final(half), :set_final(4)]
    :start_from_made_visit(half, at, entered, corrected) => Episode.make_visit(half, at).steps()
      + [Step.reopen, Step.set_last_visit(half, entered), Step.set_last_visit(half, corrected)]
  }
}

// Few histories would get as far as a plan by themselves, so most start with all or part of one. In
// a tight one, every gap is the shortest, the first two visits are uncovered and the first is due.
pub type Start = confirmed | picked | confirmed_with_gaps | tight | empty

pub data History { season: Season, start: Start, episodes: List<Episode> }

pub fn History.steps(self) -> List<Step> {
  var steps = List<Step>()
  if @start is not :empty {
    for half in 1..=4 {
      friend = if half % 2 == 1 { Friend.bo } else { Friend.cy }
      steps += [Step.offer(friend, half, 0, 12), Step.pick(friend, half)]
    }
  }

  if @start is :confirmed | :confirmed_with_gaps | :tight { steps.push(:confirm) }
  if @start is :confirmed_with_gaps { steps.push(:leave(:cy)) }
  if @start is :tight {
    steps += [Step.set_limits(4, 4), Step.withdraw(:bo, 1), Step.withdraw(:cy, 2)]
    steps.push(:wait_until(1, 4))
  }

  steps + @episodes.flat_map(episode => episode.steps())
}

pub data World { season: Season, trip: Trip, now: Minute }

pub fn World.new(season: Season) -> World {
  (zone, first_day) = ("America/New_York", season.slot(0).date)
  details = Details { ..biscuit(), last_visit_date: first_day, final_date: season.slot(4).date }
  rota = Rota(details.terms(HomeClock(zone)), 0)
  World { season, trip: Trip { ..saved_trip("ann"), zone, rota }, now: rota.last_visit }
}

pub fn Season.slot(self, half: Int) -> Slot {
  first_day = time.Date { year: 2027, month: @month, day: @day }
  Slot.from_number(Slot { date: first_day, part: :morning }.number() + half)
}

fn time_of_day(half: Half, quarters: Int) -> time.TimeOfDay {
  hour = half % 2 * 12 + 6 + quarters / 4
  time.TimeOfDay { hour, minute: quarters % 4 * 15, second: 0, ms: 0 }
}

fn World.minute(self, half: Half, quarters: Quarters) -> Minute {
  @trip.clock().typed_minute(@season.slot(half).date, time_of_day(half, quarters))
}

// Returns none if the step is refused.
pub fn World.after(self, step: Step) -> World? {
  var next = copy self
  next.take_step(step) catch _ { return none }
  next
}

fn World.take_step(edit self, step: Step) {
  saved = Details.of_trip(@trip)
  match step {
    :offer(friend, half, start, length) => {
      // A friend who has left joins again. The longest windows run past the end of an evening.
      if not @trip.includes(friend.name) { @trip.add_friend(friend.name, "") }
      from = @minute(half, start)
      window = Window { from, until: from + length * 15 }
      @trip.rota.offer(friend.name, @season.slot(half), window, @now)
    }
    :withdraw(friend, half) => @trip.rota.withdraw(friend.name, @season.slot(half), @now)
    :tick_off(friend, half, ago) =>
      @trip.rota.tick_off(friend.name, @season.slot(half), @now - ago * 15, "", @now)
    :correct(half, ago) => @trip.rota.correct(@season.slot(half), @now - ago * 15, @now)
    :leave(friend) | :remove(friend) => @trip.remove_friend(friend.name, @now)
    :pick(friend, half) =>
      @trip.rota.pick(@season.slot(half), friend.map(it => Text(it.name)), @now)
    :confirm => @trip.rota.confirm(@now)
    :reopen => @trip.rota.reopen(@now)
    :set_limits(under_13_hours, slack) => {
      shortest = 1300 - under_13_hours * 25
      @revise(Details {
        ..saved,
        shortest_gap: Hundredths.units(shortest),
        longest_gap: Hundredths.units(shortest + slack * 25),
      })
    }
    :set_final(half) => {
      Slot { date, part } = @season.slot(half)
      @revise(Details { ..saved, final_date: date, final_part: part })
    }
    :set_last_visit(half, at) => @revise(Details {
      ..saved,
      last_visit_date: @season.slot(half).date,
      last_visit_time: time_of_day(half, at),
    })
    :wait(length) => @now += length * 15
    :wait_until(half, at) => @now = max(@now, @minute(half, at))
  }
}

fn World.revise(edit self, details: Details) {
  @trip.rota.revise(details.terms(@trip.clock()), @now)
}
