import ./examples { clock_time, evening, march }
import ./histories { History, Step, World }
import ./home_clock { WallTime }
import ./inbox { listed }
import ./trip { LongText }

test "midnight and noon are both 12" {
  times = ["00:05", "12:00", "23:59"].map(it => WallTime { date: march(2), time: clock_time(it) })
  expect times.map(time_text) == ["12:05 AM", "12:00 PM", "11:59 PM"]
}

// Bo has both evenings and Cy both mornings, in New York, where the clocks go forward in between.
fn world_after(steps: List<Step>) -> World {
  var world = World(:clocks_forward)
  for step in History { season: :clocks_forward, start: :confirmed, episodes: [] }.steps() + steps {
    world = world.after(step) else panic("the step was refused")
  }

  world
}

fn letter_to(user_id: Str, steps: List<Step>) -> Letter {
  world = world_after(steps)
  update(world.trip, user_id, News {}, "https://app.example/trip", world.now)
}

test "a letter gives times by the clocks at the cat's home" {
  letter = letter_to("bo", [])
  expect letter.text.starts_with("Your visits, by the clocks in America/New_York:")
  expect listed(letter)
    == ["Saturday evening, March 13, at 7:00 PM", "Sunday evening, March 14, at 8:00 PM"]
}

test "a letter leaves out the visits that are over, whether or not anyone came" {
  letter = letter_to("bo", [:leave(:cy), :wait_until(3, 0)])
  expect letter.subject == "Biscuit needs a visitor"
  expect listed(letter) == ["Monday morning, March 15", "Sunday evening, March 14, at 8:00 PM"]
}

test "a letter about a reopened plan lists its visits as uncovered" {
  letter = letter_to("bo", [:reopen])
  expect letter.text.starts_with("Nobody is coming on:") and listed(letter).size == 4
}

test "a cancellation names its trip as well as it can, and calls off no other" {
  known = [some((march(2), march(4))), some((march(2), march(2))), none]
  expect known.map(days => cancellation("Biscuit", days).subject) == [
    "Your visits for Biscuit on the trip of March 2 to March 4 are canceled",
    "Your visits for Biscuit on the trip of March 2 are canceled",
    "Your visits for Biscuit on one trip are canceled",
  ]

  expect cancellation("Biscuit", none).text
    .ends_with("This doesn't change any visits that you have on other trips.\n")
}

test "due hours that are on another day say which" {
  (from, until) = (
    WallTime { date: march(4), time: clock_time("01:00") },
    WallTime { date: march(4), time: clock_time("03:00") },
  )
  mark = ShownMark.due(:too_soon, WallWindow { from, until })
  expect mark_text(mark, evening(3)) == " (Too soon, due on March 4 from 1:00 AM to 3:00 AM)"
}

// ## Reminders

// It's written an hour before the visit.
fn reminder_of(index: Int, steps: List<Step>, care_notes: LongText = "") -> Letter {
  trip = Trip { ..world_after(steps).trip, care_notes }
  visit = trip.rota.visits[index]
  reminder(trip, visit.helper_id else never, index, "https://app.example/trip", visit.time - 60)
}

test "a reminder gives the day, the latest visit and the care notes, and links to the way in" {
  expect reminder_of(0, [], care_notes: "Half a tin.\nThen 2 units.") == Letter {
    subject: "Reminder: Biscuit at 7:00 PM",
    text: """
      Your visit, by the clocks in America/New_York:
      - Saturday evening, March 13, at 7:00 PM

      The latest recorded visit before yours was the owner's last, at 7:00 AM on Saturday, March 13.

      Care notes:
      Half a tin.
      Then 2 units.

      How to get in is never emailed. Read the current care notes and entry instructions on the trip first.

      The plan as it stands:
      https://app.example/trip

      """,
  }

  expect not reminder_of(0, []).text.contains("Care notes:")
}

test "a reminder never gives a time without its mark, even in the subject" {
  letter = reminder_of(1, [:wait_until(1, 12), :tick_off(:bo, 1, 0)])
  marked = "8:00 AM (Too soon, due from 9:00 AM to 11:00 AM)"
  expect letter.subject == "Reminder: Biscuit at {marked}"
  expect listed(letter) == ["Sunday morning, March 14, at {marked}"]
  expect letter.text.contains("ask the vet.\n\n")
    and letter.text.contains("was made at 9:00 PM on Saturday, March 13.\n\n")
}

test "a reminder speaks of a lapse only in the visit just before" {
  lapses = reminder_of(2, [:withdraw(:cy, 2)]).text.lines().filter(it => it.contains("just before"))
  expect lapses == ["The visit just before yours, on Sunday morning, March 14, was missed."]
  expect not reminder_of(2, [:wait_until(2, 8), :tick_off(:cy, 2, 0)]).text.contains("overdue")
}

test "a reminder begins with any other visit that its reader mustn't come to" {
  letter = reminder_of(3, [:wait_until(2, 8), :tick_off(:bo, 1, 0)])
  expect letter.text.starts_with("Please don't come on:\n- Sunday morning, March 14, at 8:00 AM (")
  expect listed(letter)[1..] == ["Monday morning, March 15, at 8:00 AM"]
}

test "the owner's last visit isn't said to have been made before its time" {
  trip = world_after([]).trip
  expect latest_dose(trip.rota, 0, trip.clock(), trip.rota.last_visit - 1)
    == "The owner's last visit is still to come, at 7:00 AM on Saturday, March 13."
}
