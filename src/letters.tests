import ./examples { clock_time, evening, march }
import ./histories { History, Step, World }

test "midnight and noon are both 12" {
  times = ["00:05", "12:00", "23:59"].map(it => WallTime { date: march(2), time: clock_time(it) })
  expect times.map(time_text) == ["12:05 AM", "12:00 PM", "11:59 PM"]
}

// Bo has both evenings and Cy both mornings, in New York, where the clocks go forward in between.
fn letter_to(user_id: Str, steps: List<Step>) -> Letter {
  var world = World(:clocks_forward)
  for step in History { season: :clocks_forward, start: :confirmed, episodes: [] }.steps() + steps {
    world = world.after(step) else panic("the step was refused")
  }

  update(world.trip, user_id, News {}, "https://app.example/trip", world.now)
}

fn list_in(letter: Letter) -> List<Text> {
  letter.text.lines().filter(line => line.starts_with("- ")).map(line => Text(line))
}

test "a letter gives times by the clocks at the cat's home" {
  letter = letter_to("bo", [])
  expect letter.text.starts_with("Your visits, by the clocks in America/New_York:")
  expect list_in(letter)
    == ["- Saturday evening, March 13, at 7:00 PM", "- Sunday evening, March 14, at 8:00 PM"]
}

test "a letter leaves out the visits that are over, whether or not anyone came" {
  letter = letter_to("bo", [:leave(:cy), :wait_until(3, 0)])
  expect letter.subject == "Biscuit needs a visitor"
  expect list_in(letter) == ["- Monday morning, March 15", "- Sunday evening, March 14, at 8:00 PM"]
}

test "a letter about a reopened plan doesn't call its visits uncovered" {
  letter = letter_to("bo", [:reopen])
  expect letter.subject == "Visits for Biscuit" and list_in(letter).is_empty()
}

test "a cancellation names its trip as well as it can, and calls off no other" {
  known = [some((march(2), march(4))), some((march(2), march(2))), none]
  expect known.map(days => cancellation("Biscuit", days).subject) == [
    "Your visits for Biscuit on the trip of March 2 to March 4 are canceled",
    "Your visits for Biscuit on the trip of March 2 are canceled",
    "Your visits for Biscuit on one trip are canceled",
  ]

  expect cancellation("Biscuit", none).text
    .ends_with("This doesn't change any visits that you have on other trips.\n")
}

test "due hours that are on another day say which" {
  (from, until) = (
    WallTime { date: march(4), time: clock_time("01:00") },
    WallTime { date: march(4), time: clock_time("03:00") },
  )
  mark = ShownMark.due(:too_soon, WallWindow { from, until })
  expect mark_text(mark, evening(3)) == " (Too soon, due on March 4 from 1:00 AM to 3:00 AM)"
}
