// Reads the mail that a scene has sent.
import server/scenarios { Checkpoint, kill, set_peer, start, wait }
import ./letters { Letter }

// Words that the tests of several kinds of change look for.
pub const visits_changed = "Your visits for Biscuit have changed"
pub const off_schedule = "A visit to Biscuit is off schedule"

pub const notes_changed =
  "The care notes have changed. Read them on the trip before your next visit."

pub const read_first = "Read the current care notes and entry instructions on the trip first."

// Every email so far, whole. `to` narrows it to one person, as in "bo".
fn mail_since(since: Checkpoint, to: Str = "") -> List<Letter> {
  since.outgoing_calls(if to.is_empty() { Text("MAIL") } else { "MAIL {to}@example.com" })
    .map(call => Letter { subject: call.header("subject"), text: call.body.replace("\r", "") })
}

fn is_reminder(letter: Letter) -> Bool { letter.subject.starts_with("Reminder: ") }

pub fn reminders_to(name: Str, since: Checkpoint) -> List<Letter> {
  mail_since(since, to: name).filter(is_reminder)
}

// All the mail but the reminders.
pub fn notices_since(since: Checkpoint, to: Str = "") -> List<Letter> {
  mail_since(since, to: to).filter(letter => not is_reminder(letter))
}

// Gives any waiting notices time to go, and returns this person's. Each ends before its link.
pub fn letters_to(name: Str, since: Checkpoint) -> List<Letter> {
  wait(30s)
  notices_since(since, to: name)
    .map(letter => Letter { ..letter, text: letter.text.cut_text("\n\nThe plan as it stands:").0 })
}

// The items of all of a letter's lists.
pub fn listed(letter: Letter) -> List<Text> {
  letter.text.lines().filter_map(line => line.strip_prefix("- ").map(it => Text(it)))
}

// The visits that a letter begins by saying not to come to.
pub fn forbidden(letter: Letter) -> List<Text> {
  rest = letter.text.strip_prefix("Please don't come on:\n") else return []
  listed(Letter { ..letter, text: rest.cut_text("\n\n").0 })
}

// Ends an outage of the relay with a crash of the server, and waits for the mail that was held up.
pub fn restart_with_relay() {
  wait(1s)
  kill()
  set_peer("smtp", :ok)
  start([])
  wait(15m)
}
