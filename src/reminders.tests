import ./histories { History, World }

// The reminders that NOTES.md asks for now, in terms of what the trip's screen shows.
fn wanted(rota: Rota, now: Minute) -> List<Reminder> {
  var found = List<Reminder>()
  for i, visit in rota.visits {
    if status.of_visit(rota, i, now) is :covered | :off_schedule and 0 <= visit.time - now <= 60 {
      found.push(Reminder {
        slot: visit.slot,
        helper_id: visit.helper_id else never,
        time: visit.time,
      })
    }
  }

  found
}

// The server's part, with a relay that takes each mail at once if it's up.
data Post { log: ReminderLog = ReminderLog {}, queue: List<Reminder> = [] }

fn Post.look(edit self, rota: Rota, now: Minute) {
  log = @log.after_looking(rota, now)
  @queue += log.due.filter(reminder => not @log.due.has(reminder))
  @log = log
}

fn Post.deliver(edit self, rota: Rota, now: Minute, is_relay_up: Bool) {
  for reminder in replace(edit @queue, []) {
    if @log.index_to_send(reminder, rota, now) is none { continue }
    if is_relay_up { @log.sent.push(reminder) } else { @queue.push(reminder) }
  }
}

test "whatever happens to a trip, each reminder goes once, as soon as it's wanted and can go" (
  history: History,
  outages: u16,
) {
  var world = World(history.season), post = Post {}, expected = List<Reminder>()
  for count, step in history.steps() {
    next = world.after(step) else continue
    is_relay_up = (outages >> (count % 16)) & 1 == 0
    for now in world.now..=next.now {
      if now % 15 is 2..=13 { continue }  // Every time is within a minute of a quarter hour.
      rota = if now < next.now { copy world.trip.rota } else { copy next.trip.rota }
      if now == next.now or (post.log.next_look is some(due) and due <= now) {
        post.look(rota, now)
      }

      post.deliver(rota, now, is_relay_up)
      if is_relay_up {
        expected += wanted(rota, now).filter(it => not expected.has(it))
      }

      expect post.log.sent.size == expected.size and expected.all(it => post.log.sent.has(it))
    }

    world = next
  }
}
