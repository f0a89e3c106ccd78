// Plays generated histories of a trip, and reads the letters that each step would send.
import ./histories { History, World }
import ./inbox { forbidden, listed, visits_changed }
import ./letters { Letter }

// After each step, this writes every letter that has been queued so far, as if the relay had been
// down until then.
test "however late the mail is, it names each visit that was taken, and none that's to be made" (
  history: History,
) {
  id = each("bo", "cy")
  var world = World(history.season), queued = List<News>(), taken = Set<Slot>()
  for step in history.steps() {
    next = world.after(step) else continue
    if recipients(step.actor(), world.trip, next.trip, none, next.now).has(id) {
      queued.push(news_for(world.trip, next.trip, none, id, next.now))
    }

    own = next.trip.rota.visits.filter(visit => visit.helper_id == id).map(visit => visit.slot)
    for i, was in world.trip.rota.visits {
      is_lost = was.helper_id == id and not own.has(was.slot)
      if is_lost and world.trip.rota.is_to_come(i, next.now) and step.actor() == "ann" {
        taken.add(was.slot)
      }
    }

    world = next
    var named = List<Text>()
    for news in queued {
      letter = letters.update(world.trip, id, news, "https://app.example/trip", world.now)
      lost = forbidden(letter).filter(line => not line.contains("(Called off"))
      expect lost.is_empty() or letter.subject == visits_changed
      named += lost
    }

    for slot in own { expect not named.has(slot.label()) }
    for slot in taken { expect own.has(slot) or named.has(slot.label()) }
  }
}

// As above, this writes every letter that has been queued so far after each step.
test "however late the mail is, a helper is told to stay away just while they're called off" (
  history: History,
) {
  id = each("bo", "cy")
  var world = World(history.season), queued = List<News>()
  for step in history.steps() {
    next = world.after(step) else continue
    if recipients(step.actor(), world.trip, next.trip, none, next.now).has(id) {
      queued.push(news_for(world.trip, next.trip, none, id, next.now))
    }

    world = next
    mail = queued.map(
      news => letters.update(world.trip, id, news, "https://app.example/trip", world.now)
    )
    for i, visit in world.trip.rota.visits {
      if visit.helper_id != id { continue }
      label = visit.slot.label()
      mentions = mail.flat_map(listed).filter(line => line.starts_with("{label}, at"))
      warnings = mail.flat_map(forbidden).filter(line => line.starts_with(label))
      if status.of_visit(world.trip.rota, i, world.now) is :called_off {
        // Someone who leaves stays on a visit that's over, but gets no mail while they're away.
        has_left =
          not world.trip.friends.has(id) or world.trip.visits_before_rejoining.has(visit.slot)
        expect mentions == warnings and (has_left or not warnings.is_empty())
      } else {
        expect warnings.is_empty()
      }
    }
  }
}

// The visits that a letter written now would ask for someone to make.
fn asked_for(world: World) -> List<Text> {
  letter = letters.update(world.trip, "ann", News {}, "https://app.example/trip", world.now)
  rest = letter.text.cut_text("Nobody is coming on:\n").1 else return []
  listed(Letter { ..letter, text: rest.cut_text("\n\n").0 })
}

test "no letter asks for a dose that has been given, and each new request goes to everyone else" (
  history: History,
) {
  var world = World(history.season)
  for step in history.steps() {
    next = world.after(step) else continue
    (rota, asked) = (next.trip.rota, asked_for(next))
    for i, visit in rota.visits {
      dose = rota.visits[..i].filter_map(it => it.real_time()).max() else rota.last_visit
      is_given = dose > visit.time or dose + rota.limits.shortest > visit.time + 6 * 60
      is_empty = rota.is_confirmed and visit.helper_id is none
      if is_given or not is_empty {
        expect not asked.has(visit.slot.label())
      } else if not visit.is_closed_to_offers(next.now) {
        expect asked.has(visit.slot.label())
      }
    }

    were_asked = asked_for(World { ..world, now: next.now })
    if asked.any(it => not were_asked.has(it)) and step is not :reopen {
      told = recipients(step.actor(), world.trip, next.trip, none, next.now)
      for id in world.trip.friends.keys() + ["ann"] { expect id == step.actor() or told.has(id) }
    }

    world = next
  }
}

test "nothing but a reopening is taken for one, if it leaves a visit needing someone" (
  history: History,
) {
  var world = World(history.season)
  for step in history.steps() {
    next = world.after(step) else continue
    (before, now) = (world.trip, next.now)
    if wanted(next.trip, now).any(slot => not wanted(before, now).has(slot)) {
      is_early = before.rota.visits.all(visit => visit.report is none and now < visit.time)
      expect is_reopened_early(before, next.trip, now) == (step is :reopen and is_early)
    }

    world = next
  }
}
