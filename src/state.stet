// What the server saves, and the rules that every change has to follow. access.stet says who may
// see and do what, and timers.stet what happens as time passes.
part access
part timers

import calls
import server/backend { User }
import server/jobs
import server/members
import server/private_rows { Private }
import server/rules
import server/saved_state
import server/store
import ../share/slots { Slot }
import ./home_clock { minute_of }
import ./lapses { Lapse, Watch, WatchIndexes }
import ./notices
import ./reminder_mail
import ./reminders { Reminder, ReminderIndexes, ReminderLog }
import ./rota { Rota, Visit }
import ./spacing { Minute }
import ./trip { LongText, Trip }
import ./trip_rules

pub type UserName = Text
  where not it.is_blank() and it.char_count() <= 100, "Enter a name of up to 100 characters."

pub data TripIndexes { person: store.Index<Text>, invite_code: store.Index<Text> }

pub TripIndexes is store.Indexes<Text, Trip> {
  fn add_keys(edit self, _id: Text, trip: Trip) {
    claim every id: Text {
      @person.has(id) == (old @person.has(id) or trip.includes(id))
    }

    @person.add(trip.owner_id)
    for friend_id, _ in trip.friends { @person.add(friend_id) }
    @invite_code.add_unique(trip.invite_code)
  }
}

pub data Entry { instructions: LongText }

pub type State {
  pub names: store.Table<Text, UserName> = store.Table(),  // by user id

  // A trip says when a home is empty, so other modules can only get one from access.stet.
  trips: store.Table<Text, Trip, store.InMemory, TripIndexes> = store.Table(),  // by id
  entries: store.Table<Text, Private<Entry>> = store.Table(),                   // by trip id
  // by trip id
  watches: store.Table<Text, Watch, store.InMemory, WatchIndexes> = store.Table(),
  // by trip id
  reminder_logs: store.Table<Text, ReminderLog, store.InMemory, ReminderIndexes> = store.Table(),
}

pub State is store.Tables

pub const database = saved_state.Database<State>.new()

// Users sign in with an email address that they've shown is theirs. Their session is in a cookie.
pub const store_options: saved_state.Options = saved_state.Options {
  members: members.Options { token_transport: :cookie, names: :confirmed_emails },
}

pub State is saved_state.Stored {
  keeps_members = true
  keeps_jobs = true

  // Notices are queued here, so that no mutation can change a visit or a text and tell nobody.
  fn add_to_change(before: State, edit after: State, edit tx: saved_state.Tx) {
    var changed = List<Text>()
    _ = after.trips.all_changes(before.trips, (id, old_trip, new_trip) => {
      if old_trip is some(was) { notices.queue(edit tx, id, was, new_trip) }
      changed.push(id)
      true
    })

    for id in changed {
      after.look_for_lapses(edit tx, id)
      after.look_for_reminders(edit tx, id)
    }

    _ = after.entries.all_changes(before.entries, (id, old_entry, new_entry) => {
      if old_entry != new_entry and after.trips.get(id) is some(trip) {
        notices.queue_new_entry(edit tx, id, trip)
      }

      true
    })
  }

  // This runs after every change. If a rule is broken, nothing is saved.
  fn rules(before: State, after: State, edit tx: saved_state.Tx) {
    // A watch or a log holds nothing that anyone typed.
    State { names, trips, entries, watches: _, reminder_logs: _ } = after

    only_own_name = names.all_changes(before.names, (id, _, _) => id == tx.user_id)
    kept_only_own_name = tx.keeps_rule("nobody sets someone else's name", only_own_name)
    proved require kept_only_own_name

    only_own_trips = trips.all_new_values(before.trips, it => it.owner_id, id => id == tx.user_id)
    kept_only_own_trips =
      tx.keeps_rule("nobody posts a trip in someone else's name", only_own_trips)
    proved require kept_only_own_trips

    only_own_part = trips.all_changes(before.trips, (_, old_trip, new_trip) => {
      was = old_trip else return true
      was.owner_id == tx.user_id
        or (new_trip is some(trip) and trip_rules.is_own_part(tx.user_id, was, trip))
    })

    kept_only_own_part = tx.keeps_rule(
      "a friend changes only their own part of a trip, and moves no time",
      only_own_part,
    )
    proved require kept_only_own_part

    only_own_offers = trips.all_changes(before.trips, (_, old_trip, new_trip) => {
      trip = new_trip else return true
      trip_rules.invents_no_offers(tx.user_id, old_trip, trip)
    })

    kept_only_own_offers =
      tx.keeps_rule("nobody makes or changes an offer in someone else's name", only_own_offers)
    proved require kept_only_own_offers

    only_own_joining = trips.all_changes(before.trips, (_, old_trip, new_trip) => {
      trip = new_trip else return true
      trip_rules.invents_no_friends(tx.user_id, old_trip, trip)
    })

    kept_only_own_joining = tx.keeps_rule("nobody puts someone else on a trip", only_own_joining)
    proved require kept_only_own_joining

    nobody_is_let_back_in = trips.all_changes(before.trips, (_, old_trip, new_trip) => {
      (some(was), some(trip)) = (old_trip, new_trip) else return true
      trip_rules.lets_nobody_back_in(tx.user_id, was, trip)
    })

    kept_nobody_is_let_back_in =
      tx.keeps_rule("joining again ends the access that earlier visits gave", nobody_is_let_back_in)
    proved require kept_nobody_is_let_back_in

    bookings_stand = trips.all_changes(before.trips, (_, old_trip, new_trip) => {
      trip = new_trip else return true
      trip_rules.keeps_bookings(tx.user_id, old_trip, trip, minute_of(tx.now))
    })

    kept_bookings_stand = tx.keeps_rule(
      "a confirmed visit changes only by a pick, a withdrawal or a reopening",
      bookings_stand,
    )
    proved require kept_bookings_stand

    plans_stand = trips.all_changes(before.trips, (_, old_trip, new_trip) => {
      (some(was), some(trip)) = (old_trip, new_trip) else return true
      trip_rules.stays_confirmed(was.rota, trip.rota)
    })

    kept_plans_stand =
      tx.keeps_rule("a confirmed plan is a first plan again only on new dates", plans_stand)
    proved require kept_plans_stand

    limits_stand = trips.all_changes(before.trips, (_, old_trip, new_trip) => {
      trip = new_trip else return true
      trip_rules.keeps_limits(old_trip, trip)
    })

    kept_limits_stand =
      tx.keeps_rule("only a real time puts a confirmed time outside the limits", limits_stand)
    proved require kept_limits_stand

    ticks_stand = trips.all_changes(before.trips, (_, old_trip, new_trip) => {
      trip = new_trip else return true
      trip_rules.keeps_ticks(tx.user_id, old_trip, trip)
    })

    kept_ticks_stand = tx.keeps_rule(
      "only its helper ticks off a visit, and only they or the owner correct it",
      ticks_stand,
    )
    proved require kept_ticks_stand

    ticks_are_remembered = trips.all_changes(before.trips, (_, old_trip, new_trip) => {
      (some(was), some(trip)) = (old_trip, new_trip) else return true
      trip_rules.forgets_no_tick(was.rota, trip.rota)
    })

    kept_ticks_are_remembered =
      tx.keeps_rule("a visit that was made isn't dropped and added again", ticks_are_remembered)
    proved require kept_ticks_are_remembered

    only_own_entries = entries.all_changes(before.entries, (id, _, _) => {
      (before.trips.get(id)?.owner_id else trips.get(id)?.owner_id else "") == tx.user_id
    })

    kept_only_own_entries =
      tx.keeps_rule("only a trip's owner changes its entry instructions", only_own_entries)
    proved require kept_only_own_entries
  }

  // The claims in rota.stet prove this of the code. Here it's also tested on each row that's saved,
  // and on all of them when a new build starts.
  fn invariants(before: State, after: State, edit checks: saved_state.Checks) {
    all_fit = after.trips.all_new_values(
      before.trips,
      trip => copy trip.rota,
      trip_rules.keeps_windows_and_gaps,
    )
    checks.guard_rule(
      "every confirmed time is inside its window, and the limits unless it follows a tick",
      all_fit,
    )
  }
}

// For claims, which have to speak of a trip whoever may see it.
pub spec fn State.saved_trip(self, id: Str) -> Trip? { @trips.row(id) }

pub fn State.add_trip(edit self, id: Str, take trip: Trip) { @trips.insert(id, trip) }
pub fn State.save_trip(edit self, id: Str, take trip: Trip) { @trips.put(id, trip) }

pub fn State.save_entry(edit self, trip_id: Str, owner: User, instructions: LongText) {
  @entries.put(trip_id, Private(owner.id, Entry { instructions }))
}

pub fn State.delete_trip(edit self, id: Str) {
  // A door's code isn't kept for a trip that has gone.
  claim @trips.row(id) is none and @entries.row(id) is none

  @trips.remove(id)
  @entries.remove(id)
}
