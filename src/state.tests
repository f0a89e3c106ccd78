// These tests break each rule on purpose. The mutations never do, so nothing else would notice if
// one were weakened.
import ./examples { saved_trip }

fn is_allowed(user_id: Str, make_edit: fn(edit State)) -> Bool {
  var before = State {}
  before.trips.put("trip", saved_trip("ann"))
  var after = copy before, tx = saved_state.fake_tx(user_id, Moment.epoch())
  make_edit(edit after)
  saved_state.run_rules(before, after, edit tx)
  tx.broken_rule is none
}

test "nobody sets someone else's name" {
  expect is_allowed("ann", db => db.names.put("ann", "Ann"))
  expect not is_allowed("bo", db => db.names.put("ann", "Ann"))
}

test "nobody posts a trip in someone else's name" {
  anns = Trip { ..saved_trip("ann"), invite_code: "another" }
  expect is_allowed("ann", db => db.trips.put("new", anns))
  expect not is_allowed("bo", db => db.trips.put("new", anns))
}

test "only a trip's owner changes its entry instructions" {
  entry = Private("ann", Entry { instructions: "Side door" })
  expect is_allowed("ann", db => db.entries.put("trip", entry))
  expect not is_allowed("bo", db => db.entries.put("trip", entry))
}
