// These tests break each rule in `State.rules` on purpose. The mutations never do, so nothing else
// would notice if a rule were weakened or removed.

const now = Moment.epoch() + 1000h

fn sample_state() -> State {
  var sample = State {}
  sample.drains.insert("toe", Drain { name: "Toe", location: "" })
  sample
}

// Returns whether the rules let this user make this edit. Eve is an engineer, and the rest aren't.
fn is_allowed(user_id: Str, make_edit: fn(edit State)) -> Bool {
  role = if user_id == "eve" { Role.engineer } else { Role.attendant }
  before = sample_state()
  var after = copy before, tx = saved_state.fake_tx(user_id, now, role.rank())
  make_edit(edit after)
  saved_state.run_rules(before, after, edit tx)
  tx.broken_rule is none
}

test "only an engineer can set someone else's name" {
  expect is_allowed(each("ann", "eve"), db => db.names.put("ann", "Ann"))
  expect not is_allowed("bo", db => db.names.put("ann", "Ann"))
}

test "only an engineer sets up the dam" {
  (id, drain) = (each("toe", "new"), Drain { name: "Gallery", location: "" })
  expect is_allowed("eve", db => db.drains.put(id, drain))
  expect not is_allowed("ann", db => db.drains.put(id, drain))
}
