// These tests break each rule in rules.stet on purpose. The mutations never do, so nothing else
// would notice if a rule were weakened or removed.

// Returns whether the rules let this person make this edit.
fn is_allowed(user_id: Str, role: Role, make_edit: fn(edit State)) -> Bool {
  before = State {}
  var after = copy before, tx = saved_state.fake_tx(user_id, Moment.epoch(), roles.rank(role))
  make_edit(edit after)
  saved_state.run_rules(before, after, edit tx)
  tx.broken_rule is none
}

test "only an admin sets someone else's name" {
  expect is_allowed("ann", :customer, db => db.names.put("ann", "Ann"))
  role = each(Role.all)
  expect is_allowed("bo", role, db => db.names.put("ann", "Ann")) == (role is :admin)
}

test "only an admin changes the network" {
  (role, closure) = (each(Role.all), Closure { name: "Mill Street", place: "", tray_count: 2 })
  expect is_allowed("bo", role, db => db.closures.put("mill", closure)) == (role is :admin)
}
