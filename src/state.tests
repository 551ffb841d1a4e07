// These tests break each rule in rules.stet on purpose. The mutations never do, so nothing else
// would notice if a rule were weakened or removed.
import ./sample_network
import ../share/strands

fn sample_state() -> State {
  var db = State {}
  for id, closure in sample_network.closures() { db.closures.put(id, closure) }
  for id, company in sample_network.companies() { db.companies.put(id, company) }
  for id, circuit in sample_network.circuits() { db.circuits.put(id, circuit) }
  db
}

// Returns whether the rules let this person make this edit.
fn is_allowed(user_id: Str, role: Role, make_edit: fn(edit State)) -> Bool {
  before = sample_state()
  var after = copy before, tx = saved_state.fake_tx(user_id, Moment.epoch(), roles.rank(role))
  make_edit(edit after)
  saved_state.run_rules(before, after, edit tx)
  tx.broken_rule is none
}

test "only an admin sets someone else's name" {
  expect is_allowed("ann", :customer, db => db.names.put("ann", "Ann"))
  role = each(Role.all)
  expect is_allowed("bo", role, db => db.names.put("ann", "Ann")) == (role is :admin)
}

test "only an admin changes the network" {
  (role, closure) = (each(Role.all), Closure { name: "Mill Street", place: "", tray_count: 2 })
  expect is_allowed("bo", role, db => db.closures.put("new", closure)) == (role is :admin)
  expect is_allowed("bo", role, db => db.companies.put("new", Company { name: "New", phone: "" }))
    == (role is :admin)
  expect is_allowed("bo", role, db => db.circuits.remove("campus")) == (role is :admin)
}

test "a circuit's owner, trays and primary exist" {
  hop = plant.Hop { closure_id: "gate", strand: strands.Strand { tray: 2, fiber: 5 } }
  fair = Circuit { name: "New", owner_id: "college", backs_up: "campus", route: [hop] }
  expect is_allowed("al", :admin, db => db.circuits.put("new", fair))

  unfair = each(
    Circuit { ..fair, owner_id: "nobody", backs_up: none },
    Circuit { ..fair, owner_id: "bank" },
    Circuit { ..fair, owner_id: "bank", backs_up: "trading_backup" },
    Circuit { ..fair, route: [plant.Hop { ..hop, strand: strands.Strand { tray: 3, fiber: 5 } }] },
  )
  expect not is_allowed("al", :admin, db => db.circuits.put("new", unfair))
  expect not is_allowed("al", :admin, db => db.circuits.remove("trading"))
}

test "only an admin says who answers for a company" {
  role = each(Role.all)
  expect is_allowed("bo", role, db => db.contacts.put("bo", "bank")) == (role is :admin)
}
