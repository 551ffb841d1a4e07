// The ways of finding a permit.
import server/store
import ./permit { Permit }

pub data PermitIndexes {
  open_at: store.Index<Text>,   // The closure, until the permit is finished or withdrawn.
  in_force: store.Index<Int>,   // Every permit that's in force has the key 0.
  closed: store.Index<Moment>,  // The start of its window, once it's finished or withdrawn.
  // Each company that's asked or warned, with the start of the window.
  company: store.Index<(Text, Moment)>,
}

pub PermitIndexes is store.Indexes<Text, Permit> {
  fn add_keys(edit self, _id: Text, permit: Permit) {
    claim if permit.is_in_force() { @in_force.has(0) }
    claim if permit.is_open() { @open_at.has(permit.closure_id) }

    for company_id in permit.scope.company_ids() { @company.add((company_id, permit.window.start)) }
    if permit.is_open() {
      @open_at.add(permit.closure_id)
    } else {
      @closed.add(permit.window.start)
    }

    if permit.is_in_force() { @in_force.add(0) }
  }
}
