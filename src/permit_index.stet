// The ways of finding a permit.
import server/store
import ./permit { Permit }

pub data PermitIndexes {
  open_at: store.Index<Text>,  // The closure, until the permit is finished or withdrawn.
  in_force: store.Index<Int>,  // Every permit that's in force has the key 0.
  closed: store.Index<Moment>,  // The start of its window, once it's finished or withdrawn.
  open_for: store.Index<Text>,  // Each company that an open permit asks or warns.
  closed_for: store.Index<(Text, Moment)>,  // The same for a closed one, with its window's start.
}

pub PermitIndexes is store.Indexes<Text, Permit> {
  fn add_keys(edit self, _id: Text, permit: Permit) {
    claim if permit.is_in_force() { @in_force.has(0) }
    claim every id: Text {
      @open_at.has(id) == ((old @open_at).has(id) or (permit.is_open() and id == permit.closure_id))
    }

    claim every id: Text {
      if permit.is_open() and permit.scope.standing(id) is not :untouched { @open_for.has(id) }
    }

    if permit.is_open() {
      @open_at.add(permit.closure_id)
      for id in permit.scope.company_ids() { @open_for.add(id) }
    } else {
      @closed.add(permit.window.start)
      for id in permit.scope.company_ids() { @closed_for.add((id, permit.window.start)) }
    }

    if permit.is_in_force() { @in_force.add(0) }
  }
}
