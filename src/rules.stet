// What every change has to obey, whichever mutation, job or sign-up made it. If a rule is broken,
// nothing is saved. state.tests breaks each one on purpose.
part of state

pub State is saved_state.Stored {
  keeps_members = true
  keeps_jobs = true
  staff_role = roles.rank(:admin)  // Only an admin may call an export that takes `Staff`.

  fn rules(before: State, after: State, edit tx: saved_state.Tx) {
    State { names, closures, companies, circuits, contacts } = after
    is_admin = tx.role >= roles.rank(:admin)

    only_own_name = names.all_changes(before.names, (user_id, _, _) => user_id == tx.user_id)
    tx.guard_rule("only an admin sets someone else's name", only_own_name or is_admin)

    is_same_network = closures.all_changes(before.closures, (_, _, _) => false)
      and companies.all_changes(before.companies, (_, _, _) => false)
      and circuits.all_changes(before.circuits, (_, _, _) => false)
    tx.guard_rule("only an admin changes the network", is_same_network or is_admin)

    is_same_contacts = contacts.all_changes(before.contacts, (_, _, _) => false)
    tx.guard_rule("only an admin says who answers for a company", is_same_contacts or is_admin)
  }

  // These are also tested on the rows that a new release starts with.
  fn invariants(before: State, after: State, edit checks: saved_state.Checks) {
    State { circuits, .. } = after

    circuits_fit = circuits.all_changes(before.circuits, (id, _, circuit) => match circuit {
      some(saved) => after.fits(saved)
      none => circuits.count_by(it => it.primary, id) == 0
    })

    checks.guard_rule("a circuit's owner, trays and primary exist", circuits_fit)
  }
}

// A backup has its primary's owner, or its page would name another company's circuit.
fn State.fits(self, circuit: Circuit) -> Bool {
  if circuit.backs_up is some(primary_id) {
    primary = @circuits.get(primary_id) else return false
    if primary.owner_id != circuit.owner_id or primary.backs_up is not none { return false }
  }

  @companies.has(circuit.owner_id)
    and circuit.route.all(
      hop => hop.strand.tray <= (@closures.get(hop.closure_id)?.tray_count else 0)
    )
}
