// What every change has to obey, whichever mutation, job or sign-up made it. If a rule is broken,
// nothing is saved. state.tests breaks each one on purpose.
part of state

pub State is saved_state.Stored {
  keeps_members = true
  keeps_jobs = true
  staff_role = roles.rank(:admin)  // Only an admin may call an export that takes `Staff`.

  fn rules(before: State, after: State, edit tx: saved_state.Tx) {
    State { names, closures } = after
    is_admin = tx.role >= roles.rank(:admin)

    only_own_name = names.all_changes(before.names, (user_id, _, _) => user_id == tx.user_id)
    tx.guard_rule("only an admin sets someone else's name", only_own_name or is_admin)

    is_same_network = closures.all_changes(before.closures, (_, _, _) => false)
    tx.guard_rule("only an admin changes the network", is_same_network or is_admin)
  }
}
