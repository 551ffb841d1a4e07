// The steps from the tests in invariants.stet, which read each permit's copy of the network, to
// what harms.stet says of the network itself. None of this runs.
part of state

spec fn is_copy_of(splice: Splice, circuit_id: Str, circuit: Circuit) -> Bool {
  splice.circuit_id == circuit_id
    and splice.owner_id == circuit.owner_id
    and splice.pair_id == (circuit.backs_up else circuit_id)
}

// Where the network says that a permit touches a circuit, the permit's copy says so too.
proof fn circuit_is_in_copy(db: State, permit: Permit, id: Text) {
  require db.is_scope_true(permit) and permit.progress is :planned | :under_way
  claim if db.circuits.row(id) is some(circuit) and is_cut_by(circuit, permit) {
    any cut in permit.scope.cuts { is_copy_of(cut, id, circuit) }
  }

  claim if db.circuits.row(id) is some(circuit)
      and is_in_trays_of(circuit, permit)
      and not is_cut_by(circuit, permit) {
    any near in permit.scope.neighbors { is_copy_of(near, id, circuit) }
  }

  circuit = db.circuits.row(id) else return
  prove every hop in circuit.route {
    db.records(hop.closure_id, Splice {
      strand: hop.strand,
      circuit_id: id,
      circuit_name: circuit.name,
      owner_id: circuit.owner_id,
      pair_id: circuit.backs_up else id,
    })
  }
}

proof fn copy_is_routed_right(db: State, permit: Permit, company_id: Text) {
  require db.is_scope_true(permit) and permit.progress is :planned | :under_way
  claim db.is_routed_right(permit, company_id)

  prove every id: Text {
    if db.circuits.row(id) is some(circuit) and circuit.owner_id == company_id {
      (not is_cut_by(circuit, permit) or permit.scope.standing(company_id) is :asked)
        and (not is_in_trays_of(circuit, permit)
          or permit.scope.standing(company_id) is not :untouched)
    }
  } by {
    circuit_is_in_copy(db, permit, id)
  }
}

proof fn copies_show_the_owners(db: State) {
  claim if db.is_valid() { db.routes_by_the_strands() }

  if not db.is_valid() { return }
  prove every id: Text, company_id: Text {
    if db.permits.row(id) is some(permit) and permit.progress is :planned | :under_way {
      db.is_routed_right(permit, company_id)
    }
  } by {
    if db.permits.row(id) is some(permit) and permit.progress is :planned | :under_way {
      copy_is_routed_right(db, permit, company_id)
    }
  }
}

proof fn copies_show_consent(db: State) {
  claim if db.is_valid() and db.has_consent_for_copies() { db.cuts_only_with_consent() }

  if not (db.is_valid() and db.has_consent_for_copies()) { return }
  prove every permit_id: Text, circuit_id: Text {
    if db.permits.row(permit_id) is some(permit) and db.circuits.row(circuit_id) is some(circuit) {
      if is_live(permit) and is_cut_by(circuit, permit) {
        permit.answers.get(circuit.owner_id)?.verdict == :consented
      }
    }
  } by {
    if db.permits.row(permit_id) is some(permit) and is_live(permit) {
      circuit_is_in_copy(db, permit, circuit_id)
    }
  }
}

proof fn copies_show_twins(db: State, first: Permit, second: Permit) {
  require db.has_sound_backups() and db.is_scope_true(first) and db.is_scope_true(second)
  require may_cut_together(first, second) and leave_a_path_up(first, second)
  claim not db.cut_both_paths(first, second)

  prove every primary_id: Text, backup_id: Text {
    if db.circuits.row(primary_id) is some(primary)
        and db.circuits.row(backup_id) is some(backup)
        and backup.backs_up == primary_id {
      not (is_cut_by(primary, first) and is_cut_by(backup, second))
    }
  } by {
    circuit_is_in_copy(db, first, primary_id)
    circuit_is_in_copy(db, second, backup_id)
  }
}

proof fn copies_show_a_path(db: State) {
  claim if db.is_valid() and db.has_no_twins_in_copies() { db.keeps_a_path_up() }

  if not (db.is_valid() and db.has_no_twins_in_copies()) { return }
  prove every first_id: Text, second_id: Text {
    if db.permits.row(first_id) is some(first) and db.permits.row(second_id) is some(second) {
      not (may_cut_together(first, second) and db.cut_both_paths(first, second))
    }
  } by {
    if db.permits.row(first_id) is some(first)
        and db.permits.row(second_id) is some(second)
        and may_cut_together(first, second) {
      copies_show_twins(db, first, second)
    }
  }
}

// A permit that a change left alone can only be made untrue by a circuit in its closure.
proof fn scopes_stay_true(before: State, after: State) {
  require before.has_true_scopes()
  require every id: Text {
    if after.permits.row(id) is some(permit) {
      before.permits.row(id) == permit or after.is_scope_true(permit)
    }
  }

  require are_changed_routes_tested(before, after)
  claim after.has_true_scopes()
}

spec fn are_changed_routes_tested(before: State, after: State) -> Bool {
  every id: Text {
    before.circuits.row(id) == after.circuits.row(id)
      or (after.are_scopes_true_along(before.circuits.row(id))
        and after.are_scopes_true_along(after.circuits.row(id)))
  }
}
