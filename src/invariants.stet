// What has to be true of the saved rows, taken together, and the tests of it that rules.stet runs.
part of state

fn State.check_invariants(self, before: State, edit checks: saved_state.Checks) {
  // These four tests are enough to rule out what harms.stet describes.
  claim if @follows(before) and before.is_valid() and checks.have_passed() {
    @is_valid() and @does_no_harm()
  }

  checks.guard_rule("a circuit's owner, trays and primary exist", @circuits_fit(before))
  checks.guard_rule("the strands decide who is asked and who is warned", @scopes_fit(before))
  checks.guard_rule("the duty officer signs last", @is_signed_last())
  checks.guard_rule("a circuit and its backup are never cut at once", @has_no_collision())

  proof copies_show_the_owners(self)
  proof copies_show_consent(self)
  proof copies_show_a_path(self)
}

spec fn State.is_valid(self) -> Bool {
  opaque

  @has_true_scopes() and @has_sound_backups()
}

pub proof fn new_state_is_valid() { claim State {}.is_valid() }

// Whether one change led from `before` to this.
pub spec fn State.follows(self, before: State) -> Bool {
  @permits.has_same_origin(before.permits) and @circuits.has_same_origin(before.circuits)
}

// The ids of the rows that a change added, edited or removed. A proof can't follow a test that
// walks a table from inside `all_changes`, so the tests below go through this list.
fn changed_ids<V: Copy + Owned + Equal, By: store.Indexes<Text, V>>(
  after: store.Table<Text, V, store.InMemory, By>,
  before: store.Table<Text, V, store.InMemory, By>,
) -> Set<Text> {
  claim if after.has_same_origin(before) {
    every id: Text { after.row(id) == before.row(id) or result.has(id) }
  }

  var ids = Set<Text>()
  _ = after.all_changes(before, (id, _, _) => {
    ids.add(id)
    true
  })

  if not after.all_changes(before, (id, _, _) => ids.has(id)) { panic("each was just added") }
  ids
}

// ## Each open permit's copy of the network is true

spec fn State.has_true_scopes(self) -> Bool {
  every id: Text {
    if @permits.row(id) is some(permit) { @is_scope_true(permit) }
  }
}

spec fn State.is_scope_true(self, permit: Permit) -> Bool {
  opaque

  if permit.progress is :planned | :under_way {
    every splice: Splice {
      is_there = @records(permit.closure_id, splice)
      is_marked = permit.scope.strands.has(splice.strand)
      is_tray_opened = any marked in permit.scope.strands { marked.tray == splice.strand.tray }
      permit.scope.cuts.has(splice) == (is_there and is_marked)
        and permit.scope.neighbors.has(splice) == (is_there and is_tray_opened and not is_marked)
    }
  }
}

// Whether the network has this circuit on this strand, with this owner and this other path.
spec fn State.records(self, closure_id: Str, splice: Splice) -> Bool {
  @circuits.row(splice.circuit_id) is some(circuit) and circuit.carries(closure_id, splice)
}

fn State.scopes_fit(self, before: State) -> Bool {
  claim if result and @follows(before) and before.has_true_scopes() { @has_true_scopes() }

  permits_fit = changed_ids(@permits, before.permits).all(id => {
    @permits.get(id) is not some(permit) or @has_true_scope(permit)
  })

  trays_fit = changed_ids(@circuits, before.circuits).all(id => {
    @has_true_scopes_along(before.circuits.get(id)) and @has_true_scopes_along(@circuits.get(id))
  })

  proof if permits_fit and trays_fit and @follows(before) and before.has_true_scopes() {
    scopes_stay_true(before, self)
  }

  permits_fit and trays_fit
}

fn State.has_true_scope(self, permit: Permit) -> Bool {
  claim if result { @is_scope_true(permit) }

  not permit.is_open()
    or permit.scope == scope_of(@splices_in(permit.closure_id), permit.scope.strands)
}

fn State.has_true_scopes_at(self, closure_id: Str) -> Bool {
  claim if result { @are_scopes_true_at(closure_id) }

  open = @permits.all_with_key(it => it.open_at, closure_id).values()
  open.all(permit => @has_true_scope(permit))
}

spec fn State.are_scopes_true_at(self, closure_id: Str) -> Bool {
  opaque

  every id: Text {
    if @permits.row(id) is some(permit) and permit.closure_id == closure_id {
      @is_scope_true(permit)
    }
  }
}

spec fn State.are_scopes_true_along(self, circuit: Circuit?) -> Bool {
  if circuit is some(given) {
    every hop in given.route { @are_scopes_true_at(hop.closure_id) }
  }
}

fn State.has_true_scopes_along(self, circuit: Circuit?) -> Bool {
  claim if result { @are_scopes_true_along(circuit) }

  closure_ids = circuit?.closure_ids() else return true
  prove if circuit is some(given) {
    every hop in given.route { closure_ids.has(hop.closure_id) }
  }

  closure_ids.all(closure_id => @has_true_scopes_at(closure_id))
}

// ## Each backup has a primary

// A primary isn't a backup itself, so the two have the same `pair_id`.
spec fn State.has_sound_backups(self) -> Bool {
  every id: Text {
    if @circuits.row(id) is some(circuit) { @has_primary(circuit) }
  }
}

spec fn State.has_primary(self, circuit: Circuit) -> Bool {
  if circuit.backs_up is some(primary_id) {
    @circuits.row(primary_id) is some(primary)
      and primary.backs_up is none
      and primary.owner_id == circuit.owner_id
  }
}

fn State.circuits_fit(self, before: State) -> Bool {
  claim if result and @follows(before) and before.has_sound_backups() { @has_sound_backups() }

  changed_ids(@circuits, before.circuits).all(id => {
    (@circuits.get(id) is not some(circuit) or @fits(circuit)) and @backups_fit(id)
  })
}

// A backup has its primary's owner, or its page would name another company's circuit.
fn State.fits(self, circuit: Circuit) -> Bool {
  claim if result { @has_primary(circuit) }

  if circuit.backs_up is some(primary_id) {
    primary = @circuits.get(primary_id) else return false
    if primary.owner_id != circuit.owner_id or primary.backs_up is not none { return false }
  }

  @companies.has(circuit.owner_id)
    and circuit.route.all(
      hop => hop.strand.tray <= (@closures.get(hop.closure_id)?.tray_count else 0)
    )
}

spec fn State.are_backups_sound(self, primary_id: Str) -> Bool {
  every id: Text {
    if @circuits.row(id) is some(backup) and backup.backs_up == primary_id { @has_primary(backup) }
  }
}

fn State.backups_fit(self, primary_id: Str) -> Bool {
  claim if result { @are_backups_sound(primary_id) }

  @circuits.all_with_key(it => it.primary, primary_id).values().all(backup => @fits(backup))
}

// ## The permits in force do no harm

// Few permits are in force at once, so these two can look at them all after every change.
fn State.is_signed_last(self) -> Bool {
  claim if result { @has_consent_for_copies() }

  @permits.all_with_key(it => it.in_force, 0).values().all(permit => permit.has_every_consent())
}

fn State.has_no_collision(self) -> Bool {
  claim if result { @has_no_twins_in_copies() }

  in_force = @permits.all_with_key(it => it.in_force, 0).values()
  in_force.all(first => in_force.all(second => not first.collides_with(second)))
}

spec fn State.has_consent_for_copies(self) -> Bool {
  every id: Text {
    if @permits.row(id) is some(permit) and is_live(permit) {
      every cut in permit.scope.cuts { permit.answers.get(cut.owner_id)?.verdict == :consented }
    }
  }
}

spec fn State.has_no_twins_in_copies(self) -> Bool {
  every first_id: Text, second_id: Text {
    if @permits.row(first_id) is some(first) and @permits.row(second_id) is some(second) {
      leave_a_path_up(first, second)
    }
  }
}

spec fn leave_a_path_up(first: Permit, second: Permit) -> Bool {
  if may_cut_together(first, second) {
    every a in first.scope.cuts {
      every b in second.scope.cuts { a.pair_id != b.pair_id or a.circuit_id == b.circuit_id }
    }
  }
}
