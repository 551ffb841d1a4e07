// What has to be true of the saved rows, taken together. rules.stet enforces it.
part of state

// The two harms that permits are there to prevent, worded without the code that prevents them.

spec fn State.cuts_only_with_consent(self) -> Bool {
  every id: Text {
    if @permits.row(id) is some(permit) { is_consented_if_signed(permit) }
  }
}

spec fn is_consented_if_signed(permit: Permit) -> Bool {
  if is_live(permit) {
    every cut in permit.scope.cuts {
      permit.answers.get(cut.owner_id) is some(answer) and answer.verdict is :consented
    }
  }
}

// The two ids may be the same, since one permit can cut both paths.
spec fn State.keeps_a_path_up(self) -> Bool {
  every first_id: Text, second_id: Text {
    if @permits.row(first_id) is some(first) and @permits.row(second_id) is some(second) {
      leave_a_path_up(first, second)
    }
  }
}

spec fn leave_a_path_up(first: Permit, second: Permit) -> Bool {
  if may_cut_together(first, second) {
    every a in first.scope.cuts {
      every b in second.scope.cuts { a.pair_id != b.pair_id or a.circuit_id == b.circuit_id }
    }
  }
}

spec fn may_cut_together(a: Permit, b: Permit) -> Bool {
  is_live(a)
    and is_live(b)
    and (max(a.window.start, b.window.start) < min(a.window.end, b.window.end)
      or (a.progress is :under_way and b.progress is :under_way))
}

spec fn is_live(permit: Permit) -> Bool {
  permit.review is :signed(_) and permit.progress is not :finished | :withdrawn
}

// Few permits are in force at once, so these two can look at them all after every change.
fn State.is_signed_last(self) -> Bool {
  claim if result { @cuts_only_with_consent() }

  @permits.all_with_key(it => it.in_force, 0).values().all(permit => permit.has_every_consent())
}

fn State.has_no_collision(self) -> Bool {
  claim if result { @keeps_a_path_up() }

  in_force = @permits.all_with_key(it => it.in_force, 0).values()
  in_force.all(first => in_force.all(second => not first.collides_with(second)))
}

// A backup has its primary's owner, or its page would name another company's circuit.
fn State.fits(self, circuit: Circuit) -> Bool {
  if circuit.backs_up is some(primary_id) {
    primary = @circuits.get(primary_id) else return false
    if primary.owner_id != circuit.owner_id or primary.backs_up is not none { return false }
  }

  @companies.has(circuit.owner_id)
    and circuit.route.all(
      hop => hop.strand.tray <= (@closures.get(hop.closure_id)?.tray_count else 0)
    )
}

// Whether an open permit's record of the circuits in its trays agrees with the network.
fn State.has_true_scope(self, permit: Permit) -> Bool {
  not permit.is_open()
    or permit.scope == scope_of(@splices_in(permit.closure_id), permit.scope.strands)
}

fn State.has_true_scopes_along(self, circuit: Circuit?) -> Bool {
  closure_ids = circuit?.closure_ids() else return true
  closure_ids.all(closure_id => {
    @permits.all_with_key(it => it.open_at, closure_id).values().all(it => @has_true_scope(it))
  })
}
