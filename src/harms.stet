// What permits are there to prevent, worded by the network's own record of where each circuit runs,
// whose it is and what it backs up. None of this reads a permit's copy of those, or calls the code
// that makes it. rules.stet proves that no state which is saved has these harms.
part of state

spec fn State.does_no_harm(self) -> Bool {
  opaque

  @routes_by_the_strands() and @cuts_only_with_consent() and @keeps_a_path_up()
}

// An open permit asks just the owners of the circuits that it cuts, and warns just the other owners
// in the trays that it opens.
spec fn State.routes_by_the_strands(self) -> Bool {
  opaque

  every id: Text, company_id: Text {
    if @permits.row(id) is some(permit) and permit.progress is :planned | :under_way {
      @is_routed_right(permit, company_id)
    }
  }
}

spec fn State.is_routed_right(self, permit: Permit, company_id: Str) -> Bool {
  is_cut = any id: Text {
    @circuits.row(id) is some(circuit)
      and circuit.owner_id == company_id
      and is_cut_by(circuit, permit)
  }

  is_near = any id: Text {
    @circuits.row(id) is some(circuit)
      and circuit.owner_id == company_id
      and is_in_trays_of(circuit, permit)
  }

  match permit.scope.standing(company_id) {
    :asked => is_cut
    :warned => is_near and not is_cut
    :untouched => not is_near and not is_cut
  }
}

// No permit in force cuts a circuit whose owner hasn't consented.
spec fn State.cuts_only_with_consent(self) -> Bool {
  opaque

  every permit_id: Text, circuit_id: Text {
    if @permits.row(permit_id) is some(permit) and @circuits.row(circuit_id) is some(circuit) {
      if is_live(permit) and is_cut_by(circuit, permit) {
        permit.answers.get(circuit.owner_id)?.verdict == :consented
      }
    }
  }
}

// The two ids may be the same, since one permit can cut both paths.
spec fn State.keeps_a_path_up(self) -> Bool {
  opaque

  every first_id: Text, second_id: Text {
    if @permits.row(first_id) is some(first) and @permits.row(second_id) is some(second) {
      not (may_cut_together(first, second) and @cut_both_paths(first, second))
    }
  }
}

spec fn State.cut_both_paths(self, first: Permit, second: Permit) -> Bool {
  any primary_id: Text, backup_id: Text {
    @circuits.row(primary_id) is some(primary)
      and @circuits.row(backup_id) is some(backup)
      and backup.backs_up == primary_id
      and is_cut_by(primary, first)
      and is_cut_by(backup, second)
  }
}

spec fn is_cut_by(circuit: Circuit, permit: Permit) -> Bool {
  any hop in circuit.route {
    hop.closure_id == permit.closure_id and permit.scope.strands.has(hop.strand)
  }
}

spec fn is_in_trays_of(circuit: Circuit, permit: Permit) -> Bool {
  any hop in circuit.route {
    hop.closure_id == permit.closure_id
      and (any marked in permit.scope.strands { marked.tray == hop.strand.tray })
  }
}

spec fn may_cut_together(a: Permit, b: Permit) -> Bool {
  is_live(a)
    and is_live(b)
    and (max(a.window.start, b.window.start) < min(a.window.end, b.window.end)
      or (a.progress is :under_way and b.progress is :under_way))
}

spec fn is_live(permit: Permit) -> Bool {
  permit.review is :signed(_) and permit.progress is not :finished | :withdrawn
}
