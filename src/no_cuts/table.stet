// The saved no-cut times, and which of them still stand. Other modules get them from access.stet,
// which gives the crew everyone's and a contact only their own company's.
part of state

// ## Looking them up

// A time that has ended stays in the table for a while, so every lookup goes through this.
fn without_ended(take saved: Map<Text, NoCut>, now: Moment) -> Map<Text, NoCut> {
  saved.retain((_, no_cut) => not no_cut.has_ended(now))
  saved
}

// A no-cut time as it's saved, unless it has ended. This is for claims.
pub spec fn State.standing_no_cut(self, id: Str, now: Moment) -> NoCut? {
  no_cut = try @no_cuts.row(id)
  if no_cut.schedule is :once(span) and span.end <= now { none } else { no_cut }
}

// A company's no-cut times that haven't ended, by id, with the oldest first.
fn State.no_cuts_of(self, company_id: Str, now: Moment) -> Map<Text, NoCut> {
  claim every id: Text {
    result.get(id)
      == if @standing_no_cut(id, now)?.owner_id == company_id { @no_cuts.row(id) } else { none }
  }

  without_ended(@no_cuts.all_with_key(it => it.owner, company_id).to_map(), now)
}

// The no-cut times of the owners whose strands these are, each with its id.
fn State.no_cuts_over(self, cuts: [Splice], now: Moment) -> List<(Text, NoCut)> {
  claim every row in result {
    @standing_no_cut(row.0, now) is some(no_cut) and identical(no_cut, row.1)
  }

  claim every id: Text {
    if @standing_no_cut(id, now) is some(no_cut)
        and (any cut in cuts { cut.owner_id == no_cut.owner_id }) {
      any row in result { row.0 == id }
    }
  }

  var owner_ids = List<Text>(), found = List<(Text, NoCut)>()
  for at, cut in cuts {
    invariant every earlier in cuts[..at] { owner_ids.has(earlier.owner_id) }
    invariant every row in found {
      @standing_no_cut(row.0, now) is some(no_cut) and identical(no_cut, row.1)
    }

    invariant every id: Text {
      if @standing_no_cut(id, now) is some(no_cut) and owner_ids.has(no_cut.owner_id) {
        any row in found { row.0 == id }
      }
    }

    if owner_ids.has(cut.owner_id) { continue }
    owner_ids.push(cut.owner_id)
    found.append(@no_cuts_of(cut.owner_id, now).into_list())
  }

  found
}

// ## Exceptions

// Whether each no-cut time that a permit runs into has its owner's exception.
fn State.has_every_exception(self, permit: Permit, now: Moment) -> Bool {
  // The rules and the code both call this, so only this claim would notice a mistake in it.
  claim result == @is_excepted(permit, now)

  @no_cuts_over(permit.scope.cuts, now).all(((id, no_cut)) => {
    permit.has_exception(no_cut.owner_id, id)
      or not no_cut.is_hit_by(permit.scope.cuts, permit.window)
  })
}

spec fn State.is_excepted(self, permit: Permit, now: Moment) -> Bool {
  every id: Text {
    if @standing_no_cut(id, now) is some(no_cut)
        and no_cut.is_run_into(permit.scope.cuts, permit.window) {
      permit.answers.get(no_cut.owner_id) is some(answer)
        and answer.verdict is :consented
        and answer.despite.has(id)
    }
  }
}

// ## Changing them

// This also clears out its owner's times that have ended.
fn State.save_no_cut(edit self, edit tx: saved_state.Tx, no_cut: NoCut) {
  claim identical(self, State { ..old self, no_cuts: @no_cuts })
    and @no_cuts.has_same_origin(old @no_cuts)
  claim @has_saved(old self, no_cut)

  saved = @no_cuts.all_with_key(it => it.owner, no_cut.owner_id).to_list()
  @no_cuts.insert(tx.new_id(), no_cut)
  for (id, earlier) in saved {
    if earlier.has_ended(tx.now) { @no_cuts.remove(id) }
  }
}

fn State.remove_no_cuts_for(edit self, circuit_id: Str) {
  for id in @no_cuts.all_with_key(it => it.circuit, circuit_id).keys() { @no_cuts.remove(id) }
}
