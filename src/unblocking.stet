// Finding the permits that a change took from "Blocked" to "Ready to sign", for crew_mail.stet.
part of state

// This runs after every change, so it only looks at the permits that changed, and at those that
// they were blocking.
fn State.unblocked_ids(self, before: State, now: Moment) -> List<Text> {
  claim if @follows(before) and before.is_valid() {
    every id: Text { result.has(id) == @is_unblocked(before, id, now) }
  }

  changed = changed_ids(@permits, before.permits).into_list()
  suspects = Set.of(changed.flat_map(id => [id] + before.ids_blocked_by(id, now))).into_list()
  prove every id: Text {
    if @follows(before) and before.is_valid() and @is_unblocked(before, id, now) {
      suspects.has(id)
    }
  } by {
    unblocking_has_a_cause(before, self, changed, id, now)
  }

  suspects.filter(id => before.status_of(id, now) == :blocked and @status_of(id, now) == :ready)
}

// A circuit and its backup have one owner, so these are all among the jobs of those that it asks.
fn State.ids_blocked_by(self, blocker_id: Str, now: Moment) -> List<Text> {
  claim every id: Text {
    if @is_valid() and @is_blocked_by(blocker_id, id, now) { result.has(id) }
  }

  blocker = @permits.get(blocker_id) else return []
  if not blocker.is_in_force() { return [] }
  ids = Set.of(blocker.scope.company_ids().flat_map(id => @open_job_ids_of(id))).into_list()
  prove every id: Text, company_id: Text {
    if blocker.scope.company_ids().has(company_id)
        and @permits.row(id) is some(permit)
        and permit.is_open()
        and permit.scope.standing(company_id) is :asked {
      ids.has(id)
    }
  }

  prove every id: Text {
    if @is_valid() and @is_blocked_by(blocker_id, id, now) { ids.has(id) }
  } by {
    twins_share_an_owner(self, blocker_id, id, now)
  }

  ids.filter(id => @permits.get(id) is some(permit) and conflicts.blocks(blocker, permit, now))
}

// The status that the crew's pages give it.
fn State.status_of(self, id: Str, now: Moment) -> Status? {
  claim (result == :ready)
    == (@permits.row(id) is some(saved)
      and saved.status(now) is :ready
      and not @is_in_conflict(id, now))
  claim (result == :blocked)
    == (@permits.row(id) is some(saved)
      and saved.status(now) is :ready
      and @is_in_conflict(id, now))

  permit = try @permits.get(id)
  status = permit.status(now)
  if status is not :ready { return status }  // No other depends on the permits in force.
  in_force = @permits.all_with_key(it => it.in_force, 0).to_map()
  conflicts.outlook(in_force, id, permit, now).status
}
