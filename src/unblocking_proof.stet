// The words in which the claims about unblocking are made, and two steps of their proof. None of
// this runs.
part of state

spec fn State.is_unblocked(self, before: State, id: Text, now: Moment) -> Bool {
  opaque

  before.permits.row(id)?.status(now) == :ready
    and @permits.row(id)?.status(now) == :ready
    and before.is_in_conflict(id, now)
    and not @is_in_conflict(id, now)
}

spec fn State.is_in_conflict(self, id: Text, now: Moment) -> Bool {
  @permits.row(id) is some(permit)
    and (permit.scope.cuts_twin_of(permit.scope)
      or (any other_id: Text { @is_blocked_by(other_id, id, now) }))
}

spec fn State.is_blocked_by(self, other_id: Text, id: Text, now: Moment) -> Bool {
  other_id != id
    and @permits.row(id) is some(permit)
    and @permits.row(other_id) is some(other)
    and permit.progress is :planned
    and conflicts.forbids_signing(other, permit, now)
}

proof fn unblocking_has_a_cause(
  before: State,
  after: State,
  changed: [Text],
  id: Text,
  now: Moment,
) {
  claim if after.is_unblocked(before, id, now)
      and (every other_id: Text {
        after.permits.row(other_id) == before.permits.row(other_id) or changed.has(other_id)
      }) {
    changed.has(id) or (any other_id in changed { before.is_blocked_by(other_id, id, now) })
  }
}

proof fn twins_share_an_owner(db: State, blocker_id: Text, id: Text, now: Moment) {
  claim if db.is_valid()
      and db.is_blocked_by(blocker_id, id, now)
      and db.permits.row(blocker_id) is some(blocker)
      and db.permits.row(id) is some(permit) {
    any company_id in blocker.scope.company_ids() { permit.scope.standing(company_id) is :asked }
  }

  if not (db.is_valid() and db.is_blocked_by(blocker_id, id, now)) { return }
  (some(blocker), some(permit)) = (db.permits.row(blocker_id), db.permits.row(id)) else return
  prove any cut in blocker.scope.cuts { permit.scope.standing(cut.owner_id) is :asked }
  prove every cut in blocker.scope.cuts { blocker.scope.company_ids().has(cut.owner_id) }
}
