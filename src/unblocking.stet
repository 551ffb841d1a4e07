// Telling the crew that a blocked permit can be signed. That can come of a change to any permit,
// and one change may free a permit and then take its consent, so this compares a whole change's
// ends.
part of state

fn State.tell_of_unblocked(self, before: State, edit tx: saved_state.Tx) {
  for id in @unblocked_ids(before, tx.now) {
    permit = @permits.get(id) else panic("it's ready to sign")
    letter = letters.about_unblocking(id, @name_of_closure(permit.closure_id), permit)
    mail_crew(edit tx, permit.splicer_id, is_for_officers: true, letter)
  }
}

fn State.unblocked_ids(self, before: State, now: Moment) -> List<Text> {
  // This runs after every change, so it only looks at permits that changed, and those they blocked.
  changed = changed_ids(@permits, before.permits).into_list()
  blockers = changed.filter_map(id => before.permits.get(id)).filter(was => was.is_in_force())
  suspects = Set.of(changed + before.ids_blocked_by(blockers, now)).into_list()
  suspects.filter(id => before.status_of(id, now) == :blocked and @status_of(id, now) == :ready)
}

fn State.ids_blocked_by(self, blockers: [Permit], now: Moment) -> List<Text> {
  if blockers.is_empty() { return [] }
  open = @permits.all_by(it => it.open_at).to_list()
  open
    .filter(((_, permit)) => blockers.any(blocker => conflicts.blocks(blocker, permit, now)))
    .map(((id, _)) => id)
}

// The status that the crew's pages give it.
fn State.status_of(self, id: Str, now: Moment) -> Status? {
  permit = try @permits.get(id)
  status = permit.status(now)
  if status is not :ready { return status }
  in_force = @permits.all_with_key(it => it.in_force, 0).to_map()
  if conflicts.is_blocked(in_force, id, permit, now) { :blocked } else { :ready }
}
