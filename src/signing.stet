// The duty officer's decision. Changes are made one at a time, so of two that are signed at once,
// the second finds the first already saved.
import calls { Seen }
import server/backend { Tx, User }
import ../share/words { Reason }
import ./conflicts
import ./permit { Permit, Stamp }
import ./sheet { Terms, terms_of }
import ./state { as_crew, State }

export mutation sign(user: User, edit db: State, edit tx: Tx, seen: Seen<Terms>) {
  // Nobody signs a job, strands, a window or notes that they weren't shown.
  claim every id: Text {
    if succeeds and db.saved_permit(id) is some(now) {
      (old db).saved_permit(id)?.review == now.review or was_shown(seen.value, id, now)
    }
  }

  // Nor do they overrule an objection that they weren't shown.
  claim if succeeds
      and (old db).saved_permit(seen.value.id)?.review is some(:sent_back(_, reason)) {
    seen.value.objection == reason
  }

  (crew, id) = (as_crew(user), seen.value.id)
  permit = db.permit_to(crew, tx, id, :sign)
  seen.check_unchanged(terms_of(id, permit))
  if not permit.has_every_consent() {
    fail calls.invalid("The duty officer signs last, and not every owner has consented.")
  }

  if conflicts.refusal(db, crew, id, permit, tx.now) is some(reason) { fail calls.invalid(reason) }
  db.check_exceptions(crew, permit, tx.now)
  db.sign_permit(edit tx, id)
}

spec fn was_shown(terms: Terms, id: Str, permit: Permit) -> Bool {
  terms.id == id
    and terms.plan.strands == permit.scope.strands
    and terms.plan.window == permit.window
    and terms.plan.notes == permit.notes
}

// This takes back any signature, and leaves the owners' answers as they are.
export mutation send_back(
  user: User,
  edit db: State,
  edit tx: Tx,
  seen: Seen<Terms>,
  reason: Reason,
) {
  id = seen.value.id
  permit = db.permit_to(as_crew(user), tx, id, :send_back)
  seen.check_unchanged(terms_of(id, permit))
  stamp = Stamp { user_id: tx.user_id, at: tx.now }
  db.put_permit(edit tx, id, Permit { ..permit, review: :sent_back(stamp, reason) })
  db.record(edit tx, id, :sent_back(reason))
}
