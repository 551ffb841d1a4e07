// The night itself: opening the closure and closing it again, or calling the job off.
import calls { Seen }
import server/backend { Tx, User }
import ../share/words { Remark }
import ./conflicts
import ./permit { Permit }
import ./sheet { Terms, terms_of }
import ./state { as_crew, State }

export mutation start(user: User, edit db: State, edit tx: Tx, seen: Seen<Terms>) {
  (crew, id) = (as_crew(user), seen.value.id)
  permit = db.permit_to(crew, tx, id, :start)
  seen.check_unchanged(terms_of(id, permit))
  if tx.now < permit.window.start { fail calls.invalid("The window hasn't opened yet.") }
  if conflicts.refusal(db, crew, id, permit, tx.now) is some(reason) { fail calls.invalid(reason) }
  db.check_exceptions(crew, permit, tx.now)

  db.put_permit(edit tx, id, Permit { ..permit, progress: :under_way })
  db.record(edit tx, id, :started)
}

// A job that's under way can't be changed, so an id is enough here.
export mutation finish(user: User, edit db: State, edit tx: Tx, id: Text, report: Remark) {
  permit = db.permit_to(as_crew(user), tx, id, :finish)
  db.put_permit(edit tx, id, Permit { ..permit, progress: :finished })
  db.record(edit tx, id, :finished(report))
}

export mutation withdraw(user: User, edit db: State, edit tx: Tx, seen: Seen<Terms>) {
  id = seen.value.id
  permit = db.permit_to(as_crew(user), tx, id, :withdraw)
  seen.check_unchanged(terms_of(id, permit))
  db.put_permit(edit tx, id, Permit { ..permit, progress: :withdrawn })
  db.record(edit tx, id, :withdrawn)
}
