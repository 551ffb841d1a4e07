// Requesting a permit, and changing it.
import calls { Seen }
import server/backend { Tx, User }
import ../share/job { Plan, Span, Work }
import ../share/strands { Strand }
import ./permit { Permit }
import ./scope { Scope, scope_of }
import ./sheet { Terms, terms_of }
import ./state { as_crew, Crew, State }

const longest_window = 24h
const furthest_ahead = 366 * 24h

// Returns the new permit's id.
export mutation request(
  user: User,
  edit db: State,
  edit tx: Tx,
  closure_id: Text,
  work: Work,
  plan: Plan,
) -> Text {
  db.check_may_request(tx)
  scope = checked_scope(db, as_crew(user), closure_id, plan.strands)
  check_window(plan.window, tx.now)

  id = db.new_permit_id(edit tx)
  permit = Permit {
    closure_id,
    splicer_id: tx.user_id,
    work,
    notes: plan.notes,
    window: plan.window,
    scope,
  }

  db.put_permit(edit tx, id, permit)
  db.record(edit tx, id, :requested(plan.window))
  id
}

export mutation revise(user: User, edit db: State, edit tx: Tx, seen: Seen<Terms>, plan: Plan) {
  (crew, id) = (as_crew(user), seen.value.id)
  was = db.permit_to(crew, tx, id, :revise)
  seen.check_unchanged(terms_of(id, was))
  scope = checked_scope(db, crew, was.closure_id, plan.strands)
  if plan.window != was.window { check_window(plan.window, tx.now) }
  if plan.window.end <= tx.now {
    fail calls.invalid("That window has passed. Choose a new one.")
  }

  revised = was.revised(scope, plan.window, plan.notes)
  record_changes(edit db, edit tx, id, was, revised)
  db.put_permit(edit tx, id, revised)
}

fn record_changes(edit db: State, edit tx: Tx, id: Str, was: Permit, now: Permit) {
  added = now.scope.strands.filter(strand => not was.scope.strands.has(strand))
  dropped = was.scope.strands.filter(strand => not now.scope.strands.has(strand))
  if not added.is_empty() { db.record(edit tx, id, :added(added)) }
  if not dropped.is_empty() { db.record(edit tx, id, :dropped(dropped)) }
  if now.window != was.window { db.record(edit tx, id, :moved(now.window)) }
  if now.notes != was.notes { db.record(edit tx, id, :noted) }
  if was.is_signed() and not now.is_signed() { db.record(edit tx, id, :signature_canceled) }
  if was.review is :sent_back(_, _) { db.record(edit tx, id, :resubmitted) }
}

fn checked_scope(db: State, crew: Crew, closure_id: Str, strands: [Strand]) -> Scope {
  tray_count = db.closure(crew, closure_id).tray_count
  if strands.is_empty() { fail calls.invalid("Mark at least one strand to cut.") }
  if strands.any(strand => strand.tray > tray_count) {
    fail calls.invalid("That closure has only {tray_count.with_noun("tray", "trays")}.")
  }

  var each_once = List<Strand>()
  for strand in strands {
    if not each_once.has(strand) { each_once.push(strand) }
  }

  scope_of(db.splices(crew, closure_id), each_once.sorted())
}

fn check_window(window: Span, now: Moment) {
  if refusal(window, now) is some(reason) { fail calls.invalid(reason) }
}

// Returns why a window can't be requested now.
pub fn refusal(window: Span, now: Moment) -> Str? {
  if window.start < now { return "That window has already begun. Choose a later one." }
  if window.start > now + furthest_ahead { return "Choose a window within a year." }
  if window.end > window.start + longest_window { return "A window can last up to 24 hours." }
  none
}
