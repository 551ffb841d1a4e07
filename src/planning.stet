// Requesting a permit.
import calls
import server/backend { Now, Tx, User }
import ../share/job { Plan, Span, Work }
import ../share/strands { Strand }
import ./conflicts { Conflict }
import ./permit { Permit }
import ./scope { Scope, scope_of }
import ./sheet { Party }
import ./state { as_crew, Crew, State }

const longest_window = 24h
const furthest_ahead = 366 * 24h

// Returns the new permit's id.
export mutation request(
  user: User,
  edit db: State,
  edit tx: Tx,
  closure_id: Text,
  work: Work,
  plan: Plan,
) -> Text {
  db.check_may_request(tx)
  scope = checked_scope(db, as_crew(user), closure_id, plan.strands)
  check_window(plan.window, tx.now)

  id = db.new_permit_id(edit tx)
  permit = Permit {
    closure_id,
    splicer_id: tx.user_id,
    work,
    notes: plan.notes,
    window: plan.window,
    scope,
  }

  db.put_permit(id, permit)
  db.record(edit tx, id, :requested(plan.window))
  id
}

pub data Preview { parties: List<Party>, conflicts: List<Conflict> }

// What a plan would come to, while it's being drawn up. `window` is none until it's filled in.
export query preview(
  user: User,
  db: State,
  now: Now,
  closure_id: Text,
  strands: List<Strand>,
  window: Span?,
) -> Preview {
  crew = as_crew(user)
  permit = Permit {
    closure_id,
    splicer_id: crew.id,
    work: :repair,
    notes: "",
    window: window else Span { start: now, end: now + 1s },
    scope: scope_of(db.splices(crew, closure_id), strands.sorted()),
  }

  others: Map<Text, Permit> = if window is none { Map() } else { db.open_permits(crew) }
  Preview {
    parties: sheet.parties(db, crew, permit),
    conflicts: conflicts.of(db, crew, others, "", permit, now),
  }
}

fn checked_scope(db: State, crew: Crew, closure_id: Str, strands: [Strand]) -> Scope {
  tray_count = db.closure(crew, closure_id).tray_count
  if strands.is_empty() { fail calls.invalid("Mark at least one strand to cut.") }
  if strands.any(strand => strand.tray > tray_count) {
    fail calls.invalid("That closure has only {tray_count.with_noun("tray", "trays")}.")
  }

  var each_once = List<Strand>()
  for strand in strands {
    if not each_once.has(strand) { each_once.push(strand) }
  }

  scope_of(db.splices(crew, closure_id), each_once.sorted())
}

fn check_window(window: Span, now: Moment) {
  if window.start < now {
    fail calls.invalid("That window has already begun. Choose a later one.")
  }

  if window.start > now + furthest_ahead { fail calls.invalid("Choose a window within a year.") }
  if window.end > window.start + longest_window {
    fail calls.invalid("A window can last up to 24 hours.")
  }
}
