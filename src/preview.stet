// What a plan would come to, while it's being drawn up. Nothing here is saved.
import server/backend { Now, User }
import ../share/job { Span }
import ../share/strands { Strand }
import ./conflicts { Conflict }
import ./network
import ./no_cuts { NoCutRow }
import ./permit { Permit }
import ./scope { scope_of }
import ./sheet { Party }
import ./state { as_crew, State }

// `asked_afresh` names the owners who have answered, and would have to again.
pub data Preview {
  parties: List<Party>,
  conflicts: List<Conflict>,
  no_cuts: List<NoCutRow>,
  asked_afresh: List<Text>,
  cancels_signature: Bool,
}

// `permit_id` is none for a new request, and `window` is none until it's filled in.
export query of_plan(
  user: User,
  db: State,
  now: Now,
  closure_id: Text,
  permit_id: Text?,
  strands: List<Strand>,
  window: Span?,
) -> Preview {
  crew = as_crew(user)
  was = if permit_id is some(id) { db.permit(crew, id) } else { blank(closure_id, now) }
  scope = scope_of(db.splices(crew, closure_id), strands)
  permit = was.revised(scope, window else was.window, was.notes)
  parties = sheet.parties(db, crew, permit)
  others: Map<Text, Permit> = if window is none { Map() } else { db.open_permits(crew) }
  Preview {
    asked_afresh: parties
      .filter(it => it.is_asked and it.verdict is none and was.answers.has(it.company.id))
      .map(it => it.company.name),
    parties,
    conflicts: conflicts.of(db, crew, others, permit_id else "", permit, now),
    no_cuts: if window is none { [] } else { network.no_cuts_in(db, crew, permit, now) },
    cancels_signature: was.is_signed() and not permit.is_signed(),
  }
}

fn blank(closure_id: Str, now: Moment) -> Permit {
  window = Span { start: now, end: now + 1s }
  Permit { closure_id, splicer_id: "", work: :repair, notes: "", window, scope: scope_of([], []) }
}
