// What a plan would come to, while it's being drawn up. Nothing here is saved.
import server/backend { Now, User }
import ../share/conflict { Conflict }
import ../share/job { dates_tried, Span }
import ../share/strands { Strand }
import ./conflicts
import ./no_cuts { NoCutRow }
import ./no_cuts/crew_rows
import ./permit { Permit }
import ./planning
import ./scope { Scope, scope_of }
import ./sheet { Party }
import ./state { as_crew, Crew, State }

// `asked_afresh` names the owners who have answered, and would have to again. `offers` is none
// unless the window isn't clear, and can still be moved.
pub data Preview {
  parties: List<Party>,
  conflicts: List<Conflict>,
  no_cuts: List<NoCutRow>,
  offers: List<Span>?,
  asked_afresh: List<Text>,
  cancels_signature: Bool,
}

// The same clock times on each of the next dates, in order. The page works these out, so that each
// is just what its form would send.
pub type LaterWindows = List<Span> where it.size <= dates_tried

// `permit_id` is none for a new request, and `window` is none until it's filled in.
export query of_plan(
  user: User,
  db: State,
  now: Now,
  closure_id: Text,
  permit_id: Text?,
  strands: List<Strand>,
  window: Span?,
  later: LaterWindows = [],
) -> Preview {
  crew = as_crew(user)
  was = if permit_id is some(id) { db.permit(crew, id) } else { blank(closure_id, now) }
  scope = scope_of(db.splices(crew, closure_id), strands)
  permit = was.revised(scope, window else was.window, was.notes)
  parties = sheet.parties(db, crew, permit)
  others: Map<Text, Permit> = if window is none { Map() } else { db.open_permits(crew) }
  id = permit_id else ""
  found = conflicts.of(db, crew, others, id, permit, now)
  no_cuts: List<NoCutRow> = if window is none {
    []
  } else {
    crew_rows.run_into_by(db, crew, permit, now)
  }

  is_warned = window is not none and not (found.is_empty() and no_cuts.is_empty())
  Preview {
    asked_afresh: parties
      .filter(it => it.is_asked and it.verdict is none and was.answers.has(it.company.id))
      .map(it => it.company.name),
    parties,
    conflicts: found,
    no_cuts,
    offers: if is_warned and was.progress is :planned {
      first_clear(db, crew, others, id, was, scope, later, now)
    } else {
      none
    },
    cancels_signature: was.is_signed() and not permit.is_signed(),
  }
}

const most_offers = 3

fn first_clear(
  db: State,
  crew: Crew,
  others: Map<Text, Permit>,
  id: Str,
  was: Permit,
  scope: Scope,
  later: [Span],
  now: Moment,
) -> List<Span> {
  // Each window that's offered is clear, and no earlier clear one is passed over.
  spec wanted =
    later.filter(window => is_clear(db, others, id, was.revised(scope, window, was.notes), now))
  claim if succeeds and was.progress is :planned { result == wanted[..min(wanted.size, 3)] }

  no_cuts = db.owners_no_cuts(crew, scope.cuts, now)
  forbidden = Set.of(no_cuts.flat_map(((_, no_cut)) => no_cut.hits_among(scope.cuts, later)))
  prove every window in later {
    forbidden.has(window) == (any no_cut_id: Text {
      db.standing_no_cut(no_cut_id, now) is some(no_cut) and no_cut.is_run_into(scope.cuts, window)
    })
  }

  clear = later.filter(window => {
    planning.refusal(window, now) is none
      and not forbidden.has(window)
      and conflicts.of(db, crew, others, id, was.revised(scope, window, was.notes), now).is_empty()
  })

  clear[..min(clear.size, most_offers)]
}

// Whether the permit may be requested, and has neither a conflict nor a no-cut time in its way.
spec fn is_clear(
  db: State,
  others: Map<Text, Permit>,
  id: Str,
  permit: Permit,
  now: Moment,
) -> Bool {
  window = permit.window
  now <= window.start <= now + 366 * 24h
    and window.end <= window.start + 24h
    and not permit.scope.cuts_twin_of(permit.scope)
    and (every other_id, other in others {
      other_id == id or not conflicts.spoils_window(other, permit, now)
    })
    and (every no_cut_id: Text {
      db.standing_no_cut(no_cut_id, now) is not some(no_cut)
        or not no_cut.is_run_into(permit.scope.cuts, window)
    })
}

fn blank(closure_id: Str, now: Moment) -> Permit {
  window = Span { start: now, end: now + 1s }
  Permit { closure_id, splicer_id: "", work: :repair, notes: "", window, scope: scope_of([], []) }
}
