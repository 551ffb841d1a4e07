// No-cut times as the crew sees them, whoever's they are. A contact's come from no_cuts.stet.
import ../no_cuts { NoCutRow }
import ../permit { Permit }
import ../state { Crew, State }
import ./coverage { NoCut }

pub fn all(db: State, crew: Crew, now: Moment) -> List<NoCutRow> {
  db.all_no_cuts(crew, now).map((id, no_cut) => row_of(db, crew, id, no_cut))
}

// The no-cut times that a permit runs into, whether or not their owners have made an exception.
pub fn run_into_by(db: State, crew: Crew, permit: Permit, now: Moment) -> List<NoCutRow> {
  db.owners_no_cuts(crew, permit.scope.cuts, now)
    .filter(((_, no_cut)) => no_cut.is_hit_by(permit.scope.cuts, permit.window))
    .map(((id, no_cut)) => row_of(db, crew, id, no_cut))
}

fn row_of(db: State, crew: Crew, id: Str, no_cut: NoCut) -> NoCutRow {
  NoCutRow {
    id,
    owner: db.company(crew, no_cut.owner_id).name,
    circuit: no_cut.circuit_id.map(circuit_id => Text(db.circuit(crew, circuit_id).name)),
    schedule: no_cut.schedule,
    reason: no_cut.reason,
  }
}
