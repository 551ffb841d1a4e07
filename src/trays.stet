// The diagram of a closure's trays, as the crew sees it.
import server/backend { User }
import ../share/diagram { Fiber, Light, Tray }
import ../share/strands { Strand, strands_of, TrayNumber }
import ./permit { Permit }
import ./plant { Splice }
import ./state { as_crew, Crew, State }

pub data Layout { id: Text, name: Text, place: Text, trays: List<Tray> }

// Every tray of a closure, with nothing marked.
export query of_closure(user: User, db: State, id: Text) -> Layout {
  crew = as_crew(user)
  (closure, splices) = (db.closure(crew, id), db.splices(crew, id))
  var trays = List<Tray>()
  for number in 1..=closure.tray_count {
    trays.push(draw(db, crew, number, splices, strand => {
      if splices.any(splice => splice.strand == strand) { :live } else { :spare }
    }))
  }

  Layout { id, name: closure.name, place: closure.place, trays }
}

// The trays that a permit opens.
pub fn of_permit(db: State, crew: Crew, permit: Permit) -> List<Tray> {
  splices = permit.scope.cuts + permit.scope.neighbors
  permit.scope.trays()
    .map(number => draw(db, crew, number, splices, strand => light(permit, strand)))
}

fn draw(
  db: State,
  crew: Crew,
  number: TrayNumber,
  splices: [Splice],
  light_of: fn(Strand) -> Light,
) -> Tray {
  fibers = strands_of(number).map(strand => {
    splice = splices.first_where(it => it.strand == strand)
    Fiber {
      strand,
      light: light_of(strand),
      circuit: splice?.circuit_name else "",
      owner: splice.map(it => Text(db.company(crew, it.owner_id).name)) else "",
    }
  })

  Tray { number, fibers }
}

pub fn light(permit: Permit, strand: Strand) -> Light {
  // A strand is lit exactly when it's marked and its owner, if it has one, has consented.
  claim (result is :lit)
    == (permit.scope.strands.has(strand)
      and (every cut in permit.scope.cuts {
        if cut.strand == strand { permit.answers.get(cut.owner_id)?.verdict == :consented }
      }))

  if not permit.scope.strands.has(strand) {
    return if permit.scope.neighbors.any(near => near.strand == strand) { :warned } else { :spare }
  }

  unlit = permit.scope.cuts.first_where(
    cut => cut.strand == strand and not permit.has_consent_of(cut.owner_id)
  ) else return :lit
  if permit.is_declined_by(unlit.owner_id) { :declined } else { :waiting }
}
