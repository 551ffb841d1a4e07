// How an admin records the network.
import calls { Edit }
import server/backend { Staff, Tx }
import ../share/strands { Strand, TrayNumber }
import ../share/words { Detail, Name }
import ./plant { Circuit, Closure, Company, Hop }
import ./state { as_admin, Crew, State }

pub data ClosureForm { name: Name, place: Detail, tray_count: TrayNumber = 4 }
pub data CompanyForm { name: Name, phone: Detail }

export mutation add_closure(_: Staff, edit db: State, edit tx: Tx, typed: ClosureForm) -> Text {
  id = tx.new_id()
  db.put_closure(id, Closure { name: typed.name, place: typed.place, tray_count: typed.tray_count })
  id
}

export mutation change_closure(
  staff: Staff,
  edit db: State,
  id: Text,
  change: Edit<ClosureForm>,
) -> ClosureForm {
  crew = as_admin(staff)
  saved = db.closure(crew, id)
  typed =
    change.over(ClosureForm { name: saved.name, place: saved.place, tray_count: saved.tray_count })
  in_use = db.splices(crew, id).map(splice => splice.strand) + marked_strands(db, crew, id).keys()
  if in_use.first_where(strand => strand.tray > typed.tray_count) is some(strand) {
    fail calls.invalid("Tray {strand.tray} is in use, so it has to stay.")
  }

  db.put_closure(id, Closure { name: typed.name, place: typed.place, tray_count: typed.tray_count })
  typed
}

// The strands that open permits would cut in a closure, each with a permit's id.
fn marked_strands(db: State, crew: Crew, closure_id: Str) -> Map<Strand, Text> {
  var marked = Map<Strand, Text>()
  for id, permit in db.open_permits(crew) {
    if permit.closure_id != closure_id { continue }
    for strand in permit.scope.strands { marked[strand] = id }
  }

  marked
}

export mutation add_company(_: Staff, edit db: State, edit tx: Tx, typed: CompanyForm) -> Text {
  id = tx.new_id()
  db.put_company(id, Company { name: typed.name, phone: typed.phone })
  id
}

export mutation change_company(
  staff: Staff,
  edit db: State,
  id: Text,
  change: Edit<CompanyForm>,
) -> CompanyForm {
  saved = db.company(as_admin(staff), id)
  typed = change.over(CompanyForm { name: saved.name, phone: saved.phone })
  db.put_company(id, Company { name: typed.name, phone: typed.phone })
  typed
}

// A circuit is never edited. To reroute one, remove it and add it again.
export mutation add_circuit(
  staff: Staff,
  edit db: State,
  edit tx: Tx,
  route: List<Hop>,
  name: Name,
  owner_id: Text,
  backs_up: Text?,
) -> Text {
  crew = as_admin(staff)
  _ = db.company(crew, owner_id)
  if backs_up is some(primary_id) { check_can_be_backed_up(db, crew, primary_id, owner_id) }
  check_route(db, crew, route)
  check_no_open_permit(db, crew, route)

  id = tx.new_id()
  db.add_circuit(id, Circuit { name, owner_id, backs_up, route })
  id
}

export mutation remove_circuit(staff: Staff, edit db: State, id: Text) {
  crew = as_admin(staff)
  circuit = db.circuit(crew, id)
  if db.has_backup(crew, id) { fail calls.invalid("Remove this circuit's backup first.") }
  if circuit.backs_up is some(primary_id) { check_is_uncut(db, crew, db.circuit(crew, primary_id)) }
  check_no_open_permit(db, crew, circuit.route)
  db.remove_circuit(id)
}

// Its owner has been told that the backup is never cut at the same time.
fn check_is_uncut(db: State, crew: Crew, primary: Circuit) {
  permit_id = db.permit_id_cutting(crew, primary) else return
  fail calls.invalid(
    "{permit_id} cuts {primary.name}, so its backup has to stay until that permit is finished or withdrawn."
  )
}

fn check_can_be_backed_up(db: State, crew: Crew, id: Str, owner_id: Str) {
  primary = db.circuit(crew, id)
  if primary.owner_id != owner_id {
    fail calls.invalid("A backup has to have its circuit's owner.")
  }

  if primary.backs_up is not none or db.has_backup(crew, id) {
    fail calls.invalid("{primary.name} already has a second path.")
  }
}

fn check_route(db: State, crew: Crew, route: [Hop]) {
  if route.is_empty() {
    fail calls.invalid("Mark the strands that the circuit uses.")
  }

  if Set.of(route).size < route.size { fail calls.invalid("The route has the same strand twice.") }
  for hop in route {
    closure = db.closure(crew, hop.closure_id)
    if hop.strand.tray > closure.tray_count {
      fail calls.invalid("{closure.name} has no tray {hop.strand.tray}.")
    }

    if db.splices(crew, hop.closure_id).first_where(it => it.strand == hop.strand) is some(taken) {
      fail calls.invalid(
        "At {closure.name}, {hop.strand.label()} already carries {taken.circuit_name}."
      )
    }
  }
}

// An open permit was routed by what's in its trays, so a new circuit there would go unasked.
fn check_no_open_permit(db: State, crew: Crew, route: [Hop]) {
  for hop in route {
    for strand, permit_id in marked_strands(db, crew, hop.closure_id) {
      if strand.tray != hop.strand.tray { continue }
      tray: Text = "Tray {strand.tray} at {db.closure(crew, hop.closure_id).name}"
      fail calls.invalid("{tray} can't change until {permit_id} is finished or withdrawn.")
    }
  }
}
