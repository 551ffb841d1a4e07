// How an admin records the network.
import calls { Edit }
import server/backend { Staff, Tx }
import ../share/strands { Strand, TrayNumber }
import ../share/words { Detail, Name }
import ./plant { Closure, Company }
import ./state { as_admin, Crew, State }

pub data ClosureForm { name: Name, place: Detail, tray_count: TrayNumber = 4 }
pub data CompanyForm { name: Name, phone: Detail }

export mutation add_closure(_: Staff, edit db: State, edit tx: Tx, typed: ClosureForm) -> Text {
  id = tx.new_id()
  db.put_closure(id, Closure { name: typed.name, place: typed.place, tray_count: typed.tray_count })
  id
}

export mutation change_closure(
  staff: Staff,
  edit db: State,
  id: Text,
  change: Edit<ClosureForm>,
) -> ClosureForm {
  crew = as_admin(staff)
  saved = db.closure(crew, id)
  typed =
    change.over(ClosureForm { name: saved.name, place: saved.place, tray_count: saved.tray_count })
  in_use = db.splices(crew, id).map(splice => splice.strand) + marked_strands(db, crew, id).keys()
  if in_use.first_where(strand => strand.tray > typed.tray_count) is some(strand) {
    fail calls.invalid("Tray {strand.tray} is in use, so it has to stay.")
  }

  db.put_closure(id, Closure { name: typed.name, place: typed.place, tray_count: typed.tray_count })
  typed
}

// The strands that open permits would cut in a closure, each with a permit's id.
fn marked_strands(db: State, crew: Crew, closure_id: Str) -> Map<Strand, Text> {
  var marked = Map<Strand, Text>()
  for id, permit in db.open_permits(crew) {
    if permit.closure_id != closure_id { continue }
    for strand in permit.scope.strands { marked[strand] = id }
  }

  marked
}

export mutation add_company(_: Staff, edit db: State, edit tx: Tx, typed: CompanyForm) -> Text {
  id = tx.new_id()
  db.put_company(id, Company { name: typed.name, phone: typed.phone })
  id
}

export mutation change_company(
  staff: Staff,
  edit db: State,
  id: Text,
  change: Edit<CompanyForm>,
) -> CompanyForm {
  saved = db.company(as_admin(staff), id)
  typed = change.over(CompanyForm { name: saved.name, phone: saved.phone })
  db.put_company(id, Company { name: typed.name, phone: typed.phone })
  typed
}
