// The network, as the crew sees it.
import fields
import server/backend { Now, User }
import ../share/strands { Strand }
import ./account
import ./no_cuts { NoCutRow }
import ./no_cuts/crew_rows
import ./plant { Circuit }
import ./state { as_crew, Crew, State }

pub data ClosureCard {
  key id: Text,
  name: Text,
  place: Text,
  tray_count: Int,
  in_use: List<Strand>,
}

pub data CircuitRow {
  key id: Text,
  name: Text,
  owner_id: Text,
  owner: Text,
  has_one_path: Bool,
  protection: Text,
  route: Text,
}

pub CircuitRow is fields.Fields

pub data CompanyRow { key id: Text, name: Text, phone: Text, contacts: List<Text> }

pub CompanyRow is fields.Fields

export query closures(user: User, db: State) -> List<ClosureCard> {
  crew = as_crew(user)
  cards = db.all_closures(crew).map((id, closure) => ClosureCard {
    id,
    name: closure.name,
    place: closure.place,
    tray_count: closure.tray_count,
    in_use: db.splices(crew, id).map(splice => splice.strand),
  })

  cards.sorted_by(card => card.name[..])
}

export query companies(user: User, db: State) -> List<CompanyRow> {
  crew = as_crew(user)
  db.all_companies(crew).keys().map(id => company_row(db, crew, id)).sorted_by(row => row.name[..])
}

pub fn company_row(db: State, crew: Crew, id: Str) -> CompanyRow {
  company = db.company(crew, id)
  contacts = db.contact_ids(crew, id).map(user_id => account.name_of(db, user_id))
  CompanyRow { id, name: company.name, phone: company.phone, contacts }
}

export query circuits(user: User, db: State) -> List<CircuitRow> {
  crew = as_crew(user)
  all = db.all_circuits(crew)
  all.map((id, circuit) => CircuitRow {
    id,
    name: circuit.name,
    owner: db.company(crew, circuit.owner_id).name,
    owner_id: circuit.owner_id,
    has_one_path: circuit.backs_up is none and not db.has_backup(crew, id),
    protection: protection(all, id, circuit),
    route: circuit.closure_ids().map(closure_id => db.closure(crew, closure_id).name).join(" → "),
  })
}

export query no_cut_times(user: User, db: State, now: Now) -> List<NoCutRow> {
  crew_rows.all(db, as_crew(user), now)
}

// `known` has at least the circuits of this one's owner.
pub fn protection(known: Map<Text, Circuit>, id: Str, circuit: Circuit) -> Text {
  for other_id, other in known {
    if circuit.backs_up == other_id { return "Backup of {other.name}" }
    if other.backs_up == id { return "Backed up by {other.name}" }
  }

  "No backup"
}
