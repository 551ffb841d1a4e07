// Lets an admin fill an empty server with something to try.
import calls
import time
import server/backend { After, Password, Staff, Tx }
import server/members
import ../share/role { Role }
import ./people
import ./sample_jobs
import ./sample_network
import ./state { as_admin, database, State }

// Each signs in as NAME@example.com, a domain that takes no mail.
pub table Sampler | full_name: Str  | role: Role | company_id: Str? {
  sam             | "Sam Okafor"    | :splicer   | none
  tess            | "Tess Lindgren" | :splicer   | none
  dana            | "Dana Whitlock" | :officer   | none
  omar            | "Omar Haddad"   | :officer   | none
  bea             | "Bea Castellan" | :customer  | "bank"
  hugo            | "Hugo Marsh"    | :customer  | "hospital"
  tran            | "Tran Nguyen"   | :customer  | "transit"
  kit             | "Kit Abara"     | :customer  | "mobile"
  alma            | "Alma Reyes"    | :customer  | "college"
}

// The sample's people get a password that the admin chooses, so that no server has a known one.
// Hashing it is slow, so that comes before the transaction. `offset` is the admin's from UTC, by
// which the jobs fall at night.
export mutation load(
  _: Staff,
  password: Password,
  with_jobs: Bool,
  offset: time.Offset,
) -> After<Sample, ()> {
  After(Sample { password: backend.hash_password(password, database), with_jobs, offset })
}

data Sample { password: members.PasswordHash, with_jobs: Bool, offset: time.Offset }

Sample is backend.Change {
  fn save(self, staff: Staff, edit db: State, edit tx: Tx) {
    claim db.follows(old db)  // The proof of the invariants needs this past the loops below.

    if not db.is_blank() {
      fail calls.invalid("The sample can only be loaded into an empty network.")
    }

    for id, closure in sample_network.closures() { db.put_closure(id, closure) }
    for id, company in sample_network.companies() { db.put_company(id, company) }
    for id, circuit in sample_network.circuits() { db.add_circuit(id, circuit) }

    var user_ids = Map<Text, Text>()
    for person in Sampler.all {
      user_ids[person.name] = add_person(staff, edit db, edit tx, person, @password)
    }

    if @with_jobs {
      midnight = time.date(tx.now + 1m * @offset).start_of_day() - 1m * @offset
      sample_jobs.add(edit db, edit tx, as_admin(staff), user_ids, midnight)
    }
  }
}

fn add_person(
  staff: Staff,
  edit db: State,
  edit tx: Tx,
  person: Sampler,
  password: members.PasswordHash,
) -> Text {
  email: Text = "{person.name}@example.com"
  if tx.members.by_name(email) is not none {
    fail calls.invalid("The sample needs the address {email}, which already has an account.")
  }

  id = copy members.add_account(edit tx, email, password, database).id
  members.confirm_address(edit tx, id, email, members.as_staff(staff), database)
  db.names.put(id, person.full_name)
  post = people.Post { role: person.role, company_id: person.company_id }
  _ = people.appoint(staff, edit db, edit tx, id, post)
  id
}
