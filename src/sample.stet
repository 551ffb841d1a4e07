// Lets an admin fill an empty server with something to try.
import calls
import server/backend { Staff }
import ./sample_network
import ./state { State }

export mutation load(_: Staff, edit db: State) {
  if not db.is_blank() {
    fail calls.invalid("The sample can only be loaded into an empty network.")
  }

  for id, closure in sample_network.closures() { db.put_closure(id, closure) }
  for id, company in sample_network.companies() { db.put_company(id, company) }
  for id, circuit in sample_network.circuits() { db.put_circuit(id, circuit) }
}
