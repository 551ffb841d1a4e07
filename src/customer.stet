// What a company's contact sees. All of it comes from what access.stet gives a Contact, which is
// only ever their own company's.
import server/backend { User }
import ../share/strands { Strand }
import ./network
import ./state { State }

pub data Stop { key closure_id: Text, closure: Text, strands: List<Strand> }
pub data OwnCircuit { key id: Text, name: Text, protection: Text, stops: List<Stop> }

export query circuits(user: User, db: State) -> List<OwnCircuit> {
  contact = db.as_contact(user)
  own = db.own_circuits(contact)
  listed = own.map((id, circuit) => OwnCircuit {
    id,
    name: circuit.name,
    protection: network.protection(own, id, circuit),
    stops: circuit.closure_ids().map(closure_id => Stop {
      closure_id,
      closure: db.closure_name(contact, closure_id),
      strands: circuit.splices_in(id, closure_id).map(splice => splice.strand),
    }),
  })

  listed.sorted_by(circuit => circuit.name[..])
}
