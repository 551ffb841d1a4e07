// The network as it's saved: closures, the companies that own circuits, and the circuits.
import server/store
import ../share/strands { Strand, TrayNumber }
import ../share/words { Detail, Name }

pub data Closure { name: Name, place: Detail, tray_count: TrayNumber }

pub data Company { name: Name, phone: Detail }

// One strand that a circuit uses in one closure.
pub data Hop { closure_id: Text, strand: Strand }

// `backs_up` is the id of the circuit whose traffic this one takes over.
pub data Circuit { name: Name, owner_id: Text, backs_up: Text?, route: List<Hop> }

pub data CircuitIndexes {
  owner: store.Index<Text>,
  closure: store.Index<Text>,
  strand: store.Index<(Text, Int, Int)>,
  primary: store.Index<Text>,
}

// No two circuits share a strand, and no circuit has two backups.
pub CircuitIndexes is store.Indexes<Text, Circuit> {
  fn add_keys(edit self, _id: Text, circuit: Circuit) {
    claim every id: Text {
      @owner.has(id) == ((old @owner).has(id) or id == circuit.owner_id)
    }

    claim every hop in circuit.route { @closure.has(hop.closure_id) }
    claim if circuit.backs_up is some(primary_id) { @primary.has(primary_id) }

    @owner.add(circuit.owner_id)
    if circuit.backs_up is some(primary_id) { @primary.add_unique(primary_id) }
    for closure_id in circuit.closure_ids() { @closure.add(closure_id) }
    prove every id in circuit.closure_ids() { @closure.has(id) }
    prove every hop in circuit.route { circuit.closure_ids().has(hop.closure_id) }
    for hop in circuit.route {
      @strand.add_unique((hop.closure_id, hop.strand.tray, hop.strand.fiber))
    }
  }
}

// Each closure that it runs through, once, in the route's order.
pub fn Circuit.closure_ids(self) -> List<Text> {
  claim every id: Text {
    result.has(id) == (any hop in @route { hop.closure_id == id })
  }

  var ids = List<Text>()
  for hop in @route {
    if not ids.has(hop.closure_id) { ids.push(hop.closure_id) }
  }

  ids
}

// A strand that carries a circuit. A circuit and its backup have the same `pair_id`.
pub data Splice {
  strand: Strand,
  circuit_id: Text,
  circuit_name: Text,
  owner_id: Text,
  pair_id: Text,
}

// Whether the circuit is on that strand, and has that name, owner and primary.
pub spec fn Circuit.carries(self, closure_id: Str, splice: Splice) -> Bool {
  (any hop in @route { hop.closure_id == closure_id and hop.strand == splice.strand })
    and splice.circuit_name == @name
    and splice.owner_id == @owner_id
    and splice.pair_id == (@backs_up else splice.circuit_id)
}

pub fn Circuit.splices_in(self, id: Str, closure_id: Str) -> List<Splice> {
  claim every splice: Splice {
    result.has(splice) == (splice.circuit_id == id and @carries(closure_id, splice))
  }

  @route.filter(hop => hop.closure_id == closure_id).map(hop => Splice {
    strand: hop.strand,
    circuit_id: id,
    circuit_name: @name,
    owner_id: @owner_id,
    pair_id: @backs_up else id,
  })
}
