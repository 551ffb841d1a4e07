// A customer's own circuits, each drawn as the closures that it runs through.
import ../../src/customer { OwnCircuit }
import ./layout { Shell }
import ./swatch { StrandChip }

view CircuitsScreen() at "/circuits" in Shell {
  live circuits = await Server.customer.circuits()

  <title>"Your circuits"</title>
  <h1>"Your circuits"</h1>
  if @circuits.is_empty() {
    <p class="empty">"Your company has no circuits on record."</p>
  }
  for circuit in @circuits { <CircuitCard circuit={circuit}/> }
}

view CircuitCard(circuit: OwnCircuit) {
  <article class="card stack">
    <hgroup>
      <h2>{circuit.name}</h2>
      <p>{circuit.protection}</p>
    </hgroup>
    <ol class="route">
      for stop in circuit.stops {
        <li>
          <strong>{stop.closure}</strong>
          for strand in stop.strands key strand.label() { <StrandChip strand={strand}/> }
        </li>
      }
    </ol>
  </article>
}
