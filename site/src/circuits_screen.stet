// A customer's own circuits, each drawn as the closures that it runs through, and their no-cut
// times.
import ../../src/customer { OwnCircuit }
import ../../src/no_cuts
import ./layout { Shell }
import ./no_cut_dialog { NoCutDialog }
import ./no_cut_table { NoCutTable }
import ./swatch { StrandChip }

view CircuitsScreen() at "/circuits" in Shell {
  live circuits = await Server.customer.circuits()
  live no_cut_times = await Server.no_cuts.own()
  var is_adding = false

  <title>"Your circuits"</title>
  <h1>"Your circuits"</h1>
  if @circuits.is_empty() {
    <p class="empty">"Your company has no circuits on record."</p>
  }
  for circuit in @circuits { <CircuitCard circuit={circuit}/> }
  <section class="no-cut-times">
    <header>
      <hgroup>
        <h2>"No-cut times"</h2>
        <p>
          "Splicers are steered away from these, and can only cut in one if you consent anyway."
        </p>
      </hgroup>
      <button on.click={@is_adding = true}>"Add a no-cut time"</button>
    </header>
    <NoCutTable no_cuts={@no_cut_times} is_own/>
  </section>
  if @is_adding {
    <NoCutDialog circuits={@circuits} on.close={@is_adding = false}/>
  }
}

view CircuitCard(circuit: OwnCircuit) {
  <article class="card stack">
    <hgroup>
      <h2>{circuit.name}</h2>
      <p>{circuit.protection}</p>
    </hgroup>
    <ol class="route">
      for stop in circuit.stops {
        <li>
          <strong>{stop.closure}</strong>
          for strand in stop.strands key strand.label() { <StrandChip strand={strand}/> }
        </li>
      }
    </ol>
  </article>
}
