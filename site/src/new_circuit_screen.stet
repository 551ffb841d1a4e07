// Where an admin records a circuit, by marking its strands in each closure along its way.
import router
import ../../src/network
import ../../src/plant { Hop }
import ../../src/survey
import ../../src/trays
import ./layout { Field, Shell }
import ./swatch { StrandChip }
import ./tray_diagram { TrayPicker }

view NewCircuitScreen() at "/new-circuit" in Shell {
  live closures = await Server.network.closures()
  live companies = await Server.network.companies()
  live circuits = await Server.network.circuits()
  var owner_id: Text = @companies.first()?.id else ""
  var closure_id: Text = @closures.first()?.id else ""
  var route: List<Hop> = []
  live layout = Server.trays.of_closure(@closure_id)

  fn toggle(hop: Hop) {
    if @route.has(hop) { @route.retain(other => other != hop) } else { @route.push(hop) }
  }

  <title>"Add a circuit"</title>
  <hgroup>
    <h1>"Add a circuit"</h1>
    <p>
      "Go through the closures on its route in order, and press each spare strand that it uses."
    </p>
  </hgroup>
  <div class="workbench">
    <div class="stack">
      <label class="short">
        "Closure"
        <select value={edit @closure_id}>
          for closure in @closures { <option value={closure.id}>{closure.name}</option> }
        </select>
      </label>
      if @layout is some(shown) {
        <TrayPicker
          trays={shown.trays}
          marked={@route.filter(hop => hop.closure_id == shown.id).map(hop => hop.strand)}
          on.toggle={toggle(Hop { closure_id: shown.id, strand: value })}
        />
      }
    </div>
    // allow(unchecked-edit): It only adds a circuit, and its first owner is just a suggestion.
    <form
      class="card"
      on.submit={
        _ = await Server.survey.add_circuit(@route, form)
        router.push("/network")
      }
    >
      <Field label="Name" name="name" required autocomplete="off"/>
      <label>
        "Owner"
        <select name="owner_id" value={edit @owner_id}>
          for company in @companies { <option value={company.id}>{company.name}</option> }
        </select>
      </label>
      <label>
        "It backs up"
        <select name="backs_up" key={@owner_id}>
          <option value="">"Nothing"</option>
          for circuit in @circuits if circuit.owner_id == @owner_id and circuit.has_one_path {
            <option value={circuit.id}>{circuit.name}</option>
          }
        </select>
      </label>
      <ol class="hops">
        for hop in @route key "{hop.closure_id} {hop.strand.label()}" {
          <li>
            "{@closures.first_where(it => it.id == hop.closure_id)?.name else ""} "
            <StrandChip strand={hop.strand}/>
          </li>
        }
      </ol>
      <button class="primary">"Add the circuit"</button>
    </form>
  </div>
}
