// Where an admin records a circuit, by marking its strands in each closure along its way.
import drafts
import editing { Draft }
import router
import ../../share/words { Name }
import ../../src/network
import ../../src/plant { Hop }
import ../../src/survey
import ../../src/trays
import ./layout { Field, Shell }
import ./swatch { StrandChip }
import ./tray_diagram { TrayPicker }

data NewCircuit { name: Name, owner_id: Text, backs_up: Text?, route: List<Hop> }

view NewCircuitScreen() at "/new-circuit" in Shell {
  live closures = await Server.network.closures()
  live companies = await Server.network.companies()
  live circuits = await Server.network.circuits()
  var closure_id: Text = @closures.first()?.id else ""
  var draft =
    Draft<NewCircuit>.blank().preset((edit new) => new.owner_id.set(@companies.first()?.id else ""))
  live route = @draft.route.filter_map(hop => hop.value())
  live owner_id = @draft.owner_id.text()
  live layout = Server.trays.of_closure(@closure_id)

  fn toggle(hop: Hop) {
    if @route.has(hop) {
      @draft.route.retain(other => other.value() != hop)
    } else {
      @draft.route.push(Draft.of(hop))
    }
  }

  fn add(circuit: NewCircuit) {
    _ = await Server.survey.add_circuit(
      circuit.route, circuit.name, circuit.owner_id, circuit.backs_up,
    )
  }

  <title>"Add a circuit"</title>
  <hgroup>
    <h1>"Add a circuit"</h1>
    <p>
      "Go through the closures on its route in order, and press each spare strand that it uses."
    </p>
  </hgroup>
  <div class="workbench">
    <div class="stack">
      <label class="short">
        "Closure"
        <select value={edit @closure_id}>
          for closure in @closures { <option value={closure.id}>{closure.name}</option> }
        </select>
      </label>
      if @layout is some(shown) {
        <TrayPicker
          trays={shown.trays}
          marked={@route.filter(hop => hop.closure_id == shown.id).map(hop => hop.strand)}
          on.toggle={toggle(Hop { closure_id: shown.id, strand: value })}
        />
      }
    </div>
    <form
      class="card"
      edits={edit @draft}
      key={1}
      on.submit={
        await add(form)
        form.reset()
        router.push("/network")
      }
    >
      <Field label="Name" value={edit @draft.name} required autocomplete="off"/>
      <label>
        "Owner"
        <select value={edit @draft.owner_id} on.change={@draft.backs_up.set(none)}>
          for company in @companies { <option value={company.id}>{company.name}</option> }
        </select>
      </label>
      <label>
        "It backs up"
        <select name="backs_up" value={edit @draft.backs_up}>
          <option value="">"Nothing"</option>
          for circuit in @circuits if circuit.owner_id == @owner_id and circuit.has_one_path {
            <option value={circuit.id}>{circuit.name}</option>
          }
        </select>
      </label>
      <ol class="hops">
        for hop in @route key "{hop.closure_id} {hop.strand.label()}" {
          <li>
            "{@closures.first_where(it => it.id == hop.closure_id)?.name else ""} "
            <StrandChip strand={hop.strand}/>
          </li>
        }
      </ol>
      <drafts.Autosave name="circuit"/>
      <button class="primary">"Add the circuit"</button>
    </form>
  </div>
}
