// The network's closures and circuits.
import locale
import time
import extra/data_table { DataTable }
import ../../src/account
import ../../src/network { CircuitRow }
import ../../src/sample
import ../../src/trays
import ./closure_tiles { ClosureTiles }
import ./layout { Field, Shell }
import ./tray_diagram { Trays }

view NetworkScreen() at "/network" in Shell {
  live me = await Server.account.profile()
  live closures = await Server.network.closures()
  live circuits = await Server.network.circuits()

  <title>"Network"</title>
  <h1>"Network"</h1>
  <ClosureTiles closures={@closures} base="/network"/>
  if @closures.is_empty() {
    if @me.role is :admin { <SampleForm/> }
  } else {
    <section>
      <h2>"Circuits"</h2>
      <CircuitTable circuits={@circuits}/>
    </section>
  }
}

view SampleForm() {
  fn load(password: Text, with_jobs: Bool) {
    offset = time.Offset.of((locale.utc_offset(Clock.now()) else 0s).ms() / 60_000) else 0
    await Server.sample.load(password, with_jobs, offset)
  }

  <form class="card short" on.submit={await load(form)}>
    <h2>"Try it on a sample"</h2>
    <p class="muted">
      "It has six closures, five customers, and an account for each kind of person, which you'll find under People. It can't be unloaded, so keep it off a server that's for real work."
    </p>
    <Field
      label="Password for the sample's people"
      name="password"
      type="password"
      required
      autocomplete="new-password"
    />
    <label>
      <input type="checkbox" name="with_jobs" checked/> "Add a week of jobs, with conflicts"
    </label>
    <button class="primary">"Load the sample"</button>
  </form>
}

view CircuitTable(circuits: List<CircuitRow>) {
  live columns = [
    data_table.column("name", "Circuit"),
    data_table.column("owner", "Owner", filter: true),
    data_table.column("protection", "Protection"),
    data_table.column("route", "Route", cell_class: "wrap"),
  ]
  live table = data_table.table(circuits, row => row.id, @columns, default_sort: "owner,name")

  <DataTable table={@table} label="Circuits"/>
}

view ClosureScreen(id: Text) at "/network/{id}" in Shell {
  live closure = await Server.trays.of_closure(id)

  <title>{@closure.name}</title>
  <hgroup><h1>{@closure.name}</h1><p>{@closure.place}</p></hgroup>
  <Trays trays={@closure.trays}/>
}
