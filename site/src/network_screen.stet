// The network's closures and circuits.
import extra/data_table { DataTable }
import ../../share/strands { jacket, strands_of }
import ../../src/account
import ../../src/network { CircuitRow, ClosureCard }
import ../../src/sample
import ./layout { Field, Shell }

view NetworkScreen() at "/network" in Shell {
  live me = await Server.account.profile()
  live closures = await Server.network.closures()
  live circuits = await Server.network.circuits()

  <title>"Network"</title>
  <h1>"Network"</h1>
  if @closures.is_empty() {
    <p class="empty">"There are no closures yet."</p>
    if @me.role is :admin { <SampleForm/> }
  } else {
    <ul class="closures">
      for closure in @closures { <ClosureTile closure={closure}/> }
    </ul>
    <section>
      <h2>"Circuits"</h2>
      <CircuitTable circuits={@circuits}/>
    </section>
  }
}

view SampleForm() {
  <form class="card short" on.submit={await Server.sample.load(form)}>
    <h2>"Try it on a sample"</h2>
    <p class="muted">
      "It has six closures, five customers, and an account for each kind of person, which you'll find under People. It can't be unloaded, so keep it off a server that's for real work."
    </p>
    <Field
      label="Password for the sample's people"
      name="password"
      type="password"
      required
      autocomplete="new-password"
    />
    <button class="primary">"Load the sample"</button>
  </form>
}

// Has a row of dots for each tray, in which the strands that carry a circuit are colored.
view ClosureTile(closure: ClosureCard) {
  <li class="card closure">
    <div>
      <h2>{closure.name}</h2>
      <p class="muted">{closure.place}</p>
      <small>
        "{closure.tray_count.with_noun("tray", "trays")}, {closure.in_use.size.with_noun("live strand", "live strands")}"
      </small>
    </div>
    <div class="dots" aria-hidden="true">
      for tray in 1..=closure.tray_count {
        for strand in strands_of(tray) key strand.fiber {
          <i
            class.live={closure.in_use.has(strand)}
            style.--jacket={jacket(strand.fiber).color}
          ></i>
        }
      }
    </div>
  </li>
}

view CircuitTable(circuits: List<CircuitRow>) {
  live columns = [
    data_table.column("name", "Circuit"),
    data_table.column("owner", "Owner", filter: true),
    data_table.column("protection", "Protection"),
    data_table.column("route", "Route", cell_class: "wrap"),
  ]
  live table = data_table.table(circuits, row => row.id, @columns, default_sort: "owner,name")

  <DataTable table={@table} label="Circuits"/>
}
