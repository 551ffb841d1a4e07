// The network's closures, circuits, companies and no-cut times.
import locale
import time
import ../../src/account
import ../../src/network
import ../../src/sample
import ../../src/survey { ClosureForm }
import ../../src/trays
import ./circuit_table { CircuitTable }
import ./closure_tiles { ClosureTiles }
import ./company_table { CompanyTable }
import ./layout { Field, Shell }
import ./no_cut_table { NoCutTable }
import ./survey_dialogs { ClosureDialog, NewClosureDialog, NewCompanyDialog }
import ./tray_diagram { Trays }

view NetworkScreen() at "/network" in Shell {
  live me = await Server.account.profile()
  live closures = await Server.network.closures()
  live circuits = await Server.network.circuits()
  live companies = await Server.network.companies()
  live no_cut_times = await Server.network.no_cut_times()
  live is_admin = @me.role is :admin
  var is_adding_closure = false
  var is_adding_company = false

  <title>"Network"</title>
  <header>
    <h1>"Network"</h1>
    if @is_admin {
      <div class="row">
        <button on.click={@is_adding_closure = true}>"Add a closure"</button>
        <button on.click={@is_adding_company = true}>"Add a company"</button>
        if not @closures.is_empty() and not @companies.is_empty() {
          <a class="button" href="/new-circuit">"Add a circuit"</a>
        }
      </div>
    }
  </header>
  <ClosureTiles closures={@closures} base="/network"/>
  if @is_admin and @closures.is_empty() and @companies.is_empty() { <SampleForm/> }
  if not @circuits.is_empty() {
    <section>
      <h2>"Circuits"</h2>
      <CircuitTable circuits={@circuits} may_edit={@is_admin}/>
    </section>
  }
  if not @companies.is_empty() {
    <section>
      <h2>"Companies"</h2>
      <CompanyTable companies={@companies} may_edit={@is_admin}/>
    </section>
    <section class="no-cut-times">
      <h2>"No-cut times"</h2>
      <NoCutTable no_cuts={@no_cut_times} is_own={false}/>
    </section>
  }
  if @is_adding_closure { <NewClosureDialog on.close={@is_adding_closure = false}/> }
  if @is_adding_company { <NewCompanyDialog on.close={@is_adding_company = false}/> }
}

view SampleForm() {
  fn load(password: Text, with_jobs: Bool) {
    offset = time.Offset.of((locale.utc_offset(Clock.now()) else 0s).ms() / 60_000) else 0
    await Server.sample.load(password, with_jobs, offset)
  }

  <form class="card short centered" on.submit={await load(form)}>
    <h2>"Try it on a sample"</h2>
    <p class="muted">
      "It has six closures, five customers, and an account for each kind of person, which you'll find under People. It can't be unloaded, so keep it off a server that's for real work."
    </p>
    <Field
      label="Password for the sample's people"
      name="password"
      type="password"
      required
      autocomplete="new-password"
    />
    <label>
      <input type="checkbox" name="with_jobs" checked/> "Add a week of jobs, with conflicts"
    </label>
    <button class="primary">"Load the sample"</button>
  </form>
}

view ClosureScreen(id: Text) at "/network/{id}" in Shell {
  live me = await Server.account.profile()
  live closure = await Server.trays.of_closure(id)
  var is_editing = false

  <title>{@closure.name}</title>
  <header>
    <hgroup><h1>{@closure.name}</h1><p>{@closure.place}</p></hgroup>
    if @me.role is :admin { <button on.click={@is_editing = true}>"Edit"</button> }
    if @me.role is :splicer {
      <a class="button primary" href="/request/{id}">"Request a permit"</a>
    }
  </header>
  <Trays trays={@closure.trays}/>
  if @is_editing {
    saved = ClosureForm {
      name: @closure.name,
      place: @closure.place,
      tray_count: @closure.trays.size,
    }
    <ClosureDialog id={id} saved={saved} on.close={@is_editing = false}/>
  }
}
