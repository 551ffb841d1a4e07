// Requesting a permit: first the closure, and then the strands and the window.
import router
import ../../share/job { Work }
import ../../src/network
import ../../src/planning
import ../../src/trays
import ./closure_tiles { ClosureTiles }
import ./layout { Shell }
import ./plan_editor { PlanEditor }

view ChooseClosure() at "/request" in Shell {
  live closures = await Server.network.closures()

  <title>"Request a permit"</title>
  <h1>"Which closure will you open?"</h1>
  <ClosureTiles closures={@closures} base="/request"/>
}

view RequestScreen(closure_id: Text) at "/request/{closure_id}" in Shell {
  live closure = await Server.trays.of_closure(closure_id)
  var work = Work.repair

  <title>"Request a permit for {@closure.name}"</title>
  <hgroup>
    <h1>"Request a permit for {@closure.name}"</h1>
    <p>{@closure.place}</p>
  </hgroup>
  <PlanEditor
    closure={@closure}
    on.send={
      id = await Server.planning.request(closure_id, @work, value)
      router.push("/permits/{id}")
    }
  >
    <label>
      "Work"
      <select value={edit @work}>
        for kind in Work.all key kind { <option value={kind}>{kind.label}</option> }
      </select>
    </label>
  </PlanEditor>
}
