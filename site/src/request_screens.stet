// Requesting a permit: first the closure, and then the strands and the window, which can be
// changed later.
import calls
import router
import widgets/toasts
import ../../share/job { Plan }
import ../../src/network
import ../../src/planning
import ../../src/sheet { Sheet, Terms }
import ../../src/trays
import ./closure_tiles { ClosureTiles }
import ./layout { Shell }
import ./plan_editor { PlanEditor }

view ChooseClosure() at "/request" in Shell {
  live closures = await Server.network.closures()

  <title>"Request a permit"</title>
  <h1>"Which closure will you open?"</h1>
  <ClosureTiles closures={@closures} base="/request"/>
}

view RequestScreen(closure_id: Text) at "/request/{closure_id}" in Shell {
  live closure = await Server.trays.of_closure(closure_id)

  <title>"Request a permit for {@closure.name}"</title>
  <hgroup>
    <h1>"Request a permit for {@closure.name}"</h1>
    <p>{@closure.place}</p>
  </hgroup>
  <PlanEditor
    closure={@closure}
    key={closure_id}
    saved={none}
    on.send={
      id = await Server.planning.request(closure_id, value.work, value.plan)
      toasts.show("{id} has been sent for approval.", kind: :success)
      router.push("/permits/{id}")
    }
  />
}

view ChangeScreen(id: Text) at "/permits/{id}/change" in Shell {
  live permit = await Server.sheet.one(id)

  <title>"Change {id}"</title>
  <hgroup>
    <h1>"Change the job at {@permit.closure}"</h1>
    <p>"Adding strands asks their owners afresh. Moving the window asks everyone."</p>
  </hgroup>
  if @permit.steps.has(:revise) {
    <ChangeForm permit={@permit}/>
  } else {
    <p class="empty">"Only its splicer can change a permit, and only before work starts."</p>
  }
}

view ChangeForm(permit: Sheet) {
  live layout = Server.trays.of_closure(permit.closure_id)

  // The officer's decision as the splicer knows it. A later one may be drawn out of their view, so
  // it only counts as seen once it has stopped a press.
  var known = copy permit.decision

  fn save(plan: Plan) {
    // The reason for a sending back that they haven't seen is left out on purpose. The server then
    // refuses the save as out of date, just as it does if this page hasn't heard of it yet.
    objection: Text? = if permit.decision == @known { permit.terms.objection } else { none }

    // allow(unchecked-edit): The form's draft stops to point out a change to the plan.
    seen = calls.Seen.of(Terms { ..permit.terms, objection })
    await Server.planning.revise(seen, plan) catch refusal {
      if refusal.code == "changed_elsewhere" { await stop_if_newly_sent_back() }
      fail refusal
    }
  }

  // Fails with the reason, which the form shows beside its button. The next press then saves.
  fn stop_if_newly_sent_back() {
    latest = await Server.sheet.one(permit.terms.id)
    if latest.decision is not :sent_back(by, reason) or latest.decision == @known { return }
    @known = latest.decision
    fail calls.invalid(
      "Nothing was saved, because {by.name} has sent this back: “{reason}” Press again to return it to the duty officer."
    )
  }

  if permit.terms.objection is some(reason) {
    <div class="alert danger"><p><strong>"Sent back: "</strong>{reason}</p></div>
  }
  if @layout is some(closure) {
    <PlanEditor
      closure={closure}
      key={permit.terms.id}
      saved={copy permit}
      on.send={
        await save(value.plan)
        toasts.show("The change is saved.", kind: :success)
        router.push("/permits/{permit.terms.id}")
      }
    />
  }
}
