// What the splicer does with a permit, and what a duty officer can do in their place.
import calls
import widgets/dialog { Dialog }
import ../../src/field_work
import ../../src/sheet { Sheet }
import ./handover_button { HandoverButton }
import ./layout { DialogButtons }

pub view PermitButtons(permit: Sheet) {
  live id = permit.terms.id
  live decision = calls.deciding_on(permit.terms)
  var is_finishing = false

  action withdraw() {
    skip if running

    detail = "Its owners are told that the job is off. This can't be undone."
    if await dialog.confirm(
      "Withdraw {@id}?",
      detail: detail,
      accept: "Withdraw it",
      is_destructive: true,
    ) {
      await Server.field_work.withdraw(@decision.seen)
    }
  }

  <div class="row">
    if permit.steps.has(:withdraw) {
      <button class="ghost" on.click={withdraw()}>"Withdraw"</button>
    }
    if permit.steps.has(:hand_over) { <HandoverButton permit={permit}/> }
    if permit.steps.has(:revise) { <a class="button" href="/permits/{@id}/change">"Change"</a> }
    if permit.steps.has(:start) {
      <button
        class="primary"
        disabled={not permit.has_begun}
        on.click={await Server.field_work.start(@decision.seen)}
      >
        if permit.has_begun { "Open the closure" } else { "The window hasn't opened" }
      </button>
    }
    if permit.steps.has(:finish) {
      <button class="primary" on.click={@is_finishing = true}>"Finish the job"</button>
    }
  </div>
  if @is_finishing {
    <FinishDialog id={@id} on.close={@is_finishing = false}/>
  }
}

view FinishDialog(id: Str, on.close) {
  <Dialog aria-label="Finish the job" on.close={on.close()}>
    <h2>"Is every strand back in service?"</h2>
    <form
      on.submit={
        await Server.field_work.finish(id, form)
        on.close()
      }
    >
      <div>
        <label>"Report for the crew" <textarea name="report" rows="3" autofocus></textarea></label>
      </div>
      <small>"Once it's finished, other jobs may cut these circuits' backups."</small>
      <DialogButtons verb="Yes, it's finished" on.cancel={on.close()}/>
    </form>
  </Dialog>
}
