// Handing a permit over to another splicer.
import calls
import widgets/dialog { Dialog }
import ../../src/handover
import ../../src/sheet { Sheet }
import ./layout { DialogButtons }

// This has a decision of its own, so that the handover which brought a splicer this button doesn't
// stop their first press of it.
pub view HandoverButton(permit: Sheet) {
  live decision = calls.deciding_on(permit.custody)
  var is_choosing = false

  <button class="ghost" on.click={@is_choosing = true}>"Hand over"</button>
  if @is_choosing {
    <HandoverDialog
      permit={permit}
      on.choose={await Server.handover.give(@decision.seen, value)}
      on.close={@is_choosing = false}
    />
  }
}

// `on.choose` is sent the splicer's id.
view HandoverDialog(permit: Sheet, on.choose: Text, on.close) {
  live choices = Server.handover.choices(permit.terms.id)

  fn choose(splicer_id: Text) {
    await on.choose(splicer_id)
    await on.close()
  }

  <Dialog aria-label="Hand this permit over" on.close={on.close()}>
    <h2>"Hand this permit over"</h2>
    <p>"Its splicer is {permit.splicer}."</p>
    match @choices {
      none => <p class="skeleton"></p>
      some([]) => {
        <p class="empty">"There's no other splicer"</p>
        <footer><button type="button" on.click={on.close()}>"Close"</button></footer>
      }
      some(splicers) => <form on.submit={await choose(form)}>
        <div>
          <label>
            "New splicer"
            <select name="splicer_id" required autofocus>
              <option value="">"Choose one"</option>
              for splicer in splicers { <option value={splicer.id}>{splicer.name}</option> }
            </select>
          </label>
        </div>
        <small>
          "It's theirs at once. Its consents and any signature stand, and no customer is told."
        </small>
        <DialogButtons verb="Hand it over" on.cancel={on.close()}/>
      </form>
    }
  </Dialog>
}
