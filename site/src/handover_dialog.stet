// Asks which splicer a permit should go to.
import widgets/dialog { Dialog }
import ../../src/handover
import ../../src/sheet { Sheet }
import ./layout { DialogButtons }

// `on.choose` is sent the splicer's id.
pub view HandoverDialog(permit: Sheet, on.choose: Text, on.close) {
  live choices = Server.handover.choices(permit.terms.id)

  fn choose(splicer_id: Text) {
    await on.choose(splicer_id)
    await on.close()
  }

  <Dialog aria-label="Hand this permit over" on.close={on.close()}>
    <h2>"Hand this permit over"</h2>
    <p>"Its splicer is {permit.splicer}."</p>
    match @choices {
      none => <p class="skeleton"></p>
      some([]) => {
        <p class="empty">"There's no other splicer"</p>
        <footer><button type="button" on.click={on.close()}>"Close"</button></footer>
      }
      some(splicers) => <form on.submit={await choose(form)}>
        <div>
          <label>
            "New splicer"
            <select name="splicer_id" required autofocus>
              <option value="">"Choose one"</option>
              for splicer in splicers { <option value={splicer.id}>{splicer.name}</option> }
            </select>
          </label>
        </div>
        <small>"It's theirs at once. Its consents and any signature stand, and no customer is told."</small>
        <DialogButtons verb="Hand it over" on.cancel={on.close()}/>
      </form>
    }
  </Dialog>
}
