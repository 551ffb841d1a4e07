// The last step of the route, with the duty officer's buttons.
import calls
import ../../src/sheet { Sheet }
import ../../src/signing
import ./reason_dialog { ReasonDialog }
import ./times

pub view OfficerCard(permit: Sheet) {
  live decision = calls.deciding_on(permit.terms)
  live has_every_consent =
    permit.parties.all(it => not it.is_asked or it.verdict is some(:consented))
  live is_blocked = permit.conflicts.any(conflict => conflict.is_blocking())
  var is_sending_back = false

  <section class="card stack officer">
    <h2>"Duty officer " <small>"signs last"</small></h2>
    match permit.decision {
      :signed(by) => <p class="status success">
        "Signed by {by.name}, {times.day_and_clock(by.at)}"
      </p>
      :sent_back(by, reason) => {
        <p class="status danger">"Sent back by {by.name}, {times.day_and_clock(by.at)}"</p>
        <blockquote>{reason}</blockquote>
      }
      :pending if permit.status is :lapsed | :withdrawn => <p class="status">"Not signed"</p>
      :pending if not @has_every_consent => <p class="status">
        "Asked once every owner has consented"
      </p>
      :pending if @is_blocked => <p class="status danger">"Can't sign while there's a conflict"</p>
      :pending => <p class="status warning">"Waiting for a signature"</p>
    }
    if permit.signed_notes is some(notes) and notes != permit.terms.plan.notes {
      <SignedNotes notes={notes}/>
    }
    if permit.steps.has(:sign) or permit.steps.has(:send_back) {
      <div class="row">
        if permit.steps.has(:sign) {
          <button
            class="primary"
            disabled={not @has_every_consent or @is_blocked}
            on.click={await Server.signing.sign(@decision.seen)}
          >
            "Sign the permit"
          </button>
        }
        if permit.steps.has(:send_back) {
          <button on.click={@is_sending_back = true}>"Send back"</button>
        }
      </div>
    }
    if @is_sending_back {
      <ReasonDialog
        title="Send this permit back"
        hint="Only the crew reads this. Any signature is canceled, and the owners' answers stand."
        verb="Send to the splicer"
        on.send={await Server.signing.send_back(@decision.seen, value)}
        on.close={@is_sending_back = false}
      />
    }
  </section>
}

view SignedNotes(notes: Str) {
  <div class="signed-notes">
    <p class="status warning">"The notes have changed since this was signed"</p>
    if notes.is_blank() {
      <small>"There were no notes then."</small>
    } else {
      <small>"The signed notes were:"</small>
      <blockquote>{notes}</blockquote>
    }
  </div>
}
