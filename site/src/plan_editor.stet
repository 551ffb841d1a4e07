// Where a splicer marks strands and proposes a window, and sees at once who would be asked.
import calls
import locale
import ../../share/job { Plan, Span }
import ../../share/strands { Strand }
import ../../share/words { Remark }
import ../../src/preview { Preview }
import ../../src/sheet { Party, Terms }
import ../../src/trays { Layout }
import ./conflict_list { ConflictList }
import ./tray_diagram { TrayPicker }
import ./window_fields { suggestion, Typed, typed_from, WindowFields }

// `saved` is none for a new request, and `children` are any further fields.
pub view PlanEditor(closure: Layout, saved: Terms?, on.send: Plan, children: view()) {
  var marked: List<Strand> = saved?.plan.strands else []
  var typed = if saved is some(terms) {
    typed_from(terms.plan.window)
  } else {
    suggestion(Clock.now())
  }

  var notes: Text = saved?.plan.notes else ""
  live window = window_of(@typed, saved?.plan.window)
  live latest = Server.preview.of_plan(closure.id, saved?.id, @marked, @window)
  live shown = calls.keep_previous(@latest)

  fn toggle(strand: Strand) {
    if @marked.has(strand) {
      @marked.retain(other => other != strand)
    } else {
      @marked.push(strand)
    }
  }

  fn plan() -> Plan {
    Plan {
      strands: @marked,
      window: @window else fail calls.invalid("Enter a date and both times."),
      notes: Remark.of(@notes) else fail calls.invalid("Keep the notes to 1,000 characters."),
    }
  }

  <div class="workbench">
    <TrayPicker trays={closure.trays} marked={@marked} on.toggle={toggle(value)}/>
    <form class="card" on.submit={await on.send(plan())}>
      children()
      <WindowFields typed={edit @typed}/>
      <label>
        "Notes for the crew"
        <textarea rows="2" placeholder="Customers never see these" value={edit @notes}></textarea>
      </label>
      if @marked.is_empty() {
        <p class="empty">"Press each strand that you'll cut."</p>
      } else if @shown.value is some(routing) {
        <Routing outcome={routing} count={@marked.size}/>
      }
      <button class="primary">
        if saved is none { "Send for approval" } else { "Save and send" }
      </button>
    </form>
  </div>
}

// Fields that are left alone stand for the saved window exactly. Reading them back could move it,
// as in the hour that's repeated when the clocks change, and that would clear every consent.
fn window_of(typed: Typed, saved: Span?) -> Span? {
  if saved is some(window) and typed_from(window) == typed { saved } else { typed.window() }
}

view Routing(outcome: Preview, count: Int) {
  <dl class="routing" aria-live="polite">
    <dt>"Cuts"</dt>
    <dd>{count.with_noun("strand", "strands")}</dd>
    <dt>"Must agree"</dt>
    <dd>{names(outcome.parties, is_asked: true)}</dd>
    <dt>"Warned"</dt>
    <dd>{names(outcome.parties, is_asked: false)}</dd>
    <dt>"Signs last"</dt>
    <dd>"The duty officer"</dd>
  </dl>
  if outcome.cancels_signature or not outcome.asked_afresh.is_empty() {
    <div class="alert warning cost">
      <p>
        if outcome.cancels_signature { "This cancels the duty officer's signature. " }
        if not outcome.asked_afresh.is_empty() {
          "{locale.list(outcome.asked_afresh)} will be asked afresh."
        }
      </p>
    </div>
  }
  <ConflictList conflicts={outcome.conflicts}/>
}

fn names(parties: [Party], is_asked: Bool) -> Text {
  chosen = parties.filter(party => party.is_asked == is_asked).map(party => party.company.name)
  if chosen.is_empty() { "Nobody" } else { chosen.join(", ") }
}
