// Where a splicer marks strands and proposes a window, and sees at once who would be asked.
import calls
import ../../share/job { Plan, Span }
import ../../share/strands { Strand }
import ../../share/words { Remark }
import ../../src/planning { Preview }
import ../../src/sheet { Party }
import ../../src/trays { Layout }
import ./conflict_list { ConflictList }
import ./tray_diagram { TrayPicker }
import ./window_fields { WindowFields }

// `children` are any further fields.
pub view PlanEditor(closure: Layout, on.send: Plan, children: view()) {
  var marked: List<Strand> = []
  var typed = window_fields.suggestion(Clock.now())
  var notes = ""
  live window = @typed.window()
  live latest = Server.planning.preview(closure.id, @marked, @window)
  live preview = calls.keep_previous(@latest)

  fn toggle(strand: Strand) {
    if @marked.has(strand) {
      @marked.retain(other => other != strand)
    } else {
      @marked.push(strand)
    }
  }

  fn plan() -> Plan {
    Plan {
      strands: @marked,
      window: @window else fail calls.invalid("Enter a date and both times."),
      notes: Remark.of(@notes) else fail calls.invalid("Keep the notes to 1,000 characters."),
    }
  }

  <div class="workbench">
    <TrayPicker trays={closure.trays} marked={@marked} on.toggle={toggle(value)}/>
    <form class="card" on.submit={await on.send(plan())}>
      children()
      <WindowFields typed={edit @typed}/>
      <label>
        "Notes for the crew"
        <textarea rows="2" placeholder="Customers never see these" value={edit @notes}></textarea>
      </label>
      if @marked.is_empty() {
        <p class="empty">"Press each strand that you'll cut."</p>
      } else if @preview.value is some(routing) {
        <Routing preview={routing} count={@marked.size}/>
      }
      <button class="primary">"Send for approval"</button>
    </form>
  </div>
}

view Routing(preview: Preview, count: Int) {
  <dl class="routing" aria-live="polite">
    <dt>"Cuts"</dt>
    <dd>{count.with_noun("strand", "strands")}</dd>
    <dt>"Must agree"</dt>
    <dd>{names(preview.parties, is_asked: true)}</dd>
    <dt>"Warned"</dt>
    <dd>{names(preview.parties, is_asked: false)}</dd>
    <dt>"Signs last"</dt>
    <dd>"The duty officer"</dd>
  </dl>
  <ConflictList conflicts={preview.conflicts}/>
}

fn names(parties: [Party], is_asked: Bool) -> Text {
  chosen = parties.filter(party => party.is_asked == is_asked).map(party => party.company.name)
  if chosen.is_empty() { "Nobody" } else { chosen.join(", ") }
}
