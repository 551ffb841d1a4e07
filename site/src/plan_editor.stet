// Where a splicer marks strands and proposes a window, and sees at once who would be asked.
import calls
import drafts
import editing { Draft }
import form_state
import locale
import router
import time { Date, TimeOfDay }
import ../../share/job { dates_tried, Plan, Span, Work }
import ../../share/strands { Strand }
import ../../share/words { Remark }
import ../../src/preview { Preview }
import ../../src/sheet { Party, Sheet }
import ../../src/trays { Layout }
import ./conflict_list { ConflictList }
import ./no_cut_list { NoCutList }
import ./times
import ./tray_diagram { TrayPicker }
import ./window_fields { Typed, typed_from, WindowFields }

// All that the form holds. It's one draft, so that it's kept if the page is left, and so that the
// parts which are left alone follow the saved permit.
data Sketch { work: Work, strands: List<Strand>, typed: Typed, notes: Remark }

fn sketch_of(saved: Sheet?) -> Sketch {
  permit = saved else return blank_sketch()
  Plan { strands, window, notes } = permit.terms.plan
  Sketch { work: permit.work, strands, typed: typed_from(window), notes }
}

// A kept draft only goes back into a form that starts as its own did. So a new request always
// starts with no date, and tomorrow is only shown in its place. See `keep_date` for when that's
// stored.
fn blank_sketch() -> Sketch {
  typed = Typed { date: none, start: TimeOfDay.of(23, 0, 0), end: TimeOfDay.of(3, 0, 0) }
  Sketch { work: :repair, strands: [], typed, notes: "" }
}

// The draft as the form shows it. The suggestion only stands in for a date that it has never had.
fn with_suggestion(take draft: Draft<Sketch>, suggested: Date?) -> Draft<Sketch> {
  if draft.typed.date == Draft.of(blank_sketch()).typed.date { draft.typed.date.set(suggested) }
  draft
}

pub data Request { work: Work, plan: Plan }

// `saved` is none for a new request.
pub view PlanEditor(closure: Layout, saved: Sheet?, on.send: Request) {
  var draft = Draft.of(sketch_of(saved))
  var tomorrow = locale.local_date(Clock.now())?.plus_days(1)  // which gives owners a day to answer
  live dated = with_suggestion(@draft, @tomorrow)
  live has_entries = @dated != with_suggestion(Draft.of(blank_sketch()), @tomorrow)
  live marked = @draft.strands.filter_map(strand => strand.value())
  live window = window_of(@dated.typed.value(), saved?.terms.plan.window)
  live later = later_windows(@dated.typed.value(), saved?.terms.plan.window)
  live latest = Server.preview.of_plan(
    closure.id,
    saved?.terms.id,
    @marked,
    @window,
    later: @later.map(it => it.window),
  )
  live shown = calls.keep_previous(@latest)

  // The suggested date joins the draft with the first entry, so that it's the same on a later day.
  // It leaves again if every entry is taken back.
  task keep_date {
    run while saved is none
    restart on @has_entries

    @draft.typed = if @has_entries { @dated.typed } else { Draft.of(blank_sketch().typed) }
  }

  // A date that's cleared has to differ from none, or the suggestion would come back.
  fn enter_date(text: Str) {
    if text.is_empty() {
      editing.enter_invalid(edit @draft.typed.date, "")
    } else {
      editing.enter(edit @draft.typed.date, text)
    }
  }

  fn toggle(strand: Strand) {
    if @marked.has(strand) {
      @draft.strands.retain(other => other.value() != strand)
    } else {
      @draft.strands.push(Draft.of(strand))
    }
  }

  fn request(change: calls.Edit<Sketch>) -> Request {
    sketch = form_state.typed(change)
    chosen = @window else fail calls.invalid("Enter a date and both times.")
    Request {
      work: sketch.work,
      plan: Plan { strands: sketch.strands, window: chosen, notes: sketch.notes },
    }
  }

  <div class="workbench">
    <TrayPicker trays={closure.trays} marked={@marked} on.toggle={toggle(value)}/>
    <form
      class="card"
      edits={edit @draft}
      key={saved?.terms.id else closure.id}
      on.submit={
        await on.send(request(form))
        form.reset()
      }
    >
      if saved is some(permit) {
        <h2>{permit.work.label}</h2>
      } else {
        <label>
          "Work"
          <select value={edit @draft.work}>
            for kind in Work.all key kind { <option value={kind}>{kind.label}</option> }
          </select>
        </label>
      }
      <WindowFields typed={edit @draft.typed} shown={@dated.typed} on.date={enter_date(value)}/>
      <div>
        <label>
          "Notes for the crew"
          <textarea
            rows="2"
            placeholder="Customers never see these"
            value={edit @draft.notes}
          ></textarea>
        </label>
      </div>
      if @marked.is_empty() {
        <p class="empty">"Press each strand that you'll cut."</p>
      } else if @shown.value is some(routing) {
        <Routing outcome={routing} count={@marked.size}/>
        // An offer for an earlier plan may not be clear for this one, so none is kept meanwhile.
        if @latest?.offers is some(windows) {
          <Offers
            offers={@later.filter(it => windows.has(it.window))}
            on.choose={@draft.typed.date.set(value)}
          />
        }
      }
      <drafts.Autosave name="plan"/>
      <button class="primary">
        if saved is none { "Send for approval" } else { "Save and send" }
      </button>
      if saved is some(permit) {
        <button
          type="button"
          on.click={
            form.reset()
            router.push("/permits/{permit.terms.id}")
          }
        >
          "Cancel"
        </button>
      }
    </form>
  </div>
}

// Fields that are left alone stand for the saved window exactly. Reading them back could move it,
// as in the hour that's repeated when the clocks change, and that would clear every consent.
fn window_of(typed: Typed?, saved: Span?) -> Span? {
  if saved is some(window) and typed == typed_from(window) { saved } else { typed?.window() }
}

data Dated { key date: Date, window: Span }

// What the window would be if only its date were changed, to each of the next ones.
fn later_windows(typed: Typed?, saved: Span?) -> List<Dated> {
  fields = typed else return []
  List.filled_by(dates_tried, i => i + 1).filter_map(days => {
    date = try fields.date?.plus_days(days)
    Dated { date, window: try window_of(Typed { ..fields, date }, saved) }
  })
}

view Offers(offers: List<Dated>, on.choose: Date) {
  <div class="offers" role="group" aria-label="Clear windows">
    if offers.is_empty() {
      <p class="muted">"No clear window in the next {dates_tried} days"</p>
    } else {
      <small>"Clear windows"</small>
      for offer in offers {
        <button type="button" on.click={on.choose(offer.date)}>{times.window(offer.window)}</button>
      }
    }
  </div>
}

view Routing(outcome: Preview, count: Int) {
  <dl class="routing" aria-live="polite">
    <dt>"Cuts"</dt>
    <dd>{count.with_noun("strand", "strands")}</dd>
    <dt>"Must agree"</dt>
    <dd>{names(outcome.parties, is_asked: true)}</dd>
    <dt>"Warned"</dt>
    <dd>{names(outcome.parties, is_asked: false)}</dd>
    <dt>"Signs last"</dt>
    <dd>"The duty officer"</dd>
  </dl>
  if outcome.cancels_signature or not outcome.asked_afresh.is_empty() {
    <div class="alert warning cost">
      <p>
        if outcome.cancels_signature { "This cancels the duty officer's signature. " }
        if not outcome.asked_afresh.is_empty() {
          "{locale.list(outcome.asked_afresh)} will be asked afresh."
        }
      </p>
    </div>
  }
  <NoCutList no_cuts={outcome.no_cuts}/>
  <ConflictList conflicts={outcome.conflicts}/>
}

fn names(parties: [Party], is_asked: Bool) -> Text {
  chosen = parties.filter(party => party.is_asked == is_asked).map(party => party.company.name)
  if chosen.is_empty() { "Nobody" } else { chosen.join(", ") }
}
