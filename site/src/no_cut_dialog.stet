// Where a contact adds a no-cut time, once they've seen which consents that takes back.
import calls
import locale
import text_search
import time { TimeOfDay }
import widgets/combobox { Combobox }
import widgets/dialog { Dialog }
import ../../share/job { Span }
import ../../share/schedule { Schedule, Weekday, Weekly }
import ../../share/words { Detail }
import ../../src/customer { OwnCircuit }
import ../../src/no_cuts { NoCutForm, Stake }
import ./layout { DialogButtons, Field }
import ./times

type Repeat = once | weekly

// The fields that aren't drawn for the chosen `repeat` are none or empty.
data Typed {
  circuit_id: Text?,
  repeat: Repeat,
  start: Moment?,
  end: Moment?,
  days: List<Weekday>,
  from: TimeOfDay?,
  until: TimeOfDay?,
  zone: Text?,
  reason: Detail,
}

fn Typed.schedule(self) -> Schedule {
  match (@repeat, @start, @end, @from, @until) {
    (:once, some(start), some(end), _, _) => {
      if end <= start {
        fail calls.invalid("It has to end after it starts.", field: "end")
      }

      :once(Span { start, end })
    }
    (:weekly, _, _, some(from), some(until)) =>
      :weekly(Weekly { days: @days, from, until, zone: (@zone else "").trim() })
    else => fail calls.invalid("Enter both times.")
  }
}

pub view NoCutDialog(circuits: List<OwnCircuit>, on.close) {
  var repeat = Repeat.once
  var reviewing: NoCutForm? = none

  fn review(typed: Typed) {
    no_cut = NoCutForm {
      circuit_id: typed.circuit_id,
      schedule: typed.schedule(),
      reason: typed.reason,
    }

    _ = await Server.no_cuts.at_stake(no_cut)  // so that a refusal is shown beside the fields
    @reviewing = no_cut
  }

  <Dialog aria-label="Add a no-cut time" on.close={on.close()}>
    <h2>"Add a no-cut time"</h2>
    if @reviewing is some(no_cut) {
      <Review no_cut={no_cut} circuits={circuits} on.back={@reviewing = none} on.add={on.close()}/>
    }
    <form hidden={@reviewing is not none} on.submit={await review(form)}>
      <label>
        "Covers"
        <select name="circuit_id">
          <option value="">"All circuits, including any later ones"</option>
          for circuit in circuits { <option value={circuit.id}>{circuit.name}</option> }
        </select>
      </label>
      <label>
        "Repeats"
        <select name="repeat" value={edit @repeat}>
          <option value="once">"Once"</option>
          <option value="weekly">"Weekly"</option>
        </select>
      </label>
      if @repeat is :once {
        <Field label="Starts" name="start" type="datetime-local" required/>
        <Field label="Ends" name="end" type="datetime-local" required/>
        <small>"These are on your own clock ({times.zone_name()})."</small>
      } else {
        <WeeklyFields/>
      }
      <Field label="Reason, which the crew will read (optional)" name="reason" autocomplete="off"/>
      <DialogButtons verb="Continue" on.cancel={on.close()}/>
    </form>
  </Dialog>
}

view WeeklyFields() {
  var zone: Text = locale.zone_name() else ""
  live zones = Server.no_cuts.zone_names()
  live matches = (@zones else []).filter(
    name => text_search.contains(name.replace("_", " "), @zone.replace("_", " "))
  )

  <fieldset name="days" class="weekdays">
    <legend>"Starts on"</legend>
    for day in Weekday.all key day {
      <label><input type="checkbox" name="days" value={day.name}/> {day.plural}</label>
    }
  </fieldset>
  <div class="clock-times">
    <Field label="From" name="from" type="time" required/>
    <Field label="Until" name="until" type="time" required/>
  </div>
  <small>"An end that isn't after the start is on the next day."</small>
  <div>
    <label>
      "Time zone"
      <Combobox
        name="zone"
        required
        text={@zone}
        options={@matches[..min(@matches.size, 50)]}
        on.input={@zone = value}
        on.pick={@zone = value}
      >
        view row(name) { {name} }
      </Combobox>
    </label>
  </div>
}

view Review(no_cut: NoCutForm, circuits: List<OwnCircuit>, on.back, on.add) {
  live stakes = Server.no_cuts.at_stake(no_cut)
  live covered = circuits.first_where(it => it.id == no_cut.circuit_id)?.name else "All circuits"

  <div class="stack review">
    <p><strong>"{@covered}: "</strong>{times.schedule(no_cut.schedule)}</p>
    if @stakes.failure is some(refusal) {
      <p class="danger">{refusal.message}</p>
      <button on.click={on.back()}>"Back"</button>
    } else if @stakes is some(jobs) {
      <Stakes no_cut={no_cut} jobs={jobs} on.back={on.back()} on.add={on.add()}/>
    }
  </div>
}

view Stakes(no_cut: NoCutForm, jobs: List<Stake>, on.back, on.add) {
  live decision = calls.deciding_on(jobs)

  <form
    on.submit={
      await Server.no_cuts.add(no_cut, @decision.seen)
      await on.add()
    }
  >
    if jobs.is_empty() {
      <p>"This takes back no consent to any job."</p>
    } else {
      <p class="warning">
        "This takes back your consent to {jobs.size.with_noun("job", "jobs")}, with the reason “No-cut time”:"
      </p>
      <ul class="list">
        for job in jobs {
          <li>
            <div>
              "{job.work.label} at {job.closure}"
              <small>"{job.id}, {times.window(job.window)}"</small>
            </div>
          </li>
        }
      </ul>
    }
    <footer>
      <button type="button" autofocus on.click={on.back()}>"Back"</button>
      <button class="primary">"Add"</button>
    </footer>
  </form>
}
