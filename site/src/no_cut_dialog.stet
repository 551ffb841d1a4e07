// Where a contact adds a no-cut time.
import calls
import locale
import text_search
import time { TimeOfDay }
import widgets/combobox { Combobox }
import widgets/dialog { Dialog }
import ../../share/job { Span }
import ../../share/schedule { Schedule, Weekday, Weekly }
import ../../share/words { Detail }
import ../../src/customer { OwnCircuit }
import ../../src/no_cuts { NoCutForm }
import ./layout { DialogButtons, Field }
import ./times

type Repeat = once | weekly

// The fields that aren't drawn for the chosen `repeat` are none or empty.
data Typed {
  circuit_id: Text?,
  repeat: Repeat,
  start: Moment?,
  end: Moment?,
  days: List<Weekday>,
  from: TimeOfDay?,
  until: TimeOfDay?,
  zone: Text?,
  reason: Detail,
}

fn Typed.schedule(self) -> Schedule {
  match (@repeat, @start, @end, @from, @until) {
    (:once, some(start), some(end), _, _) => {
      if end <= start {
        fail calls.invalid("It has to end after it starts.", field: "end")
      }

      :once(Span { start, end })
    }
    (:weekly, _, _, some(from), some(until)) =>
      :weekly(Weekly { days: @days, from, until, zone: (@zone else "").trim() })
    else => fail calls.invalid("Enter both times.")
  }
}

pub view NoCutDialog(circuits: List<OwnCircuit>, on.close) {
  var repeat = Repeat.once

  fn add(typed: Typed) {
    no_cut = NoCutForm {
      circuit_id: typed.circuit_id,
      schedule: typed.schedule(),
      reason: typed.reason,
    }

    await Server.no_cuts.add(no_cut)
    await on.close()
  }

  <Dialog aria-label="Add a no-cut time" on.close={on.close()}>
    <h2>"Add a no-cut time"</h2>
    <form on.submit={await add(form)}>
      <label>
        "Covers"
        <select name="circuit_id">
          <option value="">"All circuits, including any later ones"</option>
          for circuit in circuits { <option value={circuit.id}>{circuit.name}</option> }
        </select>
      </label>
      <label>
        "Repeats"
        <select name="repeat" value={edit @repeat}>
          <option value="once">"Once"</option>
          <option value="weekly">"Weekly"</option>
        </select>
      </label>
      if @repeat is :once {
        <Field label="Starts" name="start" type="datetime-local" required/>
        <Field label="Ends" name="end" type="datetime-local" required/>
        <small>"These are on your own clock ({times.zone_name()})."</small>
      } else {
        <WeeklyFields/>
      }
      <Field label="Reason, which the crew will read (optional)" name="reason" autocomplete="off"/>
      <DialogButtons verb="Add" on.cancel={on.close()}/>
    </form>
  </Dialog>
}

view WeeklyFields() {
  var zone: Text = locale.zone_name() else ""
  live zones = Server.no_cuts.zone_names()
  live matches = (@zones else []).filter(
    name => text_search.contains(name.replace("_", " "), @zone.replace("_", " "))
  )

  <fieldset name="days" class="weekdays">
    <legend>"Starts on"</legend>
    for day in Weekday.all key day {
      <label><input type="checkbox" name="days" value={day.name}/> {day.plural}</label>
    }
  </fieldset>
  <div class="clock-times">
    <Field label="From" name="from" type="time" required/>
    <Field label="Until" name="until" type="time" required/>
  </div>
  <small>"An end that isn't after the start is on the next day."</small>
  <div>
    <label>
      "Time zone"
      <Combobox
        name="zone"
        required
        text={@zone}
        options={@matches[..min(@matches.size, 50)]}
        on.input={@zone = value}
        on.pick={@zone = value}
      >
        view row(name) { {name} }
      </Combobox>
    </label>
  </div>
}
