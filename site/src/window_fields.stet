// A window, as a splicer types it: a date and two times on their own clock.
import editing { Draft }
import locale
import time { Date, TimeOfDay }
import ../../share/job { Span }
import ./times

pub data Typed { date: Date?, start: TimeOfDay?, end: TimeOfDay? }

pub fn typed_from(window: Span) -> Typed {
  (start, end) = (times.on_local_clock(window.start), times.on_local_clock(window.end))
  Typed { date: time.date(start), start: to_the_minute(start), end: to_the_minute(end) }
}

fn to_the_minute(at: Moment) -> TimeOfDay? {
  exact = time.time_of_day(at)
  TimeOfDay.of(exact.hour, exact.minute, 0)
}

// An end that isn't after the start is on the next day.
pub fn Typed.window(self) -> Span? {
  (date, start_time, end_time) = (try @date, try @start, try @end)
  end_date = if end_time > start_time { date } else { try date.plus_days(1) }
  (start, end) = (try locale.moment_at(date, start_time), try locale.moment_at(end_date, end_time))
  if start < end { Span { start, end } } else { none }
}

// `shown` is `typed` with any date that the form suggests, so it's the form that enters a date.
pub view WindowFields(edit typed: Draft<Typed>, shown: Draft<Typed>, on.date: Text) {
  <div class="window-fields">
    <label>
      "Date"
      <input
        type="date"
        required
        value={shown.date.text()}
        form-part={edit @typed.date}
        on.input={on.date(value)}
      />
    </label>
    <label>"From" <input type="time" required value={edit @typed.start}/></label>
    <label>"Until" <input type="time" required value={edit @typed.end}/></label>
  </div>
  if shown.value()?.window() is some(window) {
    <small class="window-in-words">
      "{times.window(window)} ({locale.duration(window.end - window.start)}, {times.zone_name()})"
    </small>
  }
}
