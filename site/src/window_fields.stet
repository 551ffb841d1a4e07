// A window, as a splicer types it: a date and two times on their own clock.
import editing { Draft }
import locale
import time { Date, TimeOfDay }
import ../../share/job { Span }
import ./times

pub data Typed { date: Date?, start: TimeOfDay?, end: TimeOfDay? }

pub fn typed_from(window: Span) -> Typed {
  (start, end) = (times.on_local_clock(window.start), times.on_local_clock(window.end))
  Typed { date: time.date(start), start: to_the_minute(start), end: to_the_minute(end) }
}

fn to_the_minute(at: Moment) -> TimeOfDay? {
  exact = time.time_of_day(at)
  TimeOfDay.of(exact.hour, exact.minute, 0)
}

pub fn undated_night() -> Typed {
  Typed { date: none, start: TimeOfDay.of(23, 0, 0), end: TimeOfDay.of(3, 0, 0) }
}

// Tomorrow, which leaves the owners a working day to answer.
pub fn suggestion(now: Moment) -> Date? { locale.local_date(now)?.plus_days(1) }

// What the fields show. The suggestion only stands in for a date that they've never had.
pub fn or_suggested(take typed: Draft<Typed>, suggested: Date?) -> Draft<Typed> {
  if typed.date == Draft.of(undated_night()).date { typed.date.set(suggested) }
  typed
}

// An end that isn't after the start is on the next day.
pub fn Typed.window(self) -> Span? {
  (date, start_time, end_time) = (try @date, try @start, try @end)
  end_date = if end_time > start_time { date } else { try date.plus_days(1) }
  (start, end) = (try locale.moment_at(date, start_time), try locale.moment_at(end_date, end_time))
  if start < end { Span { start, end } } else { none }
}

pub view WindowFields(edit typed: Draft<Typed>, suggested: Date?) {
  live shown = or_suggested(@typed, suggested)

  // A date that's cleared has to differ from none, or the suggestion would come back.
  fn enter_date(text: Str) {
    if text.is_empty() {
      editing.enter_invalid(edit @typed.date, "")
    } else {
      editing.enter(edit @typed.date, text)
    }
  }

  <div class="window-fields">
    <label>
      "Date"
      <input
        type="date"
        required
        value={@shown.date.text()}
        form-part={edit @typed.date}
        on.input={enter_date(value)}
      />
    </label>
    <label>"From" <input type="time" required value={edit @typed.start}/></label>
    <label>"Until" <input type="time" required value={edit @typed.end}/></label>
  </div>
  if @shown.value()?.window() is some(window) {
    <small class="window-in-words">
      "{times.window(window)} ({locale.duration(window.end - window.start)}, {times.zone_name()})"
    </small>
  }
}
