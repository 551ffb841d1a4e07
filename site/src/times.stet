// Times, in the reader's own zone and on a 24-hour clock, since a night job straddles midnight.
import locale
import time
import zone
import ../../share/job { Span }
import ../../share/schedule { Schedule, Weekly }

// The moment at which UTC shows what the reader's clock shows at `at`.
pub fn on_local_clock(at: Moment) -> Moment { at + (locale.utc_offset(at) else 0s) }

fn year_of(at: Moment) -> Int { time.date(on_local_clock(at)).year }

var present_year = year_of(Clock.now())

// A page may be left open over New Year. This looks on the minute, so that it turns at midnight.
task keep_year {
  loop {
    await sleep(1m - Duration.from_ms(Clock.now().ms() % 60_000))
    @present_year = year_of(Clock.now())
  }
}

pub fn day(at: Moment) -> Text {
  date = zone.format("%a %-d %b", on_local_clock(at))
  if year_of(at) == @present_year { date } else { "{date} {year_of(at)}" }
}

pub fn weekday(at: Moment) -> Text { zone.format("%a", on_local_clock(at)) }
pub fn clock(at: Moment) -> Text { zone.format("%H:%M", on_local_clock(at)) }
pub fn day_and_clock(at: Moment) -> Text { "{day(at)}, {clock(at)}" }

pub fn window(span: Span) -> Text {
  if day(span.start) == day(span.end) { return "{day_and_clock(span.start)}–{clock(span.end)}" }
  "{day_and_clock(span.start)} – {weekday(span.end)} {clock(span.end)}"
}

// One that's set once can last for weeks, so its end has a date too.
pub fn schedule(when: Schedule) -> Text {
  match when {
    :once(span) if day(span.start) == day(span.end) => window(span)
    :once(span) => "{day_and_clock(span.start)} – {day_and_clock(span.end)}"
    :weekly(weekly) => each_week(weekly)
  }
}

// This is in its own zone, whose clocks may change on other days than the reader's.
fn each_week(weekly: Weekly) -> Text {
  days = locale.list(weekly.days.map(it => Text(it.plural)))
  next_day = if weekly.until > weekly.from { "" } else { " the next day" }
  "{days}, {on_clock(weekly.from)} until {on_clock(weekly.until)}{next_day} ({weekly.zone})"
}

fn on_clock(at: time.TimeOfDay) -> Text { "{at.hour.zero_pad(2)}:{at.minute.zero_pad(2)}" }

pub fn zone_name() -> Text { locale.zone_name() else "your own zone" }
