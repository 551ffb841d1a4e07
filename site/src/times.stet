// Times, in the reader's own zone and on a 24-hour clock, since a night job straddles midnight.
import locale
import time
import zone
import ../../share/job { Span }

// The moment at which UTC shows what the reader's clock shows at `at`.
pub fn on_local_clock(at: Moment) -> Moment { at + (locale.utc_offset(at) else 0s) }

fn year_of(at: Moment) -> Int { time.date(on_local_clock(at)).year }

var present_year = year_of(Clock.now())

// A page may be left open over New Year. This looks on the minute, so that it turns at midnight.
task keep_year {
  loop {
    await sleep(1m - Duration.from_ms(Clock.now().ms() % 60_000))
    @present_year = year_of(Clock.now())
  }
}

pub fn day(at: Moment) -> Text {
  date = zone.format("%a %-d %b", on_local_clock(at))
  if year_of(at) == @present_year { date } else { "{date} {year_of(at)}" }
}

pub fn weekday(at: Moment) -> Text { zone.format("%a", on_local_clock(at)) }
pub fn clock(at: Moment) -> Text { zone.format("%H:%M", on_local_clock(at)) }
pub fn day_and_clock(at: Moment) -> Text { "{day(at)}, {clock(at)}" }

pub fn window(span: Span) -> Text {
  if day(span.start) == day(span.end) { return "{day_and_clock(span.start)}–{clock(span.end)}" }
  "{day_and_clock(span.start)} – {weekday(span.end)} {clock(span.end)}"
}

pub fn zone_name() -> Text { locale.zone_name() else "your own zone" }
