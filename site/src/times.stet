// Times, in the reader's own zone and on a 24-hour clock, since a night job straddles midnight.
import locale
import zone
import ../../share/job { Span }

// The moment at which UTC shows what the reader's clock shows at `at`.
pub fn on_local_clock(at: Moment) -> Moment { at + (locale.utc_offset(at) else 0s) }

pub fn day(at: Moment) -> Text { zone.format("%a %-d %b", on_local_clock(at)) }
pub fn weekday(at: Moment) -> Text { zone.format("%a", on_local_clock(at)) }
pub fn clock(at: Moment) -> Text { zone.format("%H:%M", on_local_clock(at)) }
pub fn day_and_clock(at: Moment) -> Text { "{day(at)}, {clock(at)}" }

pub fn window(span: Span) -> Text {
  if day(span.start) == day(span.end) { return "{day_and_clock(span.start)}–{clock(span.end)}" }
  "{day_and_clock(span.start)} – {weekday(span.end)} {clock(span.end)}"
}

pub fn zone_name() -> Text { locale.zone_name() else "your own zone" }
