// Moments, windows and schedules for tests, and the scene's clock.
import time { TimeOfDay }
import server/scenarios { move_clock }
import ../../share/job { Span }
import ../../share/schedule { Schedule, Weekday, Weekly }

pub fn utc(written: Str) -> Moment { time.parse("{written}:00Z") else panic("that's a time") }

pub fn between(start: Str, end: Str) -> Span { Span { start: utc(start), end: utc(end) } }

// A window between two hours, counted from midnight UTC before a scene starts, at 09:00.
pub fn hours(start: Int, end: Int) -> Span {
  midnight = time.parse("2027-03-01T00:00:00Z") else panic("that's a time")
  Span { start: midnight + 1h * start, end: midnight + 1h * end }
}

// From 23:00 on this day of January 2027 until 03:00.
pub fn night(day: Int) -> Span {
  start = utc("2027-01-01T23:00") + 24h * (day - 1)
  Span { start, end: start + 4h }
}

pub fn weekly(days: [Weekday], from: Str, until: Str, zone_name: Str = "UTC") -> Schedule {
  :weekly(Weekly { days, from: clock(from), until: clock(until), zone: zone_name })
}

fn clock(written: Str) -> TimeOfDay { TimeOfDay.parse(written) else panic("that's a time") }

pub fn set_clock(written: Str) { move_clock(utc(written) - Clock.now()) }
