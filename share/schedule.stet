// When a no-cut time applies.
import time { TimeOfDay }
import ./job { Span }

pub table Weekday | plural: Str {
  monday          | "Mondays"
  tuesday         | "Tuesdays"
  wednesday       | "Wednesdays"
  thursday        | "Thursdays"
  friday          | "Fridays"
  saturday        | "Saturdays"
  sunday          | "Sundays"
}

// It starts on each of `days`, by the clocks of the zone with that name. If `until` isn't after
// `from`, it's on the next day.
pub data Weekly { days: List<Weekday>, from: TimeOfDay, until: TimeOfDay, zone: Text }

pub type Schedule = once(Span) | weekly(Weekly)
