// What a splicer says about a job.
import ./strands { Strand }
import ./words { Remark }

// Customers are told this in place of the splicer's notes, which could name another of them.
pub table Work | label: Str {
  repair       | "Fault repair"
  connection   | "New connection"
  resplice     | "Re-splicing"
  move         | "Cable move"
  inspection   | "Inspection"
}

// It runs from `start` up to, but not including, `end`.
pub data Span { start: Moment, end: Moment } where start < end, "A window must end after it starts."

pub fn Span.overlaps(self, other: Span) -> Bool {
  claim result == (any at: Moment { @has(at) and other.has(at) })

  @start < other.end and other.start < @end
}

pub fn Span.has(self, at: Moment) -> Bool { @start <= at < @end }

// The part of a request that its splicer can change.
pub data Plan { strands: List<Strand>, window: Span, notes: Remark }

// How many dates after a window that isn't clear are tried in its place.
pub const dates_tried = 60
