// A time in which an owner wants no cuts, and which jobs run into it.
import time { Date }
import tzdata
import zone { LocalResult, LocalTime, Zone }
import server/store
import ../../share/job { Span }
import ../../share/schedule { Schedule, Weekday, Weekly }
import ../../share/words { Detail }
import ../plant { Splice }

// With no `circuit_id`, it covers every circuit that its owner has or later gets.
pub data NoCut { owner_id: Text, circuit_id: Text?, schedule: Schedule, reason: Detail }

pub data NoCutIndexes { owner: store.Index<Text>, circuit: store.Index<Text> }

pub NoCutIndexes is store.Indexes<Text, NoCut> {
  fn add_keys(edit self, _id: Text, no_cut: NoCut) {
    @owner.add(no_cut.owner_id)
    if no_cut.circuit_id is some(id) { @circuit.add(id) }
  }
}

pub fn NoCut.has_ended(self, now: Moment) -> Bool { @schedule is :once(span) and span.end <= now }

// Whether a job that makes these cuts in this window runs into it.
pub fn NoCut.is_hit_by(self, cuts: [Splice], window: Span) -> Bool {
  claim result == @is_run_into(cuts, window)

  @covers_any(cuts) and @overlaps(window)
}

// The same, for claims. Which windows a weekly time overlaps is only tested.
pub spec fn NoCut.is_run_into(self, cuts: [Splice], window: Span) -> Bool {
  opaque

  claim if result {
    any cut in cuts { cut.owner_id == @owner_id }
  }

  (any cut in cuts {
    cut.owner_id == @owner_id and (@circuit_id else cut.circuit_id) == cut.circuit_id
  })
    and match @schedule {
      :once(span) => max(span.start, window.start) < min(span.end, window.end)
      :weekly(weekly) =>
        tzdata.load(weekly.zone) is some(clocks) and recurs_in(weekly, clocks, window)
    }
}

pub proof fn NoCut.only_own_cuts_count(self, cuts: [Splice], window: Span) {
  claim @is_run_into(cuts, window)
    == @is_run_into(cuts.filter(it => it.owner_id == @owner_id), window)
}

// `is_hit_by` for many windows. Loading a zone takes far longer than trying one, so that's done
// once.
pub fn NoCut.hits_among(self, cuts: [Splice], windows: [Span]) -> List<Span> {
  claim every window: Span {
    result.has(window) == (windows.has(window) and @is_run_into(cuts, window))
  }

  if not @covers_any(cuts) { return [] }
  :weekly(weekly) = @schedule else return windows.filter(window => @overlaps(window))
  clocks = clocks_of(weekly)
  windows.filter(window => recurs_in(weekly, clocks, window))
}

fn NoCut.covers_any(self, cuts: [Splice]) -> Bool {
  cuts.any(
    cut => cut.owner_id == @owner_id and (@circuit_id is none or @circuit_id == cut.circuit_id)
  )
}

fn NoCut.overlaps(self, window: Span) -> Bool {
  match @schedule {
    :once(span) => span.overlaps(window)
    :weekly(weekly) => recurs_in(weekly, clocks_of(weekly), window)
  }
}

fn clocks_of(weekly: Weekly) -> Zone {
  tzdata.load(weekly.zone) else panic("only a known zone is saved")
}

fn recurs_in(weekly: Weekly, clocks: Zone, window: Span) -> Bool {
  // It ends by the day after it starts, and no zone's date is more than a day from UTC's.
  (first, last) = (time.date(window.start - 48h), time.date(window.end + 24h))
  for day in first.day_number()..=last.day_number() {
    if overlaps_from(Date.from_day_number(day), weekly, clocks, window) { return true }
  }

  false
}

// Whether it starts on this date, and then overlaps the window.
fn overlaps_from(date: Date, weekly: Weekly, clocks: Zone, window: Span) -> Bool {
  if not weekly.days.has(Weekday.all[date.weekday() - 1]) { return false }
  (start, _) = readings(clocks.to_moment(LocalTime { date, time: weekly.from }))
  if start >= window.end { return false }

  // The calendar stops at the year 9999, and every window has begun by then.
  end_date = if weekly.until > weekly.from { date } else { date.plus_days(1) else return true }
  (_, end) = readings(clocks.to_moment(LocalTime { date: end_date, time: weekly.until }))
  window.start < end
}

// The earliest and the latest moment that a clock time could mean.
fn readings(meant: LocalResult) -> (Moment, Moment) {
  match meant {
    :unique(at) => (at, at)
    :ambiguous(earlier, later) | :skipped(earlier, later) => (earlier, later)
  }
}
