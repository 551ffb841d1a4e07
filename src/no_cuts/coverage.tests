import ../helpers/rows { for_bank, sample_scope }
import ../helpers/times { between, utc, weekly }

// Whether it has the first and the last minute of the span, and neither minute next to that.
fn covers_just(schedule: Schedule, span: Span) -> Bool {
  minutes = [span.start - 1m, span.start, span.end - 1m, span.end]
  minutes.map(start => for_bank(schedule).overlaps(Span { start, end: start + 1m }))
    == [false, true, true, false]
}

test "a time covers one circuit or all of its owner's, and only if they're cut" {
  span = between("2027-01-18T23:00", "2027-01-19T03:00")
  (circuit_id, hits) = each<(Text?, List<Bool>)>(
    (none, [true, true, false]),
    ("trading", [true, false, false]),
    ("trading_backup", [false, true, false]),
  )

  jobs = [("mill", (1, 1)), ("yard", (1, 1)), ("mill", (1, 3))]
  expect jobs.map(((site, strand)) => {
    for_bank(:once(span), circuit_id: circuit_id).is_hit_by(sample_scope(site, [strand]).cuts, span)
  }) == hits
}

test "ends may touch, and a time has ended at its end" {
  span = between("2027-01-20T12:00", "2027-01-21T23:00")
  expect covers_just(:once(span), span)
  expect [span.end - 1ms, span.end].map(now => for_bank(:once(span)).has_ended(now))
    == [false, true]
}

test "an end that isn't after the start is on the next day" {
  (until, end) = each(("20:01", "18T20:01"), ("06:00", "19T06:00"), ("20:00", "19T20:00"))
  expect covers_just(
    weekly([:monday], "20:00", until),
    between("2027-01-18T20:00", "2027-01-{end}"),
  )
}

test "a weekly time follows its zone's clocks" {
  mondays = for_bank(weekly([:monday], "06:00", "18:00", "Europe/London"))
  expect not mondays.overlaps(between("2027-03-22T02:00", "2027-03-22T06:00"))
  expect mondays.overlaps(between("2027-03-29T02:00", "2027-03-29T06:00"))
  expect covers_just(mondays.schedule, between("2027-03-29T05:00", "2027-03-29T17:00"))
}

test "a time that's skipped or repeated is read so as to cover more" {
  (from, until, start, end) = each(
    ("01:30", "05:00", "2027-03-28T00:30", "2027-03-28T04:00"),
    ("01:30", "05:00", "2027-10-31T00:30", "2027-10-31T05:00"),
    ("00:00", "01:30", "2027-03-28T00:00", "2027-03-28T01:30"),
    ("00:00", "01:30", "2027-10-30T23:00", "2027-10-31T01:30"),
  )

  expect covers_just(weekly([:sunday], from, until, "Europe/London"), between(start, end))
}

test "a weekday is the zone's own, however far that is from UTC" {
  (from, zone_name, start, end) = each(
    ("00:00", "Pacific/Kiritimati", "2027-01-17T10:00", "2027-01-18T10:00"),
    ("23:59", "Etc/GMT+12", "2027-01-19T11:59", "2027-01-20T11:59"),
  )

  expect covers_just(weekly([:monday], from, from, zone_name), between(start, end))
}

test "a window can be of any length, and at either end of the calendar" {
  window = each(
    between("0000-01-01T00:00", "9999-12-31T23:59"),
    between("0000-01-01T00:00", "0000-01-01T23:00"),
    between("9999-12-31T23:00", "9999-12-31T23:59"),
  )

  expect for_bank(weekly(Weekday.all, "20:00", "06:00")).overlaps(window)
}

// ## A slow model, which only ever reads a clock

// Each changes its clocks on that date in 2027: by an hour, at midnight, or by half an hour.
table Change    | zone_name: Str        | day: Str {
  london_spring | "Europe/London"       | "03-28"
  london_fall   | "Europe/London"       | "10-31"
  nuuk_spring   | "America/Nuuk"        | "03-28"
  havana_fall   | "America/Havana"      | "11-07"
  howe_spring   | "Australia/Lord_Howe" | "10-03"
  chatham_fall  | "Pacific/Chatham"     | "04-04"
}

const quarter = 15m

// Every moment that a clock time could mean, where `wall` is when UTC shows it. If the zone never
// does, it's read by the offsets on both sides of the change.
fn meanings(clocks: Zone, wall: Moment) -> List<Moment> {
  either = [wall - 48h, wall + 48h].map(near => wall - 1s * clocks.offset_at(near).seconds)
  shown = either.filter(at => at + 1s * clocks.offset_at(at).seconds == wall)
  if shown.is_empty() { either } else { shown }
}

test "a weekly time agrees with a slow model in each quarter of an hour around a clock change" (
  change: Change,
  days: List<Weekday>,
  from_quarter: u8,
  until_quarter: u8,
) {
  clocks = tzdata.load(change.zone_name) else panic("that's a zone")
  midnight = utc("2027-{change.day}T00:00")
  (from, until) = (quarter * (from_quarter % 96), quarter * (until_quarter % 96))
  var covered = List<(Moment, Moment)>()
  for i in -8..=8 {
    day = midnight + 24h * i
    if not days.any(it => it.name == zone.format("%A", day).lower_ascii()) { continue }
    for start in meanings(clocks, day + from) {
      for end in meanings(clocks, day + until + if until <= from { 24h } else { 0s }) {
        covered.push((start, end))
      }
    }
  }

  (from_text, until_text) =
    (zone.format("%H:%M", midnight + from), zone.format("%H:%M", midnight + until))
  no_cut = for_bank(weekly(days, from_text, until_text, change.zone_name))
  for i in -192..192 {
    at = midnight + quarter * i
    expect no_cut.overlaps(Span { start: at, end: at + quarter })
      == covered.any(((start, end)) => start <= at < end)
  }
}
