// The coming week's windows, with a row for each night that has any. A row runs from noon to noon,
// so that a night job is one bar, and jobs that overlap are above one another.
import locale
import time { TimeOfDay }
import ../../share/job { Span }
import ../../src/board { Row }
import ./times

const nights_shown = 8

pub view Nights(rows: List<Row>) {
  var now = Clock.now()
  live busy = nights_from(@now).filter(night => rows.any(row => span_of(row).overlaps(night)))

  task keep_time {
    loop {
      await sleep(1m)
      @now = Clock.now()
    }
  }

  if not @busy.is_empty() {
    <section>
      <h2>"The week's nights"</h2>
      <div class="nights">
        <div class="scale" aria-hidden="true">
          for hour in ["12", "15", "18", "21", "00", "03", "06", "09"] { <small>{hour}</small> }
        </div>
        for night in @busy key night.start.ms() { <Night night={night} rows={rows} now={@now}/> }
      </div>
      <small>
        "A solid bar is signed, a dashed one isn't yet, and a red one is in conflict or overrunning."
      </small>
    </section>
  }
}

view Night(night: Span, rows: List<Row>, now: Moment) {
  <div class="night">
    <p>
      <strong>{times.day(night.start)}</strong> <small>" into {times.weekday(night.end)}"</small>
    </p>
    <div class="lanes">
      if night.has(now) { <i class="now" style.left="{percent(night, now)}%"></i> }
      for row in rows if span_of(row).overlaps(night) {
        (left, right) = (percent(night, row.start), percent(night, row.end))
        <a
          href="/permits/{row.id}"
          aria-label="{row.closure}, {times.window(span_of(row))}, {row.status.label}"
          data-tip="{row.closure}, {times.window(span_of(row))}, {row.status.label}"
          data-status={row.status.name}
          class.in-conflict={row.has_conflict}
          style.margin-left="{left}%"
          style.width="{right - left}%"
        >
          {row.closure}
        </a>
      }
    </div>
  </div>
}

pub fn span_of(row: Row) -> Span { Span { start: row.start, end: row.end } }

// The first is the one that `now` is in.
fn nights_from(now: Moment) -> List<Span> {
  first = locale.local_date(now - 12h) else return []
  var nights = List<Span>()
  for days in 0..nights_shown {
    (some(start), some(end)) = (noon(first, days), noon(first, days + 1)) else continue
    if start < end { nights.push(Span { start, end }) }
  }

  nights
}

fn noon(first: time.Date, days_later: Int) -> Moment? {
  locale.moment_at(try first.plus_days(days_later), try TimeOfDay.of(12, 0, 0))
}

// How far along the row a moment is. One that's outside it is at the nearer end.
fn percent(night: Span, at: Moment) -> F64 {
  inside = min(max(at, night.start), night.end)
  100.0 * F64((inside - night.start).ms()) / F64((night.end - night.start).ms())
}
