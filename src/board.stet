// The crew's lists of permits: those that are open, and those that are closed.
import fields
import server/backend { Now, User }
import ../share/status { Status }
import ../share/strands { Strand }
import ./account
import ./conflicts { Outlook }
import ./permit { Permit }
import ./state { allowed_steps, as_crew, Crew, State }
import ./steps { Step }
import ./trays

pub data Lamp { strand: Strand, is_lit: Bool }

// `held_by` names whoever the job is waiting on. `task` is what this person should do, if anything.
pub data Row {
  key id: Text,
  closure: Text,
  work: Text,
  splicer: Text,
  start: Moment,
  end: Moment,
  status: Status,
  lamps: List<Lamp>,
  held_by: Text = "",
  has_conflict: Bool = false,
  task: Text = "",
}

pub Row is fields.Fields

// Gives the earliest window first.
pub fn open_rows(db: State, crew: Crew, now: Moment) -> List<Row> {
  open = db.open_permits(crew)
  rows = open.map((id, permit) => {
    Outlook { status, is_blocked, has_conflict } = conflicts.outlook(open, id, permit, now)
    Row {
      ..row_of(db, crew, id, permit, now),
      status,
      held_by: held_by(db, crew, permit, now, is_blocked),
      has_conflict,
      task: task(allowed_steps(crew, permit, now), permit, now, is_blocked),
    }
  })

  rows.sorted_by(row => row.start)
}

// `next` is what to pass as `before` for the older ones, if there are any.
pub data Closed { rows: List<Row>, next: Text? }

const page_size = 500

// Gives the latest window first.
export query closed(user: User, db: State, now: Now, before: Text?) -> Closed {
  crew = as_crew(user)
  page = db.closed_permits(crew, before else "", page_size)
  Closed {
    rows: page.items.map(((id, permit)) => row_of(db, crew, id, permit, now)),
    next: page.next,
  }
}

fn row_of(db: State, crew: Crew, id: Str, permit: Permit, now: Moment) -> Row {
  Row {
    id,
    closure: db.closure(crew, permit.closure_id).name,
    work: permit.work.label,
    splicer: account.name_of(db, permit.splicer_id),
    start: permit.window.start,
    end: permit.window.end,
    status: permit.status(now),
    lamps: permit.scope.strands.map(strand => Lamp {
      strand,
      is_lit: trays.light(permit, strand) is :lit,
    }),
  }
}

fn held_by(db: State, crew: Crew, permit: Permit, now: Moment, is_blocked: Bool) -> Text {
  match permit.status(now) {
    :waiting | :declined => permit.holdouts().map(id => Text(db.company(crew, id).name)).join(", ")
    :ready | :signed if is_blocked => "A conflicting cut"
    :ready => "The duty officer"
    :sent_back | :lapsed | :overrunning => account.name_of(db, permit.splicer_id)
    else => ""
  }
}

fn task(steps: [Step], permit: Permit, now: Moment, is_blocked: Bool) -> Text {
  is_own = steps.has(:revise)
  match permit.status(now) {
    :ready if steps.has(:sign) and not is_blocked =>
      "Every owner has consented, so it's yours to sign."
    :ready | :waiting if is_own and is_blocked =>
      "It can't be signed until its conflict is cleared."
    :declined if is_own => "An owner has declined."
    :sent_back if is_own => "The duty officer has sent it back."
    :lapsed if is_own => "Its window has passed. Move it, or withdraw it."
    :signed if steps.has(:start) and permit.window.has(now) and not is_blocked =>
      "Its window is open."
    :overrunning if steps.has(:finish) => "It's past its window, and hasn't been reported finished."
    else => ""
  }
}
