// How a contact reads, adds and removes their company's no-cut times.
import calls { Seen }
import tzdata
import server/backend { Now, Tx, User }
import ../share/job { Span, Work }
import ../share/schedule { Schedule, Weekday, Weekly }
import ../share/words { Detail }
import ./no_cut { NoCut }
import ./state { Contact, State }

const most_per_company = 50

// With no `circuit_id` or `circuit`, each is for all of the company's circuits.
pub data NoCutForm { circuit_id: Text?, schedule: Schedule, reason: Detail }
pub data NoCutRow { key id: Text, owner: Text, circuit: Text?, schedule: Schedule, reason: Text }

// Gives the oldest first.
export query own(user: User, db: State, now: Now) -> List<NoCutRow> {
  contact = db.as_contact(user)
  own_rows(db, contact, db.own_no_cuts(contact, now))
}

pub fn own_rows(db: State, contact: Contact, no_cuts: Map<Text, NoCut>) -> List<NoCutRow> {
  (owner, circuits) = (db.own_company_name(contact), db.own_circuits(contact))
  no_cuts.map((id, no_cut) => NoCutRow {
    id,
    owner,
    circuit: no_cut.circuit_id.map(circuit_id => {
      Text(circuits.get(circuit_id)?.name else panic("a time goes when its circuit does"))
    }),
    schedule: no_cut.schedule,
    reason: no_cut.reason,
  })
}

// The zones that a weekly time may name. The page would need the whole database to list them.
export query zone_names(user: User, db: State) -> List<Text> {
  _ = db.as_contact(user)
  tzdata.names()
}

// A job whose consent a new time would take back. It leaves out whether the job is signed, so that
// a signature which is given meanwhile doesn't stop the time from being added.
pub data Stake { key id: Text, closure: Text, work: Work, window: Span }

// Gives the earliest window first. It refuses a time just as `add` would.
export query at_stake(user: User, db: State, now: Now, typed: NoCutForm) -> List<Stake> {
  contact = db.as_contact(user)
  stakes(db, contact, checked(db, contact, typed, now), now)
}

fn stakes(db: State, contact: Contact, no_cut: NoCut, now: Moment) -> List<Stake> {
  found = db.own_open_job_ids(contact).filter_map(id => {
    shown = db.notice(contact, id, now)
    has_consent = shown.can_be_answered() and shown.answer?.verdict == :consented
    if not has_consent or not no_cut.is_hit_by(shown.cuts, shown.window) { return none }
    Stake {
      id,
      closure: db.closure_name(contact, shown.closure_id),
      work: shown.work,
      window: shown.window,
    }
  })

  found.sorted_by(stake => stake.window.start)
}

export mutation add(
  user: User,
  edit db: State,
  edit tx: Tx,
  typed: NoCutForm,
  seen: Seen<List<Stake>>,
) {
  contact = db.as_contact(user)
  no_cut = checked(db, contact, typed, tx.now)
  seen.check_unchanged(stakes(db, contact, no_cut, tx.now), message: stakes_changed)
  for stake in seen.value {
    db.answer_permit(edit tx, contact, stake.id, :declined("No-cut time"), despite: [])
  }

  db.add_no_cut(edit tx, no_cut)
}

const stakes_changed =
  "The jobs that this would affect have changed since you looked. Check them, and add it again."

// A no-cut time is never edited, so an id is enough here.
export mutation remove(user: User, edit db: State, edit tx: Tx, id: Text) {
  contact = db.as_contact(user)
  db.remove_no_cut(tx, contact, id)
}

fn checked(db: State, contact: Contact, typed: NoCutForm, now: Moment) -> NoCut {
  if typed.circuit_id is some(id) and not db.own_circuits(contact).has(id) {
    fail calls.not_found("There's no such circuit.")
  }

  schedule: Schedule = match typed.schedule {
    :once(span) => :once(span)
    :weekly(weekly) => :weekly(checked_weekly(weekly))
  }

  no_cut = NoCut {
    owner_id: contact.company_id,
    circuit_id: typed.circuit_id,
    schedule,
    reason: typed.reason,
  }

  if no_cut.has_ended(now) { fail calls.invalid("That time has already ended.") }
  if db.own_no_cuts(contact, now).size >= most_per_company {
    fail calls.invalid("A company can have {most_per_company} no-cut times. Remove one first.")
  }

  no_cut
}

// Returns it with each of its weekdays once, in order.
fn checked_weekly(typed: Weekly) -> Weekly {
  if typed.days.is_empty() { fail calls.invalid("Choose at least one weekday.") }
  if tzdata.load(typed.zone) is none {
    fail calls.invalid("There's no such time zone. Choose one such as Europe/London.")
  }

  Weekly { ..typed, days: Weekday.all.filter(day => typed.days.has(day)) }
}
