// How a contact reads, adds and removes their company's no-cut times. The folder no_cuts/ has the
// rest: what one covers, how they're saved, what adding one takes back, and what the crew sees.
import calls { Seen }
import tzdata
import server/backend { Now, Tx, User }
import ../share/job { Span, Work }
import ../share/schedule { Schedule, Weekday, Weekly }
import ../share/words { Detail }
import ./no_cuts/coverage { NoCut }
import ./notice { Notice }
import ./permit { Stamp }
import ./state { Contact, State }

const most_per_company = 50

// With no `circuit_id` or `circuit`, each is for all of the company's circuits.
pub data NoCutForm { circuit_id: Text?, schedule: Schedule, reason: Detail }
pub data NoCutRow { key id: Text, owner: Text, circuit: Text?, schedule: Schedule, reason: Text }

// Gives the oldest first.
export query own(user: User, db: State, now: Now) -> List<NoCutRow> {
  contact = db.as_contact(user)
  own_rows(db, contact, db.own_no_cuts(contact, now))
}

// Those of theirs that a job runs into, while it can still be answered.
pub fn own_in_way_of(db: State, contact: Contact, shown: Notice, now: Moment) -> Map<Text, NoCut> {
  claim every id: Text {
    result.has(id)
      == (shown.can_be_answered()
        and db.standing_no_cut(id, now) is some(no_cut)
        and no_cut.owner_id == contact.company_id
        and no_cut.is_run_into(shown.cuts, shown.window))
  }

  var found = db.own_no_cuts(contact, now)
  found.retain(
    (_, no_cut) => shown.can_be_answered() and no_cut.is_hit_by(shown.cuts, shown.window)
  )
  found
}

pub fn own_rows(db: State, contact: Contact, no_cuts: Map<Text, NoCut>) -> List<NoCutRow> {
  (owner, circuits) = (db.own_company_name(contact), db.own_circuits(contact))
  no_cuts.map((id, no_cut) => NoCutRow {
    id,
    owner,
    circuit: no_cut.circuit_id.map(circuit_id => {
      Text(circuits.get(circuit_id)?.name else panic("a time goes when its circuit does"))
    }),
    schedule: no_cut.schedule,
    reason: no_cut.reason,
  })
}

// The zones that a weekly time may name. The page would need the whole database to list them.
export query zone_names(user: User, db: State) -> List<Text> {
  _ = db.as_contact(user)
  tzdata.names()
}

// A job whose consent a new time would take back. It leaves out whether the job is signed, so that
// a signature which is given meanwhile doesn't stop the time from being added.
pub data Stake { key id: Text, closure: Text, work: Work, window: Span }

// Gives the earliest window first. It refuses a time just as `add` would.
export query at_stake(user: User, db: State, now: Now, typed: NoCutForm) -> List<Stake> {
  stakes(db, user, typed, now)
}

pub fn stakes(db: State, user: User, typed: NoCutForm, now: Moment) -> List<Stake> {
  claim every id: Text {
    if succeeds
        and db.as_contact(user) returns contact
        and checked(db, contact, typed, now) returns no_cut
        and db.saved_permit(id) is some(permit)
        and state.is_at_stake(permit, no_cut, now) {
      any stake in result { stake.id == id and stake.window == permit.window }
    }
  }

  contact = db.as_contact(user)
  no_cut = checked(db, contact, typed, now)
  found = db.own_ids_at_stake(contact, no_cut, now).map(id => {
    shown = db.notice(contact, id, now)
    Stake {
      id,
      closure: db.closure_name(contact, shown.closure_id),
      work: shown.work,
      window: shown.window,
    }
  })

  prove every id: Text {
    if db.saved_permit(id) is some(permit) and state.is_at_stake(permit, no_cut, now) {
      any stake in found { stake.id == id and stake.window == permit.window }
    }
  }

  found.sorted_by(stake => stake.window.start)
}

export mutation add(
  user: User,
  edit db: State,
  edit tx: Tx,
  typed: NoCutForm,
  seen: Seen<List<Stake>>,
) {
  // No job is changed unless it was shown, with its window.
  claim every id: Text {
    if succeeds and (old db).saved_permit(id) is some(was) {
      identical(db.saved_permit(id), some(was))
        or (any stake in seen.value { stake.id == id and stake.window == was.window })
    }
  }

  // A new time leaves its owner's consent on no job that runs into it and can still be answered.
  claim every no_cut_id: Text, id: Text {
    if db.standing_no_cut(no_cut_id, old tx.now) is some(added)
        and (old db).standing_no_cut(no_cut_id, old tx.now) is none {
      not state.is_at_stake(db.saved_permit(id), added, old tx.now)
    }
  }

  // It's for the contact's own company, and does nothing else.
  claim if succeeds {
    (old db).actor(old tx).company_id is some(owner_id)
      and (any no_cut: NoCut {
        no_cut.owner_id == owner_id
          and db.has_added(old db, no_cut, Stamp { user_id: old tx.user_id, at: old tx.now })
      })
  }

  // Only the checks refuse it, which is what privacy.stet goes by.
  claim if fails {
    fails calls.CallError(refusal)
      and check_shown(old db, user, typed, seen, old tx.now) fails same
      and identical(same, refusal)
  } else {
    check_shown(old db, user, typed, seen, old tx.now) succeeds
  }

  check_shown(db, user, typed, seen, tx.now)
  contact = db.as_contact(user)
  db.add_no_cut(edit tx, contact, checked(db, contact, typed, tx.now))
}

pub fn check_shown(db: State, user: User, typed: NoCutForm, seen: Seen<List<Stake>>, now: Moment) {
  seen.check_unchanged(stakes(db, user, typed, now), message: stakes_changed)
}

const stakes_changed =
  "The jobs that this would affect have changed since you looked. Check them, and add it again."

// A no-cut time is never edited, so an id is enough here.
export mutation remove(user: User, edit db: State, edit tx: Tx, id: Text) {
  contact = db.as_contact(user)
  db.remove_no_cut(tx, contact, id)
}

fn checked(db: State, contact: Contact, typed: NoCutForm, now: Moment) -> NoCut {
  if typed.circuit_id is some(id) and not db.own_circuits(contact).has(id) {
    fail calls.not_found("There's no such circuit.")
  }

  schedule: Schedule = match typed.schedule {
    :once(span) => :once(span)
    :weekly(weekly) => :weekly(checked_weekly(weekly))
  }

  no_cut = NoCut {
    owner_id: contact.company_id,
    circuit_id: typed.circuit_id,
    schedule,
    reason: typed.reason,
  }

  if no_cut.has_ended(now) { fail calls.invalid("That time has already ended.") }
  if db.own_no_cuts(contact, now).size >= most_per_company {
    fail calls.invalid("A company can have {most_per_company} no-cut times. Remove one first.")
  }

  no_cut
}

// Returns it with each of its weekdays once, in order.
fn checked_weekly(typed: Weekly) -> Weekly {
  if typed.days.is_empty() { fail calls.invalid("Choose at least one weekday.") }
  if tzdata.load(typed.zone) is none {
    fail calls.invalid("There's no such time zone. Choose one such as Europe/London.")
  }

  Weekly { ..typed, days: Weekday.all.filter(day => typed.days.has(day)) }
}
