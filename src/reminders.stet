// Reminding the owners who are holding a job up, when the crew asks and a day before the window.
import calls
import server/backend { Tx, User }
import server/jobs
import ./permit { Permit }
import ./state { as_crew, Crew, database, State }
import ./steps

// ## When the crew asks

// So that a splicer can't flood an owner's mail.
const least_gap = 1h

export mutation send(user: User, edit db: State, edit tx: Tx, id: Text, company_id: Text) {
  crew = as_crew(user)
  permit = db.permit_to(crew, tx, id, :remind)
  if refusal(db, crew, id, permit, company_id, tx.now) is some(reason) {
    fail calls.invalid(reason)
  }

  db.remind(edit tx, id, permit, company_id)
}

// Returns why this owner can't be reminded just now.
pub fn refusal(
  db: State,
  crew: Crew,
  id: Str,
  permit: Permit,
  company_id: Str,
  now: Moment,
) -> Str? {
  if not permit.holdouts().has(company_id) { return "That owner isn't holding this job up." }
  if db.contact_ids(crew, company_id).is_empty() { return "Nobody answers for that owner yet." }
  if last_sent(db, crew, id, company_id) is some(at) and now < at + least_gap {
    return "They were reminded less than an hour ago."
  }

  none
}

pub fn last_sent(db: State, crew: Crew, id: Str, company_id: Str) -> Moment? {
  db.log_of(crew, id).last_where(entry => entry.event == :reminded(company_id))?.stamp.at
}

// ## A day before the window

// A window that's less than a day off gets no alarm, since its owners have only just been asked.
pub fn alarm_time(permit: Permit, now: Moment) -> Moment? {
  at = permit.window.start - 24h
  if at > now { at } else { none }
}

// Runs until the server stops.
pub fn ring_alarms() { jobs.when_due(database, db => db.alarm_times(), ring_alarm) }

// Someone who has declined has given their answer, so only a person asks them again.
fn ring_alarm(edit db: State, edit tx: Tx, id: Str) {
  permit = db.clear_alarm(id) else return
  if steps.untimely(:remind, permit.status(tx.now)) is not none { return }
  for company_id in permit.holdouts() {
    if not permit.is_declined_by(company_id) { db.remind(edit tx, id, permit, company_id) }
  }
}
