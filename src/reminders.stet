// Reminding the owners who are holding a job up. customer_mail.stet also does that by itself, a day
// before the window.
import calls
import server/backend { Tx, User }
import ./permit { Permit }
import ./state { as_crew, Crew, State }

// So that a splicer can't flood an owner's mail.
const least_gap = 1h

export mutation send(user: User, edit db: State, edit tx: Tx, id: Text, company_id: Text) {
  crew = as_crew(user)
  permit = db.permit_to(crew, tx, id, :remind)
  if refusal(db, crew, id, permit, company_id, tx.now) is some(reason) {
    fail calls.invalid(reason)
  }

  db.remind(edit tx, id, permit, company_id)
}

// Returns why this owner can't be reminded just now.
pub fn refusal(
  db: State,
  crew: Crew,
  id: Str,
  permit: Permit,
  company_id: Str,
  now: Moment,
) -> Str? {
  if not permit.holdouts().has(company_id) { return "That owner isn't holding this job up." }
  if db.contact_ids(crew, company_id).is_empty() { return "Nobody answers for that owner yet." }
  if last_sent(db, crew, id, company_id) is some(at) and now < at + least_gap {
    return "They were reminded less than an hour ago."
  }

  none
}

pub fn last_sent(db: State, crew: Crew, id: Str, company_id: Str) -> Moment? {
  db.log_of(crew, id).last_where(entry => entry.event == :reminded(company_id))?.stamp.at
}
