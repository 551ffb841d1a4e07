// Who is mailed when a permit changes, and when its window is near.
part of state

fn State.tell_customers(self, edit tx: saved_state.Tx, id: Str, was: Permit?, now: Permit) {
  closure = @name_of_closure(now.closure_id)
  for company_id in Set.of((was?.scope.company_ids() else []) + now.scope.company_ids()) {
    earlier: Notice? = if was is some(saved) { notice_of(saved, company_id, tx.now) } else { none }
    letter =
      letters.to_customer(id, closure, earlier, notice_of(now, company_id, tx.now)) else continue
    outbox.post(edit tx, @contacts_of(company_id), letter)
  }
}

// The splicer hears of each turn, and the duty officers hear when it's theirs.
fn State.tell_crew(self, edit tx: saved_state.Tx, id: Str, was: Permit?, now: Permit) {
  status = now.status(tx.now)
  if was?.status(tx.now) == status { return }
  letter = letters.to_crew(id, @name_of_closure(now.closure_id), now, status) else return
  readers = tx.members.list().items.filter(member => match roles.with_rank(member.role) {
    :splicer => member.id == now.splicer_id
    :officer => status is :ready
    :customer | :admin => false
  })

  outbox.post(edit tx, readers.map(member => member.id), letter)
}

pub fn State.remind(edit self, edit tx: saved_state.Tx, id: Str, permit: Permit, company_id: Str) {
  notice = notice_of(permit, company_id, tx.now) else panic("only an owner is reminded")
  letter = letters.reminder(id, @name_of_closure(permit.closure_id), notice)
  outbox.post(edit tx, @contacts_of(company_id), letter)
  @record(edit tx, id, :reminded(company_id))
}

// A window that's less than a day off gets no alarm, since its owners have only just been asked.
fn State.set_alarm(edit self, id: Str, permit: Permit, now: Moment) {
  at = permit.window.start - 24h
  if at > now { @alarms.put(id, at) } else { @alarms.remove(id) }
}

// Runs until the server stops.
pub fn ring_alarms() {
  jobs.when_due(database, db => db.alarms.times(it => it.due), ring_alarm)
}

// Someone who has declined has given their answer, so only a person asks them again.
fn ring_alarm(edit db: State, edit tx: saved_state.Tx, id: Str) {
  db.alarms.remove(id)
  permit = db.permits.get(id) else return
  if steps.untimely(:remind, permit.status(tx.now)) is not none { return }
  for company_id in permit.holdouts() {
    if not permit.is_declined_by(company_id) { db.remind(edit tx, id, permit, company_id) }
  }
}
