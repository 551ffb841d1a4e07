// Who is mailed when a permit changes.
part of state

fn State.tell_customers(self, edit tx: saved_state.Tx, id: Str, was: Permit?, now: Permit) {
  closure = @name_of_closure(now.closure_id)
  for company_id in Set.of((was?.scope.company_ids() else []) + now.scope.company_ids()) {
    earlier: Notice? = if was is some(saved) { notice_of(saved, company_id, tx.now) } else { none }
    letter =
      letters.to_customer(id, closure, earlier, notice_of(now, company_id, tx.now)) else continue
    outbox.post(edit tx, @contacts_of(company_id), letter)
  }
}

// The splicer hears of each turn, and the duty officers hear when it's theirs.
fn State.tell_crew(self, edit tx: saved_state.Tx, id: Str, was: Permit?, now: Permit) {
  status = now.status(tx.now)
  if was?.status(tx.now) == status { return }
  letter = letters.to_crew(id, @name_of_closure(now.closure_id), now, status) else return
  readers = tx.members.list().items.filter(member => match roles.with_rank(member.role) {
    :splicer => member.id == now.splicer_id
    :officer => status is :ready
    :customer | :admin => false
  })

  outbox.post(edit tx, readers.map(member => member.id), letter)
}
