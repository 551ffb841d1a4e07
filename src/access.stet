// Who may see and do what. State's tables are private, so queries and mutations get their rows from
// these functions, and don't test the caller themselves.
part of state

// Who is making this change. It comes from the transaction, as the rules' own view of them does.
pub fn State.actor(self, tx: saved_state.Tx) -> Actor {
  // The rules and the code both call this, so only these claims would notice a mistake in it.
  claim result.id == tx.user_id
  claim result.role is :customer or roles.rank(result.role) == tx.role
  claim if result.company_id is some(id) {
    result.role is :customer and @contacts.row(tx.user_id) == id
  }

  role = roles.with_rank(tx.role)
  company_id: Text? = if role is :customer { @contacts.get(tx.user_id) } else { none }
  Actor { id: tx.user_id, role, company_id }
}

// ## The crew

// A splicer, a duty officer or an admin, who may see the whole network. Only this module can make
// one, so a query can't skip the test.
pub check Crew { pub readonly id: Text, pub readonly role: Role }

pub fn find_crew(user: User) -> Crew? {
  claim (result is none) == (roles.with_rank(user.role) is :customer)
  claim if result is some(crew) { crew.id == user.id and roles.rank(crew.role) == user.role }

  role = roles.with_rank(user.role)
  if role is :customer { none } else { Crew { id: user.id, role } }
}

pub fn as_crew(user: User) -> Crew {
  find_crew(user) else fail calls.forbidden("That's only for the network's own crew.")
}

pub fn as_admin(staff: Staff) -> Crew { as_crew(User.of_staff(staff)) }

pub fn State.all_closures(self, _crew: Crew) -> Map<Text, Closure> { @closures.all().to_map() }
pub fn State.all_companies(self, _crew: Crew) -> Map<Text, Company> { @companies.all().to_map() }
pub fn State.all_circuits(self, _crew: Crew) -> Map<Text, Circuit> { @circuits.all().to_map() }
pub fn State.splices(self, _crew: Crew, closure_id: Str) -> List<Splice> { @splices_in(closure_id) }

pub fn State.closure(self, _crew: Crew, id: Str) -> Closure {
  @closures.get(id) else fail calls.not_found("There's no such closure.")
}

pub fn State.company(self, _crew: Crew, id: Str) -> Company {
  @companies.get(id) else fail calls.not_found("There's no such company.")
}

pub fn State.circuit(self, _crew: Crew, id: Str) -> Circuit {
  @circuits.get(id) else fail calls.not_found("There's no such circuit.")
}

pub fn State.all_no_cuts(self, _crew: Crew, now: Moment) -> Map<Text, NoCut> {
  without_ended(@no_cuts.all().to_map(), now)
}

pub fn State.owners_no_cuts(self, _crew: Crew, cuts: [Splice], now: Moment) -> List<(Text, NoCut)> {
  @no_cuts_over(cuts, now)
}

// A consent is taken back when a time is added, so this only refuses if the server's clock has gone
// back, or a zone's rules have changed.
pub fn State.check_exceptions(self, _crew: Crew, permit: Permit, now: Moment) {
  if not @has_every_exception(permit, now) {
    fail calls.invalid("This job runs into a no-cut time, and its owner has to consent again.")
  }
}

pub fn State.has_backup(self, _crew: Crew, circuit_id: Str) -> Bool {
  @circuits.count_by(it => it.primary, circuit_id) > 0
}

pub fn State.permit_id_cutting(self, _crew: Crew, circuit: Circuit) -> Text? {
  @open_permit_cutting(circuit)
}

pub fn State.company_id_of(self, _crew: Crew, user_id: Str) -> Text? { @contacts.get(user_id) }

pub fn State.contact_ids(self, _crew: Crew, company_id: Str) -> List<Text> {
  @contacts_of(company_id)
}

pub fn State.permit(self, _crew: Crew, id: Str) -> Permit {
  @permits.get(id) else fail calls.not_found("There's no such permit.")
}

pub fn State.mail_failed_at(self, _crew: Crew, user_id: Str, permit_id: Str) -> Moment? {
  @undelivered.get((user_id, permit_id))
}

pub fn State.check_may_request(self, tx: saved_state.Tx) {
  if @actor(tx).role is not :splicer {
    fail calls.forbidden("Only a splicer can request a permit.")
  }
}

pub fn State.open_permits(self, _crew: Crew) -> Map<Text, Permit> {
  @permits.all_by(it => it.open_at).to_map()
}

pub fn State.closed_permits(
  self,
  _crew: Crew,
  cursor: Str,
  count: Int,
) -> store.Page<(Text, Permit)> {
  latest_first = @permits.all_by(it => it.closed).reversed()
  latest_first.page(cursor, count, (id, permit) => some((copy id, copy permit)))
}

pub fn State.log_of(self, _crew: Crew, permit_id: Str) -> List<Entry> {
  @entries.all().under(permit_id).values()
}

// Whether someone is a permit's splicer, or was until a handover.
type Tie = own | former | unrelated

fn tie_to(permit: Permit, user_id: Text) -> Tie {
  if permit.splicer_id == user_id { return :own }
  if permit.earlier_splicer_ids.has(user_id) { :former } else { :unrelated }
}

// Returns why this person may not take a step at any time. The first row that matches wins.
table forbidden(step: Step, role: Role, tie: Tie) -> Str? {
  :sign or :send_back | :officer | :unrelated => none
  :sign or :send_back | :officer | _          => "Another duty officer has to decide on your own request."
  :sign or :send_back | _        | _          => "Only a duty officer can do that."
  _                   | :splicer | :own       => none
  :revise or :start   | _        | _          => "Only this permit's splicer can do that."
  _                   | :officer | _          => none
  _                   | _        | _          => "Only this permit's splicer or a duty officer can do that."
}

// The page asks this, so that it offers only what `permit_to` would allow.
pub fn allowed_steps(crew: Crew, permit: Permit, now: Moment) -> List<Step> {
  Step.all.filter(step => {
    forbidden(step, crew.role, tie_to(permit, crew.id)) is none
      and steps.untimely(step, permit.status(now)) is none
  })
}

// Returns the permit if whoever is making this change may take the step now.
pub fn State.permit_to(self, crew: Crew, tx: saved_state.Tx, id: Str, step: Step) -> Permit {
  (permit, actor) = (@permit(crew, id), @actor(tx))
  if forbidden(step, actor.role, tie_to(permit, actor.id)) is some(reason) {
    fail calls.forbidden(reason)
  }

  if steps.untimely(step, permit.status(tx.now)) is some(reason) { fail calls.invalid(reason) }
  permit
}

// ## Customers

// Someone who answers for a company. Nothing below gives them another company's rows.
pub check Contact { pub readonly id: Text, pub readonly company_id: Text }

pub fn State.find_contact(self, user: User) -> Contact? {
  if roles.with_rank(user.role) is not :customer { return none }
  Contact { id: user.id, company_id: try @contacts.get(user.id) }
}

pub fn State.as_contact(self, user: User) -> Contact {
  @find_contact(user) else fail calls.forbidden("That's only for a customer's contacts.")
}

pub fn State.own_company_name(self, contact: Contact) -> Text {
  @companies.get(contact.company_id)?.name else panic("a contact's company exists")
}

pub fn State.own_circuits(self, contact: Contact) -> Map<Text, Circuit> {
  @circuits_of(contact.company_id)
}

fn State.circuits_of(self, company_id: Str) -> Map<Text, Circuit> {
  claim every id: Text {
    result.get(id)
      == if @circuits.row(id)?.owner_id == company_id { @circuits.row(id) } else { none }
  }

  @circuits.all_with_key(it => it.owner, company_id).to_map()
}

pub fn State.own_no_cuts(self, contact: Contact, now: Moment) -> Map<Text, NoCut> {
  @no_cuts_of(contact.company_id, now)
}

// The ids of the jobs whose consent this time would take back.
pub fn State.own_ids_at_stake(self, contact: Contact, no_cut: NoCut, now: Moment) -> List<Text> {
  require no_cut.owner_id == contact.company_id

  @ids_at_stake(no_cut, now)
}

// Another company's is refused just as one that doesn't exist is.
pub fn State.remove_no_cut(edit self, tx: saved_state.Tx, contact: Contact, id: Str) {
  if not @own_no_cuts(contact, tx.now).has(id) {
    fail calls.not_found("There's no such no-cut time.")
  }

  if @actor(tx).company_id != contact.company_id {
    panic("a contact acts in a change of their own")
  }

  @no_cuts.remove(id)
}

pub fn State.closure_name(self, _contact: Contact, id: Str) -> Text { @name_of_closure(id) }

// A permit that doesn't touch their company is refused just as one that doesn't exist is.
pub fn State.notice(self, contact: Contact, id: Str, now: Moment) -> Notice {
  claim succeeds == (@saved_notice(id, contact.company_id, now) is not none)
  claim if succeeds {
    identical(@saved_notice(id, contact.company_id, now), some(result))
  }

  if @permits.get(id) is some(permit)
      and notice_of(permit, contact.company_id, now) is some(notice) {
    return notice
  }

  fail calls.not_found("There's no such job on your circuits.")
}

// The ids of the jobs on their circuits that are under way, or whose windows start at `since` or
// later. The earliest window comes first.
pub fn State.own_job_ids(self, contact: Contact, since: Moment) -> List<Text> {
  @job_ids_of(contact.company_id, since)
}

fn State.job_ids_of(self, company_id: Str, since: Moment) -> List<Text> {
  // A company is never left unaware of a job that's to come, or that has its strands cut now.
  claim every id: Text {
    if @permits.row(id) is some(permit) and touches(permit, company_id) {
      if permit.progress is :under_way
          or (permit.progress is :planned and permit.window.start >= since) {
        result.has(id)
      }
    }
  }

  open = @permits.all_with_key(it => it.open_for, company_id).to_list()
  prove every id: Text {
    if @permits.row(id) is some(permit)
        and permit.is_open()
        and permit.scope.standing(company_id) is not :untouched {
      any row in open { row.0 == id and identical(row.1, permit) }
    }
  }

  var listed =
    open.filter(((_, permit)) => permit.window.start >= since or permit.progress is :under_way)
  listed.append(
    @permits.all_by(it => it.closed_for).under(company_id).from((company_id, since)).to_list()
  )
  in_order = listed.sorted_by(((_, permit)) => permit.window.start)
  prove every row in open {
    if row.1.window.start >= since or row.1.progress is :under_way {
      any other in in_order { other.0 == row.0 }
    }
  }

  in_order.map(((id, _)) => id)
}

// This is here so that the code which serves customers never holds a whole permit.
pub fn State.answer_permit(
  edit self,
  edit tx: saved_state.Tx,
  contact: Contact,
  id: Str,
  verdict: Verdict,
  despite: [Text],
) {
  require despite.is_empty() or verdict is :consented
  claim @permits.differs_only_at(old @permits, id)
  claim if succeeds {
    (old self).saved_permit(id) is some(was)
      and @saved_permit(id) is some(now)
      and now.window == was.window
      and now.scope == was.scope
      and now.answers.get(contact.company_id)?.verdict == verdict
      and now.answers.get(contact.company_id)?.despite == despite
      and (every other: Text {
        other == contact.company_id or now.answers.get(other) == was.answers.get(other)
      })
  }

  company_id = contact.company_id
  if @actor(tx).company_id != company_id { panic("a contact answers in a change of their own") }
  was = @permits.get(id) else panic("they were shown a notice of it")
  if was.progress is not :planned { panic("its notice can't be answered") }

  now = was.answered(company_id, Answer {
    verdict,
    stamp: Stamp { user_id: tx.user_id, at: tx.now },
    number: (was.answers.get(company_id)?.number else 0) + 1,
    despite,
  })

  @forget_failures_at(company_id, id)
  event: Event = if despite.is_empty() {
    :answered(company_id, verdict)
  } else {
    :consented_anyway(company_id)
  }

  @record(edit tx, id, event)
  if was.is_signed() and not now.is_signed() { @record(edit tx, id, :signature_canceled) }
  @save_and_tell(edit tx, id, now)
}
