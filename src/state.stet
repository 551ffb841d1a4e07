// What the server saves. Rows are held in memory, and each change is synced to a log on disk before
// the reply is sent. rules.stet has what every change must obey.
part access
part crew_mail
part customer_mail
part harms
part harms_proof
part invariants
part no_cuts/table
part no_cuts/taking_back
part no_cuts/taking_back_proof
part rules
part secrets
part unblocking
part unblocking_proof
part undelivered

import calls
import server/backend { Staff, User }
import server/members { Member }
import server/saved_state
import server/store
import ../share/role { Role }
import ../share/status { Status }
import ../share/words { Name, Reason }
import ./account
import ./conflicts
import ./letters { Letter }
import ./log { Entry, Event }
import ./log_rules
import ./no_cuts/coverage { NoCut, NoCutIndexes }
import ./notice { Notice, notice_of }
import ./outbox
import ./permit { Answer, Permit, Review, Stamp, Verdict }
import ./permit_index { PermitIndexes }
import ./permit_rules { Actor }
import ./plant { Circuit, CircuitIndexes, Closure, Company, Splice }
import ./reminders
import ./roles
import ./scope { scope_of }
import ./steps { Step }

// A table without `pub` can only be reached through access.stet.
pub type State {
  pub names: store.Table<Text, Name> = store.Table(),  // by user id
  closures: store.Table<Text, Closure> = store.Table(),
  companies: store.Table<Text, Company> = store.Table(),
  circuits: store.Table<Text, Circuit, store.InMemory, CircuitIndexes> = store.Table(),
  // The id of the company that each contact answers for, by user id.
  contacts: store.Table<Text, Text, store.InMemory, ContactIndexes> = store.Table(),
  permits: store.Table<Text, Permit, store.InMemory, PermitIndexes> = store.Table(),
  entries: store.Table<(Text, Text), Entry> = store.Table(),  // by permit, and then oldest first
  // When to remind a permit's owners, by its id.
  alarms: store.Table<Text, Moment, store.InMemory, AlarmIndexes> = store.Table(),
  // When a letter to a contact last failed, by their user id and then its permit.
  undelivered: store.Table<(Text, Text), Moment> = store.Table(),
  // One that has ended stays here, unread, until its owner adds another.
  no_cuts: store.Table<Text, NoCut, store.InMemory, NoCutIndexes> = store.Table(),
}

pub State is store.Tables

pub data ContactIndexes { company: store.Index<Text> }

pub ContactIndexes is store.Indexes<Text, Text> {
  fn add_keys(edit self, _user_id: Text, company_id: Text) { @company.add(company_id) }
}

pub data AlarmIndexes { due: store.Due }

pub AlarmIndexes is store.Indexes<Text, Moment> {
  fn add_keys(edit self, _permit_id: Text, at: Moment) { @due.add(at) }
}

pub const database = saved_state.Database<State>.new()

// Users sign in with an email address that they've shown is theirs. Their session is in a cookie.
pub const store_options: saved_state.Options = saved_state.Options {
  members: members.Options {
    token_transport: :cookie,
    names: :confirmed_emails,
    top_role: roles.rank(:admin),  // so that an admin who leaves can be removed by another
  },
}

pub fn State.is_blank(self) -> Bool {
  @closures.size() == 0 and @companies.size() == 0 and @permits.size() == 0
}

fn State.name_of_closure(self, id: Str) -> Text {
  @closures.get(id)?.name else panic("a closure is never removed")
}

fn State.contacts_of(self, company_id: Str) -> List<Text> {
  @contacts.all_with_key(it => it.company, company_id).keys()
}

fn State.has_contact(self, company_id: Str) -> Bool {
  claim result == (any user_id: Text { @contacts.row(user_id) == company_id })

  not @contacts_of(company_id).is_empty()
}

// The strands that carry a circuit in this closure, in order.
fn State.splices_in(self, closure_id: Str) -> List<Splice> {
  // This both fills a permit's scope and checks it, so only this claim would notice a mistake.
  claim every splice: Splice { result.has(splice) == @records(closure_id, splice) }

  passing = @circuits.all_with_key(it => it.closure, closure_id).to_list()
  splices = passing.flat_map(((id, circuit)) => circuit.splices_in(id, closure_id))
  prove every id: Text {
    if @circuits.row(id) is some(circuit)
        and (any hop in circuit.route { hop.closure_id == closure_id }) {
      any row in passing { row.0 == id and identical(row.1, circuit) }
    }
  }

  prove every splice: Splice { splices.has(splice) == @records(closure_id, splice) }
  splices.sorted_by(splice => splice.strand)
}

// The ids of the open permits that ask or warn a company.
fn State.open_job_ids_of(self, company_id: Str) -> List<Text> {
  claim every id: Text {
    if @permits.row(id) is some(permit)
        and permit.is_open()
        and permit.scope.standing(company_id) is :asked {
      result.has(id)
    }
  }

  @permits.all_with_key(it => it.open_for, company_id).keys()
}

// The id of an open permit that cuts one of the circuit's strands, if there is one.
fn State.open_permit_cutting(self, circuit: Circuit) -> Text? {
  // The rules and the code both call this, so only these claims would notice a mistake in it.
  claim if result is some(id) { @has_open_cut(id, circuit) }
  claim if result is none {
    every id: Text { not @has_open_cut(id, circuit) }
  }

  for hop in circuit.route {
    open = @permits.all_with_key(it => it.open_at, hop.closure_id).to_list()
    if open.first_where(((_, permit)) => permit.scope.strands.has(hop.strand)) is some((id, _)) {
      return id
    }
  }

  none
}

spec fn State.has_open_cut(self, permit_id: Str, circuit: Circuit) -> Bool {
  @permits.row(permit_id) is some(permit)
    and permit.progress is :planned | :under_way
    and is_cut_by(circuit, permit)
}

// ## Changing rows

pub fn State.put_closure(edit self, id: Str, take closure: Closure) { @closures.put(id, closure) }
pub fn State.put_company(edit self, id: Str, take company: Company) { @companies.put(id, company) }

pub fn State.add_circuit(edit self, id: Str, take circuit: Circuit) {
  @circuits.insert(id, circuit)
}

pub fn State.remove_circuit(edit self, id: Str) {
  @remove_no_cuts_for(id)
  @circuits.remove(id)
}

pub fn State.set_company_of(edit self, user_id: Str, company_id: Text?) {
  if @contacts.get(user_id) != company_id { @forget_failures_of(user_id) }
  if company_id is some(id) { @contacts.put(user_id, id) } else { @contacts.remove(user_id) }
}

// For someone whose post has changed, since what's waiting may be another company's or the crew's.
pub fn State.drop_unsent_mail(self, edit tx: saved_state.Tx, user_id: Str) {
  outbox.drop_unsent(edit tx, user_id, @permits.all().keys())
}

// A permit as it's saved, for claims. Code has to go through access.stet.
pub spec fn State.saved_permit(self, id: Str) -> Permit? { @permits.row(id) }

// Answers and signatures have doors of their own, which main.stet keeps to the two mutations that
// check what the person was shown.
pub fn State.put_permit(edit self, edit tx: saved_state.Tx, id: Str, take permit: Permit) {
  proved require approves_nothing_new(@saved_permit(id), permit)

  @save_and_tell(edit tx, id, permit)
}

spec fn approves_nothing_new(was: Permit?, now: Permit) -> Bool {
  (now.review is not :signed(_) or was?.review == now.review)
    and (every company_id, answer in now.answers {
      was is some(earlier) and earlier.answers.get(company_id) == answer
    })
}

pub fn State.sign_permit(edit self, edit tx: saved_state.Tx, id: Str) {
  was = @permits.get(id) else panic("they were shown it")
  stamp = Stamp { user_id: tx.user_id, at: tx.now }
  @save_and_tell(edit tx, id, Permit { ..was, review: :signed(stamp), earlier_notes: none })
  @record(edit tx, id, :signed)
}

// Saves a permit, and mails its customers and its crew about what has changed in it. The mail that
// a permit is no longer blocked waits for the end of the change, in `tell_of_unblocked`.
fn State.save_and_tell(edit self, edit tx: saved_state.Tx, id: Str, take permit: Permit) {
  was = @permits.get(id)
  @tell_customers(edit tx, id, was, permit)
  @tell_crew(edit tx, id, was, permit)
  if was?.window != permit.window { @set_alarm(id, reminders.alarm_time(permit, tx.now)) }
  @permits.put(id, permit)
}

// The sample's jobs are made up, so nobody is mailed about them.
pub fn State.put_sample_permit(edit self, id: Str, take permit: Permit) { @permits.put(id, permit) }

// An id is short enough to read over the phone. It's random, since a customer could count other
// people's jobs from the gaps in a series.
pub fn State.new_permit_id(self, edit tx: saved_state.Tx) -> Text {
  claim not @permits.has(result)

  loop {
    id: Text = "LCP-{tx.new_id()[26..].upper_ascii()}"
    if not @permits.has(id) { return id }
  }
}

// Adds to a permit's log, in the name of whoever is making this change.
pub fn State.record(edit self, edit tx: saved_state.Tx, permit_id: Str, take event: Event) {
  @add_entry(edit tx, permit_id, Entry { stamp: Stamp { user_id: tx.user_id, at: tx.now }, event })
}

pub fn State.add_entry(edit self, edit tx: saved_state.Tx, permit_id: Str, take entry: Entry) {
  @entries.insert((permit_id, tx.new_id()), entry)
}

// ## The alarms that reminders.stet rings

fn State.set_alarm(edit self, permit_id: Str, at: Moment?) {
  if at is some(due) { @alarms.put(permit_id, due) } else { @alarms.remove(permit_id) }
}

pub fn State.alarm_times(self) -> store.Times<Text> { @alarms.times(it => it.due) }

// Returns the permit that it was for. That takes no Crew, so main.stet keeps this to one caller.
pub fn State.clear_alarm(edit self, permit_id: Str) -> Permit? {
  @alarms.remove(permit_id)
  @permits.get(permit_id)
}
