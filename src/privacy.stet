// Proves that what a customer's queries send doesn't depend on anyone else's circuits, strands,
// no-cut times or answers, or on what the crew typed. Each proof runs the export itself on two
// servers that differ in all of that, and compares the replies and the refusals. None of this runs.
// Add one for each new export that a customer may call.
import calls { Seen }
import server/backend { Now, Tx, User }
import ./account
import ./customer
import ./home
import ./no_cuts { NoCutForm, Stake }
import ./notice
import ./notices { Question }
import ./permit { Permit, Verdict }
import ./state { are_jobs_alike, have_same_closures, look_alike, State }

type Outcome<T, E> = replied(T) | refused(E)

fn outcome<T, E>(export_call: fn() -> T fails E) -> Outcome<T, E> {
  :replied(export_call() catch refusal { return :refused(refusal) })
}

pub fn job_is_the_same(a: State, b: State, user: User, now: Now, id: Text) -> ProofOnly<Bool>
    fails nothing {
  proved require look_alike(a, b, user)
  claim result

  proof state.notices_agree(a, b, user, now)
  in_a = outcome(() => notices.one(user, a, now, id))
  in_b = outcome(() => notices.one(user, b, now, id))
  proof_only(identical(in_a, in_b))
}

pub fn circuits_are_the_same(a: State, b: State, user: User) -> ProofOnly<Bool> fails nothing {
  proved require look_alike(a, b, user)
  claim result

  in_a = outcome(() => customer.circuits(user, a))
  in_b = outcome(() => customer.circuits(user, b))
  proof_only(identical(in_a, in_b))
}

pub fn home_is_the_same(a: State, b: State, user: User, now: Now) -> ProofOnly<Bool> fails nothing {
  proved require look_alike(a, b, user)
  claim result

  proof state.notices_agree(a, b, user, now)
  in_a = outcome(() => home.of_user(user, a, now))
  in_b = outcome(() => home.of_user(user, b, now))
  proof_only(identical(in_a, in_b))
}

pub fn profile_is_the_same(a: State, b: State, user: User) -> ProofOnly<Bool> fails nothing {
  proved require look_alike(a, b, user)
  claim result

  in_a = outcome(() => account.profile(user, a))
  in_b = outcome(() => account.profile(user, b))
  proof_only(identical(in_a, in_b))
}

// Whether an answer is taken, and why it's refused, tells them nothing either.
pub fn answer_is_taken_alike(
  edit a: State,
  edit b: State,
  edit tx_a: Tx,
  edit tx_b: Tx,
  user: User,
  seen: Seen<Question>,
  verdict: Verdict,
  seen_no_cuts: Seen<List<Text>>,
) -> ProofOnly<Bool> fails nothing {
  proved require tx_a.now == tx_b.now and look_alike(a, b, user)
  claim result

  proof state.notices_agree(a, b, user, tx_a.now)
  in_a = outcome(
    () => notices.answer(user, edit a, edit tx_a, seen, verdict, seen_no_cuts: seen_no_cuts)
  )
  in_b = outcome(
    () => notices.answer(user, edit b, edit tx_b, seen, verdict, seen_no_cuts: seen_no_cuts)
  )
  proof_only(identical(in_a, in_b))
}

// ## No-cut times

pub fn no_cuts_are_the_same(a: State, b: State, user: User, now: Now) -> ProofOnly<Bool>
    fails nothing {
  proved require look_alike(a, b, user)
  claim result

  in_a = outcome(() => no_cuts.own(user, a, now))
  in_b = outcome(() => no_cuts.own(user, b, now))
  proof_only(identical(in_a, in_b))
}

pub fn zones_are_the_same(a: State, b: State, user: User) -> ProofOnly<Bool> fails nothing {
  proved require look_alike(a, b, user)
  claim result

  in_a = outcome(() => no_cuts.zone_names(user, a))
  in_b = outcome(() => no_cuts.zone_names(user, b))
  proof_only(identical(in_a, in_b))
}

pub fn stakes_are_the_same(
  a: State,
  b: State,
  user: User,
  now: Now,
  typed: NoCutForm,
) -> ProofOnly<Bool> fails nothing {
  proved require look_alike(a, b, user)
  claim result

  proof state.notices_agree(a, b, user, now)
  proof state.stakes_agree(a, b, user, now)
  in_a = outcome(() => no_cuts.at_stake(user, a, now, typed))
  in_b = outcome(() => no_cuts.at_stake(user, b, now, typed))
  proof_only(identical(in_a, in_b))
}

pub fn no_cut_is_added_alike(
  edit a: State,
  edit b: State,
  edit tx_a: Tx,
  edit tx_b: Tx,
  user: User,
  typed: NoCutForm,
  seen: Seen<List<Stake>>,
) -> ProofOnly<Bool> fails nothing {
  proved require tx_a.now == tx_b.now and look_alike(a, b, user)
  claim result

  proof state.notices_agree(a, b, user, tx_a.now)
  proof state.stakes_agree(a, b, user, tx_a.now)
  stakes_a = outcome(() => no_cuts.stakes(a, user, typed, tx_a.now))
  stakes_b = outcome(() => no_cuts.stakes(b, user, typed, tx_b.now))
  prove identical(stakes_a, stakes_b)
  shown_a = outcome(() => no_cuts.check_shown(a, user, typed, seen, tx_a.now))
  shown_b = outcome(() => no_cuts.check_shown(b, user, typed, seen, tx_b.now))
  prove identical(shown_a, shown_b)
  in_a = outcome(() => no_cuts.add(user, edit a, edit tx_a, typed, seen))
  in_b = outcome(() => no_cuts.add(user, edit b, edit tx_b, typed, seen))
  proof_only(identical(in_a, in_b))
}

pub fn no_cut_is_removed_alike(
  edit a: State,
  edit b: State,
  edit tx_a: Tx,
  edit tx_b: Tx,
  user: User,
  id: Text,
) -> ProofOnly<Bool> fails nothing {
  proved require tx_a.now == tx_b.now and look_alike(a, b, user)
  claim result

  in_a = outcome(() => no_cuts.remove(user, edit a, edit tx_a, id))
  in_b = outcome(() => no_cuts.remove(user, edit b, edit tx_b, id))
  proof_only(identical(in_a, in_b))
}

// ## Mail

// A permit as it was and as it is, on one server.
pub data Change { was: Permit?, now: Permit }

pub fn news_is_the_same(
  a: State,
  b: State,
  in_a: Change,
  in_b: Change,
  company_id: Text,
  id: Text,
  at: Moment,
) -> Bool fails nothing {
  proved require have_same_closures(a, b) and in_a.now.closure_id == in_b.now.closure_id
  proved require are_jobs_alike(in_a.was, in_b.was, company_id)
    and are_jobs_alike(in_a.now, in_b.now, company_id)
  claim result

  from_a = a.news_for(company_id, id, in_a.was, in_a.now, at)
  from_b = b.news_for(company_id, id, in_b.was, in_b.now, at)
  from_a == from_b
}

pub fn reminder_is_the_same(
  a: State,
  b: State,
  in_a: Permit,
  in_b: Permit,
  company_id: Text,
  id: Text,
  at: Moment,
) -> Bool fails nothing {
  proved require have_same_closures(a, b) and notice.are_alike(in_a, in_b, company_id)
  claim result

  a.reminder_for(company_id, id, in_a, at) == b.reminder_for(company_id, id, in_b, at)
}

// A handover leaves each company's notice as it was, and makes no mail for it.
pub fn handover_is_no_news(
  db: State,
  was: Permit,
  to_id: Text,
  company_id: Text,
  id: Text,
  at: Moment,
) -> Bool fails nothing {
  claim result

  now = was.handed_to(to_id)
  notice.notice_of(now, company_id, at) == notice.notice_of(was, company_id, at)
    and db.news_for(company_id, id, was, now, at) is none
}
