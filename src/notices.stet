// The jobs that touch a customer's circuits, and their answers to them.
part notices_proof

import calls { Seen }
import server/backend { Now, Tx, User }
import ../share/diagram { Fiber, Light, Tray }
import ../share/job { Span, Work }
import ../share/status { Phase }
import ../share/strands { Strand, strands_of, TrayNumber }
import ./no_cuts/coverage { NoCut }
import ./no_cuts { NoCutRow }
import ./notice { Notice }
import ./permit { Permit, Verdict }
import ./plant { Circuit, Splice }
import ./scope
import ./sheet { Signed }
import ./state { Contact, State }

// What someone who answers has to have seen, which includes any answer of a colleague's. An owner
// who is asked answers for their `cuts`, and one who is only warned for the trays in `warned_of`.
pub data Question {
  key id: Text,
  window: Span,
  cuts: List<Strand>,
  warned_of: List<TrayNumber>,
  verdict: Verdict?,
}

// `other_path` names the circuit's backup, or the circuit that it backs up.
pub data Impact {
  key circuit_id: Text,
  circuit: Text,
  is_cut: Bool,
  other_path: Text?,
  are_both_cut: Bool,
}

pub data Job {
  question: Question,
  closure: Text,
  work: Work,
  phase: Phase,
  impacts: List<Impact>,
  trays: List<Tray>,
  answered: Signed?,
  may_answer: Bool,
  is_exception: Bool,  // Whether they've consented despite a no-cut time.
  // Those of theirs that it runs into. The first screen isn't sent these.
  no_cuts: List<NoCutRow> = [],
}

export query one(user: User, db: State, now: Now, id: Text) -> Job {
  // A consent names a no-cut time by its id, so each id comes with that time's own schedule.
  claim if succeeds {
    every row in result.no_cuts { db.standing_no_cut(row.id, now)?.schedule == row.schedule }
  }

  contact = db.as_contact(user)
  shown = db.notice(contact, id, now)
  Job {
    ..job_of(db, contact, db.own_circuits(contact), id, shown),
    no_cuts: no_cuts.own_rows(db, contact, no_cuts.own_in_way_of(db, contact, shown, now)),
  }
}

const history_shown = 90 * 24h

// Gives the earliest window first.
pub fn recent(db: State, contact: Contact, now: Moment) -> List<Job> {
  circuits = db.own_circuits(contact)
  ids = db.own_job_ids(contact, now - history_shown)
  ids.map(id => job_of(db, contact, circuits, id, db.notice(contact, id, now)))
}

// `seen_no_cuts` has the ids of the no-cut times that were shown, which only matter to a consent.
export mutation answer(
  user: User,
  edit db: State,
  edit tx: Tx,
  seen: Seen<Question>,
  verdict: Verdict,
  // allow(unchecked-edit): A caller who leaves this out was shown none, and is held to that.
  seen_no_cuts: Seen<List<Text>> = Seen.of(List<Text>()),
) {
  // Nobody answers for a job, a strand or a window that they weren't shown.
  claim if succeeds { answers_what_was_shown(old db, db, seen.value, verdict) }

  // An exception is for just the times that were shown. A consent has one for each time of its
  // company's that the job runs into.
  claim if succeeds {
    excepts_what_was_shown(old db, db, seen_no_cuts.value, verdict, old tx.now)
  }

  (contact, id) = (db.as_contact(user), seen.value.id)
  shown = db.notice(contact, id, tx.now)
  if not shown.can_be_answered() { fail calls.invalid("It's too late to answer for this job.") }
  seen.check_unchanged(question_of(id, shown))
  check_is_theirs_to_give(shown, verdict)
  despite = checked_exceptions(db, contact, shown, verdict, seen_no_cuts, tx.now)
  if must_wait(shown, verdict, tx.now) {
    fail calls.invalid("This answer has been changed many times. Try again in an hour.")
  }

  proof notice_stands_for_permit(db, id, contact.company_id, shown, tx.now)
  db.answer_permit(edit tx, contact, id, verdict, despite)
}

fn check_is_theirs_to_give(shown: Notice, verdict: Verdict) {
  if shown.is_asked() and verdict is :acknowledged {
    fail calls.invalid("This job cuts your strands, so it needs a yes or a no.")
  }

  if not shown.is_asked() and verdict is not :acknowledged {
    fail calls.invalid("None of your strands is cut, so your consent isn't asked.")
  }
}

// Returns the ids of the no-cut times to which this answer makes an exception.
fn checked_exceptions(
  db: State,
  contact: Contact,
  shown: Notice,
  verdict: Verdict,
  seen: Seen<List<Text>>,
  now: Moment,
) -> List<Text> {
  if verdict is not :consented { return [] }
  ids = no_cuts.own_in_way_of(db, contact, shown, now).keys()
  seen.check_unchanged(ids, message: no_cuts_changed)
  ids
}

const no_cuts_changed =
  "Your no-cut times for this job have changed since you looked. Check them, and answer again."

// Each answer is logged for good and may mail the crew, so a company only gets so many at once.
const answers_at_will = 20

fn must_wait(shown: Notice, verdict: Verdict, now: Moment) -> Bool {
  given = shown.answer else return false
  is_taken_back = given.verdict is :consented and verdict is :declined(_)
  given.number >= answers_at_will and now < given.stamp.at + 1h and not is_taken_back
}

fn question_of(id: Str, shown: Notice) -> Question {
  cuts = shown.cuts.map(cut => cut.strand)
  warned_of: List<TrayNumber> = if shown.is_asked() { [] } else { trays_of(shown.neighbors) }
  Question { id, window: shown.window, cuts, warned_of, verdict: shown.answer?.verdict }
}

fn trays_of(splices: [Splice]) -> List<TrayNumber> {
  Map.of(splices, splice => (splice.strand.tray, true)).keys().sorted()
}

fn job_of(
  db: State,
  contact: Contact,
  circuits: Map<Text, Circuit>,
  id: Str,
  shown: Notice,
) -> Job {
  Job {
    question: question_of(id, shown),
    closure: db.closure_name(contact, shown.closure_id),
    work: shown.work,
    phase: shown.phase,
    impacts: impacts(shown, circuits),
    trays: own_trays(shown),
    answered: shown.answer.map(given => sheet.signed(db, given.stamp)),
    may_answer: shown.can_be_answered(),
    is_exception: shown.answer?.is_exception() == true,
  }
}

fn impacts(shown: Notice, circuits: Map<Text, Circuit>) -> List<Impact> {
  each_once = Map.of(shown.cuts + shown.neighbors, splice => (splice.circuit_id, splice)).values()
  each_once.map(splice => {
    is_cut = shown.cuts.any(cut => cut.circuit_id == splice.circuit_id)
    Impact {
      circuit_id: splice.circuit_id,
      circuit: splice.circuit_name,
      is_cut,
      other_path: other_path(splice, circuits),
      are_both_cut: is_cut and shown.cuts.any(cut => scope.are_twins(cut, splice)),
    }
  })
}

fn other_path(splice: Splice, circuits: Map<Text, Circuit>) -> Text? {
  for id, circuit in circuits {
    if id != splice.circuit_id and (circuit.backs_up else id) == splice.pair_id {
      return circuit.name
    }
  }

  none
}

// Every strand that isn't theirs is drawn as a spare one is.
fn own_trays(shown: Notice) -> List<Tray> {
  splices = shown.cuts + shown.neighbors
  trays_of(splices).map(number => Tray {
    number,
    fibers: strands_of(number).map(strand => {
      splice = splices.first_where(it => it.strand == strand)
        else return Fiber { strand, light: :spare }
      Fiber { strand, light: own_light(shown, splice), circuit: splice.circuit_name }
    }),
  })
}

fn own_light(shown: Notice, splice: Splice) -> Light {
  if not shown.cuts.has(splice) { return :warned }
  match shown.answer?.verdict {
    some(:consented) => :lit
    some(:declined(_)) => :declined
    else => :waiting
  }
}
