// One permit in full, as the crew sees it.
import server/backend { Now, User }
import ../share/conflict { Conflict }
import ../share/diagram { Tray }
import ../share/job { Plan, Work }
import ../share/status { Status }
import ./account
import ./conflicts
import ./network { CompanyRow }
import ./no_cuts { NoCutRow }
import ./no_cuts/crew_rows
import ./permit { Permit, Stamp, Verdict }
import ./plant { Splice }
import ./reminders
import ./state { allowed_steps, as_crew, Crew, State }
import ./steps { Step }
import ./trays

// What someone who acts on a permit has to have seen. `objection` is why it has been sent back.
pub data Terms { key id: Text, plan: Plan, objection: Text? }

// What someone who hands a permit over has to have seen. It counts the handovers, since the permit
// may have gone to another splicer and come back.
pub data Custody { key id: Text, handovers: Int }

pub data Signed { name: Text, at: Moment }

pub type Decision = pending | signed(Signed) | sent_back(Signed, Text)

// A contact whose mail about the permit wasn't delivered, and when that last happened.
pub data Undelivered { name: Text, at: Moment }

// An owner who is asked, or else warned. `circuits` names those that are cut, or else those that
// share a tray.
pub data Party {
  company: CompanyRow,
  is_asked: Bool,
  circuits: List<Text>,
  verdict: Verdict?,
  is_exception: Bool,  // Whether they consented despite a no-cut time.
  answered: Signed?,
  reminded_at: Moment? = none,
  may_remind: Bool = false,
  undelivered: List<Undelivered> = [],
}

pub data Sheet {
  terms: Terms,
  custody: Custody,
  closure_id: Text,
  closure: Text,
  place: Text,
  splicer: Text,
  work: Work,
  status: Status,
  has_begun: Bool,  // Whether its window has opened.
  trays: List<Tray>,
  parties: List<Party>,
  decision: Decision,
  signed_notes: Text?,  // What its signature was given for, if it has one.
  conflicts: List<Conflict>,
  no_cuts: List<NoCutRow>,  // Those that it runs into, while it can still be answered.
  steps: List<Step>,        // What this person may do now.
}

export query one(user: User, db: State, now: Now, id: Text) -> Sheet {
  // Beside a signature, the crew is always sent the notes that rules.stet keeps for it.
  claim if succeeds and db.saved_permit(id) is some(saved) and saved.review is :signed(_) {
    result.signed_notes == (saved.earlier_notes else saved.notes)
  }

  crew = as_crew(user)
  permit = db.permit(crew, id)
  closure = db.closure(crew, permit.closure_id)
  others = conflicts.relevant(db.open_permits(crew), permit, now)
  steps = allowed_steps(crew, permit, now)
  Sheet {
    terms: terms_of(id, permit),
    custody: custody_of(id, permit),
    closure_id: permit.closure_id,
    closure: closure.name,
    place: closure.place,
    splicer: account.name_of(db, permit.splicer_id),
    work: permit.work,
    status: conflicts.outlook(others, id, permit, now).status,
    has_begun: permit.window.start <= now,
    trays: trays.of_permit(db, crew, permit),
    parties: parties(db, crew, permit).map(party => Party {
      ..party,
      reminded_at: reminders.last_sent(db, crew, id, party.company.id),
      may_remind: steps.has(:remind)
        and reminders.refusal(db, crew, id, permit, party.company.id, now) is none,
      undelivered: if permit.is_open() { undelivered(db, crew, id, party.company.id) } else { [] },
    }),
    decision: decision(db, permit),
    signed_notes: permit.signed_notes(),
    conflicts: conflicts.of(db, crew, others, id, permit, now),
    no_cuts: if permit.can_be_answered(now) {
      crew_rows.run_into_by(db, crew, permit, now)
    } else {
      []
    },
    steps,
  }
}

pub fn terms_of(id: Str, permit: Permit) -> Terms {
  Terms {
    id,
    plan: Plan { strands: permit.scope.strands, window: permit.window, notes: permit.notes },
    objection: if permit.review is :sent_back(_, reason) { reason } else { none },
  }
}

pub fn custody_of(id: Str, permit: Permit) -> Custody {
  Custody { id, handovers: permit.earlier_splicer_ids.size }
}

pub fn parties(db: State, crew: Crew, permit: Permit) -> List<Party> {
  permit.scope.company_ids().map(company_id => {
    is_asked = permit.scope.standing(company_id) is :asked
    splices = if is_asked { permit.scope.cuts } else { permit.scope.neighbors }
    answer = permit.answers.get(company_id)
    Party {
      company: network.company_row(db, crew, company_id),
      is_asked,
      circuits: circuit_names(splices.filter(splice => splice.owner_id == company_id)),
      verdict: answer?.verdict,
      is_exception: answer?.is_exception() == true,
      answered: answer.map(given => signed(db, given.stamp)),
    }
  })
}

fn undelivered(db: State, crew: Crew, id: Str, company_id: Str) -> List<Undelivered> {
  // None of the company's contacts is left out.
  claim every user_id: Text {
    if db.saved_company_of(user_id) == company_id and db.saved_failure(user_id, id) is some(at) {
      result.has(Undelivered { name: account.name_of(db, user_id), at })
    }
  }

  db.contact_ids(crew, company_id).filter_map(user_id => Undelivered {
    name: account.name_of(db, user_id),
    at: try db.mail_failed_at(crew, user_id, id),
  })
}

fn decision(db: State, permit: Permit) -> Decision {
  match permit.review {
    :pending => :pending
    :signed(stamp) => :signed(signed(db, stamp))
    :sent_back(stamp, reason) => :sent_back(signed(db, stamp), reason)
  }
}

pub fn signed(db: State, stamp: Stamp) -> Signed {
  Signed { name: account.name_of(db, stamp.user_id), at: stamp.at }
}

fn circuit_names(splices: [Splice]) -> List<Text> {
  Map.of(splices, splice => (splice.circuit_id, splice.circuit_name)).values()
}
