// All that a customer may know of a permit. Their pages and their mail are made from this alone.
import ../share/job { Span, Work }
import ../share/status { Phase }
import ./permit { Answer, Permit }
import ./plant { Splice }

pub data Notice {
  closure_id: Text,
  work: Work,
  window: Span,
  phase: Phase,
  cuts: List<Splice>,
  neighbors: List<Splice>,
  answer: Answer?,
}

// Returns none if the permit touches nothing of the company's.
pub fn notice_of(permit: Permit, company_id: Str, now: Moment) -> Notice? {
  // A company is told of each of its own strands that's touched, and of nobody else's.
  claim every splice in permit.scope.cuts {
    (result is some(notice) and notice.cuts.has(splice)) == (splice.owner_id == company_id)
  }

  claim every splice in permit.scope.neighbors {
    (result is some(notice) and notice.neighbors.has(splice)) == (splice.owner_id == company_id)
  }

  (cuts, neighbors) = (own(permit.scope.cuts, company_id), own(permit.scope.neighbors, company_id))
  if cuts.is_empty() and neighbors.is_empty() { return none }
  Notice {
    closure_id: permit.closure_id,
    work: permit.work,
    window: permit.window,
    phase: phase_of(permit, now),
    cuts,
    neighbors,
    answer: permit.answers.get(company_id),
  }
}

fn own(splices: [Splice], company_id: Str) -> List<Splice> {
  splices.filter(splice => splice.owner_id == company_id)
}

fn phase_of(permit: Permit, now: Moment) -> Phase {
  match permit.progress {
    :finished => :finished
    :withdrawn => :withdrawn
    :under_way => :under_way
    :planned if now >= permit.window.end => :lapsed
    :planned => if permit.is_signed() { :scheduled } else { :proposed }
  }
}

// Two permits may differ in everyone else's strands and answers, in their notes and in who asked or
// signed, and a company's notices of them are still the same.
pub proof fn tells_nothing_of_others(a: Permit, b: Permit, company_id: Str, now: Moment) {
  require are_alike(a, b, company_id)
  claim notice_of(a, company_id, now) == notice_of(b, company_id, now)
}

// Whether two permits agree in all that the company may know.
pub spec fn are_alike(a: Permit, b: Permit, company_id: Str) -> Bool {
  (a.closure_id, a.work, a.window, a.progress) == (b.closure_id, b.work, b.window, b.progress)
    and (a.review is :signed(_)) == (b.review is :signed(_))
    and a.scope.cuts.filter(it => it.owner_id == company_id)
      == b.scope.cuts.filter(it => it.owner_id == company_id)
    and a.scope.neighbors.filter(it => it.owner_id == company_id)
      == b.scope.neighbors.filter(it => it.owner_id == company_id)
    and a.answers.get(company_id) == b.answers.get(company_id)
}

pub fn Notice.is_asked(self) -> Bool { not @cuts.is_empty() }
pub fn Notice.can_be_answered(self) -> Bool { @phase is :proposed | :scheduled }
