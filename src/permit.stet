// A permit, and what each step does to it. Nothing here knows who is asking or what else is saved.
import ../share/job { Span, Work }
import ../share/status { Status }
import ../share/words { Reason, Remark }
import ./scope { Scope }

// Who did something, and when.
pub data Stamp { user_id: Text, at: Moment }

// An owner who is only warned can acknowledge that, which is a courtesy and holds nothing up.
pub type Verdict = consented | declined(Reason) | acknowledged

// `number` counts the company's answers since it was last asked afresh, including this one.
// `despite` has the ids of the no-cut times to which a consent makes an exception.
pub data Answer { verdict: Verdict, stamp: Stamp, number: Int = 1, despite: List<Text> = [] }

pub fn Answer.is_exception(self) -> Bool { not @despite.is_empty() }

// What the duty officer has made of the permit as it is now.
pub type Review = pending | signed(Stamp) | sent_back(Stamp, Reason)

pub type Progress = planned | under_way | finished | withdrawn

pub data Permit {
  closure_id: Text,
  splicer_id: Text,
  work: Work,
  notes: Remark,
  window: Span,
  scope: Scope,
  answers: Map<Text, Answer> = Map(),  // by company id
  review: Review = :pending,
  progress: Progress = :planned,
  // What the notes said when it was last signed, if they've changed since. Read it through
  // `signed_notes`, since it means nothing without a signature.
  earlier_notes: Remark? = none,
  // Whose it was before each handover, starting with the splicer who requested it.
  earlier_splicer_ids: List<Text> = [],
}

pub fn Permit.is_signed(self) -> Bool { @review is :signed(_) }
pub fn Permit.is_open(self) -> Bool { @progress is :planned | :under_way }

pub fn Permit.is_signed_by(self, user_id: Str) -> Bool {
  @review is :signed(by) and by.user_id == user_id
}

pub fn Permit.can_be_answered(self, now: Moment) -> Bool {
  @progress is :planned and now < @window.end
}

// The notes that its signature was given for, or none if it has no signature.
pub fn Permit.signed_notes(self) -> Remark? {
  if @is_signed() { @earlier_notes else @notes } else { none }
}

// Whether it gives anyone the right to cut.
pub fn Permit.is_in_force(self) -> Bool { @is_signed() and @is_open() }

pub fn Permit.has_consent_of(self, company_id: Str) -> Bool {
  @answers.get(company_id) is some(answer) and answer.verdict is :consented
}

pub fn Permit.has_exception(self, company_id: Str, no_cut_id: Str) -> Bool {
  @answers.get(company_id) is some(answer)
    and answer.verdict is :consented
    and answer.despite.has(no_cut_id)
}

pub fn Permit.has_every_consent(self) -> Bool {
  @scope.cuts.all(cut => @has_consent_of(cut.owner_id))
}

// The ids of the companies whose consent is missing.
pub fn Permit.holdouts(self) -> List<Text> {
  claim every id: Text {
    result.has(id)
      == ((any cut in @scope.cuts { cut.owner_id == id })
        and @answers.get(id)?.verdict != :consented)
  }

  @scope.company_ids().filter(id => @scope.standing(id) is :asked and not @has_consent_of(id))
}

pub fn Permit.is_declined_by(self, company_id: Str) -> Bool {
  @answers.get(company_id) is some(answer) and answer.verdict is :declined(_)
}

pub fn Permit.status(self, now: Moment) -> Status {
  // Only the owner of a strand that's cut can hold a job up, whatever anyone else has answered.
  claim (result is :waiting | :declined | :ready)
    == (@progress is :planned and now < @window.end and @review is :pending)
  claim if result is :waiting | :declined | :ready {
    (result is :ready)
      == (every cut in @scope.cuts { @answers.get(cut.owner_id)?.verdict == :consented })
  }

  match @progress {
    :finished => :finished
    :withdrawn => :withdrawn
    :under_way => if now < @window.end { :under_way } else { :overrunning }
    :planned if now >= @window.end => :lapsed
    :planned if @is_signed() => :signed
    :planned if @review is :sent_back(_, _) => :sent_back
    :planned if @has_every_consent() => :ready
    :planned if @scope.cuts.any(cut => @is_declined_by(cut.owner_id)) => :declined
    :planned => :waiting
  }
}

// Whether the two would have a circuit and its backup cut at the same time, if both went ahead. A
// job that's under way keeps its strands cut until it's finished, whatever its window says.
pub fn Permit.collides_with(self, other: Permit) -> Bool {
  is_same_time =
    @window.overlaps(other.window) or (@progress is :under_way and other.progress is :under_way)
  is_same_time and @scope.cuts_twin_of(other.scope)
}

pub fn Permit.revised(self, scope: Scope, window: Span, notes: Remark) -> Permit {
  claim result.scope == scope and result.window == window and result.notes == notes

  // Moving the window clears every consent, and the signature.
  claim if window != @window { result.answers.size == 0 and not result.is_signed() }

  // Adding strands cancels the signature, and asks their owners afresh.
  claim every strand in scope.strands {
    if not @scope.strands.has(strand) { not result.is_signed() }
  }

  claim every cut in scope.cuts {
    if not @scope.cuts.has(cut) { not result.answers.has(cut.owner_id) }
  }

  // Any other owner who is still asked keeps their answer.
  claim every cut in scope.cuts {
    if window == @window and not scope.cuts_more_of(cut.owner_id, @scope) {
      result.answers.get(cut.owner_id) == @answers.get(cut.owner_id)
    }
  }

  // Nobody is counted as agreeing to a strand or a time that they didn't agree to.
  claim every cut in scope.cuts {
    if result.has_consent_of(cut.owner_id) {
      @has_consent_of(cut.owner_id) and @scope.cuts.has(cut) and window == @window
    }
  }

  var answers = copy @answers
  answers.retain((company_id, _) => {
    window == @window
      and not scope.cuts_more_of(company_id, @scope)
      and not scope.warns_of_more(company_id, @scope)
      and scope.standing(company_id) == @scope.standing(company_id)
  })

  keeps_signature = @is_signed() and window == @window and scope.is_within(@scope)
  review = if keeps_signature { copy @review } else { Review.pending }
  signed_notes = @signed_notes()
  earlier_notes = if keeps_signature and signed_notes != notes { signed_notes } else { none }
  Permit { ..self, scope, window, notes, answers, review, earlier_notes }
}

// An owner who takes their consent back takes the signature with it.
pub fn Permit.answered(self, company_id: Str, answer: Answer) -> Permit {
  claim result.answers.get(company_id) == answer
  claim if result.is_signed() { result.has_every_consent() }

  var changed = copy self
  changed.answers[company_id] = answer
  if changed.is_signed() and not changed.has_every_consent() { changed.review = :pending }
  changed
}

pub fn Permit.handed_to(self, splicer_id: Str) -> Permit {
  Permit { ..self, splicer_id, earlier_splicer_ids: @earlier_splicer_ids + [@splicer_id] }
}
