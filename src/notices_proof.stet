// The words in which the claims about an answer are made, and one step of their proof. None of this
// runs.
part of notices

// Whether each new answer is this verdict, on a job that the question showed.
spec fn answers_what_was_shown(
  before: State,
  after: State,
  question: Question,
  verdict: Verdict,
) -> Bool {
  every id: Text {
    if after.saved_permit(id) is some(now) {
      every company_id, given in now.answers {
        before.saved_permit(id)?.answers.get(company_id) == given
          or (given.verdict == verdict and was_shown(question, id, now, company_id))
      }
    }
  }
}

spec fn was_shown(question: Question, id: Str, permit: Permit, company_id: Str) -> Bool {
  question.id == id
    and question.window == permit.window
    and (every cut in permit.scope.cuts {
      cut.owner_id != company_id or question.cuts.has(cut.strand)
    })
}

// Whether each new consent makes an exception for just `shown_ids`, and any other answer for none.
spec fn excepts_what_was_shown(
  before: State,
  after: State,
  shown_ids: [Text],
  verdict: Verdict,
  at: Moment,
) -> Bool {
  every id: Text {
    if after.saved_permit(id) is some(now) {
      every company_id, given in now.answers {
        before.saved_permit(id)?.answers.get(company_id) == given
          or if verdict is :consented {
            given.despite == shown_ids and are_all_in(given.despite, before, company_id, now, at)
          } else {
            given.despite.is_empty()
          }
      }
    }
  }
}

// Whether `ids` are those of just the company's no-cut times that the permit runs into.
spec fn are_all_in(ids: [Text], db: State, company_id: Str, permit: Permit, now: Moment) -> Bool {
  every id: Text {
    ids.has(id)
      == (db.standing_no_cut(id, now) is some(no_cut)
        and no_cut.owner_id == company_id
        and no_cut.is_run_into(permit.scope.cuts, permit.window))
  }
}

// A notice has just the company's own cuts, and those are all that its no-cut times look at.
proof fn notice_stands_for_permit(
  db: State,
  id: Text,
  company_id: Text,
  shown: Notice,
  now: Moment,
) {
  require identical(db.saved_notice(id, company_id, now), some(shown))
  claim db.saved_permit(id) is some(permit)
    and was_shown(question_of(id, shown), id, permit, company_id)
  claim every no_cut: NoCut {
    if no_cut.owner_id == company_id and db.saved_permit(id) is some(permit) {
      no_cut.is_run_into(permit.scope.cuts, permit.window)
        == no_cut.is_run_into(shown.cuts, shown.window)
    }
  } by {
    if db.saved_permit(id) is some(permit) {
      no_cut.only_own_cuts_count(permit.scope.cuts, permit.window)
    }
  }
}
