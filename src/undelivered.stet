// Which contacts haven't had their mail about a permit, so that the crew can phone them.
part of state

// The crew isn't told of its own mail, since it has the board.
pub fn State.note_outcome(
  edit self,
  user_id: Str,
  permit_id: Str,
  outcome: outbox.Outcome,
  at: Moment,
) {
  // What comes of a letter never changes a permit, a log or who answers for a company.
  claim identical(self, State { ..old self, undelivered: @undelivered })
  claim @undelivered.differs_only_at(old @undelivered, (user_id, permit_id))
  claim if outcome is :failed and @contacts.row(user_id) is not none {
    @saved_failure(user_id, permit_id) == at
  }

  match outcome {
    :taken => @undelivered.remove((user_id, permit_id))
    :failed => if @contacts.has(user_id) { @undelivered.put((user_id, permit_id), at) }
    :dropped => {}
  }
}

pub fn State.has_failure(self, user_id: Str, permit_id: Str) -> Bool {
  @undelivered.has((user_id, permit_id))
}

pub spec fn State.saved_failure(self, user_id: Str, permit_id: Str) -> Moment? {
  @undelivered.row((user_id, permit_id))
}

pub spec fn State.saved_company_of(self, user_id: Str) -> Text? { @contacts.row(user_id) }

// A company that answers has heard, whichever of its contacts did.
fn State.forget_failures_at(edit self, company_id: Str, permit_id: Str) {
  for user_id in @contacts_of(company_id) { @undelivered.remove((user_id, permit_id)) }
}

fn State.forget_failures_of(edit self, user_id: Str) {
  for key in @undelivered.all().under(user_id).keys() { @undelivered.remove(key) }
}
