// When a company's contacts are mailed about a permit. letters.stet has the words.
part of state

fn State.tell_customers(self, edit tx: saved_state.Tx, id: Str, was: Permit?, now: Permit) {
  // A company is sent its own news, and always is if it has any.
  claim before State.mail_company(_, _, company_id, letter) {
    @news_for(company_id, id, was, now, old tx.now) == letter
  }

  claim every company_id: Text {
    if succeeds and @news_for(company_id, id, was, now, old tx.now) is not none {
      State.mail_company(_, _, company_id, _) called
    }
  }

  at = tx.now
  touched = Set.of((was?.scope.company_ids() else []) + now.scope.company_ids())

  for company_id in touched {
    invariant every told_id: Text {
      if not _rest.has(told_id) and @news_for(told_id, id, was, now, at) is not none {
        State.mail_company(_, _, told_id, _) called
      }
    }

    letter = @news_for(company_id, id, was, now, at) else continue
    @mail_company(edit tx, company_id, letter)
  }
}

// privacy.stet proves that this and `reminder_for` depend only on what the company may know.
pub fn State.news_for(
  self,
  company_id: Str,
  id: Str,
  was: Permit?,
  now: Permit,
  at: Moment,
) -> Letter? {
  claim if result is not none {
    now.scope.standing(company_id) is not :untouched
      or (was is some(saved) and saved.scope.standing(company_id) is not :untouched)
  }

  earlier: Notice? = if was is some(saved) { notice_of(saved, company_id, at) } else { none }
  letters.to_customer(id, @name_of_closure(now.closure_id), earlier, notice_of(now, company_id, at))
}

pub fn State.reminder_for(self, company_id: Str, id: Str, permit: Permit, at: Moment) -> Letter {
  shown = notice_of(permit, company_id, at) else panic("only an owner is reminded")
  letters.reminder(id, @name_of_closure(permit.closure_id), shown)
}

fn State.mail_company(self, edit tx: saved_state.Tx, company_id: Str, letter: Letter) {
  claim before outbox.post(_, user_ids, posted) {
    posted == letter
      and (every user_id: Text {
        user_ids.has(user_id) == (@contacts.row(user_id) == company_id)
      })
  }

  outbox.post(edit tx, @contacts_of(company_id), letter)
}

// An owner with no contact isn't reminded, or logged as if they were.
pub fn State.remind(edit self, edit tx: saved_state.Tx, id: Str, permit: Permit, company_id: Str) {
  claim before State.mail_company(_, _, to_id, letter) {
    to_id == company_id and letter == (old self).reminder_for(company_id, id, permit, old tx.now)
  }

  if not @has_contact(company_id) { return }
  @mail_company(edit tx, company_id, @reminder_for(company_id, id, permit, tx.now))
  @record(edit tx, id, :reminded(company_id))
}
