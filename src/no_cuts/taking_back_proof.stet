// The words in which taking_back.stet's claims are made. None of this runs.
part of state

// Whether the job runs into the time, has its owner's consent and can still be answered.
pub spec fn is_at_stake(job: Permit?, no_cut: NoCut, now: Moment) -> Bool {
  opaque

  job is some(permit)
    and permit.progress is :planned
    and now < permit.window.end
    and permit.answers.get(no_cut.owner_id)?.verdict == :consented
    and no_cut.is_run_into(permit.scope.cuts, permit.window)
}

// Whether the company's consent has become this refusal, and nothing else has changed but that a
// signature may have gone with it.
pub spec fn is_taken_back(before: Permit?, after: Permit?, company_id: Text, stamp: Stamp) -> Bool {
  before is some(was)
    and after is some(now)
    and was.progress is :planned
    and identical(now, Permit { ..was, answers: now.answers, review: now.review })
    and now.answers.get(company_id) is some(answer)
    and (answer.verdict == :declined("No-cut time")
      and answer.stamp == stamp
      and answer.despite.is_empty())
    and (every other: Text {
      other == company_id or now.answers.get(other) == was.answers.get(other)
    })
    and now.review
      == if was.review is :signed(_) and not now.has_every_consent() {
        Review.pending
      } else {
        was.review
      }
}

// All that adding a time does. The proofs of rules.stet go by this, since they can't follow its
// loops.
pub spec fn State.has_added(self, before: State, no_cut: NoCut, stamp: Stamp) -> Bool {
  // Each consent that's at stake becomes a refusal by this contact, and no other job changes.
  (every id: Text {
    if is_at_stake(before.permits.row(id), no_cut, stamp.at) {
      is_taken_back(before.permits.row(id), @permits.row(id), no_cut.owner_id, stamp)
    } else {
      identical(@permits.row(id), before.permits.row(id))
    }
  })
    and @has_saved(before, no_cut)
    and @has_true_log(before, no_cut.owner_id, stamp)
    and @leaves_other_tables(before)
}

spec fn State.has_saved(self, before: State, no_cut: NoCut) -> Bool {
  every id: Text {
    identical(@no_cuts.row(id), before.no_cuts.row(id)) or match before.no_cuts.row(id) {
      none => identical(@no_cuts.row(id), some(no_cut))
      some(ended) => ended.owner_id == no_cut.owner_id and @no_cuts.row(id) is none
    }
  }
}

spec fn State.has_true_log(self, before: State, company_id: Text, stamp: Stamp) -> Bool {
  @logs_just_refusals(before, company_id, stamp)
    and (every id: Text, entry_id: Text {
      identical(@entries.row((id, entry_id)), before.entries.row((id, entry_id)))
        or (@entries.row((id, entry_id)) is some(entry)
          and @permits.row(id) is some(now)
          and log_rules.is_true(entry, before.permits.row(id), now))
    })
    and (every id: Text {
      identical(@permits.row(id), before.permits.row(id))
        or @has_logged_refusal(before, id, company_id)
    })
    and (every id: Text, logged: List<Event> {
      if not identical(@permits.row(id), before.permits.row(id))
          and @permits.row(id) is some(now)
          and logged.has(:answered(company_id, :declined(no_cut_reason)))
          and (not @has_lost_signature(before, id) or logged.has(:signature_canceled)) {
        log_rules.is_logged(before.permits.row(id), now, logged)
      }
    })
}

spec fn State.leaves_other_tables(self, before: State) -> Bool {
  identical(self, State {
    ..before,
    permits: @permits,
    entries: @entries,
    alarms: @alarms,
    undelivered: @undelivered,
    no_cuts: @no_cuts,
  })
    and @follows(before)
    and @entries.has_same_origin(before.entries)
    and @no_cuts.has_same_origin(before.no_cuts)
}

spec fn State.logs_just_refusals(self, before: State, company_id: Text, stamp: Stamp) -> Bool {
  every id: Text, entry_id: Text {
    identical(@entries.row((id, entry_id)), before.entries.row((id, entry_id)))
      or (before.entries.row((id, entry_id)) is none
        and @entries.row((id, entry_id)) is some(entry)
        and entry.stamp == stamp
        and is_taken_back(before.permits.row(id), @permits.row(id), company_id, stamp)
        and (entry.event == :answered(company_id, :declined(no_cut_reason))
          or (entry.event is :signature_canceled and @has_lost_signature(before, id))))
  }
}

spec fn State.has_logged_refusal(self, before: State, id: Text, company_id: Text) -> Bool {
  @has_logged(before, id, :answered(company_id, :declined(no_cut_reason)))
    and (not @has_lost_signature(before, id) or @has_logged(before, id, :signature_canceled))
}

spec fn State.has_lost_signature(self, before: State, id: Text) -> Bool {
  before.permits.row(id)?.review is some(:signed(_)) and @permits.row(id)?.review is some(:pending)
}

spec fn State.has_logged(self, before: State, id: Text, event: Event) -> Bool {
  any entry_id: Text {
    before.entries.row((id, entry_id)) is none and @entries.row((id, entry_id))?.event == event
  }
}

proof fn refusal_is_logged(
  was: Permit,
  now: Permit,
  company_id: Text,
  stamp: Stamp,
  logged: [Event],
) {
  claim if is_taken_back(was, now, company_id, stamp)
      and logged.has(:answered(company_id, :declined(no_cut_reason)))
      and (now.review == was.review or logged.has(:signature_canceled)) {
    log_rules.is_logged(was, now, logged)
  }
}
