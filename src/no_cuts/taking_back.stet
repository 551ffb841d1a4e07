// Adding a no-cut time, which takes back its owner's consent to the jobs that run into it.
part of state

const no_cut_reason: Reason = "No-cut time"

fn State.ids_at_stake(self, no_cut: NoCut, now: Moment) -> List<Text> {
  claim every id: Text {
    result.has(id) == is_at_stake(@saved_permit(id), no_cut, now)
  }

  claim result
    == @open_job_ids_of(no_cut.owner_id).filter(id => is_at_stake(@permits.row(id), no_cut, now))

  @open_job_ids_of(no_cut.owner_id).filter(id => @loses_consent(id, no_cut, now))
}

fn State.loses_consent(self, id: Str, no_cut: NoCut, now: Moment) -> Bool {
  claim result == is_at_stake(@saved_permit(id), no_cut, now)

  @permits.get(id) is some(permit)
    and permit.can_be_answered(now)
    and permit.has_consent_of(no_cut.owner_id)
    and no_cut.is_hit_by(permit.scope.cuts, permit.window)
}

pub fn State.add_no_cut(edit self, edit tx: saved_state.Tx, contact: Contact, no_cut: NoCut) {
  require no_cut.owner_id == contact.company_id
  claim succeeds
  claim (old self).actor(old tx).company_id == no_cut.owner_id
  claim @has_added(old self, no_cut, Stamp { user_id: old tx.user_id, at: old tx.now })

  if @actor(tx).company_id != contact.company_id {
    panic("a contact acts in a change of their own")
  }

  @take_back(edit tx, contact, @ids_at_stake(no_cut, tx.now))
  @save_no_cut(edit tx, no_cut)
}

fn State.take_back(edit self, edit tx: saved_state.Tx, contact: Contact, ids: [Text]) {
  claim succeeds and identical(@no_cuts, old @no_cuts)
  claim every id: Text {
    if ids.has(id) {
      is_taken_back((old @permits).row(id), @permits.row(id), contact.company_id, Stamp {
        user_id: old tx.user_id,
        at: old tx.now,
      })
    } else {
      identical(@permits.row(id), (old @permits).row(id))
    }
  }

  claim @leaves_other_tables(old self)
  claim @has_true_log(old self, contact.company_id, Stamp {
    user_id: old tx.user_id,
    at: old tx.now,
  })

  spec before = self
  spec stamp = Stamp { user_id: tx.user_id, at: tx.now }
  for done, id in ids {
    invariant tx.user_id == stamp.user_id and tx.now == stamp.at
    invariant @leaves_other_tables(before)
    invariant every other: Text {
      if ids[..done].has(other) {
        is_taken_back(before.permits.row(other), @permits.row(other), contact.company_id, stamp)
      } else {
        identical(@permits.row(other), before.permits.row(other))
      }
    }

    invariant @logs_just_refusals(before, contact.company_id, stamp)
    invariant every other in ids[..done] { @has_logged_refusal(before, other, contact.company_id) }

    if @permits.get(id)?.has_consent_of(contact.company_id) != true {
      panic("each job is listed once")
    }

    @answer_permit(edit tx, contact, id, :declined(no_cut_reason), despite: [])
  }

  prove every id: Text, logged: List<Event> {
    if ids.has(id)
        and @permits.row(id) is some(now)
        and logged.has(:answered(contact.company_id, :declined(no_cut_reason)))
        and (not @has_lost_signature(before, id) or logged.has(:signature_canceled)) {
      log_rules.is_logged(before.permits.row(id), now, logged)
    }
  } by {
    if before.permits.row(id) is some(was) and @permits.row(id) is some(now) {
      refusal_is_logged(was, now, contact.company_id, stamp, logged)
    }
  }
}
