// What every change has to obey, whichever mutation, job or sign-up made it. If a rule is broken,
// nothing is saved. state.tests breaks each one on purpose.
part of state

pub State is saved_state.Stored {
  keeps_members = true
  keeps_jobs = true
  staff_role = roles.rank(:admin)  // Only an admin may call an export that takes `Staff`.

  fn add_to_change(before: State, edit after: State, edit tx: saved_state.Tx) {
    after.tell_of_unblocked(before, edit tx)
  }

  fn rules(before: State, after: State, edit tx: saved_state.Tx) {
    State {
      names,
      closures,
      companies,
      circuits,
      contacts,
      permits,
      entries,
      alarms: _,
      undelivered: _,
      no_cuts,
    } = after

    is_admin = tx.role >= roles.rank(:admin)

    only_own_name = names.all_changes(before.names, (user_id, _, _) => user_id == tx.user_id)
    kept_names = tx.keeps_rule("only an admin sets someone else's name", only_own_name or is_admin)
    proved require kept_names

    is_same_network = closures.all_changes(before.closures, (_, _, _) => false)
      and companies.all_changes(before.companies, (_, _, _) => false)
      and circuits.all_changes(before.circuits, (_, _, _) => false)
    kept_network = tx.keeps_rule("only an admin changes the network", is_same_network or is_admin)
    proved require kept_network

    // An owner may have consented to a cut because of the backup.
    keeps_backups = circuits.all_changes(before.circuits, (_, was, now) => {
      was == now
        or was?.backs_up is not some(primary_id)
        or before.circuits.get(primary_id) is not some(primary)
        or before.open_permit_cutting(primary) is none
    })

    kept_backups =
      tx.keeps_rule("a circuit that an open permit cuts keeps its backup", keeps_backups)
    proved require kept_backups

    is_same_contacts = contacts.all_changes(before.contacts, (_, _, _) => false)
    kept_contacts =
      tx.keeps_rule("only an admin says who answers for a company", is_same_contacts or is_admin)
    proved require kept_contacts

    kept_entries =
      tx.keeps_rule("a log is only added to", entries.all_old_rows(before.entries, _ => false))
    proved require kept_entries

    (actor, at) = (before.actor(tx), tx.now)

    // An exception names a time by its id, so a time is never edited.
    by_contacts = no_cuts.all_changes(before.no_cuts, (_, was, now) => match (was, now) {
      (none, some(added)) => actor.company_id == added.owner_id
      (some(removed), none) => actor.company_id == removed.owner_id
        or (removed.circuit_id is some(id) and not circuits.has(id))
      else => was == now
    })

    kept_by_contacts =
      tx.keeps_rule("only its own contacts add or remove a company's no-cut times", by_contacts)
    proved require kept_by_contacts

    // The sample's jobs come ready made, with the empty server's first closures. The invariants
    // hold for them too.
    is_sample = is_admin and before.is_blank()

    by_owners = permits.all_changes(before.permits, (_, was, now) => {
      now is not some(saved) or permit_rules.is_answered_by_owner(was, saved, actor)
    })

    kept_by_owners =
      tx.keeps_rule("only its own contacts answer for a company", by_owners or is_sample)
    proved require kept_by_owners

    by_officer = permits.all_changes(before.permits, (_, was, now) => {
      now is not some(saved) or permit_rules.is_reviewed_by_officer(was, saved, actor)
    })

    kept_by_officer =
      tx.keeps_rule("only a duty officer signs, and never their own", by_officer or is_sample)
    proved require kept_by_officer

    by_splicer = permits.all_changes(before.permits, (_, was, now) => {
      now is not some(saved) or permit_rules.is_planned_by_splicer(was, saved, actor)
    })

    kept_by_splicer =
      tx.keeps_rule("only its splicer plans a job, before it starts", by_splicer or is_sample)
    proved require kept_by_splicer

    is_fair_handover = permits.all_changes(before.permits, (_, was, now) => {
      (was, now) is not (some(a), some(b)) or permit_rules.is_handed_over_fairly(a, b, actor)
    })

    kept_fair_handover = tx.keeps_rule(
      "only its splicer or a duty officer hands an open permit over",
      is_fair_handover,
    )
    proved require kept_fair_handover

    keeps_the_rest = permits.all_changes(before.permits, (_, was, now) => {
      (was, now) is not (some(a), some(b)) or permit_rules.handover_keeps_the_rest(a, b)
    })

    kept_the_rest = tx.keeps_rule("a handover changes nothing but the splicer", keeps_the_rest)
    proved require kept_the_rest

    has_two_people = permits.all_changes(before.permits, (_, was, now) => {
      (was, now) is not (some(a), some(b)) or permit_rules.signer_is_not_splicer(a, b)
    })

    kept_two_people = tx.keeps_rule("nobody gets a permit on their own signature", has_two_people)
    proved require kept_two_people

    move_clears = permits.all_changes(before.permits, (_, was, now) => {
      (was, now) is not (some(a), some(b)) or permit_rules.move_clears_consents(a, b)
    })

    kept_move_clears = tx.keeps_rule("moving the window clears every consent", move_clears)
    proved require kept_move_clears

    asks_afresh = permits.all_changes(before.permits, (_, was, now) => {
      (was, now) is not (some(a), some(b))
        or (permit_rules.new_strands_are_asked(a, b) and permit_rules.other_answers_stand(a, b))
    })

    kept_asks_afresh = tx.keeps_rule("new strands ask just their owners afresh", asks_afresh)
    proved require kept_asks_afresh

    warns_afresh = permits.all_changes(before.permits, (_, was, now) => {
      (was, now) is not (some(a), some(b)) or permit_rules.new_risks_are_unseen(a, b)
    })

    kept_warns_afresh = tx.keeps_rule("a new tray warns its owners afresh", warns_afresh)
    proved require kept_warns_afresh

    stays_signed = permits.all_changes(before.permits, (_, was, now) => {
      (was, now) is not (some(a), some(b)) or permit_rules.signature_stands(a, b)
    })

    kept_stays_signed = tx.keeps_rule("a signature is only canceled for a cause", stays_signed)
    proved require kept_stays_signed

    has_notes = permits.all_changes(before.permits, (_, was, now) => {
      now is not some(saved) or permit_rules.signed_notes_are_kept(was, saved)
    })

    kept_notes = tx.keeps_rule("a signature keeps the notes that it was given for", has_notes)
    proved require kept_notes

    in_order = permits.all_changes(before.permits, (_, was, now) => match (was, now) {
      (some(a), some(b)) => permit_rules.progress_is_in_order(a, b, actor, at)
      else => now is not none
    })

    kept_in_order = tx.keeps_rule("a job starts signed and on time, and stays closed", in_order)
    proved require kept_in_order

    is_excepted = permits.all_changes(before.permits, (_, was, now) => {
      now is not some(saved)
        or not permit_rules.is_signed_or_started(was, saved)
        or after.has_every_exception(saved, at)
    })

    kept_excepted = tx.keeps_rule(
      "a job is only signed or started in a no-cut time with its owner's exception",
      is_excepted or is_sample,
    )
    proved require kept_excepted

    stamp = Stamp { user_id: tx.user_id, at: tx.now }
    is_stamped = entries.all_new_values(before.entries, entry => entry.stamp, by => by == stamp)
      and permits.all_changes(before.permits, (_, was, now) => {
        now is not some(saved) or log_rules.is_stamped(was, saved, stamp)
      })

    kept_stamped =
      tx.keeps_rule("a step has the name and time of whoever took it", is_stamped or is_sample)
    proved require kept_stamped

    is_logged = permits.all_changes(before.permits, (id, was, now) => {
      now is not some(saved) or log_rules.is_logged(was, saved, after.logged_since(before, id))
    })

    kept_logged = tx.keeps_rule("each step is logged", is_logged or is_sample)
    proved require kept_logged

    is_log_true = entries.all_changes(before.entries, ((id, _), _, entry) => {
      entry is some(added)
        and permits.get(id) is some(now)
        and log_rules.is_true(added, before.permits.get(id), now)
    })

    kept_log_true = tx.keeps_rule("a log tells only what happened", is_log_true or is_sample)
    proved require kept_log_true

    is_heard = entries.all_changes(before.entries, (_, _, entry) => {
      entry?.event is not some(:reminded(company_id)) or after.has_contact(company_id)
    })

    kept_heard = tx.keeps_rule("only an owner with a contact is logged as reminded", is_heard)
    proved require kept_heard
  }

  // These are also tested on the rows that a new release starts with.
  fn invariants(before: State, after: State, edit checks: saved_state.Checks) {
    after.check_invariants(before, edit checks)
    proved require if before.is_valid() and checks.have_passed() {
      after.is_valid() and after.does_no_harm()
    }
  }
}

// What a change has added to one permit's log.
fn State.logged_since(self, before: State, permit_id: Str) -> List<Event> {
  claim every entry_id: Text {
    if @entries.row((permit_id, entry_id)) is some(entry) {
      before.entries.row((permit_id, entry_id)) is not none or result.has(entry.event)
    }
  }

  log = @entries.all().under(permit_id).to_list()
  log.filter(((key, _)) => not before.entries.has(key)).map(((_, entry)) => entry.event)
}
