// What every change has to obey, whichever mutation, job or sign-up made it. If a rule is broken,
// nothing is saved, and each `proved require` has it proved that no change can break that rule.
// state.tests breaks each one on purpose.
//
// The headings and the numbers are those of NOTES.md. The rules that aren't below are kept
// elsewhere:
// - Rules 2, 4, 7 and 8, which are about all the rows together: invariants.stet.
// - Rule 1, as to who may see a row or take a step: access.stet.
// - Rules 9 and 20, as to what people were shown: notices.stet, signing.stet, planning.stet and
//   field_work.stet.
// - Rule 21: preview.stet.
// - Rules 23, 25 and 26: outbox.stet and undelivered.stet.
// - Rule 24: crew_mail.stet.
// - Rule 27, and what customers see of 11: privacy.stet.
part of state

pub State is saved_state.Stored {
  keeps_members = true
  keeps_jobs = true
  staff_role = roles.rank(:admin)  // Only an admin may call an export that takes `Staff`.

  fn add_to_change(before: State, edit after: State, edit tx: saved_state.Tx) {
    after.tell_of_unblocked(before, edit tx)
  }

  fn rules(before: State, after: State, edit tx: saved_state.Tx) {
    // A new table won't compile until it's listed here, so that its rules aren't forgotten.
    State {
      names,
      closures: _,
      companies: _,
      circuits: _,
      contacts: _,
      permits: _,
      entries: _,
      alarms: _,
      undelivered: _,
      no_cuts: _,
    } = after

    // Part of rule 1. It stays here because a function only passes its helpers' `proved require`
    // lines on to the mutations and jobs if it has one of its own.
    is_admin = tx.role >= roles.rank(:admin)
    admin_renames_others = tx.keeps_rule(
      "only an admin sets someone else's name",
      is_admin or names.all_changes(before.names, (user_id, _, _) => user_id == tx.user_id),
    )
    proved require admin_renames_others

    is_sample = is_admin and before.is_blank()
    change = Change { before, after, actor: before.actor(tx), at: tx.now, is_admin, is_sample }
    change.keep_network_rules(edit tx)
    change.keep_approval_rules(edit tx)
    change.keep_handover_rules(edit tx)
    change.keep_planning_rules(edit tx)
    change.keep_work_rules(edit tx)
    change.keep_no_cut_rules(edit tx)
    change.keep_log_rules(edit tx)
  }

  // These are also tested on the rows that a new release starts with.
  fn invariants(before: State, after: State, edit checks: saved_state.Checks) {
    after.check_invariants(before, edit checks)
    proved require if before.is_valid() and checks.have_passed() {
      after.is_valid() and after.does_no_harm()
    }
  }
}

// One change, as the rules see it.
type Change {
  before: read State,
  after: read State,
  actor: Actor,
  at: Moment,
  is_admin: Bool,
  // The sample's jobs come ready made, with the empty server's first closures, so some rules let
  // this change off. The invariants don't.
  is_sample: Bool,
}

// Tests each permit that was added or edited. It's given as it was, or none, and as it is now.
fn Change.all_saved_permits(self, holds: fn(Permit?, Permit) -> Bool) -> Bool {
  @after.permits.all_changes(@before.permits, (_, was, now) => {
    now is not some(saved) or holds(was, saved)
  })
}

// The same, without the new ones.
fn Change.all_edited_permits(self, holds: fn(Permit, Permit) -> Bool) -> Bool {
  @all_saved_permits((was, now) => was is not some(earlier) or holds(earlier, now))
}

// ## People and the network

fn Change.keep_network_rules(self, edit tx: saved_state.Tx) {
  // Rule 1.
  admin_changes_network = tx.keeps_rule(
    "only an admin changes the network",
    @is_admin
      or (@after.closures.all_changes(@before.closures, (_, _, _) => false)
        and @after.companies.all_changes(@before.companies, (_, _, _) => false)
        and @after.circuits.all_changes(@before.circuits, (_, _, _) => false)),
  )
  proved require admin_changes_network

  admin_picks_contacts = tx.keeps_rule(
    "only an admin says who answers for a company",
    @is_admin or @after.contacts.all_changes(@before.contacts, (_, _, _) => false),
  )
  proved require admin_picks_contacts

  // Rule 3. An owner may have consented to a cut because of the backup.
  backups_stay = tx.keeps_rule(
    "a circuit that an open permit cuts keeps its backup",
    @after.circuits.all_changes(@before.circuits, (_, was, now) => {
      was == now
        or was?.backs_up is not some(primary_id)
        or @before.circuits.get(primary_id) is not some(primary)
        or @before.open_permit_cutting(primary) is none
    }),
  )
  proved require backups_stay
}

// ## Consent and signature

fn Change.keep_approval_rules(self, edit tx: saved_state.Tx) {
  // Rule 5.
  owner_answers = tx.keeps_rule(
    "only its own contacts answer for a company",
    @is_sample
      or @all_saved_permits((was, now) => permit_rules.is_answered_by_owner(was, now, @actor)),
  )
  proved require owner_answers

  // Rule 6.
  officer_signs = tx.keeps_rule(
    "only a duty officer signs, and never their own",
    @is_sample
      or @all_saved_permits((was, now) => permit_rules.is_reviewed_by_officer(was, now, @actor)),
  )
  proved require officer_signs
}

// ## Handovers

fn Change.keep_handover_rules(self, edit tx: saved_state.Tx) {
  // Rule 10.
  splicer_or_officer_hands_over = tx.keeps_rule(
    "only its splicer or a duty officer hands an open permit over",
    @all_edited_permits((was, now) => permit_rules.is_handed_over_fairly(was, now, @actor)),
  )
  proved require splicer_or_officer_hands_over

  // Rule 11.
  handover_changes_only_splicer = tx.keeps_rule(
    "a handover changes nothing but the splicer",
    @all_edited_permits(permit_rules.handover_changes_only_splicer),
  )
  proved require handover_changes_only_splicer

  // Rule 12.
  signer_is_not_splicer = tx.keeps_rule(
    "nobody gets a permit on their own signature",
    @all_edited_permits(permit_rules.signer_is_not_splicer),
  )
  proved require signer_is_not_splicer
}

// ## Changing a permit

fn Change.keep_planning_rules(self, edit tx: saved_state.Tx) {
  // Rule 13.
  splicer_plans = tx.keeps_rule(
    "only its splicer plans a job, before it starts",
    @is_sample
      or @all_saved_permits((was, now) => permit_rules.is_planned_by_splicer(was, now, @actor)),
  )
  proved require splicer_plans

  // Rule 14.
  move_clears_consents = tx.keeps_rule(
    "moving the window clears every consent",
    @all_edited_permits(permit_rules.move_clears_consents),
  )
  proved require move_clears_consents

  // Rule 15.
  new_strands_ask = tx.keeps_rule(
    "new strands ask just their owners afresh",
    @all_edited_permits(permit_rules.new_strands_are_asked)
      and @all_edited_permits(permit_rules.other_answers_stand),
  )
  proved require new_strands_ask

  new_trays_warn = tx.keeps_rule(
    "a new tray warns its owners afresh",
    @all_edited_permits(permit_rules.new_risks_are_unseen),
  )
  proved require new_trays_warn

  // Rule 16.
  signature_stands = tx.keeps_rule(
    "a signature is only canceled for a cause",
    @all_edited_permits(permit_rules.signature_stands),
  )
  proved require signature_stands

  // Rule 17.
  signed_notes_stay = tx.keeps_rule(
    "a signature keeps the notes that it was given for",
    @all_saved_permits(permit_rules.signed_notes_are_kept),
  )
  proved require signed_notes_stay
}

// ## The work

fn Change.keep_work_rules(self, edit tx: saved_state.Tx) {
  // Rule 18.
  progress_is_in_order = tx.keeps_rule(
    "a job starts signed and on time, and stays closed",
    @after.permits.all_changes(@before.permits, (_, was, now) => match (was, now) {
      (some(earlier), some(saved)) => permit_rules.progress_is_in_order(earlier, saved, @actor, @at)
      else => now is not none
    }),
  )
  proved require progress_is_in_order
}

// ## No-cut times

fn Change.keep_no_cut_rules(self, edit tx: saved_state.Tx) {
  // Rule 19. An exception names a time by its id, so a time is never edited.
  owner_sets_times = tx.keeps_rule(
    "only its own contacts add or remove a company's no-cut times",
    @after.no_cuts.all_changes(@before.no_cuts, (_, was, now) => match (was, now) {
      (none, some(added)) => @actor.company_id == added.owner_id
      (some(removed), none) => @actor.company_id == removed.owner_id
        or (removed.circuit_id is some(id) and not @after.circuits.has(id))
      else => was == now
    }),
  )
  proved require owner_sets_times

  // Rule 20.
  owner_made_exception = tx.keeps_rule(
    "a job is only signed or started in a no-cut time with its owner's exception",
    @is_sample or @all_saved_permits((was, now) => {
      not permit_rules.is_signed_or_started(was, now) or @after.has_every_exception(now, @at)
    }),
  )
  proved require owner_made_exception
}

// ## The log

// Rule 22.
fn Change.keep_log_rules(self, edit tx: saved_state.Tx) {
  log_only_grows = tx.keeps_rule(
    "a log is only added to",
    @after.entries.all_old_rows(@before.entries, _ => false),
  )
  proved require log_only_grows

  stamp = Stamp { user_id: tx.user_id, at: tx.now }
  steps_are_stamped = tx.keeps_rule(
    "a step has the name and time of whoever took it",
    @is_sample
      or (@after.entries.all_new_values(@before.entries, entry => entry.stamp, by => by == stamp)
        and @all_saved_permits((was, now) => log_rules.is_stamped(was, now, stamp))),
  )
  proved require steps_are_stamped

  steps_are_logged = tx.keeps_rule(
    "each step is logged",
    @is_sample or @after.permits.all_changes(@before.permits, (id, was, now) => {
      now is not some(saved) or log_rules.is_logged(was, saved, @after.logged_since(@before, id))
    }),
  )
  proved require steps_are_logged

  log_is_true = tx.keeps_rule(
    "a log tells only what happened",
    @is_sample or @after.entries.all_changes(@before.entries, ((id, _), _, entry) => {
      entry is some(added)
        and @after.permits.get(id) is some(now)
        and log_rules.is_true(added, @before.permits.get(id), now)
    }),
  )
  proved require log_is_true

  reminded_owners_have_contacts = tx.keeps_rule(
    "only an owner with a contact is logged as reminded",
    @after.entries.all_changes(@before.entries, (_, _, entry) => {
      entry?.event is not some(:reminded(company_id)) or @after.has_contact(company_id)
    }),
  )
  proved require reminded_owners_have_contacts
}

// What a change has added to one permit's log.
fn State.logged_since(self, before: State, permit_id: Str) -> List<Event> {
  claim every entry_id: Text {
    if @entries.row((permit_id, entry_id)) is some(entry) {
      before.entries.row((permit_id, entry_id)) is not none or result.has(entry.event)
    }
  }

  log = @entries.all().under(permit_id).to_list()
  log.filter(((key, _)) => not before.entries.has(key)).map(((_, entry)) => entry.event)
}
