// How a permit may change, and who may change it. rules.stet holds every change to these. They're
// worded apart from the code that makes the changes, so that one slip can't be in both.
import ../share/role { Role }
import ./permit { Permit }

// Whoever makes a change. A job has no id, and only a customer contact has a company.
pub data Actor { id: Text, role: Role, company_id: Text? }

// ## Consent and signature

pub fn is_answered_by_owner(was: Permit?, now: Permit, actor: Actor) -> Bool {
  now.answers.all((company_id, answer) => {
    actor.company_id == company_id
      or (was is some(earlier) and earlier.answers.get(company_id) == answer)
  })
}

pub fn is_reviewed_by_officer(was: Permit?, now: Permit, actor: Actor) -> Bool {
  now.review is :pending
    or (was is some(earlier) and earlier.review == now.review)
    or (actor.role is :officer
      and actor.id != now.splicer_id
      and not now.earlier_splicer_ids.has(actor.id))
}

// ## Handovers

// A permit stays in the same hands, or its splicer or a duty officer passes it on while it's open.
// Nobody is left off its list of earlier splicers, since none of them may sign it.
pub fn is_handed_over_fairly(was: Permit, now: Permit, actor: Actor) -> Bool {
  if now.splicer_id == was.splicer_id { return now.earlier_splicer_ids == was.earlier_splicer_ids }
  (actor.role is :officer or (actor.role is :splicer and actor.id == was.splicer_id))
    and was.progress is :planned | :under_way
    and now.earlier_splicer_ids == was.earlier_splicer_ids + [was.splicer_id]
}

pub fn handover_changes_only_splicer(was: Permit, now: Permit) -> Bool {
  now.splicer_id == was.splicer_id
    or was
      == Permit { ..now, splicer_id: was.splicer_id, earlier_splicer_ids: was.earlier_splicer_ids }
}

// A permit only has its splicer's own signature if it was saved that way by an earlier release.
pub fn signer_is_not_splicer(was: Permit, now: Permit) -> Bool {
  not is_self_signed(now) or (is_self_signed(was) and now.splicer_id == was.splicer_id)
}

fn is_self_signed(permit: Permit) -> Bool {
  permit.review is :signed(by) and by.user_id == permit.splicer_id
}

// ## Changing a permit

pub fn is_planned_by_splicer(was: Permit?, now: Permit, actor: Actor) -> Bool {
  may_plan = actor.role is :splicer and actor.id == now.splicer_id and now.progress is :planned
  earlier = was else return may_plan
  is_same_job = now.closure_id == earlier.closure_id and now.work == earlier.work
  is_same_plan =
    now.scope == earlier.scope and now.window == earlier.window and now.notes == earlier.notes
  is_same_job and (is_same_plan or may_plan)
}

pub fn move_clears_consents(was: Permit, now: Permit) -> Bool {
  now.window == was.window or (now.answers.size == 0 and now.review is :pending)
}

pub fn new_strands_are_asked(was: Permit, now: Permit) -> Bool {
  (now.review is :pending or now.scope.strands.all(strand => was.scope.strands.has(strand)))
    and now.scope.cuts.all(cut => was.scope.cuts.has(cut) or not now.answers.has(cut.owner_id))
}

pub fn other_answers_stand(was: Permit, now: Permit) -> Bool {
  now.window != was.window or now.scope.cuts.all(cut => {
    now.answers.has(cut.owner_id)
      or not was.answers.has(cut.owner_id)
      or now.scope.cuts.any(new => new.owner_id == cut.owner_id and not was.scope.cuts.has(new))
  })
}

// Nobody who is only warned is counted as having seen a strand that wasn't at risk before.
pub fn new_risks_are_unseen(was: Permit, now: Permit) -> Bool {
  now.scope.neighbors.all(near => {
    was.scope.neighbors.has(near)
      or now.scope.cuts.any(cut => cut.owner_id == near.owner_id)
      or not now.answers.has(near.owner_id)
  })
}

// A signature is only lost to a moved window, an added strand, a consent that's taken back, or a
// duty officer who sends the permit back. So dropping strands or changing the notes keeps it, and
// an owner who is only warned can't cancel it.
pub fn signature_stands(was: Permit, now: Permit) -> Bool {
  if was.review is not :signed(_) or now.review == was.review { return true }
  if now.review is :sent_back(_, _) { return true }

  has_cause = now.window != was.window
    or now.scope.strands.any(strand => not was.scope.strands.has(strand))
    or now.scope.cuts.any(cut => not was.scope.cuts.has(cut))
    or now.scope.cuts.any(cut => now.answers.get(cut.owner_id)?.verdict != :consented)
  now.review is :pending and has_cause
}

// A new signature is for the notes as they are, and one that stands is for those that it always
// was.
pub fn signed_notes_are_kept(was: Permit?, now: Permit) -> Bool {
  if now.review is not :signed(_) { return true }
  if was is some(earlier) and earlier.review == now.review {
    return (now.earlier_notes else now.notes) == (earlier.earlier_notes else earlier.notes)
  }

  (now.earlier_notes else now.notes) == now.notes
}

// ## The work

pub fn progress_is_in_order(was: Permit, now: Permit, actor: Actor, at: Moment) -> Bool {
  is_splicer = actor.role is :splicer and actor.id == was.splicer_id
  is_signed = now.review is :signed(_)
  match (was.progress, now.progress) {
    (:planned, :planned) => true
    (:planned, :under_way) => is_splicer and is_signed and now.window.start <= at < now.window.end
    (:planned, :withdrawn) | (:under_way, :finished) => is_splicer or actor.role is :officer
    (:under_way, :under_way) => is_signed
    else => false
  }
}

pub fn is_signed_or_started(was: Permit?, now: Permit) -> Bool {
  (now.review is :signed(_) and was?.review != now.review)
    or (now.progress is :under_way and was?.progress != now.progress)
}
