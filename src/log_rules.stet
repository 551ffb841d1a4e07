// What the record has to say of each change, since people go back to it after an outage. rules.stet
// holds every change to these. They're worded apart from the code that writes the log.
import ../share/strands { Strand }
import ./log { Entry, Event }
import ./permit { Answer, Permit, Stamp, Verdict }

// `stamp` has whoever is making the change, and its time.
pub fn is_stamped(was: Permit?, now: Permit, stamp: Stamp) -> Bool {
  are_answers_stamped = now.answers.all((company_id, answer) => {
    answer.stamp == stamp or (was is some(earlier) and earlier.answers.get(company_id) == answer)
  })

  is_review_stamped = match now.review {
    :pending => true
    :signed(by) | :sent_back(by, _) =>
      by == stamp or (was is some(earlier) and earlier.review == now.review)
  }

  are_answers_stamped and is_review_stamped
}

// Whether `logged`, which is what the change added to the permit's log, leaves out no step.
pub fn is_logged(was: Permit?, now: Permit, logged: [Event]) -> Bool {
  earlier = was else return logged.has(:requested(now.window))
  is_plan_logged(earlier, now, logged)
    and are_answers_logged(earlier, now, logged)
    and is_review_logged(earlier, now, logged)
    and is_progress_logged(earlier, now, logged)
    and is_handover_logged(earlier, now, logged)
}

fn is_plan_logged(was: Permit, now: Permit, logged: [Event]) -> Bool {
  (added, dropped) = (marked_only_in(now, was), marked_only_in(was, now))
  (added.is_empty() or logged.has(:added(added)))
    and (dropped.is_empty() or logged.has(:dropped(dropped)))
    and (now.window == was.window or logged.has(:moved(now.window)))
    and (now.notes == was.notes or logged.has(:noted))
}

fn marked_only_in(permit: Permit, other: Permit) -> List<Strand> {
  permit.scope.strands.filter(strand => not other.scope.strands.has(strand))
}

fn are_answers_logged(was: Permit, now: Permit, logged: [Event]) -> Bool {
  now.answers.all((company_id, answer) => {
    was.answers.get(company_id) == answer or logged.has(event_for(company_id, answer))
  })
}

fn event_for(company_id: Str, answer: Answer) -> Event {
  if answer.despite.is_empty() {
    :answered(company_id, answer.verdict)
  } else {
    :consented_anyway(company_id)
  }
}

fn is_review_logged(was: Permit, now: Permit, logged: [Event]) -> Bool {
  now.review == was.review or match now.review {
    :signed(_) => logged.has(:signed)
    :sent_back(_, reason) => logged.has(:sent_back(reason))
    :pending if was.review is :signed(_) => logged.has(:signature_canceled)
    :pending => logged.has(:resubmitted)
  }
}

fn is_progress_logged(was: Permit, now: Permit, logged: [Event]) -> Bool {
  now.progress == was.progress or match now.progress {
    :planned => false
    :under_way => logged.has(:started)
    :finished => logged.any(event => event is :finished(_))
    :withdrawn => logged.has(:withdrawn)
  }
}

fn is_handover_logged(was: Permit, now: Permit, logged: [Event]) -> Bool {
  now.splicer_id == was.splicer_id or logged.has(:handed_over(was.splicer_id, now.splicer_id))
}

// Whether a new entry tells of something that its change did.
pub fn is_true(entry: Entry, was: Permit?, now: Permit) -> Bool {
  earlier = was else return entry.event == :requested(now.window)
  match entry.event {
    :requested(_) => false
    :added(strands) => strands == marked_only_in(now, earlier)
    :dropped(strands) => strands == marked_only_in(earlier, now)
    :moved(window) => window == now.window and window != earlier.window
    :noted => now.notes != earlier.notes
    :answered(company_id, verdict) => now.answers.get(company_id) is some(answer)
      and (answer.verdict, answer.stamp) == (verdict, entry.stamp)
      and answer.despite.is_empty()
    :consented_anyway(company_id) => now.answers.get(company_id) is some(answer)
      and (answer.verdict, answer.stamp) == (Verdict.consented, entry.stamp)
      and not answer.despite.is_empty()
    :reminded(_) => true  // It leaves no mark on the permit, so it has a rule of its own.
    :signed => now.review == :signed(entry.stamp)
    :signature_canceled => earlier.review is :signed(_) and now.review is :pending
    :sent_back(reason) => now.review == :sent_back(entry.stamp, reason)
    :resubmitted => earlier.review is :sent_back(_, _) and now.review is :pending
    :started => earlier.progress is :planned and now.progress is :under_way
    :finished(_) => earlier.progress is :under_way and now.progress is :finished
    :withdrawn => earlier.progress is :planned and now.progress is :withdrawn
    :handed_over(from_id, to_id) =>
      from_id == earlier.splicer_id and to_id == now.splicer_id and from_id != to_id
  }
}
