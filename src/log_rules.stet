// What the record has to say of each change, since people go back to it after an outage. rules.stet
// holds every change to these. They're worded apart from the code that writes the log.
import ./permit { Permit, Stamp }

// `stamp` has whoever is making the change, and its time.
pub fn is_stamped(was: Permit?, now: Permit, stamp: Stamp) -> Bool {
  are_answers_stamped = now.answers.all((company_id, answer) => {
    answer.stamp == stamp or (was is some(earlier) and earlier.answers.get(company_id) == answer)
  })

  is_review_stamped = match now.review {
    :pending => true
    :signed(by) | :sent_back(by, _) =>
      by == stamp or (was is some(earlier) and earlier.review == now.review)
  }

  are_answers_stamped and is_review_stamped
}
