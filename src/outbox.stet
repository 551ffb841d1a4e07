// Mail about permits. It's queued in the change that causes it, and tried for three days.
import error
import json { Json }
import logging
import smtp
import server/jobs
import server/mail
import server/rules
import server/saved_state { Tx }
import ./letters { Letter }
import ./mail_settings { Mailer }
import ./state { database, State }

data Envelope { user_id: Text, subject: Text, body: Text, path: Text, permit_id: Text? = none }

Envelope is Json { is_saved = true }

// An earlier release left the id out, but every subject begins with it.
fn Envelope.about(self) -> Text { @permit_id else @subject.cut(' ').0 }

// A letter has failed if the relay refused it, or it's been given up. It's dropped if its reader
// has gone.
pub type Outcome = taken | failed | dropped

data Outbox {}

Outbox is jobs.Queue {
  name = "letters"
  Value = Envelope
}

// What the queue calls a job's owner. Each has at most one letter waiting.
fn slot(user_id: Str, permit_id: Str) -> Text { "{user_id} {permit_id}" }

// Retries go out in any order, so a letter replaces any about that permit that's still waiting.
// Nobody is mailed about what they've just done themselves.
pub fn post(edit tx: Tx, user_ids: [Text], letter: Letter) {
  Letter { permit_id, subject, body, path } = letter
  for user_id in user_ids {
    Outbox {}.remove_for(edit tx, slot(user_id, permit_id))
    if user_id != tx.user_id {
      envelope = Envelope { user_id, subject, body, path, permit_id }
      Outbox {}.add(edit tx, slot(user_id, permit_id), envelope)
    }
  }
}

pub fn drop_unsent(edit tx: Tx, user_id: Str, permit_ids: [Text]) {
  for permit_id in permit_ids { Outbox {}.remove_for(edit tx, slot(user_id, permit_id)) }
  Outbox {}.remove_for(edit tx, user_id)  // An earlier release queued mail under the id alone.
}

// Sends until the server stops. account_mail.stet logs what's wrong with the settings.
pub fn send_all() {
  mailer = mail_settings.mailer() catch _ { return }
  site_url = mail_settings.site_url() catch _ { return }

  // So that a letter can't overtake the one that it replaced, if that's already on its way.
  options = jobs.Options { max_concurrent_per_owner: 1 }
  Outbox {}.run(database, :one_peer, job => send(mailer, site_url, job), save, options: options)
}

// The queue doesn't call this for a letter that has been replaced or dropped meanwhile.
fn save(edit db: State, edit tx: Tx, envelope: Envelope, outcome: Outcome) {
  db.note_outcome(envelope.user_id, envelope.about(), outcome, tx.now)
}

// If this fails, the letter is tried again.
fn send(mailer: Mailer, site_url: Href, job: jobs.Job<Envelope>) -> Outcome {
  // The queue would give the letter up, and tell nobody.
  claim if job.is_last_try { succeeds }

  member = database.members().get(job.value.user_id) else return :dropped
  if member.disabled { return :dropped }
  address = smtp.Address.parse_international(member.name) else return :failed
  message = smtp.Mail {
    sender: smtp.Mailbox { name: "Live Closure Permit", address: mailer.sender },
    to: [smtp.Mailbox { name: "", address }],
    subject: job.value.subject,
    text: "{job.value.body}\n\n{link(site_url, job.value.path)}\n",
  }

  with mail.Transport = mailer.relay {
    outcome = outcome_of(mail.try_send(job.idempotency_key, message), job.is_last_try)
    if outcome is :taken { save_taken_now(job.value) }
    outcome
  }
}

fn outcome_of(verdict: error.Verdict<Text>, is_last_try: Bool) -> Outcome {
  // A letter is only left to the queue if that will try it again.
  claim succeeds == (is_last_try or verdict is :done(_) | :give_up(_, _))
  claim if succeeds {
    result == if verdict is :done(_) { Outcome.taken } else { Outcome.failed }
  }

  jobs.require_sent(verdict) catch e {
    if not is_last_try and verdict is not :give_up(_, _) { fail e }
    logging.error("gave up on a letter: {e}")
    return :failed
  }

  :taken
}

// A letter that was replaced on its way never gets to `save`, but its reader has it all the same.
// A store that can't save mustn't have it sent again, and the queue waits to `save` any other.
fn save_taken_now(envelope: Envelope) {
  if not database.state().has_failure(envelope.user_id, envelope.about()) { return }
  _ = database.change(
    rules.no_caller(),
    (db, tx) => save(edit db, edit tx, envelope, :taken),
  ) catch e {
    logging.warn("couldn't save that a letter was taken: {e}")
  }
}

fn link(site_url: Href, path: Str) -> Text {
  base: Text = "{site_url}"
  "{base.strip_suffix("/") else base}/{path}"
}
