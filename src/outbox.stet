// Mail about permits. It's queued in the change that causes it, and tried for three days.
import json { Json }
import smtp
import server/jobs
import server/mail
import server/saved_state { Tx }
import ./letters { Letter }
import ./mail_settings { Mailer }
import ./state { database }

data Envelope { user_id: Text, subject: Text, body: Text, path: Text }

Envelope is Json { is_saved = true }

data Outbox {}

Outbox is jobs.Queue {
  name = "letters"
  Value = Envelope
}

// What the queue calls a job's owner. Each has at most one letter waiting.
fn slot(user_id: Str, permit_id: Str) -> Text { "{user_id} {permit_id}" }

// Retries go out in any order, so a letter replaces any about that permit that's still waiting.
// Nobody is mailed about what they've just done themselves.
pub fn post(edit tx: Tx, user_ids: [Text], letter: Letter) {
  Letter { permit_id, subject, body, path } = letter
  for user_id in user_ids {
    Outbox {}.remove_for(edit tx, slot(user_id, permit_id))
    if user_id != tx.user_id {
      Outbox {}.add(edit tx, slot(user_id, permit_id), Envelope { user_id, subject, body, path })
    }
  }
}

pub fn drop_unsent(edit tx: Tx, user_id: Str, permit_ids: [Text]) {
  for permit_id in permit_ids { Outbox {}.remove_for(edit tx, slot(user_id, permit_id)) }
  Outbox {}.remove_for(edit tx, user_id)  // An earlier release queued mail under the id alone.
}

// Sends until the server stops. account_mail.stet logs what's wrong with the settings.
pub fn send_all() {
  mailer = mail_settings.mailer() catch _ { return }
  site_url = mail_settings.site_url() catch _ { return }

  // So that a letter can't overtake the one that it replaced, if that's already on its way.
  options = jobs.Options { max_concurrent_per_owner: 1 }
  Outbox {}.run_calls(database, :one_peer, job => send(mailer, site_url, job), options: options)
}

fn send(mailer: Mailer, site_url: Href, job: jobs.Job<Envelope>) {
  member = database.members().get(job.value.user_id) else return
  if member.disabled { return }
  address = smtp.Address.parse_international(member.name) else return
  message = smtp.Mail {
    sender: smtp.Mailbox { name: "Live Closure Permit", address: mailer.sender },
    to: [smtp.Mailbox { name: "", address }],
    subject: job.value.subject,
    text: "{job.value.body}\n\n{link(site_url, job.value.path)}\n",
  }

  with mail.Transport = mailer.relay {
    jobs.require_sent(mail.try_send(job.idempotency_key, message))
  }
}

fn link(site_url: Href, path: Str) -> Text {
  base: Text = "{site_url}"
  "{base.strip_suffix("/") else base}/{path}"
}
