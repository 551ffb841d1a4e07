// Mail about permits. It's queued in the change that causes it, and tried until it's sent.
import json { Json }
import smtp
import server/jobs
import server/mail
import server/saved_state { Tx }
import ./letters { Letter }
import ./mail_settings { Mailer }
import ./state { database }

data Envelope { user_id: Text, subject: Text, body: Text, path: Text }

Envelope is Json { is_saved = true }

data Outbox {}

Outbox is jobs.Queue {
  name = "letters"
  Value = Envelope
}

// Nobody is mailed about what they've just done themselves.
pub fn post(edit tx: Tx, user_ids: [Text], letter: Letter) {
  Letter { subject, body, path } = letter
  for user_id in user_ids {
    if user_id != tx.user_id {
      Outbox {}.add(edit tx, user_id, Envelope { user_id, subject, body, path })
    }
  }
}

// For someone whose post has changed, since what's waiting may be another company's or the crew's.
pub fn drop_unsent(edit tx: Tx, user_id: Str) { Outbox {}.remove_for(edit tx, user_id) }

// Sends until the server stops. account_mail.stet logs what's wrong with the settings.
pub fn send_all() {
  mailer = mail_settings.mailer() catch _ { return }
  site_url = mail_settings.site_url() catch _ { return }
  Outbox {}.run_calls(database, :one_peer, job => send(mailer, site_url, job))
}

fn send(mailer: Mailer, site_url: Href, job: jobs.Job<Envelope>) {
  member = database.members().get(job.value.user_id) else return
  if member.disabled { return }
  address = smtp.Address.parse_international(member.name) else return
  message = smtp.Mail {
    sender: smtp.Mailbox { name: "Live Closure Permit", address: mailer.sender },
    to: [smtp.Mailbox { name: "", address }],
    subject: job.value.subject,
    text: "{job.value.body}\n\n{link(site_url, job.value.path)}\n",
  }

  with mail.Transport = mailer.relay {
    jobs.require_sent(mail.try_send(job.idempotency_key, message))
  }
}

fn link(site_url: Href, path: Str) -> Text {
  base: Text = "{site_url}"
  "{base.strip_suffix("/") else base}/{path}"
}
