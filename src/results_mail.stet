// Tells cooks that a trial has closed, which may be weeks after they baked.
import error
import json { Json }
import smtp
import server/jobs
import server/mail
import server/saved_state { Tx }
import ./mail_settings
import ./state { database, State }

data Letter { trial_id: Text, title: Text, cook_id: Text }

Letter is Json { is_saved = true }

data Letters {}

Letters is jobs.Queue {
  name = "results_mail"
  Value = Letter
}

// Call this in the change that closes the trial, so that a crash can't lose the mail.
pub fn queue_for_cooks(db: State, edit tx: Tx, trial_id: Str, title: Str) {
  for cook_id in db.cook_ids(trial_id) {
    Letters {}.add(edit tx, trial_id, Letter { trial_id, title, cook_id })
  }
}

// Runs until the server stops.
pub fn send_queued() { Letters {}.run_calls(database, :one_peer, job => send(job)) }

fn send(job: jobs.Job<Letter>) {
  letter = job.value
  cook = database.members().get(letter.cook_id) else return
  if cook.disabled { return }

  mailer = mail_settings.mailer()
  address =
    smtp.Address.parse_international(cook.name) else fail jobs.give_up(error.other("bad address"))
  link: Href = "{mail_settings.site_url()}/trials/{letter.trial_id}"
  message = smtp.Mail {
    sender: smtp.Mailbox { name: "Blind Recipe Trials", address: mailer.sender },
    to: [smtp.Mailbox { name: "", address }],
    subject: "The results are in",
    text: "“{letter.title}” has closed. See which batch was which, and what helped:\n\n{link}\n",
  }

  jobs.require_sent(mail.try_send_smtp(mailer.relay, job.idempotency_key, message))
}
