// Mails one cook some news of a trial, with a link to its page.
import error
import smtp
import server/jobs
import server/mail
import ./mail_settings
import ./state { database }

// Call this in a job, whose idempotency key is `key`. It skips a cook whose account is disabled.
pub fn send(cook_id: Str, trial_id: Str, subject: Str, news: Str, key: Str) {
  cook = database.members().get(cook_id) else return
  if cook.disabled { return }

  mailer = mail_settings.mailer()
  address =
    smtp.Address.parse_international(cook.name) else fail jobs.give_up(error.other("bad address"))
  link: Href = "{mail_settings.site_url()}/trials/{trial_id}"
  message = smtp.Mail {
    sender: smtp.Mailbox { name: "Blind Recipe Trials", address: mailer.sender },
    to: [smtp.Mailbox { name: "", address }],
    subject,
    text: "{news}\n\n{link}\n",
  }

  jobs.require_sent(mail.try_send_smtp(mailer.relay, key, message))
}
