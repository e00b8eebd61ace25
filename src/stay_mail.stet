// Mails one side of a stay when the other has done something, since neither is often at a screen.
import json { Json }
import smtp
import server/backend { Tx }
import server/jobs
import server/mail
import ../share/steps { Step }
import ./account
import ./mail_settings { Mailer }
import ./state { database, State }
import ./stay { Side }

// A notice never has the text of a message, which stays behind the sign-in.
data Notice { to_id: Text, stay_id: Text, subject: Text }

Notice is Json { is_saved = true }

data Notices {}

Notices is jobs.Queue {
  name = "stay_notices"
  Value = Notice
}

// The mail is queued in the same change as the step, so a crash can't lose one without the other.
pub fn queue(db: State, edit tx: Tx, stay_id: Str, by: Side, step: Step) {
  saved = db.stays.get(stay_id) else panic("a step is only recorded for a stay that's saved")
  (to_id, name) = (saved.person_on(by.other()), account.name_of(db, saved.person_on(by)))
  subject: Text = "{db.paddock_of(saved).listing.name}: {name} {step.told()}"

  // A name may have a line break in it, and a subject can't.
  Notices {}.add(edit tx, to_id, Notice {
    to_id,
    stay_id,
    subject: subject.words().list().join(" "),
  })
}

// Sends the notices until the server stops. account_mail logs what's wrong with the settings.
pub fn send_all() {
  (mailer, site_url) = (mail_settings.mailer(), mail_settings.site_url()) catch _ { return }
  Notices {}.run_calls(database, :one_peer, job => send(mailer, site_url, job))
}

fn send(mailer: Mailer, site_url: Href, job: jobs.Job<Notice>) {
  notice = job.value
  member = database.members().get(notice.to_id) else return
  if member.disabled { return }
  address = smtp.Address.parse_international(member.name) else return
  link: Href = "{site_url}/stays/{notice.stay_id}"
  email = smtp.Mail {
    sender: smtp.Mailbox { name: "Grass Until When", address: mailer.sender },
    to: [smtp.Mailbox { name: "", address }],
    subject: notice.subject,
    text: "{notice.subject}.\n\nSee the stay at {link}\n",
  }

  with mail.Transport = mailer.relay {
    jobs.require_sent(mail.try_send(job.idempotency_key, email))
  }
}
