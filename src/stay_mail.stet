// Mails one side of a stay when the other has done something, since neither is often at a screen.
// A queue runs its jobs in any order, so each person's mails about a stay wait in a line, and only
// the one at the front has a job.
import json { Json }
import logging
import smtp
import server/backend { Tx }
import server/jobs
import server/mail
import ../share/steps { Step }
import ./account
import ./mail_settings { Mailer }
import ./state { database, State }
import ./stay { Side }

data Line { stay_id: Text, to_id: Text }

Line is Json { is_saved = true }

// A job's owner is the person that it's for, so that people take turns.
data Lines {}

Lines is jobs.Queue {
  name = "stay_mail"
  Value = Line
}

// The mail is queued in the same change as the step, so a crash can't lose one without the other.
// It never has the text of a message, which stays behind the sign-in.
pub fn queue(edit db: State, edit tx: Tx, stay_id: Str, by: Side, step: Step) {
  saved = db.stays.get(stay_id) else panic("a step is only recorded for a stay that's saved")
  (to_id, name) = (saved.person_on(by.other()), account.name_of(db, saved.person_on(by)))
  subject: Text = "{db.paddock_of(saved).listing.name}: {name} {step.told()}"

  // A name may have a line break in it, and a subject can't.
  add_to_line(edit db, edit tx, stay_id, to_id, subject.words().list().join(" "))
}

pub fn add_to_line(edit db: State, edit tx: Tx, stay_id: Str, to_id: Str, subject: Str) {
  line = Line { stay_id, to_id }
  if front_of(db, line) is none { Lines {}.add(edit tx, line.to_id, line) }
  db.unsent_mail.insert((line.stay_id, line.to_id, tx.new_id()), subject)
}

// The oldest mail's id and subject.
fn front_of(db: State, line: Line) -> (Text, Text)? {
  rows = db.unsent_mail.all().under((line.stay_id, line.to_id)).limit(1).to_list()
  ((_, _, id), subject) = try rows.first()
  (id, subject)
}

// Sends the mail until the server stops. account_mail logs what's wrong with the settings.
pub fn send_all() {
  (mailer, site_url) = (mail_settings.mailer(), mail_settings.site_url()) catch _ { return }
  Lines {}.run(database, :one_peer, job => send_front(mailer, site_url, job), move_up)
}

// Returns the id of the mail that has been sent, or never will be.
fn send_front(mailer: Mailer, site_url: Href, job: jobs.Job<Line>) -> Text {
  line = job.value
  (id, subject) = front_of(database.state(), line) else panic("an empty line has no job")
  member = database.members().get(line.to_id) else return id
  if member.disabled { return id }
  address = smtp.Address.parse_international(member.name) else return id
  link: Href = "{site_url}/stays/{line.stay_id}"
  email = smtp.Mail {
    sender: smtp.Mailbox { name: "Grass Until When", address: mailer.sender },
    to: [smtp.Mailbox { name: "", address }],
    subject,
    text: "{subject}.\n\nSee the stay at {link}\n",
  }

  with mail.Transport = mailer.relay {
    verdict = mail.try_send(job.idempotency_key, email)
    jobs.require_sent(verdict) catch e {
      // If the queue gave up on the job, the line would never move again.
      if verdict is not :give_up(_, _) and not job.is_last_try { fail e }
      logging.error("gave up on a mail about stay {line.stay_id}: {e}")
    }
  }

  id
}

fn move_up(edit db: State, edit tx: Tx, line: Line, done_id: Text) {
  db.unsent_mail.remove((line.stay_id, line.to_id, done_id))
  if front_of(db, line) is not none { Lines {}.add(edit tx, line.to_id, line) }
}
