// A release from before stay_mail.stet had lines queued each mail as a job of its own. A start
// moves any that it left into their lines. Nothing else adds to this queue or reads it.
import json { Json }
import server/backend { Tx }
import server/jobs
import server/rules as callers
import ./state { database }
import ./stay_mail

data Notice { to_id: Text, stay_id: Text, subject: Text }

Notice is Json { is_saved = true }

data Notices {}

Notices is jobs.Queue {
  name = "stay_notices"
  Value = Notice
}

// Call this before any move can be made, so that the older mail is in front.
pub fn line_up() {
  if database.jobs().count(Notices {}) + database.jobs().count_given_up(Notices {}) == 0 { return }
  database.change(callers.no_caller(), (db, tx) => {
    for to_id in db.names.all().keys() {
      for notice in take_notices(edit tx, to_id) {
        stay_mail.add_to_line(edit db, edit tx, notice.stay_id, to_id, notice.subject)
      }
    }
  })
}

// Oldest first, though the queue has them in the order of their next tries.
fn take_notices(edit tx: Tx, to_id: Str) -> List<Notice> {
  var waiting = List<(Moment, Notice)>()
  while Notices {}.first_for(tx, to_id) is some(job) {
    waiting.push((job.added_at, job.value))
    Notices {}.cancel(edit tx, job)
  }

  Notices {}.remove_for(edit tx, to_id)  // Any that are left were given up on.
  waiting.sorted_by(((added_at, _)) => added_at).map(((_, notice)) => notice)
}
