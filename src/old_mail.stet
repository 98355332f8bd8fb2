// What's needed for the mail that older releases left unsent.
import json { Json }
import server/jobs
import ./news { Letter, News }
import ./outbox
import ./state { database, State }

// Releases from before the outbox put each letter in its job. Nothing adds to this queue now.
data OldLetter { family_id: Text, relative_id: Text, news: News }

OldLetter is Json { is_saved = true }

data OldLetters {}

OldLetters is jobs.Queue {
  name = "news"
  Value = OldLetter
}

pub fn send_old_letters() {
  OldLetters {}.run_calls(database, :one_peer, job => {
    OldLetter { family_id, relative_id, news } = job.value
    _ = outbox.send(relative_id, Letter { family_id, news }, job.idempotency_key)
  })
}

// Older releases kept no news but what was still to be sent.
pub fn newest_untold(db: State, family_id: Str) -> (Text, Letter)? {
  rows = db.outbox.all().to_list() + db.calls_due.all().to_list()
  rows.filter(row => row.1.family_id == family_id).map(row => (row.0.1, row.1)).max_by(it => it.0)
}
