// What's needed for the mail that older releases left unsent.
import json { Json }
import server/jobs
import ./news { News, NewsId, Topic }
import ./outbox
import ./state { database, State }

// Releases from before the outbox put each letter in its job. Nothing adds to this queue now.
data OldLetter { family_id: Text, relative_id: Text, news: Topic }

OldLetter is Json { is_saved = true }

data OldLetters {}

OldLetters is jobs.Queue {
  name = "news"
  Value = OldLetter
}

pub fn send_old_letters() {
  OldLetters {}.run_calls(database, :one_peer, job => {
    OldLetter { family_id, relative_id, news: topic } = job.value
    _ = outbox.send(relative_id, News { family_id, topic }, job.idempotency_key)
  })
}

// Older releases kept no news but what was still to be sent.
pub fn newest_untold(db: State, family_id: Str) -> (NewsId, News)? {
  unsent = outbox.letters(db).map(it => (it.id, it.news))
  due = db.calls_due.all().map(row => (row.key().1, row.value()))
  (unsent + due).filter(((_, news)) => news.family_id == family_id).max_by(((id, _)) => id)
}
