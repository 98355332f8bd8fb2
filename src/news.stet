// Tells a family when one of its visits changes, so that nobody travels for nothing. Its relatives
// are emailed (outbox.stet), and where mail won't do, staff are told to phone (phone_list.stet).
part phone_list

import calls
import server/backend { Now, Staff, Tx, User }
import server/store
import ./access
import ./families { Details }
import ./mail_words
import ./old_mail
import ./outbox { Letter }
import ./records { Step }
import ./state { database, State }

// A place that's `given_back` is mailed in the same words as one that's `called_off`, since the
// other relatives may not know. It has its own case because it isn't urgent: the family chose it.
pub type Topic = owed | booked | called_off | withdrawn | moved | given_back

// Whether the prison has changed when the family should come, so that they have to be told somehow.
fn Topic.is_urgent(self) -> Bool { self is :booked | :moved | :called_off }

table topic_of(step: Step) -> Topic? {
  :recorded or :reopened or :missed      => :owed
  :place_given                           => :booked
  :moved                                 => :moved
  :place_taken_back or :session_canceled => :called_off
  :place_given_back                      => :given_back
  :withdrawn                             => :withdrawn
  :made_up                               => none
}

// One piece of a family's news. The outbox has a copy of it for each relative.
pub data News {
  family_id: Text,
  topic: Topic,
  queued_at: Moment = no_time,

  // Whether it's known that no relative has been sent it. Only the outbox keeps this up to date.
  is_unheard: Bool = false,
}

pub News is store.Row { topic as "news" }

// What an older release's news has in place of a time. It's before any real one, so that news
// counts as late, and as having waited longest.
const no_time = Moment.epoch()

fn News.time(self) -> Moment? {
  if @queued_at == no_time { none } else { @queued_at }
}

fn News.is_late(self, now: Moment) -> Bool { now - @queued_at >= 1h }

// Says where a piece of news, or a relative's copy of it, comes in the order that things happened.
// A time wouldn't do, since two can be equal or missing, but a newer id is always greater.
pub type NewsId = Text

// The letters are saved with the change, and so are sent even if the server stops just after it.
pub fn announce(edit db: State, edit tx: Tx, family_id: Str, step: Step) {
  topic = topic_of(step) else return
  news = News { family_id, topic, queued_at: tx.now, is_unheard: true }
  outbox.add(edit db, edit tx, news)

  id = tx.new_id()  // This comes after its letters' ids, so a mark that covers it covers them.
  db.latest_news.put(family_id, (id, news))
  if topic.is_urgent() and outbox.readers(db, tx, family_id).is_empty() {
    db.calls_due.insert((family_id, id), news)
  }
}
