// Tells a family when one of its visits changes, so that nobody travels for nothing. Its relatives
// are emailed (outbox.stet), and where mail won't do, staff are told to phone (phone_list.stet).
part phone_list

import calls
import server/backend { Now, Staff, Tx, User }
import ./access
import ./families { Details }
import ./mail_words
import ./old_mail
import ./outbox
import ./records { Step }
import ./state { database, State }

// A place that's `given_back` is mailed in the same words as one that's `called_off`, since the
// other relatives may not know. It has its own case because it isn't urgent: the family chose it.
pub type News = owed | booked | called_off | withdrawn | moved | given_back

// Whether the prison has changed when the family should come, so that they have to be told somehow.
fn News.is_urgent(self) -> Bool { self is :booked | :moved | :called_off }

table news_of(step: Step) -> News? {
  :recorded or :reopened or :missed      => :owed
  :place_given                           => :booked
  :moved                                 => :moved
  :place_taken_back or :session_canceled => :called_off
  :place_given_back                      => :given_back
  :withdrawn                             => :withdrawn
  :made_up                               => none
}

// Each relative has their own copy. One that an older release saved has no time, and counts as
// late.
pub data Letter {
  family_id: Text,
  news: News,
  queued_at: Moment = Moment.epoch(),
  is_unheard: Bool = false,  // Whether it's known that no relative's copy has been sent.
}

// The letters are saved with the change, and so are sent even if the server stops just after it.
pub fn announce(edit db: State, edit tx: Tx, family_id: Str, step: Step) {
  news = news_of(step) else return
  letter = Letter { family_id, news, queued_at: tx.now, is_unheard: true }
  outbox.add(edit db, edit tx, letter)

  id = tx.new_id()  // This comes after its letters' ids, so a mark that covers it covers them.
  db.latest_news.put(family_id, (id, letter))
  if news.is_urgent() and outbox.readers(db, tx, family_id).is_empty() {
    db.calls_due.insert((family_id, id), letter)
  }
}
