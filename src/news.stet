// Tells a family's relatives by email when a visit changes, so that nobody travels for nothing. A
// mailbox may be shared, so the mail has no names or dates, and they sign in to see those. Where
// mail won't do, staff are told to phone.
import calls
import error
import json { Json }
import smtp
import server/backend { Now, Staff, Tx, User }
import server/jobs
import server/mail
import server/members
import ./access
import ./families { Details }
import ./mail_settings
import ./records { Step }
import ./state { database, State }

pub table News | subject: Str                          | advice: Str {
  owed         | "You're owed a visit"                 | "Please tick the sessions that you can travel to."
  booked       | "A replacement visit has been booked" | "Please check its day and time."
  called_off   | "A replacement visit is off"          | "It's still owed to you. Please check before you travel."
  withdrawn    | "A visit is no longer listed as owed" | "You can read why when you sign in."
  moved        | "A replacement visit has been moved"  | "Please check its day, time and room."
  given_back   | "A replacement visit is off"          | "It's still owed to you. Please check before you travel."
}

// Whether the prison has changed when the family should come, so that they have to be told somehow.
fn News.is_urgent(self) -> Bool { self is :booked | :moved | :called_off }

table news_of(step: Step) -> News? {
  :recorded or :reopened or :missed      => :owed
  :place_given                           => :booked
  :moved                                 => :moved
  :place_taken_back or :session_canceled => :called_off
  :place_given_back                      => :given_back
  :withdrawn                             => :withdrawn
  :made_up                               => none
}

// Each relative has their own copy. One that an older release saved has no time, and counts as
// late.
pub data Letter {
  family_id: Text,
  news: News,
  queued_at: Moment = Moment.epoch(),
  is_unheard: Bool = false,  // Whether it's known that no relative's copy has been sent.
}

// People go by their newest mail, but jobs run in any order. So the letters wait in `State.outbox`,
// and a job holds just a relative's id, and sends whichever of their letters is the oldest.
data Deliveries {}

Deliveries is jobs.Queue { name = "deliveries" }

// The letters are saved with the change, and so are sent even if the server stops just after it.
pub fn announce(edit db: State, edit tx: Tx, family_id: Str, step: Step) {
  news = news_of(step) else return
  letter = Letter { family_id, news, queued_at: tx.now, is_unheard: true }
  for relative_id in db.relatives_of(family_id) {
    db.outbox.insert((relative_id, tx.new_id()), letter)
    Deliveries {}.add(edit tx, relative_id, relative_id)
  }

  id = tx.new_id()  // This comes after its letters' ids, so a mark that covers it covers them.
  db.latest_news.put(family_id, (id, letter))
  if news.is_urgent() and readers(db, tx, family_id).is_empty() {
    db.calls_due.insert((family_id, id), letter)
  }
}

// Call this just before a relative is removed or disabled, after which their mail isn't sent. Its
// urgent news is left to a call if they're the last who can be emailed, or if nobody else has been
// sent it or will be.
pub fn prepare_to_lose(edit db: State, tx: Tx, family_id: Str, relative_id: Str) {
  everyone = readers(db, tx, family_id)
  if not everyone.has(relative_id) { return }
  others = everyone.filter(id => id != relative_id)
  for (key, letter) in db.outbox.all().under(relative_id).to_list() {
    if letter.family_id != family_id or not letter.news.is_urgent() { continue }
    is_lost = letter.is_unheard and others.all(id => copies(db, id, letter).is_empty())
    if (others.is_empty() or is_lost) and not is_phoned(db, family_id, key.1) {
      db.calls_due.put((family_id, key.1), letter)
    }
  }
}

// The relatives who can be emailed.
fn readers(db: State, tx: Tx, family_id: Str) -> List<Text> {
  db.relatives_of(family_id)
    .filter(id => tx.members.get(id) is some(member) and can_sign_in(member))
}

fn can_sign_in(member: members.Member) -> Bool { not member.disabled and not member.invited }

// The keys of this relative's unsent letters that are equal to this one.
fn copies(db: State, relative_id: Str, letter: Letter) -> List<(Text, Text)> {
  db.outbox.all().under(relative_id).to_list().filter(row => row.1 == letter).map(row => row.0)
}

// Runs until the server stops.
pub fn send_letters() {
  one_at_a_time = jobs.Options { max_concurrent_per_owner: 1 }
  Deliveries {}.run(database, :one_peer, send_oldest, cross_off, options: one_at_a_time)
}

data Attempt { id: Text, letter: Letter, was_sent: Bool }

// Returns none if they have no more letters.
fn send_oldest(job: jobs.Job<Text>) -> Attempt? {
  (id, letter) = try database.state().oldest_letter(job.value)
  Attempt { id, letter, was_sent: send(job.value, letter, id) }
}

fn cross_off(edit db: State, edit tx: Tx, relative_id: Text, attempt: Attempt?) {
  if attempt is some(Attempt { id, letter, was_sent }) {
    // If they can be emailed after all, `prepare_to_lose` may be counting on their copy.
    if was_sent or not readers(db, tx, letter.family_id).has(relative_id) {
      db.outbox.remove((relative_id, id))
    }

    if was_sent and letter.is_unheard { mark_heard(edit db, letter) }
  }

  // A job that was given up has left more letters than jobs.
  if db.outbox.count_under(relative_id) > Deliveries {}.count_for(tx, relative_id) {
    Deliveries {}.add(edit tx, relative_id, relative_id)
  }
}

fn mark_heard(edit db: State, letter: Letter) {
  for key in db.relatives_of(letter.family_id).flat_map(id => copies(db, id, letter)) {
    db.outbox.put(key, Letter { ..letter, is_unheard: false })
  }
}

pub type Why = nobody_to_email | mail_is_late

pub data Call { key id: Text, family: Details, why: Why }

// The families that couldn't be emailed urgent news, or whose mail is still unsent after an hour,
// unless they've been phoned about it. The one that has waited longest is first.
export query to_phone(staff: Staff, now: Now) -> List<Call> {
  db = database.state()
  late = db.outbox.all()
    .to_list()
    .filter(
      ((key, letter)) => now - letter.queued_at >= 1h
        and not is_phoned(db, letter.family_id, key.1)
        and recipient(db, key.0, letter) is not none
    )

  untold = (late + db.calls_due.all().to_list()).sorted_by(row => row.1.queued_at)
  Set.of(untold.map(row => row.1.family_id)).keys().map(id => Call {
    id,
    family: families.details(db, User.of_staff(staff), id),
    why: if db.calls_due.count_under(id) > 0 { :nobody_to_email } else { :mail_is_late },
  })
}

fn is_phoned(db: State, family_id: Str, id: Str) -> Bool {
  db.phoned.get(family_id) is some(mark) and id <= mark
}

pub data Latest { id: Text, subject: Text, at: Moment? }

// What staff are asked about before they mark a family as phoned.
export query latest(user: User, db: State, family_id: Text) -> Latest? {
  access.check_staff(user)
  (id, letter) = try (db.latest_news.get(family_id) else newest_untold(db, family_id))
  at = if letter.queued_at == Moment.epoch() { none } else { some(letter.queued_at) }
  Latest { id, subject: letter.news.subject, at }
}

// Older releases kept no news but what was still to be sent.
fn newest_untold(db: State, family_id: Str) -> (Text, Letter)? {
  rows = db.outbox.all().to_list() + db.calls_due.all().to_list()
  rows.filter(row => row.1.family_id == family_id).map(row => (row.0.1, row.1)).max_by(it => it.0)
}

// `news_id` is that of the news that staff were asked about. The family's letters stay in the
// outbox, and are still tried.
export mutation mark_phoned(
  user: User,
  edit db: State,
  edit tx: Tx,
  family_id: Text,
  news_id: Text,
) {
  // It covers that news and what came before, and nothing newer or of another family.
  claim every key: (Text, Text) {
    if succeeds {
      is_covered = key.0 == family_id and key.1 <= news_id
      is_phoned(db, key.0, key.1) == (is_covered or is_phoned(old db, key.0, key.1))
        and db.calls_due.has(key) == (not is_covered and (old db).calls_due.has(key))
    }
  }

  access.check_staff(user)
  _ = access.family(db, user, family_id)
  if news_id >= tx.new_id() { fail calls.invalid("That news hasn't happened.") }
  if not is_phoned(db, family_id, news_id) { db.phoned.put(family_id, news_id) }
  made = db.calls_due.all().under(family_id).keys().filter(key => key.1 <= news_id)
  for done, made_key in made {
    invariant every key: (Text, Text) {
      db.calls_due.has(key) == ((old db).calls_due.has(key) and not made[..done].has(key))
    }

    db.calls_due.remove(made_key)
  }
}

// Releases from before the outbox put each letter in its job. Nothing adds to this queue now.
data OldLetter { family_id: Text, relative_id: Text, news: News }

OldLetter is Json { is_saved = true }

data OldLetters {}

OldLetters is jobs.Queue {
  name = "news"
  Value = OldLetter
}

pub fn send_old_letters() {
  OldLetters {}.run_calls(database, :one_peer, job => {
    OldLetter { family_id, relative_id, news } = job.value
    _ = send(relative_id, Letter { family_id, news }, job.idempotency_key)
  })
}

// Returns none if no mail is due to them, since they've left the family or can't sign in.
fn recipient(db: State, relative_id: Str, letter: Letter) -> members.Member? {
  member = try database.members().get(relative_id)
  if not can_sign_in(member) or not db.relatives.has((letter.family_id, relative_id)) {
    return none
  }

  member
}

// Returns false if no mail is due to them. If this fails, it's called again later, by when they may
// have left the family.
fn send(relative_id: Str, letter: Letter, key: Str) -> Bool {
  member = recipient(database.state(), relative_id, letter) else return false
  news = letter.news
  address =
    smtp.Address.parse_international(member.name) else fail jobs.give_up(error.other("bad address"))
  mailer = mail_settings.mailer()
  message = smtp.Mail {
    sender: smtp.Mailbox { name: "", address: mailer.sender },
    to: [smtp.Mailbox { name: "", address }],
    subject: news.subject,
    text: "{news.subject}. {news.advice}\n\n{mail_settings.site_url()}\n",
  }

  with mail.Transport = mailer.relay { jobs.require_sent(mail.try_send(key, message)) }
  true
}
