// Tells a family's relatives by email when a visit changes, so that nobody travels for nothing. A
// mailbox may be shared, so the mail has no names or dates, and they sign in to see those.
import error
import json { Json }
import smtp
import server/backend { Now, Staff, Tx, User }
import server/jobs
import server/mail
import server/members
import ./access
import ./families { ListedFamily }
import ./mail_settings
import ./records { Step }
import ./state { database, State }

pub table News | subject: Str                          | advice: Str {
  owed         | "You're owed a visit"                 | "Please tick the sessions that you can travel to."
  booked       | "A replacement visit has been booked" | "Please check its day and time."
  called_off   | "A replacement visit is off"          | "It's still owed to you. Please check before you travel."
  withdrawn    | "A visit is no longer listed as owed" | "You can read why when you sign in."
  moved        | "A replacement visit has been moved"  | "Please check its day, time and room."
}

table news_of(step: Step) -> News? {
  :recorded or :reopened or :missed => :owed
  :place_given                      => :booked
  :moved                            => :moved
  :place_taken_back or :place_given_back or :session_canceled => :called_off
  :withdrawn                        => :withdrawn
  :made_up                          => none
}

// A letter that an older release saved has no time, and counts as late.
pub data Letter { family_id: Text, news: News, queued_at: Moment = Moment.epoch() }

// People go by their newest mail, but jobs run in any order. So the letters wait in `State.outbox`,
// and a job holds just a relative's id, and sends whichever of their letters is the oldest.
data Deliveries {}

Deliveries is jobs.Queue { name = "deliveries" }

// The letters are saved with the change, and so are sent even if the server stops just after it.
pub fn announce(edit db: State, edit tx: Tx, family_id: Str, step: Step) {
  news = news_of(step) else return
  for relative_id in db.relatives_of(family_id) {
    db.outbox.insert((relative_id, tx.new_id()), Letter { family_id, news, queued_at: tx.now })
    Deliveries {}.add(edit tx, relative_id, relative_id)
  }
}

// Runs until the server stops.
pub fn send_letters() {
  one_at_a_time = jobs.Options { max_concurrent_per_owner: 1 }
  Deliveries {}.run(database, :one_peer, send_oldest, cross_off, options: one_at_a_time)
}

// Returns the letter's id, or none if they have no more.
fn send_oldest(job: jobs.Job<Text>) -> Text? {
  (id, letter) = try database.state().oldest_letter(job.value)
  send(job.value, letter, id)
  id
}

fn cross_off(edit db: State, edit tx: Tx, relative_id: Text, sent: Text?) {
  if sent is some(id) { db.outbox.remove((relative_id, id)) }

  // A job that was given up has left more letters than jobs.
  if db.outbox.count_under(relative_id) > Deliveries {}.count_for(tx, relative_id) {
    Deliveries {}.add(edit tx, relative_id, relative_id)
  }
}

// The families whose mail is still unsent after an hour, unless they've been phoned since it was
// queued. The one that has waited longest is first.
export query to_phone(staff: Staff, now: Now) -> List<ListedFamily> {
  db = database.state()
  late = db.outbox.all()
    .to_list()
    .filter(
      ((key, letter)) => now - letter.queued_at >= 1h
        and key.1 > (db.phoned.get(letter.family_id) else "")
        and recipient(db, key.0, letter) is not none
    )

  ids = Set.of(late.sorted_by(row => row.1.queued_at).map(row => row.1.family_id)).keys()
  ids.map(id => ListedFamily { id, family: families.details(db, User.of_staff(staff), id) })
}

// Their letters stay in the outbox, and are still tried.
export mutation mark_phoned(user: User, edit db: State, edit tx: Tx, family_id: Text) {
  access.check_staff(user)
  _ = access.family(db, user, family_id)
  db.phoned.put(family_id, tx.new_id())
}

// Releases from before the outbox put each letter in its job. Nothing adds to this queue now.
data OldLetter { family_id: Text, relative_id: Text, news: News }

OldLetter is Json { is_saved = true }

data OldLetters {}

OldLetters is jobs.Queue {
  name = "news"
  Value = OldLetter
}

pub fn send_old_letters() {
  OldLetters {}.run_calls(database, :one_peer, job => {
    OldLetter { family_id, relative_id, news } = job.value
    send(relative_id, Letter { family_id, news }, job.idempotency_key)
  })
}

// Returns none if no mail is due to them, since they've left the family or can't sign in.
fn recipient(db: State, relative_id: Str, letter: Letter) -> members.Member? {
  member = try database.members().get(relative_id)
  if member.disabled or member.invited or not db.relatives.has((letter.family_id, relative_id)) {
    return none
  }

  member
}

// If this fails, it's called again later, by when the relative may have left the family.
fn send(relative_id: Str, letter: Letter, key: Str) {
  member = recipient(database.state(), relative_id, letter) else return
  news = letter.news
  address =
    smtp.Address.parse_international(member.name) else fail jobs.give_up(error.other("bad address"))
  mailer = mail_settings.mailer()
  message = smtp.Mail {
    sender: smtp.Mailbox { name: "", address: mailer.sender },
    to: [smtp.Mailbox { name: "", address }],
    subject: news.subject,
    text: "{news.subject}. {news.advice}\n\n{mail_settings.site_url()}\n",
  }

  with mail.Transport = mailer.relay { jobs.require_sent(mail.try_send(key, message)) }
}
