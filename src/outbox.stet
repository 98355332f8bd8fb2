// The mail that's waiting to be sent to each relative, and the sending of it.
import error
import smtp
import server/backend { Tx }
import server/jobs
import server/mail
import server/members
import ./mail_settings
import ./mail_words
import ./news { News, NewsId }
import ./state { database, State }

// A relative's copy of some news, which is a row of `State.outbox`.
pub data Letter { relative_id: Text, id: NewsId, news: News }

fn Letter.of(key: (Text, NewsId), news: News) -> Letter {
  Letter { relative_id: key.0, id: key.1, news }
}

pub fn letters(db: State) -> List<Letter> {
  db.outbox.all().map(row => Letter.of(row.key(), row.value()))
}

// Gives the oldest first.
pub fn letters_to(db: State, relative_id: Str) -> List<Letter> {
  db.outbox.all().under(relative_id).map(row => Letter.of(row.key(), row.value()))
}

// A relative's unsent copies of this news. Each letter has an id of its own, so all that ties the
// copies together is that they're equal: they have the same family, topic and time. Two pieces of
// news that agree in all three read the same, and count as one.
pub fn copies(db: State, relative_id: Str, news: News) -> List<Letter> {
  letters_to(db, relative_id).filter(it => it.news == news)
}

// ## Who can be emailed

// Whether this account is sent the family's mail. Pass it from `tx.members` in a change, and from
// `database.members()` elsewhere.
pub fn can_be_emailed(db: State, family_id: Str, account: members.Member?) -> Bool {
  member = account else return false
  not member.disabled and not member.invited and db.relatives.has((family_id, member.id))
}

// The ids of the relatives who can be.
pub fn readers(db: State, tx: Tx, family_id: Str) -> List<Text> {
  db.relatives_of(family_id).filter(id => can_be_emailed(db, family_id, tx.members.get(id)))
}

// ## Sending

// People go by their newest mail, but jobs run in any order. So the letters wait in `State.outbox`,
// and a job holds just a relative's id, and sends whichever of their letters is the oldest.
data Deliveries {}

Deliveries is jobs.Queue { name = "deliveries" }

// Queues a letter for each of the family's relatives.
pub fn add(edit db: State, edit tx: Tx, news: News) {
  for relative_id in db.relatives_of(news.family_id) {
    db.outbox.insert((relative_id, tx.new_id()), news)
    Deliveries {}.add(edit tx, relative_id, relative_id)
  }
}

// Runs until the server stops.
pub fn send_letters() {
  one_at_a_time = jobs.Options { max_concurrent_per_owner: 1 }
  Deliveries {}.run(database, :one_peer, send_oldest, cross_off, options: one_at_a_time)
}

data Attempt { letter: Letter, was_sent: Bool }

// Returns none if they have no more letters.
fn send_oldest(job: jobs.Job<Text>) -> Attempt? {
  letter = try oldest_letter(database.state(), job.value)
  Attempt { letter, was_sent: send(letter.relative_id, letter.news, letter.id) }
}

fn oldest_letter(db: State, relative_id: Str) -> Letter? {
  for row in db.outbox.all().under(relative_id) { return Letter.of(row.key(), row.value()) }
  none
}

fn cross_off(edit db: State, edit tx: Tx, relative_id: Text, attempt: Attempt?) {
  if attempt is some(Attempt { letter, was_sent }) {
    // If they can be emailed after all, `news.prepare_to_lose` may be counting on their copy.
    if was_sent or not can_be_emailed(db, letter.news.family_id, tx.members.get(relative_id)) {
      db.outbox.remove((relative_id, letter.id))
    }

    if was_sent and letter.news.is_unheard { mark_heard(edit db, letter.news) }
  }

  // A job that was given up has left more letters than jobs.
  if db.outbox.count_under(relative_id) > Deliveries {}.count_for(tx, relative_id) {
    Deliveries {}.add(edit tx, relative_id, relative_id)
  }
}

fn mark_heard(edit db: State, unheard: News) {
  for letter in db.relatives_of(unheard.family_id).flat_map(id => copies(db, id, unheard)) {
    db.outbox.put((letter.relative_id, letter.id), News { ..unheard, is_unheard: false })
  }
}

// Returns false if they can't be emailed. If this fails, it's called again later, by when they may
// have left the family.
pub fn send(relative_id: Str, news: News, key: Str) -> Bool {
  member = database.members().get(relative_id) else return false
  if not can_be_emailed(database.state(), news.family_id, member) { return false }
  address =
    smtp.Address.parse_international(member.name) else fail jobs.give_up(error.other("bad address"))
  mailer = mail_settings.mailer()
  message = smtp.Mail {
    sender: smtp.Mailbox { name: "", address: mailer.sender },
    to: [smtp.Mailbox { name: "", address }],
    subject: mail_words.subject(news.topic),
    text: mail_words.text(news.topic, mail_settings.site_url()),
  }

  with mail.Transport = mailer.relay { jobs.require_sent(mail.try_send(key, message)) }
  true
}
