// The mail that's waiting to be sent to each relative, and the sending of it.
import error
import smtp
import server/backend { Tx }
import server/jobs
import server/mail
import server/members
import ./mail_settings
import ./mail_words
import ./news { Letter }
import ./state { database, State }

// People go by their newest mail, but jobs run in any order. So the letters wait in `State.outbox`,
// and a job holds just a relative's id, and sends whichever of their letters is the oldest.
data Deliveries {}

Deliveries is jobs.Queue { name = "deliveries" }

// Queues a copy for each of the family's relatives.
pub fn add(edit db: State, edit tx: Tx, letter: Letter) {
  for relative_id in db.relatives_of(letter.family_id) {
    db.outbox.insert((relative_id, tx.new_id()), letter)
    Deliveries {}.add(edit tx, relative_id, relative_id)
  }
}

// The relatives who can be emailed.
pub fn readers(db: State, tx: Tx, family_id: Str) -> List<Text> {
  db.relatives_of(family_id)
    .filter(id => tx.members.get(id) is some(member) and can_sign_in(member))
}

fn can_sign_in(member: members.Member) -> Bool { not member.disabled and not member.invited }

// Returns none if no mail is due to them, since they've left the family or can't sign in.
pub fn recipient(db: State, relative_id: Str, letter: Letter) -> members.Member? {
  member = try database.members().get(relative_id)
  if not can_sign_in(member) or not db.relatives.has((letter.family_id, relative_id)) {
    return none
  }

  member
}

// The keys of this relative's unsent letters that are equal to this one.
pub fn copies(db: State, relative_id: Str, letter: Letter) -> List<(Text, Text)> {
  db.outbox.all().under(relative_id).to_list().filter(row => row.1 == letter).map(row => row.0)
}

// Runs until the server stops.
pub fn send_letters() {
  one_at_a_time = jobs.Options { max_concurrent_per_owner: 1 }
  Deliveries {}.run(database, :one_peer, send_oldest, cross_off, options: one_at_a_time)
}

data Attempt { id: Text, letter: Letter, was_sent: Bool }

// Returns none if they have no more letters.
fn send_oldest(job: jobs.Job<Text>) -> Attempt? {
  (id, letter) = try database.state().oldest_letter(job.value)
  Attempt { id, letter, was_sent: send(job.value, letter, id) }
}

fn cross_off(edit db: State, edit tx: Tx, relative_id: Text, attempt: Attempt?) {
  if attempt is some(Attempt { id, letter, was_sent }) {
    // If they can be emailed after all, `prepare_to_lose` may be counting on their copy.
    if was_sent or not readers(db, tx, letter.family_id).has(relative_id) {
      db.outbox.remove((relative_id, id))
    }

    if was_sent and letter.is_unheard { mark_heard(edit db, letter) }
  }

  // A job that was given up has left more letters than jobs.
  if db.outbox.count_under(relative_id) > Deliveries {}.count_for(tx, relative_id) {
    Deliveries {}.add(edit tx, relative_id, relative_id)
  }
}

fn mark_heard(edit db: State, letter: Letter) {
  for key in db.relatives_of(letter.family_id).flat_map(id => copies(db, id, letter)) {
    db.outbox.put(key, Letter { ..letter, is_unheard: false })
  }
}

// Returns false if no mail is due to them. If this fails, it's called again later, by when they may
// have left the family.
pub fn send(relative_id: Str, letter: Letter, key: Str) -> Bool {
  member = recipient(database.state(), relative_id, letter) else return false
  news = letter.news
  address =
    smtp.Address.parse_international(member.name) else fail jobs.give_up(error.other("bad address"))
  mailer = mail_settings.mailer()
  message = smtp.Mail {
    sender: smtp.Mailbox { name: "", address: mailer.sender },
    to: [smtp.Mailbox { name: "", address }],
    subject: mail_words.subject(news),
    text: mail_words.text(news, mail_settings.site_url()),
  }

  with mail.Transport = mailer.relay { jobs.require_sent(mail.try_send(key, message)) }
  true
}
