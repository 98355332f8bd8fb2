// Tells a family's relatives by email when a visit changes, so that nobody travels for nothing. A
// mailbox may be shared, so the mail has no names or dates, and they sign in to see those.
import error
import json { Json }
import smtp
import server/backend { Tx }
import server/jobs
import server/mail
import ./mail_settings
import ./records { Step }
import ./state { database, State }

table News   | subject: Str                          | advice: Str {
  owed       | "You're owed a visit"                 | "Please tick the sessions that you can travel to."
  booked     | "A replacement visit has been booked" | "Please check its day and time."
  called_off | "A replacement visit is off"          | "It's still owed to you. Please check before you travel."
  withdrawn  | "A visit is no longer listed as owed" | "You can read why when you sign in."
}

table news_of(step: Step) -> News? {
  :recorded or :reopened or :missed => :owed
  :place_given                      => :booked
  :place_taken_back or :place_given_back or :session_canceled => :called_off
  :withdrawn                        => :withdrawn
  :made_up                          => none
}

data Letter { family_id: Text, relative_id: Text, news: News }

Letter is Json { is_saved = true }

data Letters {}

Letters is jobs.Queue {
  name = "news"
  Value = Letter
}

// The letters are saved with the change, and so are sent even if the server stops just after it.
pub fn announce(db: State, edit tx: Tx, family_id: Str, step: Step) {
  news = news_of(step) else return
  for relative_id in db.relatives_of(family_id) {
    Letters {}.add(edit tx, family_id, Letter { family_id, relative_id, news })
  }
}

// Runs until the server stops.
pub fn send_letters() { Letters {}.run_calls(database, :one_peer, send) }

// If this fails, it's called again later, by when the relative may have left the family.
fn send(job: jobs.Job<Letter>) {
  Letter { family_id, relative_id, news } = job.value
  member = database.members().get(relative_id) else return
  if member.disabled
      or member.invited
      or not database.state().relatives.has((family_id, relative_id)) {
    return
  }

  address =
    smtp.Address.parse_international(member.name) else fail jobs.give_up(error.other("bad address"))
  mailer = mail_settings.mailer()
  message = smtp.Mail {
    sender: smtp.Mailbox { name: "", address: mailer.sender },
    to: [smtp.Mailbox { name: "", address }],
    subject: news.subject,
    text: "{news.subject}. {news.advice}\n\n{mail_settings.site_url()}\n",
  }

  with mail.Transport = mailer.relay {
    jobs.require_sent(mail.try_send(job.idempotency_key, message))
  }
}
