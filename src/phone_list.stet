// Whom staff are told to phone, where mail won't do. This is a part so that its calls keep their
// addresses, which are under /_calls/news/.
part of news

pub type Why = nobody_to_email | mail_is_late

pub data Call { key id: Text, family: Details, why: Why }

// The families that couldn't be emailed urgent news, or whose mail is still unsent after an hour,
// unless they've been phoned about it. The one that has waited longest is first.
export query to_phone(staff: Staff, now: Now) -> List<Call> {
  db = database.state()
  late = db.outbox.all()
    .to_list()
    .filter(
      ((key, letter)) => now - letter.queued_at >= 1h
        and not is_phoned(db, letter.family_id, key.1)
        and outbox.recipient(db, key.0, letter) is not none
    )

  untold = (late + db.calls_due.all().to_list()).sorted_by(row => row.1.queued_at)
  Set.of(untold.map(row => row.1.family_id)).keys().map(id => Call {
    id,
    family: families.details(db, User.of_staff(staff), id),
    why: if db.calls_due.count_under(id) > 0 { :nobody_to_email } else { :mail_is_late },
  })
}

fn is_phoned(db: State, family_id: Str, id: Str) -> Bool {
  db.phoned.get(family_id) is some(mark) and id <= mark
}

// Call this just before a relative is removed or disabled, after which their mail isn't sent. Its
// urgent news is left to a call if they're the last who can be emailed, or if nobody else has been
// sent it or will be.
pub fn prepare_to_lose(edit db: State, tx: Tx, family_id: Str, relative_id: Str) {
  everyone = outbox.readers(db, tx, family_id)
  if not everyone.has(relative_id) { return }
  others = everyone.filter(id => id != relative_id)
  for (key, letter) in db.outbox.all().under(relative_id).to_list() {
    if letter.family_id != family_id or not letter.news.is_urgent() { continue }
    is_lost = letter.is_unheard and others.all(id => outbox.copies(db, id, letter).is_empty())
    if (others.is_empty() or is_lost) and not is_phoned(db, family_id, key.1) {
      db.calls_due.put((family_id, key.1), letter)
    }
  }
}

pub data Latest { id: Text, subject: Text, at: Moment? }

// What staff are asked about before they mark a family as phoned.
export query latest(user: User, db: State, family_id: Text) -> Latest? {
  access.check_staff(user)
  (id, letter) = try (db.latest_news.get(family_id) else old_mail.newest_untold(db, family_id))
  at = if letter.queued_at == Moment.epoch() { none } else { some(letter.queued_at) }
  Latest { id, subject: mail_words.subject(letter.news), at }
}

// `news_id` is that of the news that staff were asked about. The family's letters stay in the
// outbox, and are still tried.
export mutation mark_phoned(
  user: User,
  edit db: State,
  edit tx: Tx,
  family_id: Text,
  news_id: Text,
) {
  // It covers that news and what came before, and nothing newer or of another family.
  claim every key: (Text, Text) {
    if succeeds {
      is_covered = key.0 == family_id and key.1 <= news_id
      is_phoned(db, key.0, key.1) == (is_covered or is_phoned(old db, key.0, key.1))
        and db.calls_due.has(key) == (not is_covered and (old db).calls_due.has(key))
    }
  }

  access.check_staff(user)
  _ = access.family(db, user, family_id)
  if news_id >= tx.new_id() { fail calls.invalid("That news hasn't happened.") }
  if not is_phoned(db, family_id, news_id) { db.phoned.put(family_id, news_id) }
  made = db.calls_due.all().under(family_id).keys().filter(key => key.1 <= news_id)
  for done, made_key in made {
    invariant every key: (Text, Text) {
      db.calls_due.has(key) == ((old db).calls_due.has(key) and not made[..done].has(key))
    }

    db.calls_due.remove(made_key)
  }
}
