// Whom staff are told to phone, where mail won't do. This is a part so that its calls keep their
// addresses, which are under /_calls/news/.
part of news

pub type Why = nobody_to_email | mail_is_late

pub data Call { key id: Text, family: Details, why: Why }

// The families that couldn't be emailed urgent news, or whose mail is still unsent after an hour,
// unless they've been phoned about it. The one that has waited longest is first.
export query to_phone(staff: Staff, now: Now) -> List<Call> {
  db = database.state()
  late = outbox.letters(db).filter(letter => {
    Letter { relative_id, id, news } = letter
    news.is_late(now)
      and not is_phoned(db, news.family_id, id)
      and outbox.can_be_emailed(db, news.family_id, database.members().get(relative_id))
  })

  untold = (late.map(it => it.news) + db.calls_due.all().values()).sorted_by(it => it.queued_at)
  Set.of(untold.map(it => it.family_id)).keys().map(id => Call {
    id,
    family: families.details(db, User.of_staff(staff), id),
    why: if db.calls_due.count_under(id) > 0 { :nobody_to_email } else { :mail_is_late },
  })
}

// A mark covers the news that it names, and all before it.
fn is_phoned(db: State, family_id: Str, id: NewsId) -> Bool {
  db.phoned.get(family_id) is some(mark) and id <= mark
}

// Call this just before a relative is removed or disabled, after which their mail isn't sent. Its
// urgent news is left to a call if they're the last who can be emailed, or if nobody else has been
// sent it or will be.
pub fn prepare_to_lose(edit db: State, tx: Tx, family_id: Str, relative_id: Str) {
  everyone = outbox.readers(db, tx, family_id)
  if not everyone.has(relative_id) { return }
  others = everyone.filter(id => id != relative_id)
  for Letter { id, news, .. } in outbox.letters_to(db, relative_id) {
    if news.family_id != family_id or not news.topic.is_urgent() { continue }
    is_lost = news.is_unheard and others.all(other => outbox.copies(db, other, news).is_empty())
    if (others.is_empty() or is_lost) and not is_phoned(db, family_id, id) {
      db.calls_due.put((family_id, id), news)
    }
  }
}

pub data Latest { id: NewsId, subject: Text, at: Moment? }

// What staff are asked about before they mark a family as phoned.
export query latest(user: User, db: State, family_id: Text) -> Latest? {
  access.check_staff(user)
  (id, news) = try (db.latest_news.get(family_id) else old_mail.newest_untold(db, family_id))
  Latest { id, subject: mail_words.subject(news.topic), at: news.time() }
}

// `news_id` is that of the news that staff were asked about. The family's letters stay in the
// outbox, and are still tried.
export mutation mark_phoned(
  user: User,
  edit db: State,
  edit tx: Tx,
  family_id: Text,
  news_id: NewsId,
) {
  // It covers that news and what came before, and nothing newer or of another family.
  claim every key: (Text, Text) {
    if succeeds {
      is_covered = key.0 == family_id and key.1 <= news_id
      is_phoned(db, key.0, key.1) == (is_covered or is_phoned(old db, key.0, key.1))
        and db.calls_due.has(key) == (not is_covered and (old db).calls_due.has(key))
    }
  }

  access.check_staff(user)
  _ = access.family(db, user, family_id)

  // A mark that's ahead of every id so far would cover news that's still to come.
  if news_id >= tx.new_id() { fail calls.invalid("That news hasn't happened.") }
  if not is_phoned(db, family_id, news_id) { db.phoned.put(family_id, news_id) }
  made = db.calls_due.all().under(family_id).keys().filter(key => key.1 <= news_id)
  for done, made_key in made {
    invariant every key: (Text, Text) {
      db.calls_due.has(key) == ((old db).calls_due.has(key) and not made[..done].has(key))
    }

    db.calls_due.remove(made_key)
  }
}
