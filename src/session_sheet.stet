// One session, with all that staff need to fill it, run it or cancel it.
import calls { Seen }
import server/backend { Now, ServerZone, Tx, User }
import ./access
import ./account
import ./chances
import ./history
import ./prison_time { PrisonTime }
import ./ranking
import ./records { Event, Reason, Session }
import ./sessions { Listing }
import ./state { State }
import ./summaries { Summary }

// Whoever cancels a session should know whose visits that cancels.
pub data Roll { key session_id: Text, visit_ids: List<Text> }

pub data PlacesEntry { key id: Text, from: Int, to: Int, at: Moment, who: Text }

pub data Sheet {
  listing: Listing,
  roll: Roll,
  placed: List<Summary>,
  line: List<Summary>,  // Those who need a place here, in turn.
  why_canceled: Text?,
  turned_away: List<Summary>,  // Those who had a place when it was canceled.
  changes: List<PlacesEntry>,  // The newest is first.
}

export query get(user: User, db: State, now: Now, here: ServerZone, id: Text) -> Sheet {
  access.check_staff(user)
  clock = PrisonTime(now, here)
  line = ranking.line_for(chances.ranked(db, user, now), id)
  Sheet {
    listing: sessions.listing(db, id, now),
    roll: Roll { session_id: id, visit_ids: db.visits_at(id) },
    placed: summaries.all_of(db, user, db.visits_at(id), clock),
    line: line.map(waiting => summaries.summary(db, user, waiting.visit_id, clock)),
    why_canceled: db.session(id).why_canceled,
    turned_away: summaries.all_of(db, user, turned_away(db, user, id), clock),
    changes: changes(db, id),
  }
}

fn changes(db: State, session_id: Str) -> List<PlacesEntry> {
  rows = db.places_changes.all().under(session_id).reversed().to_list()
  rows.map(((key, change)) => PlacesEntry {
    id: key.1,
    from: change.from,
    to: change.to,
    at: change.at,
    who: account.name_of(db, change.user_id),
  })
}

fn turned_away(db: State, user: User, session_id: Str) -> List<Text> {
  if not db.session(session_id).is_canceled() { return [] }
  db.visits.all().keys().filter(id => {
    access.history(db, user, id)
      .any(it => it.step is :session_canceled and it.session_id == session_id)
  })
}

// Each visit goes back into the queue, where its original date still decides its ties.
export mutation cancel(user: User, edit db: State, edit tx: Tx, seen: Seen<Roll>, reason: Reason) {
  access.check_staff(user)
  id = seen.value.session_id
  (session, visit_ids) = (db.session(id), db.visits_at(id))
  if session.is_canceled() {
    fail calls.invalid("This session has already been canceled.")
  }

  seen.check_unchanged(Roll { session_id: id, visit_ids })

  for visit_id in visit_ids {
    invariant every key: Text {
      identical((old db).visits.row(key), db.visits.row(key))
        or state.is_released(
          (old db).visits.row(key),
          db.visits.row(key),
          entry_for(user, (old tx).now, id, reason),
        )
    }

    release(edit db, edit tx, user, visit_id, id, reason)
  }

  if db.places_taken(id) > 0 { panic("each of its visits is waiting again") }
  db.sessions.put(id, Session { ..session, why_canceled: reason })
}

spec fn entry_for(user: User, at: Moment, session_id: Text, note: Text) -> Event {
  Event { step: :session_canceled, at, user_id: user.id, session_id, note }
}

fn release(edit db: State, edit tx: Tx, user: User, id: Text, session_id: Text, reason: Text) {
  spec entry = entry_for(user, (old tx).now, session_id, reason)
  claim if succeeds { db.visits.differs_only_at((old db).visits, id) }
  claim if succeeds {
    state.is_released((old db).visits.row(id), db.visits.row(id), entry)
  }

  if access.visit(db, user, id).1.status != :booked(session_id) {
    fail calls.invalid("A visit took place at this session, so it can't be canceled.")
  }

  history.advance(edit db, edit tx, user, id, :session_canceled, :waiting, reason)
}
