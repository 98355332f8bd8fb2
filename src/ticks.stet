// The sessions that each family can travel to.
import calls
import server/backend { Tx, User }
import ./access
import ./slots { Slot }
import ./state { State }

// An upcoming session, as one family sees it. It also looks full while another household has a
// place with their prisoner at that time, so that they learn nothing of that household.
pub data Choice { slot: Slot, is_ticked: Bool, has_place: Bool, is_full: Bool }

pub fn choices(db: State, user: User, family_id: Str, now: Moment) -> List<Choice> {
  claim if succeeds {
    every choice in result { slots.is_true(db, choice.slot) }
  }

  others = db.other_households(family_id, access.prisoner(db, user, family_id))
  db.upcoming_sessions(now).map(id => Choice {
    slot: slots.slot(db, id, now),
    is_ticked: db.ticks.has((family_id, id)),
    has_place: db.has_place(family_id, id),
    is_full: db.free_places(id) == 0
      or db.is_prisoner_busy(family_id, others, db.session(id).starts_at),
  })
}

export mutation set(
  user: User,
  edit db: State,
  edit tx: Tx,
  session_id: Text,
  family_id: Text,
  is_ticked: Bool,
) {
  _ = access.family(db, user, family_id)
  session = db.session(session_id)
  if session.is_canceled() { fail calls.invalid("That session has been canceled.") }
  if session.has_started(tx.now) { fail calls.invalid("That session has already started.") }

  if is_ticked {
    db.ticks.put((family_id, session_id), tx.now)
  } else if db.has_place(family_id, session_id) {
    fail calls.invalid("A visit is booked for that session. Give its place back first.")
  } else {
    db.ticks.remove((family_id, session_id))
  }
}
