// Moving a booked visit to another session, in one step.
import calls { Seen }
import server/backend { Now, Tx, User }
import server/private_rows { Private }
import ./access
import ./chances
import ./history
import ./places { Offer }
import ./ranking { Waiting }
import ./records { Note, Visit }
import ./state { State }

// What a move depends on. The page sends this back, in case it's out of date. Each change of a
// booking adds a step to its history, so this also catches one that was changed back.
pub data Booking { visit_id: Text, steps: Int }

// Gives the soonest first, or none if the visit has no place that's still to come.
export query offers(user: User, db: State, now: Now, visit_id: Text) -> List<Offer> {
  access.check_liaison(user)
  (family_id, visit) = access.visit(db, user, visit_id)
  :booked(from_id) = visit.status else return []
  if db.session(from_id).has_started(now) { return [] }

  freed = without_place(db, visit_id, family_id, visit)
  queue = chances.ranked(freed, user, now)
  mover = queue.first_where(it => it.visit_id == visit_id) else panic("it's waiting there")
  mover.openings.filter(it => it.session_id != from_id).map(opening => {
    rivals = contenders(db, queue, visit_id, from_id, opening.session_id)
    turn = rivals.find_where(it => it.visit_id == visit_id) else panic("it's one of them")
    places.offer(freed, user, rivals, turn, opening, now)
  })
}

// It's one write to one row, so the visit can't be left with both places, or neither.
export mutation move(
  user: User,
  edit db: State,
  edit tx: Tx,
  seen: Seen<Booking>,
  session_id: Text,
  reason: Note = "",
) {
  access.check_liaison(user)
  visit_id = seen.value.visit_id
  (family_id, visit) = access.visit(db, user, visit_id)
  seen.check_unchanged(
    Booking { visit_id, steps: visit.history.size },
    "Nothing was moved, since this visit's booking has changed.",
  )

  :booked(from_id) = visit.status else fail calls.invalid("That visit isn't booked.")
  if db.session(from_id).has_started(tx.now) {
    fail calls.invalid("This visit's own session has already started.")
  }

  if session_id == from_id {
    fail calls.invalid("The visit is already booked for that session.")
  }

  freed = without_place(db, visit_id, family_id, visit)
  places.check_open(freed, user, family_id, session_id, tx.now)
  rivals = contenders(db, chances.ranked(freed, user, tx.now), visit_id, from_id, session_id)
  note = places.excuse(freed, user, rivals, visit_id, session_id, tx.now, reason)
  history.advance(edit db, edit tx, user, visit_id, :moved, :booked(session_id), note)
}

// The store as it would be if the visit's place were taken back. A new place is judged on this, so
// that a move is no way round a turn. It's never saved.
fn without_place(db: State, visit_id: Str, family_id: Str, visit: Visit) -> State {
  var freed = copy db
  freed.visits.put(visit_id, Private(family_id, Visit { ..visit, status: :waiting }))
  freed
}

// The part of that store's queue that a move has to reckon with. If only the room changes, the
// prisoner's other visits lose nothing, since they can't have that time either way.
fn contenders(
  db: State,
  queue: [Waiting],
  visit_id: Str,
  from_id: Str,
  to_id: Str,
) -> List<Waiting> {
  keeps_time = db.session(from_id).starts_at == db.session(to_id).starts_at
  mover = queue.first_where(it => it.visit_id == visit_id) else panic("it's waiting there")
  queue.filter(it => not keeps_time or it.prisoner != mover.prisoner or it.visit_id == visit_id)
}
