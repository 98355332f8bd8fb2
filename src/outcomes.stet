// How a visit gets settled, or comes to be waiting again.
import calls { Seen }
import server/backend { Tx, User }
import ./access
import ./history
import ./records { Reason, Visit }
import ./state { State }
import ./summaries { Standing }
import ./ticks
import ./visits

// The family can't come after all, so their tick goes too. Staff do this for a family that phones.
export mutation give_back(user: User, edit db: State, edit tx: Tx, seen: Seen<Standing>) {
  (family_id, visit) = as_seen(db, user, seen)
  session_id = upcoming_booking(db, visit, tx.now)
  history.advance(edit db, edit tx, user, seen.value.id, :place_given_back, :waiting)
  ticks.save(edit db, edit tx, user, family_id, session_id, false)
}

export mutation take_back(
  user: User,
  edit db: State,
  edit tx: Tx,
  seen: Seen<Standing>,
  reason: Reason,
) {
  access.check_liaison(user)
  _ = upcoming_booking(db, as_seen(db, user, seen).1, tx.now)
  history.advance(edit db, edit tx, user, seen.value.id, :place_taken_back, :waiting, reason)
}

export mutation confirm(
  user: User,
  edit db: State,
  edit tx: Tx,
  seen: Seen<Standing>,
  took_place: Bool,
) {
  access.check_staff(user)
  session_id = booking(as_seen(db, user, seen).1)
  if not db.session(session_id).has_started(tx.now) {
    fail calls.invalid("That session hasn't started yet.")
  }

  if took_place {
    history.advance(edit db, edit tx, user, seen.value.id, :made_up, :made_up(session_id))
  } else {
    history.advance(edit db, edit tx, user, seen.value.id, :missed, :waiting)
  }
}

export mutation withdraw(
  user: User,
  edit db: State,
  edit tx: Tx,
  seen: Seen<Standing>,
  reason: Reason,
) {
  access.check_liaison(user)
  (_, visit) = as_seen(db, user, seen)
  if visit.status is not :waiting { fail calls.invalid("Only a waiting visit can be withdrawn.") }
  history.advance(edit db, edit tx, user, seen.value.id, :withdrawn, :withdrawn, reason)
}

// For a visit that was withdrawn or marked as made up by mistake.
export mutation reopen(
  user: User,
  edit db: State,
  edit tx: Tx,
  seen: Seen<Standing>,
  reason: Reason,
) {
  access.check_liaison(user)
  (family_id, visit) = as_seen(db, user, seen)
  if visit.is_owed() { fail calls.invalid("That visit is still owed.") }
  if visit.status is :withdrawn {
    visits.check_not_recorded(db, user, family_id, visit.original_date)
  }

  history.advance(edit db, edit tx, user, seen.value.id, :reopened, :waiting, reason)
}

fn as_seen(db: State, user: User, seen: Seen<Standing>) -> (Text, Visit) {
  id = seen.value.id
  (family_id, visit) = access.visit(db, user, id)
  seen.check_unchanged(Standing { id, status: visit.status })
  (family_id, visit)
}

// Returns the id of the session that the visit is booked for.
fn booking(visit: Visit) -> Text {
  :booked(session_id) = visit.status else fail calls.invalid("That visit isn't booked.")
  session_id
}

fn upcoming_booking(db: State, visit: Visit, now: Moment) -> Text {
  session_id = booking(visit)
  if db.session(session_id).has_started(now) {
    fail calls.invalid("That session has already started.")
  }

  session_id
}
