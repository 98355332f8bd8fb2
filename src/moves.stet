// Moving a booked visit to another session, in one step.
import calls { Seen }
import server/backend { Now, Tx, User }
import ./access
import ./booking_spec
import ./chances
import ./history
import ./places { Offer }
import ./queue_spec { can_be_moved, is_freed, is_move_in_turn, those_affected }
import ./ranking { Opening, Waiting }
import ./records { Note }
import ./roles { Role }
import ./state { State }

// What a move depends on. The page sends this back, in case it's out of date. Each change of a
// booking adds a step to its history, so this also catches one that was changed back.
pub data Booking { visit_id: Text, steps: Int }

// Gives the soonest first, or none if the visit has no place that's still to come.
export query offers(user: User, db: State, now: Now, visit_id: Text) -> List<Offer> {
  // The liaison is offered just the sessions that `move` would accept.
  claim every session_id: Text {
    if succeeds and chances.without_place(db, user, visit_id) returns freed {
      can_be_moved(db, freed, visit_id, session_id, now)
        == any shown in result { shown.slot.id == session_id }
    }
  }

  access.check_liaison(user)
  (_, visit) = access.visit(db, user, visit_id)
  :booked(from_id) = visit.status else return []
  if db.session(from_id).has_started(now) { return [] }

  freed = chances.without_place(db, user, visit_id)
  queue = chances.ranked(freed, user, now)
  mover = queue.first_where(it => it.visit_id == visit_id) else panic("it's waiting there")
  others = mover.openings.filter(it => it.session_id != from_id)
  prove every id: Text {
    can_be_moved(db, freed, visit_id, id, now) == any opening in others { opening.session_id == id }
  }

  found = others.map(opening => offer(freed, user, queue, visit_id, from_id, opening, now))
  prove every i, opening in others { found[i].slot.id == opening.session_id }
  found
}

fn offer(
  freed: State,
  user: User,
  queue: [Waiting],
  visit_id: Str,
  from_id: Str,
  opening: Opening,
  now: Moment,
) -> Offer {
  claim if succeeds { result.slot.id == opening.session_id }

  rivals = contenders(freed, user, queue, visit_id, from_id, opening.session_id)
  turn = rivals.find_where(it => it.visit_id == visit_id) else panic("it's one of them")
  places.offer(freed, user, rivals, turn, opening, now)
}

// It's one write to one row, so the visit can't be left with both places, or neither.
export mutation move(
  user: User,
  edit db: State,
  edit tx: Tx,
  seen: Seen<Booking>,
  session_id: Text,
  reason: Note = "",
) {
  spec id = seen.value.visit_id

  // A liaison whose screen is up to date is never refused an open place that's in turn, and one out
  // of turn takes a reason.
  claim if chances.without_place(old db, user, id) returns freed
      and chances.ranked(freed, user, (old tx).now) returns ranked {
    succeeds
      == (user.role >= Role.liaison.rank()
        and (old db).saved_visit(id)?.history.size == seen.value.steps
        and can_be_moved(old db, freed, id, session_id, (old tx).now)
        and (is_move_in_turn(old db, freed, ranked, id, session_id) or not reason.is_blank()))
  }

  // That reason stays on the record.
  claim if succeeds
      and chances.without_place(old db, user, id) returns freed
      and chances.ranked(freed, user, (old tx).now) returns ranked {
    db.saved_visit(id)?.history.last() is some(entry)
      and if is_move_in_turn(old db, freed, ranked, id, session_id) {
        entry.note == ""
      } else {
        entry.note == reason
      }
  }

  // The visit ends up with just the place that was asked for, and no other visit or tick changes.
  claim if succeeds {
    db.saved_visit(id)?.status == some(:booked(session_id))
      and db.visits.differs_only_at((old db).visits, id)
      and identical(db.ticks, (old db).ticks)
  }

  access.check_liaison(user)
  visit_id = seen.value.visit_id
  (family_id, visit) = access.visit(db, user, visit_id)
  seen.check_unchanged(
    Booking { visit_id, steps: visit.history.size },
    "Nothing was moved, since this visit's booking has changed.",
  )

  freed = chances.without_place(db, user, visit_id)
  note = check_move(db, freed, user, visit_id, session_id, tx.now, reason)
  history.advance(edit db, edit tx, user, visit_id, :moved, :booked(session_id), note)

  // For the store's rules, a move is as good as giving the new place with the old one freed.
  if not db.has_place(family_id, session_id) { panic("it has just been booked") }
  proof booking_spec.open_place_is_sound(freed, db, visit_id, family_id, session_id, tx.now)
}

// Returns what to put on the record, which is nothing unless the move is out of turn.
fn check_move(
  db: State,
  freed: State,
  user: User,
  visit_id: Str,
  to_id: Str,
  now: Moment,
  reason: Str,
) -> Text {
  proved require access.is_staff(user) and is_freed(db, freed, visit_id)
  claim if succeeds { can_be_moved(db, freed, visit_id, to_id, now) }
  claim if can_be_moved(db, freed, visit_id, to_id, now)
      and chances.ranked(freed, user, now) returns ranked {
    if is_move_in_turn(db, freed, ranked, visit_id, to_id) {
      succeeds and result == ""
    } else if reason.is_blank() {
      fails
    } else {
      succeeds and result == reason
    }
  }

  (family_id, visit) = access.visit(db, user, visit_id)
  :booked(from_id) = visit.status else fail calls.invalid("That visit isn't booked.")
  if db.session(from_id).has_started(now) {
    fail calls.invalid("This visit's own session has already started.")
  }

  if to_id == from_id {
    fail calls.invalid("The visit is already booked for that session.")
  }

  queue = chances.ranked(freed, user, now)
  places.check_open(freed, user, family_id, to_id, now)
  rivals = contenders(freed, user, queue, visit_id, from_id, to_id)
  places.excuse(freed, user, rivals, visit_id, to_id, now, reason)
}

// The part of the queue that a move has to reckon with. If only the room changes, the prisoner's
// other visits lose nothing, since they can't have that time either way.
fn contenders(
  freed: State,
  user: User,
  queue: [Waiting],
  visit_id: Str,
  from_id: Str,
  to_id: Str,
) -> List<Waiting> {
  claim if succeeds {
    identical(result[..], those_affected(freed, queue, visit_id, from_id, to_id))
  }

  claim if access.is_staff(user)
      and freed.sessions.has(from_id)
      and freed.sessions.has(to_id)
      and freed.visits.row(visit_id) is some(stored)
      and freed.families.has(stored.owner) {
    succeeds
  }

  if freed.session(from_id).starts_at != freed.session(to_id).starts_at { return queue }
  prisoner = access.prisoner(freed, user, access.visit(freed, user, visit_id).0)
  queue.filter(it => it.visit_id == visit_id or it.prisoner != prisoner)
}
