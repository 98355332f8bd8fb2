// Giving a waiting visit a place.
import calls
import server/backend { Now, Tx, User }
import ./access
import ./chances { Obstacle }
import ./history
import ./queue_spec { can_be_given, is_as_listed, is_as_saved, is_in_turn, is_open_to }
import ./ranking { Opening, Waiting }
import ./records { Note }
import ./roles { Role }
import ./slots { Slot }
import ./state { State }

// A place that a visit could be given, with the names of the families who would lose by that.
pub data Offer {
  slot: Slot,
  free_places: Int,
  is_late: Bool,
  passes_over: List<Text>,
  strands: List<Text>,
}

// Gives the soonest first, or none if the visit isn't waiting.
export query offers(user: User, db: State, now: Now, visit_id: Text) -> List<Offer> {
  // The liaison is offered just the places that `give` would accept.
  claim every session_id: Text {
    if succeeds {
      can_be_given(db, visit_id, session_id, now)
        == any shown in result { shown.slot.id == session_id }
    }
  }

  // They're asked for a reason just when it would need one.
  claim if succeeds and chances.ranked(db, user, now) returns ranked {
    every shown in result {
      shown.passes_over.is_empty() == is_in_turn(db, ranked, visit_id, shown.slot.id)
    }
  }

  access.check_liaison(user)
  queue = chances.ranked(db, user, now)
  turn = queue.find_where(it => it.visit_id == visit_id) else return []
  proof only_key(queue, it => it.visit_id, turn)
  found = queue[turn].openings.map(opening => offer(db, user, queue, turn, opening, now))
  prove every i, opening in queue[turn].openings { found[i].slot.id == opening.session_id }
  found
}

pub fn offer(
  db: State,
  user: User,
  queue: [Waiting],
  turn: Int,
  opening: Opening,
  now: Moment,
) -> Offer {
  require 0 <= turn < queue.size
  claim if succeeds { result.slot.id == opening.session_id }
  claim if succeeds and opening.free_places > 0 {
    result.passes_over.is_empty()
      == (ranking.rivals_for(queue[..turn], queue[turn].family_id, opening.session_id).size
          < opening.free_places
        and not ranking.has_household_ahead(queue[..turn], queue[turn], opening.starts_at))
  }

  visit = queue[turn]
  Offer {
    slot: slots.slot(db, opening.session_id, now),
    free_places: opening.free_places,
    is_late: opening.date > visit.deadline,
    passes_over: names(db, user, ranking.passed_over(queue[..turn], visit, opening)),
    strands: names(db, user, ranking.stranded(queue, visit, opening)),
  }
}

fn names(db: State, user: User, family_ids: [Text]) -> List<Text> {
  family_ids.map(id => Text(access.family(db, user, id).name))
}

// The liaison's screen may be out of date, so everything is worked out again here. Changes are made
// one at a time, so of two who want a session's last place, the second finds it full.
export mutation give(
  user: User,
  edit db: State,
  edit tx: Tx,
  visit_id: Text,
  session_id: Text,
  reason: Note = "",
) {
  // A liaison is never refused an open place that's in turn, and one out of turn takes a reason.
  claim if chances.ranked(old db, user, (old tx).now) returns ranked {
    succeeds
      == (user.role >= Role.liaison.rank()
        and can_be_given(old db, visit_id, session_id, (old tx).now)
        and (is_in_turn(old db, ranked, visit_id, session_id) or not reason.is_blank()))
  }

  // That reason stays on the record.
  claim if succeeds and chances.ranked(old db, user, (old tx).now) returns ranked {
    db.saved_visit(visit_id)?.history.last() is some(entry)
      and if is_in_turn(old db, ranked, visit_id, session_id) {
        entry.note == ""
      } else {
        entry.note == reason
      }
  }

  // The place goes to the visit that was asked for, and no other visit changes.
  claim if succeeds {
    db.saved_visit(visit_id)?.status == some(:booked(session_id))
      and db.visits.differs_only_at((old db).visits, visit_id)
  }

  access.check_liaison(user)
  (family_id, visit) = access.visit(db, user, visit_id)
  if visit.status is not :waiting {
    fail calls.invalid("That visit is no longer waiting for a place.")
  }

  check_open(db, user, family_id, session_id, tx.now)
  queue = chances.ranked(db, user, tx.now)
  note = excuse(db, user, queue, visit_id, session_id, tx.now, reason)
  history.advance(edit db, edit tx, user, visit_id, :place_given, :booked(session_id), note)
  prove db.is_sole_booking(family_id, session_id)  // for the store's rule about rooms
}

pub fn check_open(db: State, user: User, family_id: Str, session_id: Str, now: Moment) {
  claim if succeeds { is_open_to(db, family_id, session_id, now) }
  claim if access.is_staff(user) and db.prisoner_of(family_id) is not none {
    succeeds == is_open_to(db, family_id, session_id, now)
  }

  others = db.other_households(family_id, access.prisoner(db, user, family_id))
  if chances.obstacle(db, family_id, others, session_id, now) is some(obstacle) {
    fail calls.invalid(explain(obstacle))
  }
}

// Returns what to put on the record, which is nothing unless the place is given out of turn.
pub fn excuse(
  db: State,
  user: User,
  queue: [Waiting],
  visit_id: Str,
  session_id: Str,
  now: Moment,
  reason: Str,
) -> Text {
  proved require access.is_staff(user) and can_be_given(db, visit_id, session_id, now)
  proved require queue.all_distinct(it => it.visit_id)
  proved require every found in queue { is_as_saved(db, now, found) }
  claim if is_in_turn(db, queue, visit_id, session_id) {
    succeeds and result == ""
  } else if reason.is_blank() {
    fails
  } else {
    succeeds and result == reason
  }

  turn = queue.find_where(it => it.visit_id == visit_id) else panic("it's waiting")
  proof only_key(queue, it => it.visit_id, turn)
  visit = queue[turn]
  opening =
    visit.openings.first_where(it => it.session_id == session_id) else panic("it has no obstacle")
  prove is_as_listed(db, opening) and opening.free_places > 0
  passed_over = ranking.passed_over(queue[..turn], visit, opening)
  prove passed_over.is_empty() == is_in_turn(db, queue, visit_id, session_id)
  first_id = passed_over.first() else return ""
  if reason.is_blank() {
    first = access.family(db, user, first_id).name
    fail calls.invalid("The {first} family comes first for this place. Give a reason to go ahead.")
  }

  reason
}

table explain(obstacle: Obstacle) -> Str {
  :canceled      => "That session has been canceled."
  :started       => "That session has already started."
  :not_ticked    => "The family hasn't ticked that session, or has taken its tick back."
  :busy          => "The family already has a place at that time."
  :prisoner_busy => "The person they visit already has another visit at that time."
  :full          => "That session's last place has been filled."
}
