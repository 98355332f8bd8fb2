// What the claims about the queue mean, in terms of the saved rows. None of this is ever run, and
// it's kept apart from the code that it judges, so that one slip can't change both.
import time { Date }
import ./ranking { Opening, Waiting }
import ./records { Visit }
import ./state { State }

pub spec fn is_waiting(db: State, visit_id: Str) -> Bool {
  db.saved_visit(visit_id)?.status is some(:waiting)
}

pub spec fn is_booked(db: State, visit_id: Str) -> Bool {
  db.saved_visit(visit_id)?.status is some(:booked(_))
}

pub spec fn is_open_to(db: State, family_id: Str, session_id: Str, now: Moment) -> Bool {
  opaque

  db.sessions.row(session_id) is some(listed)
    and listed.why_canceled is none
    and now < listed.starts_at
    and db.ticks.row((family_id, session_id)) is not none
    and db.is_free_at(family_id, listed.starts_at)
    and db.has_prisoner_free(family_id, listed.starts_at)
    and db.places_left(session_id) > 0
}

pub spec fn can_be_given(db: State, visit_id: Str, session_id: Str, now: Moment) -> Bool {
  is_waiting(db, visit_id)
    and db.visits.row(visit_id) is some(stored)
    and is_open_to(db, stored.owner, session_id, now)
}

// A visit's chances as NOTES.md defines them, counted over every session that was ever listed.
pub spec fn chances_of(db: State, visit_id: Str, now: Moment) -> Int {
  family_id = db.visits.row(visit_id)?.owner else return 0
  deadline = db.saved_visit(visit_id)?.deadline else return 0
  db.sessions.entries()
    .count(((id, listed)) => is_open_to(db, family_id, id, now) and listed.date <= deadline)
}

// Rule 3 in NOTES.md, with ties in every way going to the one that was recorded first.
pub spec fn comes_before(db: State, first_id: Str, second_id: Str, now: Moment) -> Bool {
  (first_count, second_count) = (chances_of(db, first_id, now), chances_of(db, second_id, now))
  if first_count != second_count { return first_count < second_count }
  first_date = db.saved_visit(first_id)?.original_date else return false
  second_date = db.saved_visit(second_id)?.original_date else return false
  if first_date.day_number() != second_date.day_number() {
    first_date.day_number() < second_date.day_number()
  } else {
    first_id < second_id
  }
}

// Whether a place for this visit would still leave one for each family ahead that needs the
// session, and no other household of its prisoner is ahead and needs a session at that time.
pub spec fn is_in_turn(db: State, queue: [Waiting], visit_id: Str, session_id: Str) -> Bool {
  every turn, visit in queue {
    if visit.visit_id == visit_id {
      ranking.rivals_for(queue[..turn], visit.family_id, session_id).size
          <= db.places_left(session_id) - 1
        and db.sessions.row(session_id) is some(listed)
        and not ranking.has_household_ahead(queue[..turn], visit, listed.starts_at)
    }
  }
}

// ## Moves

// Whether `freed` is `db` with this visit waiting, and is otherwise the same.
pub spec fn is_freed(db: State, freed: State, visit_id: Str) -> Bool {
  identical(freed, State { ..db, visits: freed.visits })
    and freed.visits.differs_only_at(db.visits, visit_id)
    and freed.visits.row(visit_id)?.owner == db.visits.row(visit_id)?.owner
    and db.saved_visit(visit_id) is some(saved)
    and identical(freed.saved_visit(visit_id), some(Visit { ..saved, status: :waiting }))
}

// Whether the visit has a place that's still to come, and could be given this other one instead.
pub spec fn can_be_moved(db: State, freed: State, visit_id: Str, to_id: Str, now: Moment) -> Bool {
  db.saved_visit(visit_id)?.status is some(:booked(from_id))
    and from_id != to_id
    and db.sessions.row(from_id) is some(listed)
    and now < listed.starts_at
    and can_be_given(freed, visit_id, to_id, now)
}

// A move is in turn if its new place would be once the old one was freed. `queue` is that store's.
pub spec fn is_move_in_turn(
  db: State,
  freed: State,
  queue: [Waiting],
  visit_id: Str,
  to_id: Str,
) -> Bool {
  some(:booked(from_id)) = db.saved_visit(visit_id)?.status else return false
  is_in_turn(freed, those_affected(freed, queue, visit_id, from_id, to_id), visit_id, to_id)
}

// A move within one time makes no difference to its prisoner's other visits.
pub spec fn those_affected(
  db: State,
  queue: [Waiting],
  visit_id: Str,
  from_id: Str,
  to_id: Str,
) -> [Waiting] {
  if db.sessions.row(from_id)?.starts_at != db.sessions.row(to_id)?.starts_at { return queue }
  family_id = db.visits.row(visit_id)?.owner else return queue
  queue.filter(it => it.visit_id == visit_id or db.prisoner_of(family_id) != it.prisoner)
}

// ## From the saved rows to what ranking.stet is given

pub spec fn is_as_saved(db: State, now: Moment, found: Waiting) -> Bool {
  db.saved_visit(found.visit_id) is some(saved)
    and saved.status is :waiting
    and db.visits.row(found.visit_id)?.owner == found.family_id
    and db.prisoner_of(found.family_id) == found.prisoner
    and found.original_date == saved.original_date
    and found.deadline == saved.deadline
    and are_openings_of(db, found.family_id, now, found.openings)
    and ranking.chances_left(found) == chances_of(db, found.visit_id, now)
}

// Whether these are all of the sessions that are open to a family, once each, as they're saved.
pub spec fn are_openings_of(db: State, family_id: Str, now: Moment, found: [Opening]) -> Bool {
  found.all_distinct(it => it.session_id)
    and (every id: Text {
      if is_open_to(db, family_id, id, now) {
        any opening in found { opening.session_id == id }
      }
    })
    and every opening in found {
      is_open_to(db, family_id, opening.session_id, now) and is_as_listed(db, opening)
    }
}

pub spec fn is_as_listed(db: State, opening: Opening) -> Bool {
  db.sessions.row(opening.session_id)?.date == opening.date
    and db.sessions.row(opening.session_id)?.starts_at == opening.starts_at
    and opening.free_places == db.places_left(opening.session_id)
}

// Each side has a different session for each of its items, and both have the same sessions.
pub proof fn counts_agree(
  db: State,
  family_id: Str,
  now: Moment,
  found: [Opening],
  deadline: Date,
) {
  require are_openings_of(db, family_id, now, found)
  claim found.count(it => it.date <= deadline) == db.sessions.entries()
    .count(((id, listed)) => is_open_to(db, family_id, id, now) and listed.date <= deadline)

  counted = found.filter(it => it.date <= deadline)
  rows = db.sessions.entries()
    .filter(((id, listed)) => is_open_to(db, family_id, id, now) and listed.date <= deadline)
  prove db.sessions.entries().all_distinct(row => row.0)
  prove rows.all_distinct(row => row.0)

  prove every opening in counted {
    any row in rows { row.0 == opening.session_id }
  }

  prove every row in rows {
    any opening in counted { row.0 == opening.session_id }
  }

  pigeonhole(counted, it => it.session_id, rows.map(row => row.0))
  pigeonhole(rows, row => row.0, counted.map(it => it.session_id))
}
