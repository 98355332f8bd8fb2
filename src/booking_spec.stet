// Why booking a place that's open keeps the store's rules about places, rooms and prisoners. Both
// `plans.give` and `moves.move` rest on this. None of it is ever run.
import ./queue_spec { is_open_to }
import ./state { State }

// Whether the family has one place at this session, which isn't overfilled, and its prisoner has no
// other at that time.
pub spec fn holds_soundly(db: State, family_id: Text, session_id: Text) -> Bool {
  opaque

  db.sessions.row(session_id) is some(listed)
    and listed.why_canceled is none
    and db.places_left(session_id) >= 0
    and places_held(db, family_id, session_id) == 1
    and db.is_sole_booking(family_id, session_id)
    and db.has_prisoner_free(family_id, listed.starts_at)
}

spec fn places_held(db: State, family_id: Text, session_id: Text) -> Int {
  db.visits.rows_with(it => it.place, (family_id, session_id)).size()
}

// Whether this waiting visit, and no other, has become the family's booking at this session.
spec fn is_booking(
  before: State,
  after: State,
  id: Text,
  family_id: Text,
  session_id: Text,
) -> Bool {
  identical(after.sessions, before.sessions)
    and identical(after.families, before.families)
    and after.visits.differs_only_at(before.visits, id)
    and before.saved_visit(id)?.status is some(:waiting)
    and after.saved_visit(id)?.status == some(:booked(session_id))
    and after.visits.row(id)?.owner == family_id
}

// Booking a place that's open leaves it sound, and every place that was sound before.
pub proof fn open_place_is_sound(
  before: State,
  after: State,
  id: Text,
  family_id: Text,
  session_id: Text,
  now: Moment,
) {
  require is_open_to(before, family_id, session_id, now)
  require is_booking(before, after, id, family_id, session_id)
  require places_held(after, family_id, session_id) > 0
  claim holds_soundly(after, family_id, session_id)
  claim every holder: Text {
    every other: Text {
      if holds_soundly(before, holder, other) { holds_soundly(after, holder, other) }
    }
  }

  prove every holder: Text {
    every other: Text {
      adds_one_at_most(before, after, family_id, session_id, holder, other)
    }
  } by {
    booking_adds_one(before, after, id, family_id, session_id, holder, other)
  }

  new_place_is_sound(before, after, family_id, session_id, now)
  prove every holder: Text {
    every other: Text {
      if holds_soundly(before, holder, other) { holds_soundly(after, holder, other) }
    }
  } by {
    old_place_stays_sound(before, after, family_id, session_id, now, holder, other)
  }
}

proof fn new_place_is_sound(
  before: State,
  after: State,
  family_id: Text,
  session_id: Text,
  now: Moment,
) {
  require is_open_to(before, family_id, session_id, now)
  require adds_place(before, after, family_id, session_id)
  claim holds_soundly(after, family_id, session_id)
}

proof fn old_place_stays_sound(
  before: State,
  after: State,
  family_id: Text,
  session_id: Text,
  now: Moment,
  holder: Text,
  other: Text,
) {
  require is_open_to(before, family_id, session_id, now)
  require adds_place(before, after, family_id, session_id)
  claim if holds_soundly(before, holder, other) { holds_soundly(after, holder, other) }
}

spec fn adds_place(before: State, after: State, family_id: Text, session_id: Text) -> Bool {
  identical(after.sessions, before.sessions)
    and identical(after.families, before.families)
    and places_held(after, family_id, session_id) > 0
    and every holder: Text {
      every other: Text {
        adds_one_at_most(before, after, family_id, session_id, holder, other)
      }
    }
}

// Whether a booking has changed just the counts that it should, and by no more than one.
spec fn adds_one_at_most(
  before: State,
  after: State,
  family_id: Text,
  session_id: Text,
  holder: Text,
  other: Text,
) -> Bool {
  after.places_left(other) >= before.places_left(other) - Int(other == session_id)
    and if holder == family_id and other == session_id {
      places_held(after, holder, other) <= places_held(before, holder, other) + 1
    } else {
      places_held(after, holder, other) == places_held(before, holder, other)
    }
}

proof fn booking_adds_one(
  before: State,
  after: State,
  id: Text,
  family_id: Text,
  session_id: Text,
  holder: Text,
  other: Text,
) {
  require is_booking(before, after, id, family_id, session_id)
  claim adds_one_at_most(before, after, family_id, session_id, holder, other)
}
