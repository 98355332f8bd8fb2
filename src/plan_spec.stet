// What the claims about giving a plan mean for each of its visits. They compare the start of the
// change with its end, as the store's rules do. None of this is ever run.
import ./booking_spec { holds_soundly }
import ./records { Event, ExtraWait }
import ./state { State }

// Whether a waiting visit was booked, with one true entry, at a session that its family had ticked
// and that hadn't started.
pub spec fn is_planned(
  before: State,
  after: State,
  id: Text,
  user_id: Text,
  at: Moment,
  extra_wait: ExtraWait,
) -> Bool {
  family_id = before.visits.row(id)?.owner else return false
  some(:booked(session_id)) = after.saved_visit(id)?.status else return false
  entry = Event { step: :place_given, at, user_id, session_id, note: "", extra_wait }
  state.is_given(before.visits.row(id), after.visits.row(id), entry)
    and before.ticks.row((family_id, session_id)) is not none
    and before.sessions.row(session_id) is some(listed)
    and at < listed.starts_at
}

pub spec fn is_sound(db: State, id: Text) -> Bool {
  db.visits.row(id) is some(stored)
    and db.saved_visit(id)?.status is some(:booked(session_id))
    and holds_soundly(db, stored.owner, session_id)
}
