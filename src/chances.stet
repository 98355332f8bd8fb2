// Which sessions a family could still be given. Counting chances and giving a place both ask here,
// so a chance that's shown can always be taken.
import server/backend { User }
import ./access
import ./ranking { Opening, Waiting }
import ./state { State }

pub type Obstacle = canceled | started | not_ticked | has_place | full

pub fn obstacle(db: State, family_id: Str, session_id: Str, now: Moment) -> Obstacle? {
  // The store's rules would all hold if every place were refused, so this says just when one isn't.
  claim (succeeds and result is none)
    == (db.sessions.row(session_id) is some(listed)
      and listed.why_canceled is none
      and now < listed.starts_at
      and db.ticks.has((family_id, session_id))
      and not db.has_place(family_id, session_id)
      and db.places_taken(session_id) < listed.places)

  session = db.session(session_id)
  if session.is_canceled() { return :canceled }
  if session.has_started(now) { return :started }
  if not db.ticks.has((family_id, session_id)) { return :not_ticked }
  if db.has_place(family_id, session_id) { return :has_place }
  if db.free_places(session_id) <= 0 { return :full }
  none
}

// Gives the soonest first.
fn openings(db: State, family_id: Str, now: Moment) -> List<Opening> {
  open = db.upcoming_ticks(family_id, now).filter(id => obstacle(db, family_id, id, now) is none)
  open.map(id => Opening {
    session_id: id,
    date: db.session(id).date,
    free_places: db.free_places(id),
  })
}

// Returns none unless the visit is waiting for a place.
pub fn waiting(db: State, user: User, visit_id: Str, now: Moment) -> Waiting? {
  (family_id, visit) = access.visit(db, user, visit_id)
  if visit.status is not :waiting { return none }
  Waiting {
    visit_id,
    family_id,
    original_date: visit.original_date,
    deadline: visit.deadline,
    openings: openings(db, family_id, now),
  }
}

// Every waiting visit, in its turn.
pub fn ranked(db: State, user: User, now: Moment) -> List<Waiting> {
  access.check_staff(user)
  ranking.rank(db.owed_visits().filter_map(id => waiting(db, user, id, now)))
}
