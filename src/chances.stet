// Which sessions a family could still be given. Counting chances and giving a place both ask here,
// so a chance that's shown can always be taken.
import server/backend { User }
import server/private_rows { Private }
import ./access
import ./queue_spec {
  are_openings_of, comes_before, counts_agree, is_as_listed, is_as_saved, is_freed, is_open_to,
  is_waiting,
}
import ./ranking { Opening, Waiting }
import ./records { Visit }
import ./state { State }

pub type Obstacle = canceled | started | not_ticked | busy | prisoner_busy | full

// `others` are the other households that visit the family's prisoner.
pub fn obstacle(
  db: State,
  family_id: Str,
  others: [Text],
  session_id: Str,
  now: Moment,
) -> Obstacle? {
  proved require db.are_other_households(family_id, others)

  // The store's rules would all hold if every place were refused, so this says just when one isn't.
  claim (succeeds and result is none) == is_open_to(db, family_id, session_id, now)

  session = db.session(session_id)
  if session.is_canceled() { return :canceled }
  if session.has_started(now) { return :started }
  if not db.ticks.has((family_id, session_id)) { return :not_ticked }
  if db.is_busy(family_id, session.starts_at) { return :busy }
  if db.is_prisoner_busy(family_id, others, session.starts_at) { return :prisoner_busy }
  if db.free_places(session_id) <= 0 { return :full }
  none
}

fn opening_at(db: State, session_id: Str) -> Opening {
  proved require db.sessions.row(session_id) is not none
  claim succeeds and result.session_id == session_id and is_as_listed(db, result)

  session = db.session(session_id)
  Opening {
    session_id,
    date: session.date,
    starts_at: session.starts_at,
    free_places: db.free_places(session_id),
  }
}

// Gives the soonest first.
fn open_sessions(db: State, family_id: Str, others: [Text], now: Moment) -> List<Text> {
  proved require db.are_other_households(family_id, others)
  claim succeeds and result.all_distinct(id => id)
  claim every id: Text {
    if succeeds { result.has(id) == is_open_to(db, family_id, id, now) }
  }

  db.upcoming_ticks(family_id, now).filter(id => obstacle(db, family_id, others, id, now) is none)
}

fn openings(db: State, family_id: Str, others: [Text], now: Moment) -> List<Opening> {
  proved require db.are_other_households(family_id, others)
  claim succeeds and are_openings_of(db, family_id, now, result)

  open = open_sessions(db, family_id, others, now)
  prove every id in open { db.sessions.row(id) is not none }
  found = open.map(id => opening_at(db, id))
  prove every i, id in open { found[i].session_id == id }
  prove found.all_distinct(it => it.session_id)
  found
}

// Returns none unless the visit is waiting for a place.
pub fn waiting(db: State, user: User, visit_id: Str, now: Moment) -> Waiting? {
  claim if access.is_staff(user) and db.visits.has(visit_id) { succeeds }
  claim if succeeds { (result is not none) == is_waiting(db, visit_id) }
  claim if succeeds and result is some(found) {
    found.visit_id == visit_id and is_as_saved(db, now, found)
  }

  (family_id, visit) = access.visit(db, user, visit_id)
  if visit.status is not :waiting { return none }
  prisoner = access.prisoner(db, user, family_id) catch _ { panic("they may see its family too") }
  open = openings(db, family_id, db.other_households(family_id, prisoner), now)
  proof counts_agree(db, family_id, now, open, visit.deadline)
  Waiting {
    visit_id,
    family_id,
    prisoner,
    original_date: visit.original_date,
    deadline: visit.deadline,
    openings: open,
  }
}

// Every waiting visit, in its turn.
pub fn ranked(db: State, user: User, now: Moment) -> List<Waiting> {
  claim succeeds == access.is_staff(user)
  claim if succeeds { result.all_distinct(it => it.visit_id) }
  claim if succeeds {
    every later in 0..result.size {
      every earlier in 0..later {
        comes_before(db, result[earlier].visit_id, result[later].visit_id, now)
      }
    }
  }

  claim if succeeds {
    every found in result { is_as_saved(db, now, found) }
  }

  claim every id: Text {
    if succeeds and is_waiting(db, id) {
      any found in result { found.visit_id == id }
    }
  }

  access.check_staff(user)
  ranking.rank(all_waiting(db, user, now))
}

// The store as it would be if this visit's place were taken back. A move is judged on this, so that
// it's no way round a turn. It's never saved.
pub fn without_place(db: State, user: User, visit_id: Str) -> State {
  claim if access.is_staff(user) and db.visits.has(visit_id) { succeeds }
  claim if succeeds { is_freed(db, result, visit_id) }

  (family_id, visit) = access.visit(db, user, visit_id)
  var freed = copy db
  freed.visits.put(visit_id, Private(family_id, Visit { ..visit, status: :waiting }))
  freed
}

// In the order that they were recorded.
fn all_waiting(db: State, user: User, now: Moment) -> List<Waiting> {
  claim if access.is_staff(user) { succeeds }
  claim if succeeds { result.strictly_sorted((a, b) => a.visit_id < b.visit_id) }
  claim if succeeds {
    every found in result { is_as_saved(db, now, found) }
  }

  claim every id: Text {
    if succeeds and is_waiting(db, id) {
      any found in result { found.visit_id == id }
    }
  }

  owed = db.owed_visits()
  var gathered = List<Waiting>()
  for done, id in owed {
    // Ids sort in the order that they were made, so this also says that none is gathered twice.
    invariant gathered.strictly_sorted((a, b) => a.visit_id < b.visit_id)
    invariant every found in gathered { done == owed.size or found.visit_id < owed[done] }
    invariant every earlier in owed[..done] {
      if is_waiting(db, earlier) {
        any found in gathered { found.visit_id == earlier }
      }
    }

    if waiting(db, user, id, now) is some(found) { gathered.push(found) }
  }

  gathered
}
