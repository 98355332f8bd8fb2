// What has happened to each visit.
import server/backend { Tx, User }
import server/private_rows { Private }
import ./access
import ./records { Event, Status, Step }
import ./state { State }

// Moves a visit to a new status, and adds that step to its history.
pub fn advance(
  edit db: State,
  tx: Tx,
  user: User,
  id: Str,
  step: Step,
  to: Status,
  note: Str = "",
) {
  (family_id, saved) = access.visit(db, user, id)
  var visit = copy saved
  visit.status = to
  session_id = if to is :waiting { saved.session_id() } else { visit.session_id() }
  visit.history.push(Event { step, at: tx.now, user_id: user.id, session_id, note })
  db.visits.put(id, Private(family_id, visit))
}
