// Every promise that's still unmet, for staff.
import server/backend { Now, ServerZone, User }
import ./access
import ./chances
import ./prison_time { PrisonTime }
import ./state { State }
import ./summaries { Summary }

// `waiting` is in turn, and `booked` has the earliest replacement first.
pub data Queue { waiting: List<Summary>, booked: List<Summary>, free_places: Int }

export query get(user: User, db: State, now: Now, here: ServerZone) -> Queue {
  access.check_staff(user)
  clock = PrisonTime(now, here)
  booked_ids = db.owed_visits().filter(id => access.visit(db, user, id).1.status is not :waiting)
  booked = summaries.all_of(db, user, booked_ids, clock)
  Queue {
    waiting: chances.ranked(db, user, now)
      .map(it => summaries.summary(db, user, it.visit_id, clock)),
    booked: booked.sorted_by(visit => visit.replacement?.date else visit.deadline),
    free_places: db.upcoming_sessions(now).map(id => db.free_places(id)).sum(),
  }
}
