// Every promise that's still unmet, for staff.
import time { Date, TimeOfDay }
import server/backend { Now, ServerZone, User }
import ./access
import ./chances
import ./prison_time { PrisonTime }
import ./queue_spec { comes_before, is_booked, is_waiting }
import ./roles { Role }
import ./state { State }
import ./summaries { Summary, shows_truly }

// `waiting` is in turn, and `booked` has the earliest replacement first.
pub data Queue { waiting: List<Summary>, booked: List<Summary>, free_places: Int }

export query get(user: User, db: State, now: Now, here: ServerZone) -> Queue {
  // Every visit that's owed is listed just once, overdue or not, and no other is.
  claim every id: Text {
    if succeeds {
      result.waiting.count(it => it.id == id) == Int(is_waiting(db, id))
        and result.booked.count(it => it.id == id) == Int(is_booked(db, id))
    }
  }

  claim if succeeds { are_in_turn(db, now, result.waiting) }
  claim if succeeds {
    every shown in result.waiting + result.booked { shows_truly(db, PrisonTime(now, here), shown) }
  }

  claim if succeeds { user.role >= Role.staff.rank() }

  access.check_staff(user)
  clock = PrisonTime(now, here)
  Queue {
    waiting: waiting(db, user, clock),
    booked: booked(db, user, clock),
    free_places: db.upcoming_sessions(now).map(id => db.free_places(id)).sum(),
  }
}

spec fn are_in_turn(db: State, now: Moment, listed: [Summary]) -> Bool {
  every later in 0..listed.size {
    every earlier in 0..later { comes_before(db, listed[earlier].id, listed[later].id, now) }
  }
}

fn waiting(db: State, user: User, clock: PrisonTime) -> List<Summary> {
  claim every id: Text {
    if succeeds { result.count(it => it.id == id) == Int(is_waiting(db, id)) }
  }

  claim if succeeds { are_in_turn(db, clock.now, result) }
  claim if succeeds {
    every shown in result { shows_truly(db, clock, shown) }
  }

  ranked = chances.ranked(db, user, clock.now)
  listed = ranked.map(it => summaries.summary(db, user, it.visit_id, clock))
  prove listed.all_distinct(it => it.id)
  prove every id: Text {
    is_waiting(db, id) == any shown in listed { shown.id == id }
  }

  listed
}

fn booked(db: State, user: User, clock: PrisonTime) -> List<Summary> {
  claim every id: Text {
    if succeeds { result.count(it => it.id == id) == Int(is_booked(db, id)) }
  }

  claim if succeeds {
    every shown in result { shows_truly(db, clock, shown) }
  }

  ids = db.owed_visits().filter(id => has_booking(db, user, id))
  prove ids.all_distinct(id => id)
  prove every id: Text { ids.has(id) == is_booked(db, id) }
  by_age = summaries.all_of(db, user, ids, clock)
  listed = by_age.sorted_by(visit => starts(visit))
  prove is_permutation(listed.map(it => it.id), ids)
  prove listed.all_distinct(it => it.id)
  prove every id: Text {
    is_booked(db, id) == any shown in listed { shown.id == id }
  }

  prove every id: Text { listed.count(it => it.id == id) == Int(is_booked(db, id)) } by {
    listed_once(listed, id)
  }

  listed
}

fn has_booking(db: State, user: User, id: Str) -> Bool {
  claim if succeeds { result == is_booked(db, id) }

  access.visit(db, user, id).1.status is :booked(_)
}

fn starts(visit: Summary) -> (Date, TimeOfDay) {
  slot = visit.replacement else panic("it's booked")
  (slot.date, slot.start)
}

proof fn listed_once(listed: [Summary], id: Text) {
  require listed.all_distinct(it => it.id)
  claim listed.count(it => it.id == id) == Int(any shown in listed { shown.id == id })
}
