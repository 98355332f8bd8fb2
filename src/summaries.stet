// A visit as every screen shows it. Relatives are sent these, so they say nothing of other
// families.
import time { Date }
import server/backend { User }
import ./access
import ./chances
import ./families { Details }
import ./prison_time { PrisonTime }
import ./queue_spec { chances_of }
import ./ranking { Waiting }
import ./records { Status, Visit }
import ./slots { Slot }
import ./state { State }

// A booked visit is `to_confirm` from when its session starts until staff say how it went.
pub type Stage = waiting | booked | to_confirm | made_up | withdrawn

// What a waiting visit can hope for. Only `in_time` has any chances.
pub type Prospect = in_time | only_late | no_room | nothing_ticked

pub data Outlook { chances: List<Date>, prospect: Prospect }

// What a decision about a visit depends on. The page sends this back, in case it's out of date.
pub data Standing { key id: Text, status: Status }

// A replacement that the prison has called off, which the family mustn't travel to.
pub data CalledOff { slot: Slot, reason: Text }

pub data Summary {
  key id: Text,
  family_id: Text,
  family: Details,
  original_date: Date,
  deadline: Date,
  days_left: Int,
  reason: Text,
  standing: Standing,
  stage: Stage,
  is_owed: Bool,
  is_overdue: Bool,
  replacement: Slot?,
  called_off: CalledOff?,
  outlook: Outlook?,  // Only a waiting visit has one.
}

pub fn summary(db: State, user: User, id: Str, clock: PrisonTime) -> Summary {
  claim if succeeds { result.id == id and shows_truly(db, clock, result) }

  // The only note that it takes from the history is why a replacement was called off.
  claim if succeeds and result.called_off is some(off) {
    db.saved_visit(id)?.history.last() is some(latest)
      and latest.step is :session_canceled | :place_taken_back
      and off.reason == latest.note
  }

  // A family is never warned away from a time at which it's expected.
  claim if succeeds and result.called_off is some(off) {
    db.sessions.row(off.slot.id) is some(listed)
      and db.is_free_at(result.family_id, listed.starts_at)
  }

  (family_id, visit) = access.visit(db, user, id)
  Summary {
    id,
    family_id,
    family: families.details(db, user, family_id),
    original_date: visit.original_date,
    deadline: visit.deadline,
    days_left: time.days_between(clock.today, visit.deadline),
    reason: visit.reason,
    standing: Standing { id, status: visit.status },
    stage: stage(db, visit, clock.now),
    is_owed: visit.is_owed(),
    is_overdue: visit.is_owed() and visit.deadline < clock.today,
    replacement: visit.session_id().map(session_id => slots.slot(db, session_id, clock.now)),
    called_off: called_off(db, family_id, visit, clock.now),
    outlook: chances.waiting(db, user, id, clock.now).map(it => outlook(db, it, clock.now)),
  }
}

// A visit is shown with its saved dates and all of its chances, and as owed however late it is. Its
// replacement, or the one that was called off, has the day, time and room of that very session.
pub spec fn shows_truly(db: State, clock: PrisonTime, shown: Summary) -> Bool {
  saved = db.saved_visit(shown.id) else return false
  db.visits.row(shown.id)?.owner == shown.family_id
    and (shown.original_date, shown.deadline) == (saved.original_date, saved.deadline)
    and shown.is_owed == (saved.status is :waiting | :booked(_))
    and shown.is_overdue == (shown.is_owed and clock.today > saved.deadline)
    and slots.is_for(db, shown.replacement, saved.session_id())
    and (if shown.called_off is some(off) {
      slots.is_for(db, off.slot, saved.history.last()?.session_id)
    })
    and if saved.status is :waiting {
      shown.outlook is some(outlook) and outlook.chances.size == chances_of(db, shown.id, clock.now)
    }
}

// Gives the oldest cancellation first.
pub fn all_of(db: State, user: User, ids: [Text], clock: PrisonTime) -> List<Summary> {
  claim if succeeds { is_permutation(result.map(it => it.id), ids) }
  claim if succeeds {
    every shown in result { shows_truly(db, clock, shown) }
  }

  found = ids.map(id => summary(db, user, id, clock))
  prove identical(found.map(it => it.id), ids)
  found.sorted_by(visit => visit.original_date)
}

fn stage(db: State, visit: Visit, now: Moment) -> Stage {
  match visit.status {
    :waiting => :waiting
    :booked(id) => if db.session(id).has_started(now) { :to_confirm } else { :booked }
    :made_up(_) => :made_up
    :withdrawn => :withdrawn
  }
}

fn outlook(db: State, waiting: Waiting, now: Moment) -> Outlook {
  Outlook { chances: waiting.chances().map(it => it.date), prospect: prospect(db, waiting, now) }
}

pub fn prospect(db: State, waiting: Waiting, now: Moment) -> Prospect {
  if waiting.chance_count() > 0 {
    :in_time
  } else if not waiting.openings.is_empty() {
    :only_late
  } else if not db.upcoming_ticks(waiting.family_id, now).is_empty() {
    :no_room
  } else {
    :nothing_ticked
  }
}

fn called_off(db: State, family_id: Str, visit: Visit, now: Moment) -> CalledOff? {
  latest = try visit.history.last()
  if latest.step is not (:session_canceled | :place_taken_back) { return none }
  session_id = try latest.session_id

  // Another of their visits may have been booked for that time since.
  if db.is_busy(family_id, db.session(session_id).starts_at) { return none }
  CalledOff { slot: slots.slot(db, session_id, now), reason: latest.note }
}
