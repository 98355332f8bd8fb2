// Recording the visits that the prison has canceled.
import calls
import time { Date }
import server/backend { ServerZone, Tx, User }
import server/private_rows { Private }
import ./access
import ./news
import ./prison_time { PrisonTime }
import ./records { Event, Reason, Visit }
import ./state { State }

pub data Closure { original_date: Date, deadline: Date, reason: Reason }

// Records a visit for each of the families, or for none of them, and returns the visits' ids.
export mutation record(
  user: User,
  edit db: State,
  edit tx: Tx,
  here: ServerZone,
  family_ids: List<Text>,
  closure: Closure,
) -> List<Text> {
  access.check_staff(user)
  check_dates(closure, PrisonTime(tx.now, here).today)
  if family_ids.is_empty() { fail calls.invalid("Choose at least one family.") }

  Closure { original_date, deadline, reason } = closure
  event = Event { step: :recorded, at: tx.now, user_id: user.id, session_id: none, note: "" }
  visit = Visit { original_date, deadline, reason, history: [event] }
  var ids = List<Text>()
  for family_id in family_ids {
    // The loop only adds this visit to families that lacked it, and leaves the saved ones alone.
    invariant every key: Text {
      identical(db.visits.row(key), (old db).visits.row(key))
        or ((old db).visits.row(key) is none
          and db.visits.row(key) is some(added)
          and identical(added, Private(added.owner, visit))
          and db.visits.rows_with(it => it.day, (added.owner, original_date)).size() <= 1)
    }

    check_not_recorded(db, user, family_id, original_date)
    id = tx.new_id()
    db.visits.insert(id, Private(family_id, visit))
    news.announce(edit db, edit tx, family_id, :recorded)
    ids.push(id)
  }

  ids
}

fn check_dates(closure: Closure, today: Date) {
  if not is_within_five_years(closure.original_date, today) {
    fail calls.invalid("Check the year.", field: "original_date")
  }

  if closure.deadline < closure.original_date {
    fail calls.invalid("The deadline can't be before the canceled visit.", field: "deadline")
  }

  if not is_within_five_years(closure.deadline, today) {
    fail calls.invalid("Check the year.", field: "deadline")
  }
}

// Dates can't be changed later, and a mistyped year would decide a family's turn.
fn is_within_five_years(date: Date, today: Date) -> Bool {
  earliest = today.plus_months(-5 * 12) else panic("the clock is set")
  latest = today.plus_months(5 * 12) else panic("the clock is set")
  earliest <= date <= latest
}

pub fn check_not_recorded(db: State, user: User, family_id: Str, day: Date) {
  family = access.family(db, user, family_id)
  if db.times_recorded(family_id, day) > 0 {
    fail calls.invalid("The {family.name} family's visit on that day is already on the record.")
  }
}
