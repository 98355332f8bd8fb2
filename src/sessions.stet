// The spare sessions that staff list.
import calls { Edit }
import time { Date, TimeOfDay }
import unicode
import zone { LocalTime }
import server/backend { Now, ServerZone, Staff, Tx, User }
import ./access
import ./prison_time { PrisonTime }
import ./records { Name, Places, PlacesChange, Session }
import ./slots { Slot }
import ./state { State }

pub data Listing { slot: Slot, places: Places, taken: Int }

pub fn listing(db: State, id: Str, now: Moment) -> Listing {
  Listing {
    slot: slots.slot(db, id, now),
    places: db.session(id).places,
    taken: db.places_taken(id),
  }
}

// Gives the earliest first.
export query list(user: User, db: State, now: Now) -> List<Listing> {
  access.check_staff(user)
  db.sessions.all_by(it => it.starts_at).keys().map(id => listing(db, id, now))
}

// The sessions that a closure on this day may stop. Gives the earliest first.
export query upcoming_on(_: Staff, db: State, now: Now, day: Date) -> List<Listing> {
  db.upcoming_sessions(now).map(id => listing(db, id, now)).filter(it => it.slot.date == day)
}

pub type Weeks = Int where 1 <= it <= 12, "Choose from 1 to 12 weeks."
pub data NewSession { date: Date, start: TimeOfDay, room: Name, places: Places, weeks: Weeks = 1 }

// Lists one session for each week, all at the same time by the prison's clock.
export mutation add(
  _: Staff,
  edit db: State,
  edit tx: Tx,
  here: ServerZone,
  new: NewSession,
) -> List<Text> {
  var ids = List<Text>()
  for week in 0..new.weeks {
    // The loop only adds empty sessions, and leaves the saved ones alone.
    invariant every key: Text {
      identical(db.sessions.row(key), (old db).sessions.row(key))
        or ((old db).sessions.row(key) is none and db.visits.count_by(it => it.session, key) <= 0)
    }

    session = session_in_week(new, week, here)
    check_is_soon(session, PrisonTime(tx.now, here))
    id = tx.new_id()
    if db.places_taken(id) > 0 { panic("nobody has a place at a new session") }
    check_room_is_free(db, id, session)
    db.sessions.insert(id, session)
    ids.push(id)
  }

  ids
}

fn session_in_week(new: NewSession, week: Int, here: ServerZone) -> Session {
  date = new.date.plus_days(7 * week) else fail calls.invalid("Check the year.", field: "date")
  starts_at = match here.to_moment(LocalTime { date, time: new.start }) {
    :unique(moment) | :ambiguous(moment, _) | :skipped(_, moment) => moment
  }

  Session { date, start: new.start, starts_at, room: new.room, places: new.places }
}

// Families are shown a session's day without its year, so they couldn't spot a mistyped one.
fn check_is_soon(session: Session, clock: PrisonTime) {
  if session.has_started(clock.now) {
    fail calls.invalid("That time has already passed.", field: "date")
  }

  if time.days_between(clock.today, session.date) > 300 {
    fail calls.invalid("Sessions can be listed up to 300 days ahead.", field: "date")
  }
}

// What can be changed about a session once families may have ticked it.
pub data Setup { room: Name, places: Places }

export mutation update(
  user: User,
  edit db: State,
  edit tx: Tx,
  id: Text,
  change: Edit<Setup>,
) -> Setup {
  access.check_staff(user)
  saved = db.session(id)
  setup = change.over(Setup { room: saved.room, places: saved.places })
  session = Session { ..saved, room: setup.room, places: setup.places }
  if session.is_canceled() { fail calls.invalid("This session has been canceled.") }
  taken = db.places_taken(id)
  if session.places < taken {
    fail calls.invalid("{taken} families already have a place here.", field: "places")
  }

  check_room_is_free(db, id, session)
  db.sessions.put(id, session)

  // Staff could go round a turn by adding a place and then removing it.
  if session.places != saved.places {
    entry = PlacesChange { from: saved.places, to: session.places, at: tx.now, user_id: user.id }
    db.places_changes.insert((id, tx.new_id()), entry)
  }

  setup
}

// A session that was listed twice would double the room's places, and each family's chances.
fn check_room_is_free(db: State, id: Str, session: Session) {
  room = unicode.name_key(session.room)
  for row in db.sessions.all_with_key(it => it.starts_at, session.starts_at) {
    other = row.value()
    if row.key() != id and not other.is_canceled() and unicode.name_key(other.room) == room {
      fail calls.invalid("That room already has a session at that time.", field: "room")
    }
  }
}
