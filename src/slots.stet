// A session as anyone may see it, with nothing about who is coming.
import time { Date, TimeOfDay }
import ./state { State }

pub type Phase = upcoming | started | canceled

pub data Slot { key id: Text, date: Date, start: TimeOfDay, room: Text, phase: Phase }

pub fn slot(db: State, id: Str, now: Moment) -> Slot {
  claim if succeeds { result.id == id and is_true(db, result) }

  session = db.session(id)
  phase: Phase = if session.is_canceled() {
    :canceled
  } else if session.has_started(now) {
    :started
  } else {
    :upcoming
  }

  Slot { id, date: session.date, start: session.start, room: session.room, phase }
}

// Whether it has its session's day, time and room.
pub spec fn is_true(db: State, shown: Slot) -> Bool {
  db.sessions.row(shown.id) is some(listed)
    and (shown.date, shown.start) == (listed.date, listed.start)
    and shown.room == listed.room
}

// Whether it's a true slot for just this session, or none if there's no session.
pub spec fn is_for(db: State, shown: Slot?, session_id: Text?) -> Bool {
  shown?.id == session_id and if shown is some(found) { is_true(db, found) }
}
