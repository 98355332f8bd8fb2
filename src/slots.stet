// A session as anyone may see it, with nothing about who is coming.
import time { Date, TimeOfDay }
import ./state { State }

pub type Phase = upcoming | started | canceled

pub data Slot { key id: Text, date: Date, start: TimeOfDay, room: Text, phase: Phase }

pub fn slot(db: State, id: Str, now: Moment) -> Slot {
  session = db.session(id)
  phase: Phase = if session.is_canceled() {
    :canceled
  } else if session.has_started(now) {
    :started
  } else {
    :upcoming
  }

  Slot { id, date: session.date, start: session.start, room: session.room, phase }
}
