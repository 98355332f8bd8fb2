// What has happened to each visit.
import server/backend { Now, ServerZone, Tx, User }
import server/private_rows { Private }
import ./access
import ./account
import ./chances
import ./news
import ./prison_time { PrisonTime }
import ./queue_spec { is_booked, is_in_turn, is_move_in_turn, is_waiting }
import ./records { Event, ExtraWait, Status, Step }
import ./roles { Role }
import ./slots { Slot }
import ./state { State }
import ./summaries { Summary, shows_truly }

// Gives a visit a new status, and adds that step to its history.
pub fn advance(
  edit db: State,
  edit tx: Tx,
  user: User,
  id: Str,
  step: Step,
  to: Status,
  note: Str = "",
) {
  // So that a second way to give places can't go out of turn without a reason either.
  proved require if to is :booked(booked_id) and chances.ranked(db, user, tx.now) returns ranked {
    is_in_turn(db, ranked, id, booked_id) or not note.is_blank()
  }

  // A booked visit isn't in that queue, so a move has its own test.
  proved require if to is :booked(booked_id)
      and is_booked(db, id)
      and chances.without_place(db, user, id) returns freed
      and chances.ranked(freed, user, tx.now) returns ranked {
    is_move_in_turn(db, freed, ranked, id, booked_id) or not note.is_blank()
  }

  claim if access.is_staff(user) and (old db).visits.has(id) { succeeds }
  claim if succeeds {
    db.visits.differs_only_at((old db).visits, id)
      and db.visits.row(id)?.owner == (old db).visits.row(id)?.owner
      and db.saved_visit(id)?.status == to
      and db.saved_visit(id)?.history.last()?.note == note
  }

  take_step(edit db, edit tx, user, id, step, to, note, extra_wait: none)
}

// A plan's places count as in turn, so only `plans.give` may call this (see main.stet).
pub fn book_as_planned(
  edit db: State,
  edit tx: Tx,
  user: User,
  id: Str,
  session_id: Text,
  extra_wait: ExtraWait,
) {
  spec entry = Event {
    step: :place_given,
    at: (old tx).now,
    user_id: user.id,
    session_id,
    note: "",
    extra_wait,
  }

  claim if succeeds { db.visits.differs_only_at((old db).visits, id) }
  claim if succeeds and is_waiting(old db, id) {
    state.is_given((old db).visits.row(id), db.visits.row(id), entry)
  }

  take_step(edit db, edit tx, user, id, :place_given, :booked(session_id), "", extra_wait)
}

fn take_step(
  edit db: State,
  edit tx: Tx,
  user: User,
  id: Str,
  step: Step,
  to: Status,
  note: Str,
  extra_wait: ExtraWait?,
) {
  // A family that was free at a session's time is then booked there, and in no other room.
  claim if succeeds
      and to is :booked(booked_id)
      and (old db).visits.row(id) is some(stored)
      and (old db).sessions.row(booked_id) is some(listed)
      and (old db).is_free_at(stored.owner, listed.starts_at) {
    db.is_sole_booking(stored.owner, booked_id)
  }

  // No other household gains a place at that time.
  claim if succeeds
      and to is :booked(booked_id)
      and (old db).visits.row(id) is some(stored)
      and (old db).sessions.row(booked_id) is some(listed)
      and (old db).has_prisoner_free(stored.owner, listed.starts_at) {
    db.has_prisoner_free(stored.owner, listed.starts_at)
  }

  (family_id, saved) = access.visit(db, user, id)
  var visit = copy saved
  visit.status = to
  session_id = if to is :waiting { saved.session_id() } else { visit.session_id() }
  moved_from = if step is :moved { saved.session_id() } else { none }
  visit.history.push(Event {
    step,
    at: tx.now,
    user_id: user.id,
    session_id,
    note,
    extra_wait,
    moved_from,
  })

  db.visits.put(id, Private(family_id, visit))
  news.announce(edit db, edit tx, family_id, step)
}

pub data Entry {
  step: Step,
  at: Moment,
  who: Text,
  slot: Slot?,
  moved_from: Slot?,
  note: Text,
  extra_wait: Int?,
}

pub data Story { visit: Summary, entries: List<Entry> }

export query of_visit(user: User, db: State, now: Now, here: ServerZone, id: Text) -> Story {
  // A relative is sent nobody's name, no reason for going out of turn, and nothing about a plan.
  claim if succeeds and user.role < Role.staff.rank() {
    every entry in result.entries {
      entry.who == ""
        and entry.extra_wait is none
        and if entry.step is :place_given | :moved { entry.note == "" }
    }
  }

  // The visit, and each step that it took, is shown with the right session's day, time and room.
  claim if succeeds {
    result.visit.id == id
      and shows_truly(db, PrisonTime(now, here), result.visit)
      and db.saved_visit(id) is some(saved)
      and result.entries.size == saved.history.size
      and every i, event in saved.history {
        slots.is_for(db, result.entries[i].slot, event.session_id)
          and slots.is_for(db, result.entries[i].moved_from, event.moved_from)
      }
  }

  Story {
    visit: summaries.summary(db, user, id, PrisonTime(now, here)),
    entries: access.history(db, user, id).map(event => Entry {
      step: event.step,
      at: event.at,
      who: if event.user_id == "" { "" } else { account.name_of(db, event.user_id) },
      slot: event.session_id.map(session_id => slots.slot(db, session_id, now)),
      moved_from: event.moved_from.map(session_id => slots.slot(db, session_id, now)),
      note: event.note,
      extra_wait: event.extra_wait,
    }),
  }
}
