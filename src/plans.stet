// A plan for the whole queue, for staff to look over and a liaison to give.
import calls { Seen }
import fields
import time { Date }
import server/backend { Now, Tx, User }
import ./access
import ./booking_spec { holds_soundly }
import ./chances
import ./history
import ./places
import ./plan_spec { is_planned, is_sound }
import ./planner
import ./ranking { Opening, Waiting }
import ./records { ExtraWait }
import ./roles { Role }
import ./slots { Slot }
import ./state { State }
import ./summaries

pub type Outcome = in_time(Slot) | late(slot: Slot, days: Int) | nothing_ticked | no_room

pub data Line {
  key visit_id: Text,
  turn: Int,
  family: Text,
  prisoner: Text,
  original_date: Date,
  deadline: Date,
  outcome: Outcome,
}

pub Line is fields.Fields

// A session's day and time never change, but its room can.
pub data Place { visit_id: Text, session_id: Text, room: Text }

// What giving a plan depends on. The page sends this back, in case it's out of date. The places are
// in the order of their visits' ids, so that a change in the queue's order makes no difference.
pub data Proposal { extra_wait: ExtraWait, places: List<Place> }

// It has a line for each waiting visit, in turn.
pub data Plan { lines: List<Line>, proposal: Proposal }

export query get(user: User, db: State, now: Now, extra_wait: ExtraWait) -> Plan {
  claim if succeeds { access.is_staff(user) }

  plan(db, user, now, extra_wait)
}

fn plan(db: State, user: User, now: Moment, extra_wait: ExtraWait) -> Plan {
  queue = chances.ranked(db, user, now)
  planned = planner.plan(queue, extra_wait)
  lines = List.filled_by(queue.size, turn => {
    visit = queue[turn]
    family = access.family(db, user, visit.family_id)
    Line {
      visit_id: visit.visit_id,
      turn: turn + 1,
      family: family.name,
      prisoner: family.prisoner,
      original_date: visit.original_date,
      deadline: visit.deadline,
      outcome: outcome(db, visit, planned[turn], now),
    }
  })

  shown = lines.filter_map(place_of).sorted_by(it => it.visit_id)
  Plan { lines, proposal: Proposal { extra_wait, places: shown } }
}

fn outcome(db: State, visit: Waiting, place: Opening?, now: Moment) -> Outcome {
  opening = place else {
    return match summaries.prospect(db, visit, now) {
      :nothing_ticked => :nothing_ticked
      :no_room | :only_late | :in_time => :no_room  // The plan has used up any that were open.
    }
  }

  slot = slots.slot(db, opening.session_id, now)
  days = time.days_between(visit.deadline, slot.date)
  if days > 0 { :late(slot, days) } else { :in_time(slot) }
}

fn place_of(line: Line) -> Place? {
  match line.outcome {
    :in_time(slot) | :late(slot, _) => Place {
      visit_id: line.visit_id,
      session_id: slot.id,
      room: slot.room,
    }
    :nothing_ticked | :no_room => none
  }
}

// The plan is made again here, and it's all one change to the store. So of two who give it at once,
// the second finds that it has changed, and a server that stops saves all of it or none.
export mutation give(user: User, edit db: State, edit tx: Tx, seen: Seen<Proposal>) {
  // It's given just as it was shown, and no other visit changes.
  claim if succeeds {
    every place in seen.value.places {
      is_planned(old db, db, place.visit_id, user.id, (old tx).now, seen.value.extra_wait)
        and db.saved_visit(place.visit_id)?.status == some(:booked(place.session_id))
    }
  }

  claim every id: Text {
    if succeeds and not identical((old db).visits.row(id), db.visits.row(id)) {
      any place in seen.value.places { place.visit_id == id }
    }
  }

  // No session is overfilled, and no prisoner is given two places for one time.
  claim every id: Text {
    if succeeds and not identical((old db).visits.row(id), db.visits.row(id)) { is_sound(db, id) }
  }

  // Only a liaison gives one, and they can't have places of their own choosing count as in turn.
  claim if succeeds { user.role >= Role.liaison.rank() }
  claim if succeeds and plan(old db, user, (old tx).now, seen.value.extra_wait) returns made {
    made.proposal == seen.value
  }

  access.check_liaison(user)
  proposal = plan(db, user, tx.now, seen.value.extra_wait).proposal
  seen.check_unchanged(proposal, "Nothing was given, since the plan has changed.")
  if proposal.places.is_empty() { fail calls.invalid("This plan has no places to give.") }

  for done, place in proposal.places {
    invariant every given in proposal.places[..done] {
      is_planned(old db, db, given.visit_id, user.id, (old tx).now, proposal.extra_wait)
        and db.saved_visit(given.visit_id)?.status == some(:booked(given.session_id))
    }

    invariant every id: Text {
      if not identical((old db).visits.row(id), db.visits.row(id)) {
        any given in proposal.places[..done] { given.visit_id == id }
      }
    }

    invariant every id: Text {
      if not identical((old db).visits.row(id), db.visits.row(id)) { is_sound(db, id) }
    }

    book(edit db, edit tx, user, place, proposal.extra_wait)
  }
}

// The planner isn't proved, so each of its places is checked as one that's given by hand is.
fn book(edit db: State, edit tx: Tx, user: User, place: Place, extra_wait: ExtraWait) {
  claim if succeeds {
    db.visits.differs_only_at((old db).visits, place.visit_id)
      and db.saved_visit(place.visit_id)?.status == some(:booked(place.session_id))
      and is_planned(old db, db, place.visit_id, user.id, (old tx).now, extra_wait)
  }

  claim if succeeds { is_sound(db, place.visit_id) }

  // No earlier place is spoiled.
  claim every family_id: Text {
    every session_id: Text {
      if succeeds and holds_soundly(old db, family_id, session_id) {
        holds_soundly(db, family_id, session_id)
      }
    }
  }

  (family_id, visit) = access.visit(db, user, place.visit_id)
  if visit.status is not :waiting { panic("a plan has each waiting visit once") }
  places.check_open(db, user, family_id, place.session_id, tx.now)
  history.book_as_planned(edit db, edit tx, user, place.visit_id, place.session_id, extra_wait)
  if not db.has_place(family_id, place.session_id) { panic("it has just been booked") }
  proof booking_spec.open_place_is_sound(
    old db,
    db,
    place.visit_id,
    family_id,
    place.session_id,
    tx.now,
  )
}
