// A plan for the whole queue, for staff to look over.
import fields
import time { Date }
import server/backend { Now, User }
import ./access
import ./chances
import ./planner
import ./ranking { Opening, Waiting }
import ./records { ExtraWait }
import ./slots { Slot }
import ./state { State }

pub type Outcome = in_time(Slot) | late(slot: Slot, days: Int) | nothing_ticked | no_room

pub data Line {
  key visit_id: Text,
  turn: Int,
  family: Text,
  prisoner: Text,
  original_date: Date,
  deadline: Date,
  outcome: Outcome,
}

pub Line is fields.Fields

// It has a line for each waiting visit, in turn.
pub data Plan { extra_wait: ExtraWait, lines: List<Line> }

export query get(user: User, db: State, now: Now, extra_wait: ExtraWait) -> Plan {
  claim if succeeds { access.is_staff(user) }

  queue = chances.ranked(db, user, now)
  places = planner.plan(queue, extra_wait)
  lines = List.filled_by(queue.size, turn => {
    visit = queue[turn]
    family = access.family(db, user, visit.family_id)
    Line {
      visit_id: visit.visit_id,
      turn: turn + 1,
      family: family.name,
      prisoner: family.prisoner,
      original_date: visit.original_date,
      deadline: visit.deadline,
      outcome: outcome(db, visit, places[turn], now),
    }
  })

  Plan { extra_wait, lines }
}

fn outcome(db: State, visit: Waiting, place: Opening?, now: Moment) -> Outcome {
  opening = place else {
    return if db.upcoming_ticks(visit.family_id, now).is_empty() {
      :nothing_ticked
    } else {
      :no_room
    }
  }

  slot = slots.slot(db, opening.session_id, now)
  days = time.days_between(visit.deadline, slot.date)
  if days > 0 { :late(slot, days) } else { :in_time(slot) }
}
