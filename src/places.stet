// Giving a waiting visit a place.
import calls
import server/backend { Now, Tx, User }
import ./access
import ./chances { Obstacle }
import ./history
import ./ranking
import ./records { Note }
import ./slots { Slot }
import ./state { State }

// A place that a visit could be given, with the names of the families who would lose by that.
pub data Offer {
  slot: Slot,
  free_places: Int,
  is_late: Bool,
  passes_over: List<Text>,
  strands: List<Text>,
}

// Gives the soonest first, or none if the visit isn't waiting.
export query offers(user: User, db: State, now: Now, visit_id: Text) -> List<Offer> {
  access.check_liaison(user)
  offers_for(db, user, visit_id, now)
}

fn offers_for(db: State, user: User, visit_id: Str, now: Moment) -> List<Offer> {
  queue = chances.ranked(db, user, now)
  turn = queue.find_where(it => it.visit_id == visit_id) else return []
  visit = queue[turn]
  visit.openings.map(opening => Offer {
    slot: slots.slot(db, opening.session_id, now),
    free_places: opening.free_places,
    is_late: opening.date > visit.deadline,
    passes_over: names(db, user, ranking.passed_over(queue[..turn], visit.family_id, opening)),
    strands: names(db, user, ranking.stranded(queue, visit, opening)),
  })
}

fn names(db: State, user: User, family_ids: [Text]) -> List<Text> {
  family_ids.map(id => Text(access.family(db, user, id).name))
}

// The liaison's screen may be out of date, so everything is worked out again here. Changes are made
// one at a time, so of two who want a session's last place, the second finds it full.
export mutation give(
  user: User,
  edit db: State,
  edit tx: Tx,
  visit_id: Text,
  session_id: Text,
  reason: Note = "",
) {
  access.check_liaison(user)
  (family_id, visit) = access.visit(db, user, visit_id)
  if visit.status is not :waiting {
    fail calls.invalid("That visit is no longer waiting for a place.")
  }

  if chances.obstacle(db, family_id, session_id, tx.now) is some(obstacle) {
    fail calls.invalid(explain(obstacle))
  }

  note = excuse(offers_for(db, user, visit_id, tx.now), session_id, reason)
  history.advance(edit db, edit tx, user, visit_id, :place_given, :booked(session_id), note)
}

// Returns what to put on the record, which is nothing unless the place is given out of turn.
fn excuse(open: [Offer], session_id: Str, reason: Str) -> Text {
  offer = open.first_where(it => it.slot.id == session_id) else panic("it has no obstacle")
  first = offer.passes_over.first() else return ""
  if reason.is_blank() {
    fail calls.invalid("The {first} family comes first for this place. Give a reason to go ahead.")
  }

  reason
}

table explain(obstacle: Obstacle) -> Str {
  :canceled   => "That session has been canceled."
  :started    => "That session has already started."
  :not_ticked => "The family hasn't ticked that session, or has taken its tick back."
  :has_place  => "The family already has a place at that session."
  :full       => "That session's last place has been filled."
}
