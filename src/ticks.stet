// The sessions that each family can travel to.
import calls
import server/backend { Now, Staff, Tx, User }
import ./access
import ./account
import ./records { TickChange }
import ./roles { Role }
import ./slots { Slot }
import ./state { State }

// An upcoming session, as one family sees it. It also looks full while another household has a
// place with their prisoner at that time, so that they learn nothing of that household.
pub data Choice {
  slot: Slot,
  is_ticked: Bool,
  has_place: Bool,
  is_full: Bool,
  has_other_visit: Bool,  // Whether that's the only reason that it looks full. Only staff are told.
}

pub fn choices(db: State, user: User, family_id: Str, now: Moment) -> List<Choice> {
  claim if succeeds {
    every choice in result { slots.is_true(db, choice.slot) }
  }

  // A relative isn't told why a session looks full.
  claim if succeeds and user.role < Role.staff.rank() {
    every choice in result { not choice.has_other_visit }
  }

  others = db.other_households(family_id, access.prisoner(db, user, family_id))
  db.upcoming_sessions(now).map(id => {
    has_room = db.free_places(id) > 0
    is_prisoner_busy = db.is_prisoner_busy(family_id, others, db.session(id).starts_at)
    Choice {
      slot: slots.slot(db, id, now),
      is_ticked: db.ticks.has((family_id, id)),
      has_place: db.has_place(family_id, id),
      is_full: not has_room or is_prisoner_busy,
      has_other_visit: access.is_staff(user) and has_room and is_prisoner_busy,
    }
  })
}

export mutation set(
  user: User,
  edit db: State,
  edit tx: Tx,
  session_id: Text,
  family_id: Text,
  is_ticked: Bool,
) {
  _ = access.family(db, user, family_id)
  session = db.session(session_id)
  if session.is_canceled() { fail calls.invalid("That session has been canceled.") }
  if session.has_started(tx.now) { fail calls.invalid("That session has already started.") }

  if not is_ticked and db.has_place(family_id, session_id) {
    fail calls.invalid("A visit is booked for that session. Give its place back first.")
  }

  save(edit db, edit tx, user, family_id, session_id, is_ticked)
}

// Staff could go round a turn by changing a family's ticks, so what they change is kept.
pub fn save(
  edit db: State,
  edit tx: Tx,
  user: User,
  family_id: Str,
  session_id: Str,
  is_ticked: Bool,
) {
  if access.is_staff(user) and db.ticks.has((family_id, session_id)) != is_ticked {
    change = TickChange { is_ticked, at: tx.now, user_id: user.id }
    db.tick_changes.insert((family_id, session_id, tx.new_id()), change)
  }

  if is_ticked {
    db.ticks.put((family_id, session_id), tx.now)
  } else {
    db.ticks.remove((family_id, session_id))
  }
}

pub data TickEntry { key id: Text, slot: Slot, is_ticked: Bool, at: Moment, who: Text }

// Gives the newest first, since ids sort in the order that they were made.
export query changes(_: Staff, db: State, now: Now, family_id: Text) -> List<TickEntry> {
  rows = db.tick_changes.all().under(family_id).to_list()
  entries = rows.map(((key, change)) => TickEntry {
    id: key.2,
    slot: slots.slot(db, key.1, now),
    is_ticked: change.is_ticked,
    at: change.at,
    who: account.name_of(db, change.user_id),
  })

  entries.sorted_by(it => it.id).reversed()
}
