// What each rule in `State.rules` means. They look only at the rows that a change has touched.
part of state

fn is_by_staff(tx: Tx) -> Bool { tx.role >= Role.staff.rank() }
fn is_by_liaison(tx: Tx) -> Bool { tx.role >= Role.liaison.rank() }

fn names_are_own(before: State, after: State, tx: Tx) -> Bool {
  is_by_staff(tx) or after.names.all_changes(before.names, (id, _, _) => id == tx.user_id)
}

fn staff_keep_families(before: State, after: State, tx: Tx) -> Bool {
  after.families.all_changes(before.families, (id, _, row) => is_by_staff(tx) and row?.owner == id)
}

// Each such change adds one entry, each entry is of such a change, and none is ever rewritten.
fn number_changes_are_true(before: State, after: State, tx: Tx) -> Bool {
  each_is_kept = after.families.all_changes(before.families, (id, old_row, _) => {
    old_row is none
      or number_of(before, id) == number_of(after, id)
      or after.number_changes.count_under(id) == before.number_changes.count_under(id) + 1
  })

  each_is_kept
    and after.number_changes.all_changes(before.number_changes, (key, old_row, new_row) => {
      stored = new_row else return false
      from = number_of(before, key.0) else return false
      to = number_of(after, key.0) else return false
      from != to
        and old_row is none
        and stored.owner == key.0
        and inside(stored) == NumberChange { from, to, at: tx.now, user_id: tx.user_id }
    })
}

fn number_of(db: State, family_id: Str) -> PrisonNumber? {
  inside(try db.families.get(family_id)).prison_number
}

fn staff_choose_relatives(before: State, after: State, tx: Tx) -> Bool {
  after.relatives.all_changes(before.relatives, (_, _, _) => is_by_staff(tx))
}

fn staff_mark_calls(before: State, after: State, tx: Tx) -> Bool {
  after.phoned.all_changes(before.phoned, (_, _, _) => is_by_staff(tx))
}

fn calls_stay_due(before: State, after: State) -> Bool {
  after.calls_due.all_changes(before.calls_due, (key, _, row) => {
    row is not none or (after.phoned.get(key.0) is some(mark) and key.1 <= mark)
  })
}

fn sessions_keep_their_time(before: State, after: State, tx: Tx) -> Bool {
  after.sessions.all_changes(before.sessions, (_, old_row, new_row) => {
    now = new_row else return false
    was = old_row else return is_by_staff(tx)
    is_by_staff(tx) and (now.date, now.start, now.starts_at) == (was.date, was.start, was.starts_at)
  })
}

// Its families have been told not to travel, and their old ticks would count as chances again.
fn cancellations_stand(before: State, after: State) -> Bool {
  after.sessions.all_old_rows(before.sessions, was => was.why_canceled is none)
}

// Each such change adds one entry, each entry is of such a change, and none is ever rewritten.
fn places_changes_are_true(before: State, after: State, tx: Tx) -> Bool {
  each_is_kept = after.sessions.all_changes(before.sessions, (id, old_row, new_row) => {
    old_row is none
      or old_row?.places == new_row?.places
      or after.places_changes.count_under(id) == before.places_changes.count_under(id) + 1
  })

  each_is_kept
    and after.places_changes.all_changes(before.places_changes, (key, old_row, new_row) => {
      from = before.sessions.get(key.0)?.places else return false
      to = after.sessions.get(key.0)?.places else return false
      from != to
        and old_row is none
        and new_row == PlacesChange { from, to, at: tx.now, user_id: tx.user_id }
    })
}

fn acts_for(before: State, tx: Tx, family_id: Str) -> Bool {
  is_by_staff(tx) or before.relatives.has((family_id, tx.user_id))
}

fn ticks_are_own(before: State, after: State, tx: Tx) -> Bool {
  after.ticks.all_changes(before.ticks, (key, _, _) => acts_for(before, tx, key.0))
}

// Each such change adds one entry, each entry is of such a change, and none is ever rewritten.
fn tick_changes_are_true(before: State, after: State, tx: Tx) -> Bool {
  each_is_kept = after.ticks.all_changes(before.ticks, (key, old_row, new_row) => {
    not is_by_staff(tx)
      or (old_row is none) == (new_row is none)
      or after.tick_changes.count_under(key) == before.tick_changes.count_under(key) + 1
  })

  each_is_kept and after.tick_changes.all_changes(before.tick_changes, (key, old_row, new_row) => {
    is_ticked = after.ticks.has((key.0, key.1))
    is_by_staff(tx)
      and before.ticks.has((key.0, key.1)) != is_ticked
      and old_row is none
      and new_row == TickChange { is_ticked, at: tx.now, user_id: tx.user_id }
  })
}

fn news_is_own(before: State, after: State) -> Bool {
  after.outbox.all_changes(before.outbox, (key, _, row) => {
    queued = row else return true
    after.relatives.has((queued.family_id, key.0))
  }) and after.latest_news.all_changes(before.latest_news, (id, _, row) => row?.1.family_id == id)
}

// ## Visits

// The rules have to read every family's rows. Nothing else may call this (see main.stet).
fn inside<T: Copy + Owned>(stored: Private<T>) -> T {
  stored.read(private_rows.read_as(stored.owner)) else panic("an owner can read their own row")
}

// A visit as it's saved, for claims. No code can call this.
pub spec fn State.saved_visit(self, id: Str) -> Visit? { inside(try @visits.row(id)) }

fn visits_keep_dates(before: State, after: State) -> Bool {
  after.visits.all_changes(before.visits, (_, old_row, new_row) => {
    stored = new_row else return false
    earlier = old_row else return true
    (was, now) = (inside(earlier), inside(stored))
    stored.owner == earlier.owner
      and now.original_date == was.original_date
      and now.deadline == was.deadline
  })
}

fn steps_are_allowed(before: State, after: State, tx: Tx) -> Bool {
  after.visits.all_changes(before.visits, (_, old_row, new_row) => {
    stored = new_row else return false
    status = inside(stored).status
    earlier = old_row else return is_by_staff(tx) and status is :waiting
    may_change_status(before, tx, stored.owner, inside(earlier).status, status)
  })
}

fn may_change_status(before: State, tx: Tx, family_id: Str, from: Status, to: Status) -> Bool {
  match (from, to) {
    (:waiting, :booked(id)) => may_book(before, tx, family_id, id)
    (:booked(from_id), :booked(id)) if id != from_id =>
      is_yet_to_start(before, tx, from_id) and may_book(before, tx, family_id, id)
    (:booked(booked_id), :made_up(id)) =>
      is_by_staff(tx) and id == booked_id and has_begun(before, tx, id)
    (:booked(id), :waiting) =>
      is_by_staff(tx) or (acts_for(before, tx, family_id) and is_yet_to_start(before, tx, id))
    (:waiting, :withdrawn) | (:withdrawn, :waiting) | (:made_up(_), :waiting) => is_by_liaison(tx)
    else => from == to and is_by_staff(tx)
  }
}

fn may_book(before: State, tx: Tx, family_id: Str, session_id: Str) -> Bool {
  is_by_liaison(tx)
    and before.ticks.has((family_id, session_id))
    and is_yet_to_start(before, tx, session_id)
}

fn is_yet_to_start(db: State, tx: Tx, session_id: Str) -> Bool {
  db.sessions.get(session_id) is some(session) and tx.now < session.starts_at
}

fn has_begun(db: State, tx: Tx, session_id: Str) -> Bool {
  db.sessions.get(session_id) is some(session) and tx.now >= session.starts_at
}

// A second visit for one day can come by recording it, or by reopening one that was withdrawn.
fn days_count_once(before: State, after: State) -> Bool {
  after.visits.all_new_values(
    before.visits,
    stored => (stored.owner, inside(stored).original_date, inside(stored).status is :withdrawn),
    ((family_id, day, is_withdrawn)) => is_withdrawn or after.times_recorded(family_id, day) <= 1,
  )
}

// ## History

fn history_is_true(before: State, after: State, tx: Tx) -> Bool {
  after.visits.all_changes(before.visits, (_, old_row, new_row) => {
    stored = new_row else return false
    now = inside(stored)
    earlier = old_row else return adds_entry([], now.history, tx, :recorded, none, none)
    was = inside(earlier)
    if now.status == was.status { return now.history == was.history }

    step = now.history.last()?.step else return false
    session_id = if now.status is :waiting { was.session_id() } else { now.session_id() }
    moved_from = if step is :moved { was.session_id() } else { none }
    describes(step, was.status, now.status)
      and adds_entry(was.history, now.history, tx, step, session_id, moved_from)
      and is_borne_out(before, after, tx, stored.owner, step, was.status)
  })
}

// Whether `now` is `was` with just one more entry, which names this change's person and time.
fn adds_entry(
  was: [Event],
  now: [Event],
  tx: Tx,
  step: Step,
  session_id: Text?,
  moved_from: Text?,
) -> Bool {
  entry = now.last() else return false
  now.size == was.size + 1
    and now.starts_with(was)
    and entry == Event { ..entry, step, at: tx.now, user_id: tx.user_id, session_id, moved_from }
    and (entry.extra_wait is none or step is :place_given)
}

table describes(step: Step, from: Status, to: Status) -> Bool {
  :place_given                           | :waiting                  | :booked(_)  => true
  :moved                                 | :booked(_)                | :booked(_)  => true
  :place_given_back or :place_taken_back | :booked(_)                | :waiting    => true
  :session_canceled or :missed           | :booked(_)                | :waiting    => true
  :made_up                               | :booked(_)                | :made_up(_) => true
  :withdrawn                             | :waiting                  | :withdrawn  => true
  :reopened                              | :withdrawn or :made_up(_) | :waiting    => true
  _                                      | _                         | _           => false
}

// A booking can be undone in four ways, which the statuses alone don't tell apart.
fn is_borne_out(
  before: State,
  after: State,
  tx: Tx,
  family_id: Str,
  step: Step,
  from: Status,
) -> Bool {
  :booked(id) = from else return true
  match step {
    :place_given_back => is_yet_to_start(before, tx, id) and not after.ticks.has((family_id, id))
    :place_taken_back => is_yet_to_start(before, tx, id) and is_by_liaison(tx)
    :session_canceled =>
      after.sessions.get(id) is some(session) and session.why_canceled is not none
    :missed => has_begun(before, tx, id)
    else => true
  }
}

// What canceling a session does to each visit, from which its proof shows that it keeps those
// rules.
pub spec fn is_released(old_row: Private<Visit>?, new_row: Private<Visit>?, entry: Event) -> Bool {
  earlier = old_row else return false
  stored = new_row else return false
  (was, now) = (inside(earlier), inside(stored))
  stored.owner == earlier.owner
    and was.status is :booked(session_id)
    and entry.session_id == session_id
    and identical(now, Visit { ..was, status: :waiting, history: now.history })
    and identical(now.history, was.history + [entry])
}

// The same for giving a plan.
pub spec fn is_given(old_row: Private<Visit>?, new_row: Private<Visit>?, entry: Event) -> Bool {
  earlier = old_row else return false
  stored = new_row else return false
  session_id = entry.session_id else return false
  (was, now) = (inside(earlier), inside(stored))
  stored.owner == earlier.owner
    and was.status is :waiting
    and identical(now, Visit { ..was, status: :booked(session_id), history: now.history })
    and identical(now.history, was.history + [entry])
}

// ## Places

// A session can be overfilled by giving a place in it, or by cutting its places or canceling it.
fn places_suffice(before: State, after: State) -> Bool {
  after.sessions.all_changes(before.sessions, (id, _, _) => everyone_fits(after, id))
    and after.visits.all_new_values(
      before.visits,
      stored => inside(stored).session_id(),
      session_id => if session_id is some(id) { everyone_fits(after, id) } else { true },
    )
}

fn everyone_fits(db: State, session_id: Str) -> Bool {
  session = db.sessions.get(session_id) else return false
  limit: Int = if session.why_canceled is none { session.places } else { 0 }
  db.places_taken(session_id) <= limit
}

// The store would refuse a second place too, since its index is unique, but only as it saves.
fn families_take_one_place(before: State, after: State) -> Bool {
  after.visits.all_new_values(
    before.visits,
    stored => (stored.owner, inside(stored).session_id()),
    ((family_id, session_id)) => if session_id is some(id) {
      after.visits.count_by(it => it.place, (family_id, id)) <= 1
    } else {
      true
    },
  )
}

// Sessions in different rooms can start together, and a family can only be at one of them.
fn families_keep_to_one_room(before: State, after: State) -> Bool {
  after.visits.all_new_values(
    before.visits,
    stored => (stored.owner, inside(stored).session_id()),
    ((family_id, session_id)) => if session_id is some(id) {
      is_only_room(after, family_id, id)
    } else {
      true
    },
  )
}

fn is_only_room(db: State, family_id: Str, session_id: Str) -> Bool {
  claim result == db.is_sole_booking(family_id, session_id)

  session = db.sessions.get(session_id) else return false
  together = db.sessions.all_with_key(it => it.starts_at, session.starts_at).keys()
  together.all(id => id == session_id or not db.has_place(family_id, id))
}

// Whether the family has no place at any other session that starts when this one does.
pub spec fn State.is_sole_booking(self, family_id: Str, session_id: Str) -> Bool {
  starts_at = @sessions.row(session_id)?.starts_at else return false
  every id: Text {
    if id != session_id and @sessions.row(id)?.starts_at == starts_at {
      @visits.rows_with(it => it.place, (family_id, id)).size() == 0
    }
  }
}

// ## Prisoners

// The key of the prisoner that a family visits, for claims.
pub spec fn State.prisoner_of(self, family_id: Str) -> Text? {
  inside(try @families.row(family_id)).prisoner_key()
}

// With the two rules above, this leaves a prisoner one place at a time, whoever visits them.
fn prisoners_get_one_place(before: State, after: State) -> Bool {
  after.visits.all_new_values(
    before.visits,
    stored => (stored.owner, inside(stored).session_id()),
    ((family_id, session_id)) => if session_id is some(id) {
      is_only_household(after, family_id, id)
    } else {
      true
    },
  )
}

// A family takes its places with it to the prisoner whose number it's given.
fn new_numbers_fit(before: State, after: State, tx: Tx) -> Bool {
  after.families.all_changes(before.families, (family_id, old_row, new_row) => {
    stored = new_row else return false
    if old_row is some(was) and inside(was).prisoner_key() == inside(stored).prisoner_key() {
      return true
    }

    after.upcoming_sessions(tx.now)
      .all(id => not after.has_place(family_id, id) or is_only_household(after, family_id, id))
  })
}

fn is_only_household(db: State, family_id: Str, session_id: Str) -> Bool {
  claim result
    == (db.sessions.row(session_id) is some(listed)
      and db.has_prisoner_free(family_id, listed.starts_at))

  session = db.sessions.get(session_id) else return false
  stored = db.families.get(family_id) else return true
  others = db.other_households(family_id, inside(stored).prisoner_key())
  not db.is_prisoner_busy(family_id, others, session.starts_at)
}
