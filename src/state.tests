// These tests break each rule on purpose. The mutations never do, so nothing else would notice if
// one were weakened or removed.
import ./fixtures { february, march, two_pm }
import ./records { Event }

const reyes = Family { name: "Reyes", prisoner: "Luis Reyes", prison_number: "A1" }

const event = Event {
  step: :recorded,
  at: Moment.epoch(),
  user_id: "olu",
  session_id: none,
  note: "",
}

fn session_on(day: Int, places: Int = 1) -> Session {
  Session {
    date: march(day),
    start: two_pm,
    starts_at: march(day).at(two_pm),
    room: "Hall",
    places,
  }
}

// It's March 2. The Reyes family is waiting, and has ticked the sessions of March 1 and 6. The
// Novak family was booked for March 1, and is booked for March 8 too.
fn sample_state() -> State {
  var sample = State {}
  sample.families.insert("reyes", Private("reyes", reyes))
  sample.sessions.insert("open", session_on(6))
  sample.relatives.insert(("reyes", "ana"), Moment.epoch())
  sample.ticks.insert(("reyes", "open"), Moment.epoch())
  sample.sessions.insert("unticked", session_on(7))
  sample.sessions.insert("past", session_on(1, places: 2))
  sample.ticks.insert(("reyes", "past"), Moment.epoch())
  sample.visits.insert("waiting", Private("reyes", visit_that_is(:waiting)))
  sample.visits.insert("booked", Private("novak", visit_that_is(:booked("past"))))
  sample.relatives.insert(("novak", "nia"), Moment.epoch())
  sample.sessions.insert("later", session_on(8))
  booked_later = Visit { ..visit_that_is(:booked("later")), original_date: february(1) }
  sample.visits.insert("booked later", Private("novak", booked_later))
  sample.sessions.insert("canceled", Session { ..session_on(9), why_canceled: "Flood" })
  sample
}

fn visit_that_is(status: Status) -> Visit {
  Visit {
    original_date: march(1),
    deadline: march(1),
    reason: "Lockdown",
    status,
    history: [event],
  }
}

// Edits a visit without any of the mutations' checks, and adds to its history.
fn force(edit db: State, id: Str, change: fn(edit Visit)) {
  stored = db.visits.get(id) else panic("it's in the sample")
  var visit = inside(stored)
  visit.history.push(event)
  change(edit visit)
  db.visits.put(id, Private(stored.owner, visit))
}

fn move(edit db: State, id: Str, status: Status) {
  force(edit db, id, visit => { visit.status = status })
}

// Returns whether the rules let someone make this edit to the sample.
fn is_allowed(role: Role, user_id: Str = "ana", make_edit: fn(edit State)) -> Bool {
  before = sample_state()
  var after = copy before, tx = saved_state.fake_tx(user_id, march(2).start_of_day(), role.rank())
  make_edit(edit after)
  saved_state.run_rules(before, after, edit tx)
  tx.broken_rule is none
}

test "only staff can set someone else's name" {
  expect is_allowed(:relative, db => db.names.put("ana", "Ana"))
  expect not is_allowed(:relative, db => db.names.put("bo", "Bo"))
  expect is_allowed(:staff, db => db.names.put("bo", "Bo"))
}

test "only staff change a family, and it stays" {
  expect is_allowed(:staff, db => db.families.put("new", Private("new", reyes)))
  expect not is_allowed(:relative, db => db.families.put("new", Private("new", reyes)))
  expect not is_allowed(:admin, db => db.families.put("new", Private("reyes", reyes)))
  expect not is_allowed(:admin, db => db.families.remove("reyes"))
}

test "only staff choose relatives" {
  expect is_allowed(:staff, db => db.relatives.put(("reyes", "bo"), Moment.epoch()))
  expect not is_allowed(:relative, "bo", db => db.relatives.put(("reyes", "bo"), Moment.epoch()))
}

test "only staff change a session, and never its time" {
  expect is_allowed(:staff, db => db.sessions.put(each("open", "new"), session_on(6, places: 2)))
  expect not is_allowed(
    :relative,
    db => db.sessions.put(each("open", "new"), session_on(6, places: 2)),
  )
  expect not is_allowed(:admin, db => db.sessions.put("open", session_on(7)))
  expect not is_allowed(:admin, db => db.sessions.remove("open"))
}

test "a canceled session never comes back, or changes" {
  expect is_allowed(:staff, db => db.sessions.put("open", Session {
    ..session_on(6),
    why_canceled: "Fire",
  }))

  expect not is_allowed(:admin, db => db.sessions.put("canceled", session_on(9)))
  expect not is_allowed(:admin, db => db.sessions.put("canceled", Session {
    ..session_on(9),
    why_canceled: "Fire",
  }))
}

test "only a family or staff change its ticks" {
  expect is_allowed(:relative, "ana", db => db.ticks.remove(("reyes", "open")))
  expect is_allowed(:staff, "olu", db => db.ticks.remove(("reyes", "open")))
  expect not is_allowed(:relative, "bo", db => db.ticks.remove(("reyes", "open")))
}

test "only staff record a visit, and it starts out waiting" {
  expect is_allowed(:staff, db => db.visits.put("new", Private("reyes", visit_that_is(:waiting))))
  expect not is_allowed(
    :relative,
    db => db.visits.put("new", Private("reyes", visit_that_is(:waiting))),
  )
  expect not is_allowed(
    :admin,
    db => db.visits.put("new", Private("reyes", visit_that_is(:withdrawn))),
  )
}

test "a visit stays, with its family, original date and deadline" {
  expect is_allowed(:admin, db => force(edit db, "waiting", _ => {}))
  expect not is_allowed(:admin, db => db.visits.remove("waiting"))
  expect not is_allowed(:admin, db => force(edit db, "waiting", visit => {
    visit.original_date = march(2)
  }))

  expect not is_allowed(:admin, db => force(edit db, "waiting", visit => {
    visit.deadline = march(9)
  }))

  expect not is_allowed(
    :admin,
    db => db.visits.put("waiting", Private("novak", visit_that_is(:waiting))),
  )
}

test "only a liaison gives a place, at a ticked session that hasn't started" {
  expect is_allowed(:liaison, db => move(edit db, "waiting", :booked("open")))
  expect not is_allowed(
    each(Role.relative, Role.staff),
    db => move(edit db, "waiting", :booked("open")),
  )
  expect not is_allowed(:liaison, db => move(edit db, "waiting", :booked(each("unticked", "past"))))
}

test "a visit is only settled by taking place, or by a liaison" {
  expect is_allowed(:staff, db => move(edit db, "booked", :made_up("past")))
  expect not is_allowed(:relative, "nia", db => move(edit db, "booked", :made_up("past")))
  expect not is_allowed(:admin, db => move(edit db, "waiting", :made_up("past")))
  expect is_allowed(:liaison, db => move(edit db, "waiting", :withdrawn))
  expect not is_allowed(:staff, db => move(edit db, "waiting", :withdrawn))
}

test "only a family or staff give up its place" {
  expect is_allowed(:relative, "nia", db => move(edit db, "booked later", :waiting))
  expect not is_allowed(
    :relative,
    "ana",
    db => move(edit db, each("booked", "booked later"), :waiting),
  )
}

test "once a session has started, only staff can undo a booking at it" {
  expect is_allowed(:staff, "olu", db => move(edit db, "booked", :waiting))
  expect not is_allowed(:relative, "nia", db => move(edit db, "booked", :waiting))
}

test "each step is added to a visit's history" {
  expect not is_allowed(:admin, db => force(edit db, "waiting", visit => {
    visit.history[0].note = "Edited"
  }))

  expect not is_allowed(
    :admin,
    db => db.visits.put("waiting", Private("reyes", visit_that_is(:withdrawn))),
  )
}

test "no session has more families than places, and a canceled one has none" {
  var full = sample_state()
  move(edit full, "waiting", :booked("past"))
  expect places_suffice(sample_state(), full)

  var crowded = copy full, shrunk = copy full
  crowded.visits.put("third", Private("adler", visit_that_is(:made_up("past"))))
  shrunk.sessions.put("past", session_on(1, places: 1))
  for after in [crowded, shrunk] { expect not places_suffice(full, after) }

  canceled = Session { ..session_on(1), why_canceled: "Flood" }
  expect not is_allowed(:admin, db => db.sessions.put("past", canceled))
}

test "a family never has two places at one session" {
  second = visit_that_is(:booked("past"))
  expect sample_state().visits.has_conflict("second", Private("novak", second))
  expect not sample_state().visits.has_conflict("second", Private("reyes", second))
}
