// These tests break each rule on purpose. The mutations never do, so nothing else would notice if
// one were weakened or removed.
import ./fixtures { february, march, two_pm }

const reyes = Family { name: "Reyes", prisoner: "Luis Reyes", prison_number: "A1" }

// A true entry for a step that this person takes in one of these tests.
fn entry(step: Step, session_id: Text? = none, user_id: Str = "ana") -> Event {
  Event { step, at: march(2).start_of_day(), user_id, session_id, note: "" }
}

fn session_on(day: Int, places: Int = 1) -> Session {
  Session {
    date: march(day),
    start: two_pm,
    starts_at: march(day).at(two_pm),
    room: "Hall",
    places,
  }
}

// It's the first moment of March 2. The Reyes family is waiting, and has ticked the sessions of
// March 1, 2 and 6. The Novak family was booked for March 1, and is booked for March 8 too. The
// Silva family's visit was withdrawn, and two more have places at a session that's just starting.
fn sample_state() -> State {
  var sample = State {}
  sample.families.insert("reyes", Private("reyes", reyes))
  sample.sessions.insert("open", session_on(6))
  sample.relatives.insert(("reyes", "ana"), Moment.epoch())
  sample.ticks.insert(("reyes", "open"), Moment.epoch())
  sample.sessions.insert("unticked", session_on(7))
  sample.sessions.insert("past", session_on(1, places: 2))
  sample.ticks.insert(("reyes", "past"), Moment.epoch())
  sample.visits.insert("waiting", Private("reyes", visit_that_is(:waiting)))
  sample.visits.insert("booked", Private("novak", visit_that_is(:booked("past"))))
  sample.relatives.insert(("novak", "nia"), Moment.epoch())
  sample.sessions.insert("later", session_on(8))
  booked_later = Visit { ..visit_that_is(:booked("later")), original_date: february(1) }
  sample.visits.insert("booked later", Private("novak", booked_later))
  sample.visits.insert("withdrawn", Private("silva", visit_that_is(:withdrawn)))
  sample.sessions.insert("starting", Session {
    ..session_on(2, places: 3),
    starts_at: march(2).start_of_day(),
  })

  sample.ticks.insert(("reyes", "starting"), Moment.epoch())
  sample.visits.insert("booked now", Private("okoye", visit_that_is(:booked("starting"))))
  sample.visits.insert("made up", Private("patel", visit_that_is(:made_up("starting"))))
  sample.sessions.insert("canceled", Session { ..session_on(9), why_canceled: "Flood" })
  sample
}

fn visit_that_is(status: Status) -> Visit {
  Visit {
    original_date: march(1),
    deadline: march(1),
    reason: "Lockdown",
    status,
    history: [entry(:recorded)],
  }
}

// Edits a visit without any of the mutations' checks.
fn force(edit db: State, id: Str, change: fn(edit Visit)) {
  stored = db.visits.get(id) else panic("it's in the sample")
  var visit = inside(stored)
  change(edit visit)
  db.visits.put(id, Private(stored.owner, visit))
}

fn take_step(edit db: State, id: Str, step: Step, status: Status, user_id: Str = "ana") {
  force(edit db, id, visit => {
    left = visit.session_id()
    visit.status = status
    taken = entry(step, if status is :waiting { left } else { visit.session_id() }, user_id)
    visit.history.push(Event { ..taken, moved_from: if step is :moved { left } else { none } })
  })
}

// Returns whether the rules let someone make this edit to the sample.
fn is_allowed(role: Role, user_id: Str = "ana", make_edit: fn(edit State)) -> Bool {
  is_allowed_on(sample_state(), role, user_id, make_edit)
}

fn is_allowed_on(
  before: State,
  role: Role,
  user_id: Str = "ana",
  make_edit: fn(edit State),
) -> Bool {
  var after = copy before, tx = saved_state.fake_tx(user_id, march(2).start_of_day(), role.rank())
  make_edit(edit after)
  saved_state.run_rules(before, after, edit tx)
  tx.broken_rule is none
}

test "only staff can set someone else's name" {
  expect is_allowed(:relative, db => db.names.put("ana", "Ana"))
  expect not is_allowed(:relative, db => db.names.put("bo", "Bo"))
  expect is_allowed(:staff, db => db.names.put("bo", "Bo"))
}

test "only staff change a family, and it stays" {
  expect is_allowed(:staff, db => db.families.put("new", Private("new", reyes)))
  expect not is_allowed(:relative, db => db.families.put("new", Private("new", reyes)))
  expect not is_allowed(:admin, db => db.families.put("new", Private("reyes", reyes)))
  expect not is_allowed(:admin, db => db.families.remove("reyes"))
}

// A true entry for ana's change of the Reyes family's number.
const renumbered = NumberChange {
  from: "A1",
  to: "A2",
  at: march(2).start_of_day(),
  user_id: "ana",
}

fn renumber_with(edit db: State, entries: [NumberChange], owner: Str = "reyes") {
  db.families.put("reyes", Private("reyes", Family { ..reyes, prison_number: "A2" }))
  for i, change in entries {
    db.number_changes.insert(("reyes", "{i}"), Private(owner, change))
  }
}

test "a change of prison number adds one true entry, and nothing else changes those" {
  expect is_allowed(:staff, db => renumber_with(edit db, [renumbered]))
  wrong: List<List<NumberChange>> = [
    [],
    [renumbered, renumbered],
    [NumberChange { ..renumbered, from: "A3" }],
    [NumberChange { ..renumbered, to: "A3" }],
    [NumberChange { ..renumbered, user_id: "lee" }],
    [NumberChange { ..renumbered, at: renumbered.at - 1ms }],
  ]
  for entries in wrong {
    expect not is_allowed(:staff, db => renumber_with(edit db, entries))
  }

  expect not is_allowed(:staff, db => renumber_with(edit db, [renumbered], "novak"))

  var before = sample_state()
  key = (Text("reyes"), Text("0"))
  idle = Private("reyes", NumberChange { ..renumbered, to: "A1" })
  expect not is_allowed(:admin, db => db.number_changes.put(key, idle))
  before.number_changes.insert(key, Private("reyes", renumbered))
  expect not is_allowed_on(before, :admin, db => db.number_changes.put(key, idle))
  expect not is_allowed_on(before, :admin, db => db.number_changes.remove(key))
}

test "only staff choose relatives" {
  expect is_allowed(:staff, db => db.relatives.put(("reyes", "bo"), Moment.epoch()))
  expect not is_allowed(:relative, "bo", db => db.relatives.put(("reyes", "bo"), Moment.epoch()))
}

test "only staff mark a family as phoned" {
  expect is_allowed(:staff, db => db.phoned.put("reyes", "1"))
  expect not is_allowed(:relative, db => db.phoned.put("reyes", "1"))
}

test "a call stays due until the family is marked as phoned about it" {
  var before = sample_state()
  before.calls_due.insert(("reyes", "2"), News { family_id: "reyes", topic: :booked })
  for (family_id, mark, is_made) in [
    ("reyes", "2", true), ("reyes", "1", false), ("novak", "2", false),
  ] {
    expect is_made == is_allowed_on(before, :staff, db => {
      db.phoned.put(family_id, mark)
      db.calls_due.remove(("reyes", "2"))
    })
  }
}

// A true entry for ana's adding a second place.
const raised = PlacesChange { from: 1, to: 2, at: march(2).start_of_day(), user_id: "ana" }

fn raise_with(edit db: State, entries: [PlacesChange], session_id: Str = "open") {
  db.sessions.put("open", session_on(6, places: 2))
  for i, change in entries { db.places_changes.insert((session_id, "{i}"), change) }
}

test "a change of places adds one true entry, and nothing else changes those" {
  wrong: List<List<PlacesChange>> = [
    [],
    [raised, raised],
    [PlacesChange { ..raised, from: 3 }],
    [PlacesChange { ..raised, to: 3 }],
    [PlacesChange { ..raised, user_id: "lee" }],
    [PlacesChange { ..raised, at: raised.at - 1ms }],
  ]
  for entries in wrong {
    expect not is_allowed(:staff, db => raise_with(edit db, entries))
  }

  expect not is_allowed(:staff, db => raise_with(edit db, [raised], "later"))

  var before = sample_state()
  key = (Text("open"), Text("0"))
  idle = PlacesChange { ..raised, to: 1 }
  expect not is_allowed(:admin, db => db.places_changes.put(key, idle))
  before.places_changes.insert(key, raised)
  expect not is_allowed_on(before, :admin, db => db.places_changes.put(key, idle))
  expect not is_allowed_on(before, :admin, db => db.places_changes.remove(key))
}

test "only staff change a session, and never its time" {
  expect is_allowed(:staff, db => db.sessions.put("new", session_on(6, places: 2)))
  expect is_allowed(:staff, db => raise_with(edit db, [raised]))
  expect not is_allowed(:relative, db => db.sessions.put("new", session_on(6, places: 2)))
  expect not is_allowed(:relative, db => raise_with(edit db, [raised]))
  expect not is_allowed(:admin, db => db.sessions.put("open", session_on(7)))
  expect not is_allowed(:admin, db => db.sessions.remove("open"))
}

test "a canceled session never comes back, or changes" {
  expect is_allowed(:staff, db => db.sessions.put("open", Session {
    ..session_on(6),
    why_canceled: "Fire",
  }))

  expect not is_allowed(:admin, db => db.sessions.put("canceled", session_on(9)))
  expect not is_allowed(:admin, db => db.sessions.put("canceled", Session {
    ..session_on(9),
    why_canceled: "Fire",
  }))
}

// A true entry for olu's removal of a tick.
const unticked = TickChange { is_ticked: false, at: march(2).start_of_day(), user_id: "olu" }

fn untick_with(edit db: State, entries: [TickChange], session_id: Str = "open") {
  db.ticks.remove(("reyes", "open"))
  for i, change in entries { db.tick_changes.insert(("reyes", session_id, "{i}"), change) }
}

test "a tick that staff change adds one true entry" {
  wrong: List<List<TickChange>> = [
    [],
    [unticked, unticked],
    [TickChange { ..unticked, is_ticked: true }],
    [TickChange { ..unticked, user_id: "lee" }],
    [TickChange { ..unticked, at: unticked.at - 1ms }],
  ]
  for entries in wrong {
    expect not is_allowed(:staff, "olu", db => untick_with(edit db, entries))
  }

  expect not is_allowed(:staff, "olu", db => untick_with(edit db, [unticked], "unticked"))
  expect not is_allowed(:staff, "olu", db => db.ticks.put(("reyes", "later"), Moment.epoch()))
}

test "nothing else changes those entries" {
  own = TickChange { ..unticked, user_id: "ana" }
  expect not is_allowed(:relative, "ana", db => untick_with(edit db, [own]))

  var before = sample_state()
  key = (Text("reyes"), Text("later"), Text("0"))
  expect not is_allowed(:admin, "olu", db => db.tick_changes.put(key, unticked))
  before.tick_changes.insert(key, own)
  expect not is_allowed_on(before, :admin, "olu", db => db.tick_changes.put(key, unticked))
  expect not is_allowed_on(before, :admin, "olu", db => db.tick_changes.remove(key))
}

test "only a family or staff change its ticks" {
  expect is_allowed(:relative, "ana", db => db.ticks.remove(("reyes", "open")))
  expect is_allowed(:staff, "olu", db => untick_with(edit db, [unticked]))
  expect not is_allowed(:relative, "bo", db => db.ticks.remove(("reyes", "open")))
}

test "a family's news is only for its relatives" {
  owed = News { family_id: "reyes", topic: :owed }
  expect is_allowed(:staff, db => db.outbox.put(("ana", "1"), owed))
  expect not is_allowed(:admin, db => db.outbox.put((each("nia", "bo"), "1"), owed))
  expect is_allowed(:staff, db => db.latest_news.put("reyes", ("1", owed)))
  expect not is_allowed(:admin, db => db.latest_news.put("novak", ("1", owed)))
}

test "only staff record a visit, and it starts out waiting" {
  expect is_allowed(:staff, db => db.visits.put("new", Private("adler", visit_that_is(:waiting))))
  expect not is_allowed(
    :relative,
    db => db.visits.put("new", Private("adler", visit_that_is(:waiting))),
  )
  expect not is_allowed(
    :admin,
    db => db.visits.put("new", Private("adler", visit_that_is(:withdrawn))),
  )
}

test "a family isn't owed two visits for one day" {
  again = visit_that_is(:waiting)
  expect not is_allowed(:admin, db => db.visits.put("new", Private(each("reyes", "novak"), again)))
  expect is_allowed(:admin, db => db.visits.put("new", Private("reyes", Visit {
    ..again,
    original_date: february(28),
  })))
}

test "a withdrawn visit can be recorded again or reopened, but not both" {
  is_reopened = each(true, false)
  expect is_reopened != is_allowed(:admin, db => {
    db.visits.put("new", Private("silva", visit_that_is(:waiting)))
    if is_reopened { take_step(edit db, "withdrawn", :reopened, :waiting) }
  })
}

test "a visit stays, with its family, original date and deadline" {
  expect is_allowed(:admin, db => force(edit db, "waiting", visit => { visit.reason = "Flood" }))
  expect not is_allowed(:admin, db => db.visits.remove("waiting"))
  expect not is_allowed(:admin, db => force(edit db, "waiting", visit => {
    visit.original_date = march(2)
  }))

  expect not is_allowed(:admin, db => force(edit db, "waiting", visit => {
    visit.deadline = march(9)
  }))

  expect not is_allowed(
    :admin,
    db => db.visits.put("waiting", Private(each("novak", "adler"), visit_that_is(:waiting))),
  )
}

test "only a liaison gives a place, at a ticked session that hasn't started" {
  expect is_allowed(:liaison, db => take_step(edit db, "waiting", :place_given, :booked("open")))
  expect not is_allowed(
    each(Role.relative, Role.staff),
    db => take_step(edit db, "waiting", :place_given, :booked("open")),
  )
  expect not is_allowed(
    :liaison,
    db => take_step(edit db, "waiting", :place_given, :booked(each("unticked", "past"))),
  )
}

// The Novak family has ticked every session but one.
fn novak_ticking() -> State {
  var sample = sample_state()
  for id in ["open", "past", "later", "starting", "canceled"] {
    sample.ticks.insert(("novak", id), Moment.epoch())
  }

  sample
}

fn may_rebook(role: Role, id: Str, session_id: Text, step: Step = :moved) -> Bool {
  is_allowed_on(
    novak_ticking(),
    role,
    "nia",
    db => take_step(edit db, id, step, :booked(session_id), "nia"),
  )
}

test "only a liaison moves a place, before it starts, to another that could be given" {
  expect may_rebook(:liaison, "booked later", "open")
  expect not may_rebook(each(Role.relative, Role.staff), "booked later", "open")
  expect not may_rebook(:admin, "booked", "open")
  for session_id in ["unticked", "starting", "canceled", "later"] {
    expect not may_rebook(:admin, "booked later", session_id)
  }
}

test "a move has just one name, and its entry alone names a session that was left" {
  for step in Step.all {
    expect may_rebook(:liaison, "booked later", "open", step) == (step is :moved)
  }

  left = each(some(Text("later")), some(Text("open")), none)
  expect (left == "later") == is_allowed_on(novak_ticking(), :liaison, db => {
    force(edit db, "booked later", visit => {
      visit.status = :booked("open")
      visit.history.push(Event { ..entry(:moved, "open"), moved_from: left })
    })
  })

  expect not may_book_with([Event { ..entry(:place_given, "open"), moved_from: "later" }])
}

test "a visit is only settled by taking place, or by a liaison" {
  expect is_allowed(:staff, db => take_step(edit db, "booked", :made_up, :made_up("past")))
  expect not is_allowed(
    :relative,
    "nia",
    db => take_step(edit db, "booked", :made_up, :made_up("past")),
  )
  expect not is_allowed(:admin, db => take_step(edit db, "waiting", :made_up, :made_up("past")))
  expect is_allowed(:liaison, db => take_step(edit db, "waiting", :withdrawn, :withdrawn))
  expect not is_allowed(:staff, db => take_step(edit db, "waiting", :withdrawn, :withdrawn))
}

test "a visit is only made up where it was booked, and only a liaison undoes that" {
  expect not is_allowed(:admin, db => take_step(edit db, "booked", :made_up, :made_up("starting")))
  expect is_allowed(:liaison, db => take_step(edit db, "made up", :reopened, :waiting))
  expect not is_allowed(:staff, db => take_step(edit db, "made up", :reopened, :waiting))
}

test "a session has started from its very first moment" {
  expect not is_allowed(
    :liaison,
    db => take_step(edit db, "waiting", :place_given, :booked("starting")),
  )
  expect is_allowed(:staff, db => take_step(edit db, "booked now", :made_up, :made_up("starting")))
}

fn give_back(edit db: State, id: Str, session_id: Str, user_id: Str) {
  take_step(edit db, id, :place_given_back, :waiting, user_id)
  db.ticks.remove(("novak", session_id))
}

test "only a family or staff give up its place" {
  expect is_allowed(:relative, "nia", db => give_back(edit db, "booked later", "later", "nia"))
  expect is_allowed(:staff, "olu", db => give_back(edit db, "booked later", "later", "olu"))
  expect not is_allowed(:relative, "ana", db => give_back(edit db, "booked later", "later", "ana"))
  expect not is_allowed(:relative, "ana", db => give_back(edit db, "booked", "past", "ana"))
}

test "a family that gives a place back can't keep its tick" {
  expect not is_allowed(:relative, "nia", db => {
    give_back(edit db, "booked later", "later", "nia")
    db.ticks.put(("novak", "later"), Moment.epoch())
  })
}

test "once a session has started, only staff can undo a booking at it, as one that was missed" {
  expect is_allowed(:staff, db => take_step(edit db, "booked", :missed, :waiting))
  expect not is_allowed(
    :relative,
    "nia",
    db => take_step(edit db, "booked", :missed, :waiting, "nia"),
  )
  expect not is_allowed(
    each(Role.relative, Role.admin),
    "nia",
    db => give_back(edit db, "booked", "past", "nia"),
  )
  expect not is_allowed(:admin, db => take_step(edit db, "booked", :place_taken_back, :waiting))
}

test "before a session starts, a liaison can take a place back, and nobody can miss it" {
  expect is_allowed(:liaison, db => take_step(edit db, "booked later", :place_taken_back, :waiting))
  expect not is_allowed(
    :staff,
    db => take_step(edit db, "booked later", :place_taken_back, :waiting),
  )
  expect not is_allowed(:admin, db => take_step(edit db, "booked later", :missed, :waiting))
  expect not is_allowed(
    :admin,
    db => take_step(edit db, "booked later", :made_up, :made_up("later")),
  )
}

test "the history only says that a session was canceled if it was" {
  is_canceled = each(true, false)
  expect is_canceled == is_allowed(:staff, db => {
    take_step(edit db, "booked later", :session_canceled, :waiting)
    if is_canceled {
      db.sessions.put("later", Session { ..session_on(8), why_canceled: "Fire" })
    }
  })
}

fn may_book_with(entries: [Event]) -> Bool {
  is_allowed(:liaison, db => force(edit db, "waiting", visit => {
    visit.status = :booked("open")
    visit.history.extend(entries)
  }))
}

test "a step adds one entry, with the right step, person, time and session" {
  right = entry(:place_given, "open")
  expect may_book_with([right])
  expect not may_book_with([right, right])
  expect not may_book_with([Event { ..right, user_id: "olu" }])
  expect not may_book_with([Event { ..right, at: right.at - 1ms }])
  expect not may_book_with([entry(:place_given, "past")])
  expect not may_book_with([entry(:place_given)])
  for step in Step.all {
    expect may_book_with([entry(step, "open")]) == (step is :place_given)
  }
}

test "only a place that's given can come from a plan" {
  expect may_book_with([Event { ..entry(:place_given, "open"), extra_wait: 14 }])
  expect not is_allowed(:liaison, db => force(edit db, "waiting", visit => {
    visit.status = :withdrawn
    visit.history.push(Event { ..entry(:withdrawn), extra_wait: 14 })
  }))
}

test "each other change of status has just one name too" {
  for step in Step.all {
    expect is_allowed(:admin, db => take_step(edit db, "waiting", step, :withdrawn))
      == (step is :withdrawn)
    expect is_allowed(:admin, db => take_step(edit db, "booked", step, :made_up("past")))
      == (step is :made_up)
    expect is_allowed(:admin, db => take_step(edit db, "withdrawn", step, :waiting))
      == (step is :reopened)
  }

  expect not is_allowed(:staff, db => take_step(edit db, "withdrawn", :reopened, :waiting))
}

test "a new visit's history says just who recorded it" {
  recorded = entry(:recorded)
  histories: List<List<Event>> = [
    [],
    [recorded, recorded],
    [entry(:reopened)],
    [entry(:recorded, user_id: "olu")],
  ]
  for history in histories {
    visit = Visit { ..visit_that_is(:waiting), history }
    expect not is_allowed(:staff, db => db.visits.put("new", Private("adler", visit)))
  }
}

test "nothing is added to the history of a visit that took no step" {
  expect not is_allowed(:admin, db => take_step(edit db, "waiting", :reopened, :waiting))
}

test "each step is added to a visit's history" {
  expect not is_allowed(:admin, db => force(edit db, "waiting", visit => {
    visit.history[0].note = "Edited"
  }))

  expect not is_allowed(:admin, db => {
    take_step(edit db, "waiting", :withdrawn, :withdrawn)
    force(edit db, "waiting", visit => { visit.history[0].note = "Edited" })
  })

  expect not is_allowed(
    :admin,
    db => db.visits.put("waiting", Private("reyes", visit_that_is(:withdrawn))),
  )
}

test "no session has more families than places, and a canceled one has none" {
  var full = sample_state()
  take_step(edit full, "waiting", :place_given, :booked("past"))
  expect places_suffice(sample_state(), full)

  var crowded = copy full, shrunk = copy full
  crowded.visits.put("third", Private("adler", visit_that_is(:made_up("past"))))
  shrunk.sessions.put("past", session_on(1, places: 1))
  for after in [crowded, shrunk] { expect not places_suffice(full, after) }

  canceled = Session { ..session_on(1, places: 2), why_canceled: "Flood" }
  expect not is_allowed(:admin, db => db.sessions.put("past", canceled))
}

test "a family never has two places at one session" {
  second = visit_that_is(:booked("past"))
  expect sample_state().visits.has_conflict("second", Private("novak", second))
  expect not sample_state().visits.has_conflict("second", Private("reyes", second))

  family_id = each("novak", "reyes")
  before = sample_state()
  var after = copy before
  after.visits.put("second", Private(family_id, second))
  expect families_take_one_place(before, after) == (family_id == "reyes")
}

test "a family is never booked into two rooms at one time, by one step or by two" {
  (chapel_day, is_one_change) = (each(6, 7), each(true, false))
  var before = sample_state()
  before.sessions.insert("chapel", Session { ..session_on(chapel_day), room: "Chapel" })
  before.visits.insert("second", Private("reyes", visit_that_is(:waiting)))
  var after = copy before
  take_step(edit after, "waiting", :place_given, :booked("open"))
  if not is_one_change { before = copy after }
  take_step(edit after, "second", :place_given, :booked("chapel"))
  expect families_keep_to_one_room(before, after) == (chapel_day == 7)
}

// The Novak family is booked for March 8, and was for March 1. Reyes has ticked both rooms on the
// 8th.
fn two_households(novak_number: Text) -> State {
  var sample = sample_state()
  novak = Family { ..reyes, name: "Novak", prison_number: novak_number }
  sample.families.insert("novak", Private("novak", novak))
  sample.sessions.put("later", session_on(8, places: 2))
  sample.sessions.insert("chapel", Session { ..session_on(8), room: "Chapel" })
  for id in ["later", "chapel"] { sample.ticks.insert(("reyes", id), Moment.epoch()) }
  sample
}

fn renumber(edit db: State, family_id: Str, prison_number: Text) {
  from = number_of(db, family_id) else panic("it's in the sample")
  entry = NumberChange { ..renumbered, from, to: prison_number }
  db.number_changes.insert((family_id, "0"), Private(family_id, entry))
  db.families.put(family_id, Private(family_id, Family { ..reyes, prison_number }))
}

test "a prisoner is never given two places for one time, in one room or two" {
  (number, session_id) = (each("A1", " a1 ", "A2"), each("later", "chapel", "open"))
  expect (number == "A2" or session_id == "open") == is_allowed_on(
    two_households(number),
    :liaison,
    db => take_step(edit db, "waiting", :place_given, :booked(session_id)),
  )
}

test "a new prison number can't double-book a time that's still to come" {
  (number, session_id) = (each("a1", "A3"), each("later", "chapel", "open", "past"))
  var before = two_households("A2")
  take_step(edit before, "waiting", :place_given, :booked(session_id))
  expect (number == "A3" or session_id is "open" | "past")
    == is_allowed_on(before, :staff, db => renumber(edit db, "novak", number))
}

test "a double booking that's already saved can stay, or be undone" {
  var before = two_households("A1")
  take_step(edit before, "waiting", :place_given, :booked("chapel"))
  expect is_allowed_on(before, :staff, db => renumber(edit db, "reyes", each("a1", "A2")))
  expect is_allowed_on(
    before,
    :liaison,
    db => take_step(edit db, "waiting", :place_taken_back, :waiting),
  )
}
