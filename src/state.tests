// These tests break each rule on purpose. The mutations never do, so nothing else would notice if
// one were weakened or removed.
import ./fixtures { march, two_pm }

const reyes = Family { name: "Reyes", prisoner: "Luis Reyes", prison_number: "A1" }

fn session_on(day: Int, places: Int = 1) -> Session {
  Session {
    date: march(day),
    start: two_pm,
    starts_at: march(day).at(two_pm),
    room: "Hall",
    places,
  }
}

fn sample_state() -> State {
  var sample = State {}
  sample.families.insert("reyes", Private("reyes", reyes))
  sample.sessions.insert("open", session_on(6))
  sample.relatives.insert(("reyes", "ana"), Moment.epoch())
  sample.ticks.insert(("reyes", "open"), Moment.epoch())
  sample
}

// Returns whether the rules let someone make this edit to the sample.
fn is_allowed(role: Role, user_id: Str = "ana", make_edit: fn(edit State)) -> Bool {
  before = sample_state()
  var after = copy before, tx = saved_state.fake_tx(user_id, march(2).start_of_day(), role.rank())
  make_edit(edit after)
  saved_state.run_rules(before, after, edit tx)
  tx.broken_rule is none
}

test "only staff can set someone else's name" {
  expect is_allowed(:relative, db => db.names.put("ana", "Ana"))
  expect not is_allowed(:relative, db => db.names.put("bo", "Bo"))
  expect is_allowed(:staff, db => db.names.put("bo", "Bo"))
}

test "only staff change a family, and it stays" {
  expect is_allowed(:staff, db => db.families.put("new", Private("new", reyes)))
  expect not is_allowed(:relative, db => db.families.put("new", Private("new", reyes)))
  expect not is_allowed(:admin, db => db.families.put("new", Private("reyes", reyes)))
  expect not is_allowed(:admin, db => db.families.remove("reyes"))
}

test "only staff choose relatives" {
  expect is_allowed(:staff, db => db.relatives.put(("reyes", "bo"), Moment.epoch()))
  expect not is_allowed(:relative, "bo", db => db.relatives.put(("reyes", "bo"), Moment.epoch()))
}

test "only staff change a session, and never its time" {
  expect is_allowed(:staff, db => db.sessions.put(each("open", "new"), session_on(6, places: 2)))
  expect not is_allowed(
    :relative,
    db => db.sessions.put(each("open", "new"), session_on(6, places: 2)),
  )
  expect not is_allowed(:admin, db => db.sessions.put("open", session_on(7)))
  expect not is_allowed(:admin, db => db.sessions.remove("open"))
}

test "only a family or staff change its ticks" {
  expect is_allowed(:relative, "ana", db => db.ticks.remove(("reyes", "open")))
  expect is_allowed(:staff, "olu", db => db.ticks.remove(("reyes", "open")))
  expect not is_allowed(:relative, "bo", db => db.ticks.remove(("reyes", "open")))
}
