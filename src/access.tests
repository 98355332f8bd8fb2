import calls { Seen }
import server/access_test { Customer }
import server/scenarios { TestClient, anonymous }
import server/two_worlds
import ./fixtures {
  Owed, add_family, add_owed, add_relative, add_session, add_visit, add_visits, book_adams,
  booking_of, cancel_session, family_edit, invited, joined, look, move_to, refusal, session_edit,
  signed_in, tick,
}
import ./history
import ./main { play }
import ./moves { Booking }
import ./outcomes
import ./overview
import ./people
import ./places
import ./plans { Place, Proposal }
import ./records { Status }
import ./roles { Role }
import ./sessions
import ./summaries { Standing }
import ./ticks

// This fails if a user can see or change what's another's, or use what's only for staff. It finds
// each export by itself.
test "each route keeps users apart" with scenarios {
  set_time_limit(5m)
  access_test.run(play_with_sessions, set_up_users, [
    :shared("/_calls/account/join"),
    :shared("/_calls/reset/*"),
    :shared_input("/_calls/ticks/set", "session_id"),  // Every family is offered every session.
  ])
}

// The test above lets a `:shared` route send anything. This one plays a scene twice, changing only
// a secret, and fails if any route then sends an outsider something different.
test "only staff can tell what a member's email address is" with scenarios {
  set_time_limit(5m)
  two_worlds.run(play, worlds => {
    (admin, (bo, _)) = (signed_in("admin"), invited("bo"))
    _ = worlds.secretly_either(
      owner: admin,
      outsiders: [bo, anonymous()],
      () => admin.post_call(Server.people.invite("Ann", "ann@example.com", :relative)),
      () => admin.post_call(Server.people.invite("Ann", "amy@example.com", :relative)),
    )

    for outsider in [bo, anonymous()] { try_staff_work(outsider, "", "") }
  })
}

test "a relative can't tell that another family is owed a visit, even one that's ahead of theirs"
    with scenarios {
  set_time_limit(5m)
  two_worlds.run(play, worlds => {
    admin = signed_in("admin")
    session = add_session(admin, 6)
    (reyes, novak) = (add_owed(admin, "Reyes", [session]), add_family(admin, "Novak"))
    ana = add_relative(admin, reyes.family, "ana")
    ninth = add_session(admin, 9)
    booked = Owed { ..reyes, visit: add_visit(admin, reyes.family, canceled: 2) }
    tick(ana, reyes.family, [ninth])
    admin.send(Server.places.give(booked.visit, ninth, ""))
    _ = worlds.secretly(owner: admin, outsiders: [ana, anonymous()], () => {
      _ = add_visit(admin, novak, canceled: 1)
      admin.post_call(Server.ticks.set(session, novak, true))
    })

    for outsider in [ana, anonymous()] {
      try_staff_work(outsider, reyes.visit, session)
      try_family_work(outsider, Owed { ..reyes, family: novak }, session)
      try_family_work(outsider, booked, ninth)
    }
  })
}

test "no relative can tell who gave a place out of turn, or why" with scenarios {
  set_time_limit(5m)
  two_worlds.run(play, worlds => {
    (admin, (lee, _)) = (signed_in("admin"), invited("lee", :liaison))
    session = add_session(admin, 6)
    (novak, reyes) = (add_owed(admin, "Novak", [session]), add_owed(admin, "Reyes", [session]))
    outsiders = [add_relative(admin, novak.family, "nia"), add_relative(admin, reyes.family, "ana")]
    _ = worlds.secretly_either(
      owner: admin,
      outsiders: outsiders,
      () => admin.post_call(Server.places.give(reyes.visit, session, "Novak is in hospital")),
      () => lee.post_call(Server.places.give(reyes.visit, session, "A funeral")),
    )

    for outsider in outsiders {
      try_staff_work(outsider, novak.visit, session)
      for owed in [novak, reyes] { try_family_work(outsider, owed, session) }
    }
  })
}

test "no relative can tell who moved a visit out of turn, or why" with scenarios {
  set_time_limit(5m)
  two_worlds.run(play, worlds => {
    (scene, admin) = (book_adams(), signed_in("admin"))
    (fourth, seen) = (scene.fourth, booking_of(admin, scene.adams))
    _ = add_owed(admin, "Baker", [fourth])
    _ = worlds.secretly_either(
      owner: admin,
      outsiders: [copy scene.ann],
      () => admin.post_call(Server.moves.move(seen, fourth, "Baker is in hospital")),
      () => scene.lee.post_call(Server.moves.move(seen, fourth, "A funeral")),
    )

    try_staff_work(scene.ann, scene.adams.visit, fourth)
    try_family_work(scene.ann, scene.adams, fourth)
  })
}

test "no relative can tell that their place came from a plan" with scenarios {
  set_time_limit(5m)
  two_worlds.run(play, worlds => {
    admin = signed_in("admin")
    session = add_session(admin, 6)
    reyes = add_owed(admin, "Reyes", [session])
    ana = add_relative(admin, reyes.family, "ana")
    seen = look(admin)
    _ = worlds.secretly_either(
      owner: admin,
      outsiders: [copy ana],
      () => admin.post_call(Server.places.give(reyes.visit, session, "")),
      () => admin.post_call(Server.plans.give(seen)),
    )

    try_staff_work(ana, reyes.visit, session)
    try_family_work(ana, reyes, session)
  })
}

test "a relative can't tell a session that's full from one at which another household visits"
    with scenarios {
  set_time_limit(5m)
  two_worlds.run(play, worlds => {
    admin = signed_in("admin")
    (hall, chapel) = (add_session(admin, 4), add_session(admin, 4, room: "Chapel"))
    adams = add_owed(admin, "Adams", [hall], canceled: 1, number: "A1234BC")
    baker = add_owed(admin, "Baker", [hall, chapel], canceled: 22, number: "a1234bc")
    (cole, eze) = (add_owed(admin, "Cole", [hall]), add_owed(admin, "Eze", [chapel]))
    bea = add_relative(admin, baker.family, "bea")
    _ = worlds.secretly_either(
      owner: admin,
      outsiders: [copy bea],
      () => admin.post_call(Server.places.give(adams.visit, hall, "")),
      () => {
        admin.send(Server.places.give(eze.visit, chapel, "Urgent"))
        admin.post_call(Server.places.give(cole.visit, hall, "Urgent"))
      },
    )

    try_staff_work(bea, baker.visit, hall)
    for owed in [adams, baker] { try_family_work(bea, owed, chapel) }
  })
}

test "a relative can't tell that staff changed a tick, places or a prison number, and put them back"
    with scenarios {
  set_time_limit(5m)
  two_worlds.run(play, worlds => {
    admin = signed_in("admin")
    (session, ninth) = (add_session(admin, 4), add_session(admin, 9))
    eze = add_owed(admin, "Eze", [session, ninth])
    admin.send(Server.places.give(eze.visit, ninth, ""))
    ebo = add_relative(admin, eze.family, "ebo")
    _ = worlds.secretly(owner: admin, outsiders: [copy ebo], () => {
      admin.send(Server.ticks.set(session, eze.family, false))
      tick(admin, eze.family, [session])
      for number in ["B2", "Eze1"] {
        _ = admin.send(family_edit(admin, eze.family, number: number))
      }

      _ = admin.send(session_edit(admin, session, places: 2))
      admin.post_call(session_edit(admin, session, places: 1))
    })

    try_staff_work(ebo, eze.visit, session)
    for id in [session, ninth] { try_family_work(ebo, eze, id) }
  })
}

test "a role that's too low is refused in each call's own words" with scenarios {
  play(() => {
    (ann, (olu, olu_id)) = (joined("ann"), invited("olu", :staff))
    expect ann.send(Server.sessions.list()) fails e
      and e.message == "Only prison staff can do that."

    // These take `Staff`.
    for path in [
      "people/list", "relatives/list", "sessions/add", "sessions/upcoming_on", "ticks/changes",
      "news/to_phone",
    ] {
      reply = ann.post("/_calls/{path}", "\{}")
      expect reply.status() == 403 and reply.contains("You don't have permission to do that.")
    }

    for call in [
      Server.people.set_role(olu_id, :admin),
      Server.people.invite("Cy", "cy@example.com", :staff),
    ] {
      expect refusal(olu, call) == "You aren't allowed to do that."
    }
  })
}

// two_worlds can't make up the arguments of these calls, so each outsider sends them in the scene.
fn try_staff_work(outsider: TestClient, visit: Str, session: Str) {
  expect add_session(outsider, 9) fails e and e.kind is :forbidden | :signed_out
  expect outsider.send(Server.places.give(visit, session, "")) fails e
    and e.kind is :forbidden | :signed_out

  place = Place { visit_id: visit, session_id: session, room: "Hall" }
  guess = Seen.of(Proposal { extra_wait: 14, places: [place] })
  expect outsider.send(Server.plans.give(guess)) fails e and e.kind is :forbidden | :signed_out

  booking = Seen.of(Booking { visit_id: visit, steps: 2 })
  expect outsider.send(Server.moves.move(booking, session, "")) fails e
    and e.kind is :forbidden | :signed_out
}

// Nor does it find these writes. It compares each reply, whether or not the call is refused.
fn try_family_work(relative: TestClient, owed: Owed, session: Text) {
  _ = relative.post_call(Server.overview.mine())
  _ = relative.post_call(Server.history.of_visit(owed.visit))
  for is_ticked in [false, true] {
    _ = relative.post_call(Server.ticks.set(session, owed.family, is_ticked))
  }

  for status in [Status.waiting, :booked(session)] {
    seen = Seen.of(Standing { id: owed.visit, status })
    _ = relative.post_call(Server.outcomes.take_back(seen, "Ours"))
    _ = relative.post_call(Server.outcomes.confirm(seen, true))
    _ = relative.post_call(Server.outcomes.reopen(seen, "Ours"))
    _ = relative.post_call(Server.outcomes.give_back(seen))
  }
}

// What a lower role may use comes after `except`, so that a route that's added later is refused
// too.
const only_for_admins = """
  /_calls/people/* except /_calls/people/list /_calls/people/invite /_calls/people/withdraw
  /_calls/people/set_disabled
  """

const only_for_liaisons = """
  /_calls/plans/give /_calls/places/* /_calls/moves/*
  /_calls/outcomes/* except /_calls/outcomes/give_back /_calls/outcomes/confirm
  """

// The sessions are the prison's and not any family's, so they're listed before the users come.
fn play_with_sessions(scene: fn()) {
  play(() => {
    for day in [6, 7] { _ = add_session(signed_in("admin"), day, places: 20) }
    scene()
  })
}

// This is called for each of two users, on one server. If the test can't make an export work, it
// prints a line to add here, and a release waits for that.
fn set_up_users(name: Str) -> Customer {
  (signed_out, admin) = (joined("old-{name}"), signed_in("admin"))
  family = add_family(admin, name)
  user = add_relative(admin, family, name)
  expect signed_out.post("/_calls/sign_out", "").status() == 204
  ((clerk, _), (leaver, leaver_id)) =
    (invited("clerk-{name}", :staff), invited("left-{name}", :staff))
  (_, mover_id) = invited("moved-{name}")
  for role in [Role.admin, :liaison, :staff] { admin.send(Server.people.set_role(mover_id, role)) }
  add_records(admin, user, family, add_family(admin, "{name}-cousins"))
  Customer {
    people: [user],
    staff: [copy admin, copy clerk],  // They may see every user's data.
    staff_only: [
      "/_calls/people/*",
      "/_calls/families/*",
      "/_calls/relatives/*",
      "/_calls/register/*",
      "/_calls/outcomes/* except /_calls/outcomes/give_back",
      "/_calls/moves/*",
      "/_calls/news/*",
      "/_calls/places/*",
      "/_calls/plans/*",
      "/_calls/queue/*",
      "/_calls/visits/*",
      "/_calls/sessions/*",
      "/_calls/session_sheet/*",
      "/_calls/overview/of_family",
      "/_calls/ticks/changes",
    ],
    refused: [
      (signed_out, "/_calls/account/me"),
      (copy clerk, only_for_liaisons),
      (clerk, only_for_admins),
    ],
    leavers: [(leaver, admin.new_call(Server.people.set_disabled(leaver_id, true)))],
  }
}

// Takes a family's visit through the steps that the test can't find by itself.
fn add_records(admin: TestClient, relative: TestClient, family: Text, other_family: Text) {
  listed = admin.send(Server.sessions.list()).map(it => it.slot.id)
  relative.send(Server.ticks.set(listed[1], family, false))
  tick(relative, family, listed[..2])
  owed = Owed { family, visit: add_visits(admin, [family, other_family])[0] }
  admin.send(Server.outcomes.withdraw(owed.seen(admin), "A mistake"))
  admin.send(Server.outcomes.reopen(owed.seen(admin), "Not a mistake"))
  admin.send(Server.places.give(owed.visit, listed[0], ""))
  move_to(admin, owed, listed[1])
  cancel_session(admin, add_session(admin, 27))
}
