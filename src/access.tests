import server/access_test { Customer }
import server/scenarios { anonymous }
import server/two_worlds
import ./account { joined, signed_in }
import ./fixtures { add_family, add_relative, add_session, add_visits }
import ./main { play }
import ./people { invited }
import ./ticks
import ./sessions
import ./places

// This fails if a user can see or change what's another's, or use what's only for staff. It finds
// each export by itself.
test "each route keeps users apart" with scenarios {
  set_time_limit(5m)
  access_test.run(play_with_sessions, set_up_users, [
    :shared("/_calls/account/join"),
    :shared("/_calls/reset/*"),
    :shared_input("/_calls/ticks/set", "session_id"),  // Every family is offered every session.
  ])
}

// The test above lets a `:shared` route send anything. This one plays a scene twice, changing only
// a secret, and fails if any route then sends an outsider something different. Copy it for each
// thing that your app hides, such as a private title or a bid.
test "only staff can tell what a member's email address is" with scenarios {
  set_time_limit(5m)
  two_worlds.run(play, worlds => {
    (admin, (bo, _)) = (signed_in("admin"), invited("bo"))
    _ = worlds.secretly_either(
      owner: admin,
      outsiders: [bo, anonymous()],
      () => admin.post_call(Server.people.invite("Ann", "ann@example.com", :relative)),
      () => admin.post_call(Server.people.invite("Ann", "amy@example.com", :relative)),
    )

    for outsider in [bo, anonymous()] { expect add_session(outsider, 9) fails _ }
  })
}

// List what a lower role may use after `except`, so that a route that's added later is refused too.
const only_for_admins = """
  /_calls/people/* except /_calls/people/list /_calls/people/invite /_calls/people/withdraw
  /_calls/people/set_disabled
  """

const only_for_liaisons = """
  /_calls/places/* /_calls/outcomes/* except /_calls/outcomes/give_back /_calls/outcomes/confirm
  """

// The sessions are the prison's and not any family's, so they're listed before the users come.
fn play_with_sessions(scene: fn()) {
  play(() => {
    for day in [6, 7] { _ = add_session(signed_in("admin"), day, places: 20) }
    scene()
  })
}

// This is called for each of two users, on one server. If the test can't make an export work, it
// prints a line to add here, and a release waits for that.
fn set_up_users(name: Str) -> Customer {
  (signed_out, admin) = (joined("old-{name}"), signed_in("admin"))
  family = add_family(admin, name)
  user = add_relative(admin, family, name)
  session = admin.send(Server.sessions.list())[0].slot.id
  user.send(Server.ticks.set(session, family, true))
  owed = add_visits(admin, [family, add_family(admin, "{name}-cousins")])
  admin.send(Server.places.give(owed[0], session, ""))
  expect signed_out.post("/_calls/sign_out", "").status() == 204
  ((clerk, _), (leaver, leaver_id)) =
    (invited("clerk-{name}", :staff), invited("left-{name}", :staff))
  Customer {
    people: [user],
    staff: [copy admin, copy clerk],  // They may see every user's data.
    staff_only: [
      "/_calls/people/*",
      "/_calls/families/*",
      "/_calls/relatives/*",
      "/_calls/register/*",
      "/_calls/outcomes/* except /_calls/outcomes/give_back",
      "/_calls/places/*",
      "/_calls/queue/*",
      "/_calls/visits/*",
      "/_calls/sessions/*",
      "/_calls/session_sheet/*",
      "/_calls/overview/of_family",
    ],
    refused: [
      (signed_out, "/_calls/account/me"),
      (copy clerk, only_for_liaisons),
      (clerk, only_for_admins),
    ],
    leavers: [(leaver, admin.new_call(Server.people.set_disabled(leaver_id, true)))],
  }
}
