// Two people change the same thing at once, in different ways. Whichever is first has to win whole.
// places.tests has the races between liaisons.
import calls { Seen }
import tasks
import server/scenarios
import ./fixtures {
  add_booked, add_owed, add_relative, add_session, add_three, add_visit, book_adams, booking_of,
  look, session_edit, signed_in,
}
import ./main { play }
import ./moves
import ./outcomes
import ./overview
import ./places
import ./plans
import ./queue
import ./session_sheet { Roll }
import ./sessions
import ./ticks

with scenarios

// Runs both at once, expects just one to be refused, and returns whether the first won.
fn race(
  first: concurrent fn() fails calls.CallError,
  second: concurrent fn() fails calls.CallError,
) -> Bool {
  won = tasks.map_index(2, i => {
    (if i == 0 { first() } else { second() }) catch e {
      expect e.kind is :invalid or e.code == "changed_elsewhere"
      return false
    }

    true
  })

  expect won[0] != won[1]
  won[0]
}

test "a place isn't given at a session that's being canceled" {
  play(() => {
    admin = signed_in("admin")
    session = add_session(admin, 6)
    reyes = add_owed(admin, "Reyes", [session])
    empty = Seen.of(Roll { session_id: session, visit_ids: [] })
    is_given = simulate(
      only: [],
      () => race(
        () => admin.send(Server.places.give(reyes.visit, session, "")),
        () => admin.send(Server.session_sheet.cancel(empty, "Flood")),
      ),
    )

    sheet = admin.send(Server.session_sheet.get(session))
    expect sheet.placed.size == Int(is_given) and (sheet.why_canceled is none) == is_given
  })
}

test "a last place isn't both given and cut" {
  play(() => {
    admin = signed_in("admin")
    session = add_session(admin, 6, places: 2)
    (_, reyes) = (add_booked(admin, "Novak", session), add_owed(admin, "Reyes", [session]))
    cutting = session_edit(admin, session, places: 1)
    is_given = simulate(
      only: [],
      () => race(
        () => admin.send(Server.places.give(reyes.visit, session, "")),
        () => { _ = admin.send(cutting) },
      ),
    )

    listing = admin.send(Server.sessions.list())[0]
    expect (listing.taken, listing.places) == if is_given { (2, 2) } else { (1, 1) }
  })
}

test "a family isn't booked for a session as it takes its tick back" {
  play(() => {
    admin = signed_in("admin")
    session = add_session(admin, 6)
    reyes = add_owed(admin, "Reyes", [session])
    ana = add_relative(admin, reyes.family, "ana")
    is_given = simulate(
      only: [],
      () => race(
        () => admin.send(Server.places.give(reyes.visit, session, "")),
        () => ana.send(Server.ticks.set(session, reyes.family, false)),
      ),
    )

    choice = ana.send(Server.overview.mine())[0].choices[0]
    expect (choice.has_place, choice.is_ticked) == (is_given, is_given)
  })
}

test "a withdrawn visit isn't both reopened and recorded again" {
  play(() => {
    admin = signed_in("admin")
    reyes = add_owed(admin, "Reyes", [])
    admin.send(Server.outcomes.withdraw(reyes.seen(admin), "Wrong deadline"))
    seen = reyes.seen(admin)
    is_reopened = simulate(
      only: [],
      () => race(
        () => admin.send(Server.outcomes.reopen(seen, "It was right")),
        () => { _ = add_visit(admin, reyes.family, due: 25) },
      ),
    )

    expect admin.send(Server.queue.get()).waiting.map(it => it.id == reyes.visit) == [is_reopened]
  })
}

test "a plan isn't given round a place that's being given by hand" {
  play(() => {
    admin = signed_in("admin")
    three = add_three(admin)
    seen = look(admin)
    is_planned = simulate(
      only: [],
      () => race(
        () => admin.send(Server.plans.give(seen)),
        () => admin.send(Server.places.give(three.owed[0].visit, three.sessions[0], "")),
      ),
    )

    expect admin.send(Server.queue.get()).booked.map(it => Text(it.family.name))
      == if is_planned { ["Baker", "Adams", "Cole"] } else { ["Adams"] }
  })
}

test "a visit isn't moved as its place is given back, or as either session is canceled" {
  set_time_limit(2m)
  play(() => {
    scene = book_adams()
    (lee, adams, rival) = (scene.lee, scene.adams, each(0, 1, 2))
    (booking, standing) = (booking_of(lee, adams), adams.seen(lee))
    rolls = [scene.eleventh, scene.fourth].map(id => lee.send(Server.session_sheet.get(id)).roll)
    is_moved = simulate(
      only: [],
      () => race(
        () => lee.send(Server.moves.move(booking, scene.fourth, "")),
        () => if rival == 2 {
          scene.ann.send(Server.outcomes.give_back(standing))
        } else {
          lee.send(Server.session_sheet.cancel(Seen.of(rolls[rival]), "Flood"))
        },
      ),
    )

    taken = lee.send(Server.sessions.list()).map(it => it.taken)
    expect taken == [Int(is_moved), Int(not is_moved and rival == 1), 0]
  })
}
