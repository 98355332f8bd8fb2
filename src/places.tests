import tasks
import server/scenarios { wait }
import ./fixtures { add_owed, add_relative, add_session, add_visit, invited, refusal, signed_in }
import ./main { play }
import ./queue
import ./ticks

with scenarios

test "of three liaisons who race for a session's last place, just one gets it" {
  set_time_limit(2m)
  play(() => {
    admin = signed_in("admin")
    session = add_session(admin, 6, places: 2)
    visits =
      ["Adler", "Novak", "Reyes", "Silva"].map(name => add_owed(admin, name, [session]).visit)
    liaisons = ["lee", "mo", "pat"].map(name => invited(name, :liaison).0)
    expect refusal(admin, Server.places.give(visits[0], session, "")) == ""
    simulate(only: [], () => {
      answers = tasks.map_index(
        3,
        i => refusal(liaisons[i], Server.places.give(visits[i + 1], session, "Urgent")),
      )
      full = "That session's last place has been filled."
      expect answers.sorted() == ["", full, full]
    })

    expect admin.send(Server.queue.get()).booked.size == 2
  })
}

test "two liaisons can't give one visit two places" {
  play(() => {
    admin = signed_in("admin")
    sessions = [add_session(admin, 6), add_session(admin, 7)]
    visit = add_owed(admin, "Reyes", sessions).visit
    simulate(only: [], () => {
      answers = tasks.map_index(2, i => refusal(admin, Server.places.give(visit, sessions[i], "")))
      expect answers.sorted() == ["", "That visit is no longer waiting for a place."]
    })
  })
}

test "a place is given once, even if the server crashes or its disk fails" {
  set_time_limit(2m)
  play(() => {
    admin = signed_in("admin")
    session = add_session(admin, 6, places: 3)
    giving = Server.places.give(add_owed(admin, "Reyes", [session]).visit, session, "")
    same_call = admin.with_header("idempotency-key", "first-place")
    _ = simulate(() => same_call.post_call(giving))
    same_call.send(giving)
    expect admin.send(Server.queue.get()).free_places == 2
  })
}

test "a place can't be given out of turn without a reason" {
  play(() => {
    admin = signed_in("admin")
    (sixth, ninth) = (add_session(admin, 6), add_session(admin, 9))
    adler = add_owed(admin, "Adler", [sixth, ninth], canceled: 1)
    _ = add_owed(admin, "Reyes", [sixth])
    expect refusal(admin, Server.places.give(adler.visit, sixth, " "))
      .starts_with("The Reyes family comes first")
    expect refusal(admin, Server.places.give(adler.visit, sixth, "He's being moved on the 8th"))
      == ""
    expect admin.send(Server.queue.get()).waiting[0].outlook?.prospect == :no_room
  })
}

test "only a liaison gives a place, and only one that the family can use" {
  play(() => {
    admin = signed_in("admin")
    (today, sixth, ninth) =
      (add_session(admin, 1), add_session(admin, 6, places: 2), add_session(admin, 9))
    reyes = add_owed(admin, "Reyes", [today, sixth])
    ana = add_relative(admin, reyes.family, "ana")
    for person in [copy ana, invited("olu", :staff).0] {
      expect refusal(person, Server.places.give(reyes.visit, sixth, ""))
        == "Only a family liaison can do that."
    }

    wait(5h)
    expect refusal(admin, Server.places.give(reyes.visit, today, ""))
      == "That session has already started."
    expect refusal(admin, Server.places.give(reyes.visit, ninth, "")).contains("hasn't ticked")
    expect refusal(admin, Server.places.give(reyes.visit, sixth, "")) == ""
    second = add_visit(admin, reyes.family, canceled: 27)
    expect refusal(admin, Server.places.give(second, sixth, "")).contains("already has a place")
    expect ana.send(Server.ticks.set(sixth, reyes.family, false)) fails e
      and e.message.contains("Give its place back")
  })
}

test "a family isn't booked into two rooms at the same time" {
  play(() => {
    admin = signed_in("admin")
    (hall, chapel) = (add_session(admin, 6), add_session(admin, 6, room: "Chapel"))
    reyes = add_owed(admin, "Reyes", [hall, chapel], canceled: 1)
    (second, novak) =
      (add_visit(admin, reyes.family, canceled: 2), add_owed(admin, "Novak", [chapel]))
    warned_of = admin.send(Server.places.offers(reyes.visit))[0].strands
    expect refusal(admin, Server.places.give(reyes.visit, hall, "")) == ""

    expect refusal(admin, Server.places.give(second, chapel, ""))
      == "The family already has a place at that time."
    expect warned_of == ["Reyes"]
    expect refusal(admin, Server.places.give(novak.visit, chapel, "")) == ""
  })
}

test "two liaisons can't put one family in two rooms" {
  set_time_limit(2m)
  play(() => {
    admin = signed_in("admin")
    rooms = [add_session(admin, 6), add_session(admin, 6, room: "Chapel")]
    reyes = add_owed(admin, "Reyes", rooms, canceled: 1)
    visits = [copy reyes.visit, add_visit(admin, reyes.family, canceled: 2)]
    simulate(only: [], () => {
      answers = tasks.map_index(2, i => refusal(admin, Server.places.give(visits[i], rooms[i], "")))
      expect answers.sorted() == ["", "The family already has a place at that time."]
    })
  })
}
