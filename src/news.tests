import calls
import random
import server/scenarios { PeerResponse, TestClient, checkpoint, kill, set_peer, wait }
import ./fixtures {
  Owed, add_family, add_owed, add_relative, add_session, add_visit, cancel_session, mails_to, march,
  signed_in, subjects, tick,
}
import ./main { play }
import ./outcomes
import ./places
import ./relatives

test "a family's own relatives are told when a visit is owed, booked and called off"
    with scenarios {
  play(() => {
    admin = signed_in("admin")
    (reyes, session) = (add_family(admin, "Reyes"), add_session(admin, 6))
    _ = (add_relative(admin, reyes, "ana"), add_relative(admin, add_family(admin, "Novak"), "nia"))
    admin.send(Server.relatives.invite(reyes, "Mistyped", "stranger@example.com"))
    wait(30s)

    start = checkpoint()
    visit = add_visit(admin, reyes)
    expect mails_to("ana", start)
      == ["You're owed a visit. Please tick the sessions that you can travel to."]

    tick(admin, reyes, [session])
    before_booking = checkpoint()
    admin.send(Server.places.give(visit, session, ""))
    expect mails_to("ana", before_booking)
      == ["A replacement visit has been booked. Please check its day and time."]

    before_canceling = checkpoint()
    cancel_session(admin, session)
    expect mails_to("ana", before_canceling)
      == ["A replacement visit is off. It's still owed to you. Please check before you travel."]
    for name in ["nia", "stranger"] { expect mails_to(name, start).is_empty() }
  })
}

test "a booking's mail that was held up doesn't come after the one that calls it off"
    with scenarios {
  play(() => {
    admin = signed_in("admin")
    session = add_session(admin, 6)
    reyes = add_owed(admin, "Reyes", [session])
    wait(30s)
    _ = add_relative(admin, reyes.family, "ana")
    wait(30s)

    start = checkpoint()
    set_peer("smtp", :down)
    admin.send(Server.places.give(reyes.visit, session, ""))
    wait(30m)
    set_peer("smtp", :ok)
    cancel_session(admin, session)
    wait(30m)
    expect subjects("ana", start)
      == ["A replacement visit has been booked", "A replacement visit is off"]
  })
}

// Takes a step that the visit allows, and returns the subject of the mail that's due for it.
fn take_any_step(liaison: TestClient, owed: Owed, session: Text, coin: Bool) -> Text {
  seen = owed.seen(liaison)
  match seen.value.status {
    :waiting if coin => {
      liaison.send(Server.places.give(owed.visit, session, "Urgent"))
      "A replacement visit has been booked"
    }
    :waiting => {
      liaison.send(Server.outcomes.withdraw(seen, "Released"))
      "A visit is no longer listed as owed"
    }
    :booked(_) => {
      liaison.send(Server.outcomes.take_back(seen, "A mistake"))
      "A replacement visit is off"
    }
    else => {
      liaison.send(Server.outcomes.reopen(seen, "Recalled"))
      "You're owed a visit"
    }
  }
}

test "each relative gets all their news in the order that it happened, whatever the relay does" (
  seed: u32,
) with scenarios {
  set_time_limit(5m)
  play(() => {
    admin = signed_in("admin")
    sessions = [6, 7, 8].map(day => add_session(admin, day))
    (reyes, novak) = (add_owed(admin, "Reyes", sessions), add_owed(admin, "Novak", sessions))
    visits = [
      copy novak,
      copy reyes,
      Owed { ..reyes, visit: add_visit(admin, reyes.family, canceled: 2) },
    ]
    _ = (add_relative(admin, reyes.family, "ana"), add_relative(admin, novak.family, "nia"))
    admin.send(Server.relatives.invite(novak.family, "Ana", "ana@example.com"))
    wait(30s)

    since = checkpoint()
    var rng = random.new(u64(seed)), for_ana = List<Text>(), for_nia = List<Text>()
    for step in 0..10 {
      set_peer("smtp", [PeerResponse.ok, :down, :slow(20s)][rng.below(3)], optional: true)
      which = rng.below(3)
      subject = take_any_step(admin, visits[which], sessions[which], rng.below(2) == 0)
      if which == 0 { for_nia.push(copy subject) }
      for_ana.push(subject)
      wait([0s, 10s, 5m][rng.below(3)])
      if step == 5 {
        kill()
        scenarios.start([])
      }
    }

    set_peer("smtp", :ok, optional: true)
    wait(30m)
    expect (subjects("ana", since), subjects("nia", since)) == (for_ana, for_nia)
  })
}

test "mail that was given up after three days is sent before their next one" with scenarios {
  play(() => {
    admin = signed_in("admin")
    session = add_session(admin, 20)
    reyes = add_owed(admin, "Reyes", [session])
    _ = add_relative(admin, reyes.family, "ana")
    wait(30s)

    since = checkpoint()
    set_peer("smtp", :down)
    lost = [take_any_step(admin, reyes, session, true), take_any_step(admin, reyes, session, true)]
    wait(80h)
    set_peer("smtp", :ok)
    wait(30m)
    expect subjects("ana", since).is_empty()

    latest = take_any_step(admin, reyes, session, false)
    wait(1m)
    expect subjects("ana", since) == lost[..] + [latest]
  })
}

test "news that an older release saved has no time, and counts as late" {
  (nine, untimed) = (march(1).start_of_day() + 9h, News { family_id: "reyes", topic: :booked })
  expect untimed.time() is none and untimed.is_late(nine)

  timed = News { ..untimed, queued_at: nine }
  expect timed.time() == nine and not timed.is_late(nine + 59m) and timed.is_late(nine + 1h)
}
