import server/scenarios { Checkpoint, checkpoint, last_as_reply, set_peer, wait }
import ./account { signed_in }
import ./fixtures { add_family, add_owed, add_relative, add_session, add_visit, tick }
import ./main { play }
import ./places
import ./relatives
import ./session_sheet { cancel_session }

// Expects one mail to have reached them, and returns its first line.
fn only_mail(name: Str, since: Checkpoint) -> Text {
  wait(30s)
  sent = since.outgoing_calls("MAIL {name}@example.com")
  expect sent.size == 1
  last_as_reply(sent).body.lines()[0]
}

test "a family's own relatives are told when a visit is owed, booked and called off"
    with scenarios {
  play(() => {
    admin = signed_in("admin")
    (reyes, session) = (add_family(admin, "Reyes"), add_session(admin, 6))
    _ = (add_relative(admin, reyes, "ana"), add_relative(admin, add_family(admin, "Novak"), "nia"))
    admin.send(Server.relatives.invite(reyes, "Mistyped", "stranger@example.com"))
    wait(30s)

    start = checkpoint()
    visit = add_visit(admin, reyes)
    expect only_mail("ana", start).starts_with("You're owed a visit.")

    tick(admin, reyes, [session])
    before_booking = checkpoint()
    admin.send(Server.places.give(visit, session, ""))
    expect only_mail("ana", before_booking).starts_with("A replacement visit has been booked.")

    before_canceling = checkpoint()
    cancel_session(admin, session)
    expect only_mail("ana", before_canceling).starts_with("A replacement visit is off.")
    for name in ["nia", "stranger"] {
      expect start.outgoing_calls("MAIL {name}@example.com").is_empty()
    }
  })
}

fn subjects(name: Str, since: Checkpoint) -> List<Text> {
  since.outgoing_calls("MAIL {name}@example.com").map(mail => mail.header("subject"))
}

test "a booking's mail that was held up doesn't come after the one that calls it off"
    with scenarios {
  play(() => {
    admin = signed_in("admin")
    session = add_session(admin, 6)
    reyes = add_owed(admin, "Reyes", [session])
    wait(30s)
    _ = add_relative(admin, reyes.family, "ana")
    wait(30s)

    start = checkpoint()
    set_peer("smtp", :down)
    admin.send(Server.places.give(reyes.visit, session, ""))
    wait(30m)
    set_peer("smtp", :ok)
    cancel_session(admin, session)
    wait(30m)
    expect subjects("ana", start)
      == ["A replacement visit has been booked", "A replacement visit is off"]
  })
}
