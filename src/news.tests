import server/scenarios { Checkpoint, checkpoint, last_as_reply, wait }
import ./account { signed_in }
import ./fixtures { add_family, add_relative, add_session, add_visit, tick }
import ./main { play }
import ./places
import ./relatives
import ./session_sheet { cancel_session }

// Expects one mail to have reached them, and returns its first line.
fn only_mail(name: Str, since: Checkpoint) -> Text {
  wait(30s)
  sent = since.outgoing_calls("MAIL {name}@example.com")
  expect sent.size == 1
  last_as_reply(sent).body.lines()[0]
}

test "a family's own relatives are told when a visit is owed, booked and called off"
    with scenarios {
  play(() => {
    admin = signed_in("admin")
    (reyes, session) = (add_family(admin, "Reyes"), add_session(admin, 6))
    _ = (add_relative(admin, reyes, "ana"), add_relative(admin, add_family(admin, "Novak"), "nia"))
    admin.send(Server.relatives.invite(reyes, "Mistyped", "stranger@example.com"))
    wait(30s)

    start = checkpoint()
    visit = add_visit(admin, reyes)
    expect only_mail("ana", start).starts_with("You're owed a visit.")

    tick(admin, reyes, [session])
    before_booking = checkpoint()
    admin.send(Server.places.give(visit, session, ""))
    expect only_mail("ana", before_booking).starts_with("A replacement visit has been booked.")

    before_canceling = checkpoint()
    cancel_session(admin, session)
    expect only_mail("ana", before_canceling).starts_with("A replacement visit is off.")
    for name in ["nia", "stranger"] {
      expect start.outgoing_calls("MAIL {name}@example.com").is_empty()
    }
  })
}
