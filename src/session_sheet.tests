import test_tabs { css }
import server/scenarios { TestClient, becomes_true, checkpoint, kill, start, wait }
import ./fixtures {
  add_booked, add_owed, add_relative, add_session, cancel_session, february, invited, mails_to,
  march, names_to_phone, session_edit, signed_in, tick,
}
import ./main { play }
import ./outcomes
import ./places
import ./queue

with scenarios

test "a liaison fills a session from its own line" with test_tabs {
  play(() => {
    admin = signed_in("admin")
    (sixth, ninth) = (add_session(admin, 6, places: 4), add_session(admin, 9))
    _ = (
      add_owed(admin, "Adler", [sixth, ninth]),
      add_owed(admin, "Novak", [ninth]),
      add_owed(admin, "Reyes", [sixth]),
    )
    tab = admin.open_tab("/sessions/{sixth}")
    expect tab.texts(css(".queue .who")) == ["Reyes family", "Adler family"]
    tab.click("Give Reyes a place")
    tab.click("Give this place")
    expect tab.texts(css(".roll .who")) == ["Reyes family"]
      and tab.texts(css(".queue .who")) == ["Adler family"]

    tab.click("Sessions")
    expect tab.texts(css(".tile small"))
      == ["Hall · 3 of 4 places free", "Hall · 1 of 1 place free"]
    expect tab.count(css(`progress[value="1"][max="4"]`)) == 1

    // The sixth would be suggested, but the liaison is filling the ninth.
    tab.click("Tue, Mar 9 at 2:00 PM")
    tab.click("Give Adler a place")
    expect tab.texts(css(".offers .tile:has(:checked) strong")) == ["Tue, Mar 9 at 2:00 PM"]
  })
}

test "a canceled replacement keeps its original date, and so its turn" with test_tabs {
  play(() => {
    admin = signed_in("admin")
    (sixth, ninth) = (add_session(admin, 6), add_session(admin, 9))
    _ = add_owed(admin, "Novak", [ninth], canceled: 27)
    reyes = add_booked(admin, "Reyes", sixth)
    tick(admin, reyes.family, [ninth])
    home = add_relative(admin, reyes.family, "ana").open_tab("/")

    office = invited("olu", :staff).0.open_tab("/sessions/{sixth}")
    office.click("Cancel this session")
    office.type("Reason", "Flood")
    office.click("Cancel it")
    expect office.is_visible("This session was canceled: Flood")
    expect office.texts(css(".roll .who")) == ["Reyes family"]
    expect becomes_true(15s, () => home.is_visible("1 chance before the deadline"))
    expect home.is_visible("The replacement on Sat, Mar 6 at 2:00 PM is off: Flood")

    kill()
    start([])
    first = admin.send(Server.queue.get()).waiting[0]
    expect (first.id, first.original_date, first.deadline) == (reyes.visit, february(20), march(20))
    expect admin.send(Server.places.give(reyes.visit, sixth, "")) fails e
      and e.message == "That session has been canceled."
  })
}

test "a session isn't canceled over a booking that the person hasn't seen, or a visit that took place" {
  play(() => {
    admin = signed_in("admin")
    today = add_session(admin, 1, places: 2)
    seen = Seen.of(admin.send(Server.session_sheet.get(today)).roll)
    (novak, reyes) = (add_booked(admin, "Novak", today), add_booked(admin, "Reyes", today))
    expect admin.send(Server.session_sheet.cancel(seen, "Flood")) fails e
      and e.code == "changed_elsewhere"

    wait(5h)
    admin.send(Server.outcomes.confirm(reyes.seen(admin), true))
    expect cancel_session(admin, today) fails e and e.message.contains("A visit took place")
    expect novak.summary(admin).stage is :to_confirm
  })
}

test "a session's places can't be cut below those that are taken" {
  play(() => {
    admin = signed_in("admin")
    id = add_session(admin, 6, places: 3)
    _ = (add_booked(admin, "Novak", id), add_booked(admin, "Reyes", id))
    expect admin.send(session_edit(admin, id, places: 1)) fails e
      and e.message == "2 families already have a place here."
    _ = admin.send(session_edit(admin, id, places: 2))
  })
}

test "after a session, staff say who had their visit" with test_tabs {
  play(() => {
    admin = signed_in("admin")
    today = add_session(admin, 1, places: 2)
    _ = (add_booked(admin, "Novak", today), add_booked(admin, "Reyes", today))
    wait(5h)
    tab = invited("olu", :staff).0.open_tab("/sessions/{today}")
    tab.click("Novak had their visit")
    tab.click("Reyes didn't have their visit")
    tab.click("It's still owed")
    expect tab.is_visible("Hall · 1 of 2 places filled · 2027")
    tab.click("Queue")
    expect tab.texts(css(".who")) == ["Reyes family"]
  })
}

test "staff see each change to a session's places, newest first" with test_tabs {
  play(() => {
    (admin, (lee, _)) = (signed_in("admin"), invited("lee", :liaison))
    (fourth, fifth) = (add_session(admin, 4), add_session(admin, 5))
    office = lee.open_tab("/sessions/{fourth}")
    for (field, typed) in [("Places", "2"), ("Places", "1"), ("Room", "Chapel")] {
      wait(10m)
      office.click("Edit")
      office.type(field, typed)
      office.click("Save")
    }

    tab = admin.open_tab("/sessions/{fourth}")
    expect tab.texts(css(".timeline strong"))
      == ["Lowered from 2 to 1 place", "Raised from 1 to 2 places"]
    expect tab.texts(css(".timeline small"))
      == ["Mar 1, 2027, 9:20 AM · lee", "Mar 1, 2027, 9:10 AM · lee"]
    expect admin.open_tab("/sessions/{fifth}").count(css(".timeline")) == 0
  })
}

test "a renamed room is shown to its families, and isn't news or a change of places"
    with test_tabs {
  play(() => {
    admin = signed_in("admin")
    fourth = add_session(admin, 4)
    adams = add_owed(admin, "Adams", [fourth])
    ann = add_relative(admin, adams.family, "ann")
    wait(30s)
    since = checkpoint()
    admin.send(Server.places.give(adams.visit, fourth, ""))
    booked = "A replacement visit has been booked. Please check its day and time."
    expect mails_to("ann", since) == [booked]

    _ = admin.send(session_edit(admin, fourth, room: "Annex"))
    home = ann.open_tab("/")
    expect home.texts(css(".headline")) == ["Thu, Mar 4 at 2:00 PM, Annex"]
    home.close()

    wait(2h)
    expect mails_to("ann", since) == [booked] and names_to_phone(admin).is_empty()
    office = admin.open_tab("/sessions/{fourth}")
    expect office.is_visible("Annex · 0 of 1 place free") and office.count(css(".timeline")) == 0
  })
}
