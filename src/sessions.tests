import test_tabs { css }
import server/scenarios { kill, start, wait }
import ./fixtures { add_session, cancel_session, february, march, signed_in, two_pm }
import ./main { play }

with scenarios

test "staff list a weekly session, and change one week's places" with test_tabs {
  play(() => {
    tab = signed_in("admin").open_tab("/sessions")
    expect tab.is_visible("There are no upcoming sessions.")
    tab.click("List a session")
    tab.type("Day", "2027-02-27")
    tab.type("Places", "3")
    tab.type("Weeks in a row", "2")
    tab.click("List it")
    expect tab.is_visible("That time has already passed.")
    tab.type("Day", "2028-03-07")
    tab.click("List it")
    expect tab.is_visible("Sessions can be listed up to 300 days ahead.")
    tab.type("Day", "2027-03-07")
    tab.click("List it")
    expect tab.texts(css(".tile strong")) == ["Sun, Mar 7 at 2:00 PM", "Sun, Mar 14 at 2:00 PM"]

    tab.click("Sun, Mar 14 at 2:00 PM")
    tab.click("Edit")
    tab.type("Places", "1")
    tab.click("Save")
    tab.click("Sessions")
    expect tab.texts(css(".tile strong + small"))
      == ["Visits hall · 3 of 3 places free", "Visits hall · 1 of 1 place free"]
  })
}

test "a room isn't listed twice for the same time" {
  play(() => {
    admin = signed_in("admin")
    _ = add_session(admin, 6)
    expect add_session(admin, 6) fails e
      and e.message == "That room already has a session at that time."
  })
}

test "if one week's room is taken, however it's typed, none of the weeks is listed" {
  play(() => {
    admin = signed_in("admin")
    eleventh = add_session(admin, 11)
    weekly = NewSession { date: march(4), start: two_pm, room: "HALL", places: 1, weeks: 3 }
    expect admin.send(Server.sessions.add(weekly)) fails e
      and e.message == "That room already has a session at that time."
    expect admin.send(Server.sessions.list()).map(it => it.slot.id) == [eleventh]
  })
}

test "a session starts by the prison's clock" {
  play(() => {
    kill()
    start(["TZ=EAT-3"])  // It's now just after 12:00 there.
    admin = signed_in("admin")
    _ = add_session(admin, 1)
    wait(110m)
    expect admin.send(Server.sessions.list())[0].slot.phase is :upcoming
    wait(10m)
    expect admin.send(Server.sessions.list())[0].slot.phase is :started
  })
}

test "upcoming, past and canceled sessions are listed apart, nearest first" with test_tabs {
  play(() => {
    admin = signed_in("admin")
    for day in [1, 2, 9] { _ = add_session(admin, day) }
    cancel_session(admin, add_session(admin, 6))
    wait(48h)
    tab = admin.open_tab("/sessions")
    expect tab.texts(css(".tile strong")) == ["Tue, Mar 9 at 2:00 PM"]
    tab.click("Past")
    expect tab.texts(css(".tile strong")) == ["Tue, Mar 2 at 2:00 PM", "Mon, Mar 1 at 2:00 PM"]
    tab.click("Canceled")
    expect tab.texts(css(".tile strong")) == ["Sat, Mar 6 at 2:00 PM"]
  })
}

test "a session can be listed 300 days ahead by the prison's calendar, and no more" {
  play(() => {
    // It's now March 1 in UTC, and still February 28 in Hawaii.
    (zone, today) = each(("TZ=UTC0", march(1)), ("TZ=HST10", february(28)))
    kill()
    start([zone])
    admin = signed_in("admin")
    for days in [300, 301] {
      date = today.plus_days(days) else panic("it's this year")
      listing = Server.sessions.add(NewSession { date, start: two_pm, room: "Hall", places: 1 })
      expect admin.post_call(listing).status() == if days == 300 { 200 } else { 400 }
    }
  })
}
