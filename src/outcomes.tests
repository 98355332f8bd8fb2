import test_tabs { css }
import server/scenarios { wait }
import ./fixtures {
  add_booked, add_owed, add_relative, add_session, add_visit, mark_as_phoned, names_to_phone,
  signed_in,
}
import ./main { play }
import ./places

with scenarios

test "a family gives a place back, which frees it and leaves their visit owed" with test_tabs {
  play(() => {
    admin = signed_in("admin")
    (sixth, _, _) = (add_session(admin, 6), add_session(admin, 20), add_session(admin, 21))
    (reyes, novak) = (add_booked(admin, "Reyes", sixth), add_owed(admin, "Novak", [sixth], due: 20))
    theirs = add_relative(admin, novak.family, "nia").open_tab("/")
    expect theirs.texts(css(".ticks .status")) == ["Full for now", "After the deadline"]

    home = add_relative(admin, reyes.family, "ana").open_tab("/")
    expect home.texts(css(".headline")) == ["Sat, Mar 6 at 2:00 PM, Hall"]
    home.click("We can't come")
    home.click("Give it back")
    expect home.is_visible("You're owed 1 visit") and home.is_visible("Waiting")
    expect not home.is_checked("Can travel on Sat, Mar 6 at 2:00 PM")
    expect novak.summary(admin).outlook?.prospect == :in_time
  })
}

test "a booked visit is owed until staff confirm it, which they can't do early" {
  play(() => {
    admin = signed_in("admin")
    reyes = add_booked(admin, "Reyes", add_session(admin, 1))
    (seen, took_place) = (reyes.seen(admin), each(true, false))
    expect admin.send(Server.outcomes.confirm(seen, took_place)) fails e
      and e.message == "That session hasn't started yet."

    wait(5h)
    expect reyes.summary(admin).stage is :to_confirm and reyes.summary(admin).is_owed
    expect admin.send(Server.outcomes.give_back(seen)) fails e
      and e.message == "That session has already started."
    admin.send(Server.outcomes.confirm(seen, took_place))
    wait(480h)
    expect reyes.summary(admin).is_owed != took_place
      and reyes.summary(admin).is_overdue != took_place
  })
}

test "an old screen can't give back a place that has been moved since" {
  play(() => {
    admin = signed_in("admin")
    (sixth, ninth) = (add_session(admin, 6), add_session(admin, 9))
    reyes = add_owed(admin, "Reyes", [sixth, ninth])
    admin.send(Server.places.give(reyes.visit, sixth, ""))
    seen = reyes.seen(admin)
    admin.send(Server.outcomes.take_back(seen, "Wrong day"))
    admin.send(Server.places.give(reyes.visit, ninth, ""))
    expect admin.send(Server.outcomes.give_back(seen)) fails e and e.code == "changed_elsewhere"
    expect admin.send(Server.outcomes.withdraw(reyes.seen(admin), "Released")) fails e
      and e.message == "Only a waiting visit can be withdrawn."
  })
}

test "a withdrawn visit can't be reopened once it has been recorded again" {
  play(() => {
    admin = signed_in("admin")
    reyes = add_owed(admin, "Reyes", [], canceled: 20)
    admin.send(Server.outcomes.withdraw(reyes.seen(admin), "Wrong deadline"))
    _ = add_visit(admin, reyes.family, canceled: 20, due: 25)
    expect admin.send(Server.outcomes.reopen(reyes.seen(admin), "Oops")) fails e
      and e.message.contains("already on the record")
  })
}

test "a family isn't told that a session is off while another of their visits is booked for it"
    with test_tabs {
  play(() => {
    admin = signed_in("admin")
    sixth = add_session(admin, 6)
    reyes = add_booked(admin, "Reyes", sixth)
    (ana, urgent) = (
      add_relative(admin, reyes.family, "ana"),
      add_visit(admin, reyes.family, canceled: 2, due: 7),
    )
    admin.send(Server.outcomes.take_back(reyes.seen(admin), "Wrong visit"))
    expect ana.open_tab("/").texts(css(".visit .alert"))
      == ["The replacement on Sat, Mar 6 at 2:00 PM is off: Wrong visit"]

    admin.send(Server.places.give(urgent, sixth, ""))
    home = ana.open_tab("/")
    expect home.texts(css(".headline"))[0] == "Sat, Mar 6 at 2:00 PM, Hall"
    expect home.texts(css(".visit .alert")).is_empty()
  })
}

test "a visit that didn't happen says so in its history, and lists nobody to phone" with test_tabs {
  play(() => {
    admin = signed_in("admin")
    adams = add_booked(admin, "Adams", add_session(admin, 1))
    mark_as_phoned(admin, adams.family)
    wait(5h)
    office = admin.open_tab("/visits/{adams.visit}")
    office.click("Adams didn't have their visit")
    office.click("It's still owed")
    expect office.texts(css(".timeline strong"))[2..]
      == ["The replacement on Mon, Mar 1 at 2:00 PM didn't happen"]
    office.close()

    wait(2h)
    expect names_to_phone(admin).is_empty()
  })
}
