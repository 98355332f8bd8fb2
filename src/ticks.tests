import test_tabs { css }
import server/scenarios { becomes_true, wait }
import ./fixtures {
  add_family, add_relative, add_session, add_visit, cancel_session, invited, signed_in, tick,
}
import ./main { play }

with scenarios

const saturday = "Can travel on Sat, Mar 6 at 2:00 PM"

test "a relative's tick reaches staff, who can change it for them" with test_tabs {
  play(() => {
    admin = signed_in("admin")
    (reyes, novak) = (add_family(admin, "Reyes"), add_family(admin, "Novak"))
    _ = (add_session(admin, 9), add_session(admin, 6))
    (home, office) =
      (add_relative(admin, reyes, "ana").open_tab("/"), admin.open_tab("/families/{reyes}"))
    expect home.texts(css(".ticks strong")) == ["Sat, Mar 6 at 2:00 PM", "Tue, Mar 9 at 2:00 PM"]
    home.click(saturday)
    expect becomes_true(15s, () => office.is_checked(saturday))
    expect not admin.open_tab("/families/{novak}").is_checked(saturday)
    office.click(saturday)
    expect becomes_true(15s, () => not home.is_checked(saturday))
  })
}

test "a tick that can't be saved goes back, and says so" with test_tabs {
  play(() => {
    admin = signed_in("admin")
    _ = add_session(admin, 6)
    home = add_relative(admin, add_family(admin, "Reyes"), "ana").open_tab("/")
    home.set_network(:offline)
    home.click(saturday)
    expect home.is_checked(saturday)
    wait(1m)
    expect not home.is_checked(saturday) and home.has_text(css("body"), "can't be reached")
  })
}

test "nobody ticks for another family, or for a session that has started" {
  play(() => {
    admin = signed_in("admin")
    (reyes, novak, today) =
      (add_family(admin, "Reyes"), add_family(admin, "Novak"), add_session(admin, 1))
    ana = add_relative(admin, reyes, "ana")
    expect ana.send(Server.ticks.set(today, novak, true)) fails e and e.kind is :not_found
    wait(5h)
    expect ana.send(Server.ticks.set(today, reyes, true)) fails e
      and e.message == "That session has already started."
  })
}

test "a session is only marked as late if it's too late for all of a family's visits"
    with test_tabs {
  play(() => {
    admin = signed_in("admin")
    reyes = add_family(admin, "Reyes")
    _ = (add_visit(admin, reyes, canceled: 6, due: 5), add_visit(admin, reyes, due: 9))
    _ = (add_session(admin, 6), add_session(admin, 10))
    expect admin.open_tab("/families/{reyes}").texts(css(".ticks .status"))
      == ["After the deadline"]
  })
}

test "a canceled session isn't offered, and can't be ticked from an old screen" with test_tabs {
  play(() => {
    admin = signed_in("admin")
    (reyes, sixth) = (add_family(admin, "Reyes"), add_session(admin, 6))
    ana = add_relative(admin, reyes, "ana")
    cancel_session(admin, sixth)
    expect ana.open_tab("/").is_visible("No spare sessions are listed at the moment.")
    expect ana.send(Server.ticks.set(sixth, reyes, true)) fails e
      and e.message == "That session has been canceled."
  })
}

test "staff see the ticks that staff changed, newest first, and relatives don't" with test_tabs {
  set_time_limit(2m)
  play(() => {
    (admin, (lee, _)) = (signed_in("admin"), invited("lee", :liaison))
    (eze, fourth) = (add_family(admin, "Eze"), add_session(admin, 4))
    ebo = add_relative(admin, eze, "ebo")
    tick(ebo, eze, [fourth])
    tick(admin, add_family(admin, "Cole"), [fourth])

    office = lee.open_tab("/families/{eze}")
    expect office.count(css(".timeline")) == 0
    for _ in 0..2 {
      wait(10m)
      office.click("Can travel on Thu, Mar 4 at 2:00 PM")
    }

    tick(admin, eze, [fourth])  // This changes nothing.
    tab = admin.open_tab("/families/{eze}")
    expect tab.texts(css(".timeline strong"))
      == ["Ticked Thu, Mar 4 at 2:00 PM, Hall", "Unticked Thu, Mar 4 at 2:00 PM, Hall"]
    expect tab.texts(css(".timeline small"))
      == ["Mar 1, 2027, 9:20 AM · lee", "Mar 1, 2027, 9:10 AM · lee"]
    expect ebo.send(Server.ticks.changes(eze)) fails e and e.kind is :forbidden
  })
}
