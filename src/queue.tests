import test_tabs { css }
import time { TimeOfDay }
import server/scenarios { becomes_true, wait }
import ./fixtures { add_booked, add_owed, add_session, invited, march, signed_in, two_pm }
import ./main { play }
import ./places
import ./sessions { NewSession }

with scenarios

test "staff start at the queue, which is empty on a new server" with test_tabs {
  play(() => {
    tab = signed_in("admin").open_tab("/")
    expect tab.address() == "/queue" and tab.is_visible("Nobody is waiting for a place.")
    expect tab.texts(css(".stats dd")) == ["0", "0", "0", "0"]
  })
}

test "the queue goes by chances and then by age, and is counted again as days pass" with test_tabs {
  play(() => {
    admin = signed_in("admin")
    (second, sixth, ninth) =
      (add_session(admin, 2), add_session(admin, 6, places: 2), add_session(admin, 9, places: 4))
    _ = add_owed(admin, "Adler", [second, sixth, ninth], canceled: 1)
    _ = add_owed(admin, "Novak", [sixth, ninth], canceled: 20, due: 6)
    _ = add_owed(admin, "Reyes", [second, ninth], canceled: 13, due: 2)
    _ = add_owed(admin, "Silva", [], canceled: 27)

    tab = admin.open_tab("/queue")
    expect tab.texts(css(".who"))
      == ["Silva family", "Reyes family", "Novak family", "Adler family"]
    expect tab.texts(css(".whole")) == [27, 13, 20, 1].map(day => "Canceled Feb {day}, 2027")
    expect tab.texts(css(".turn")) == ["1", "2", "3", "4"]
    expect tab.texts(css(".chances")) == ["0 chances", "1 chance", "1 chance", "3 chances"]
    expect tab.texts(css(".stats dd")) == ["4", "4", "0", "7"]
    tab.close()

    wait(48h)
    later = admin.open_tab("/queue")
    expect later.texts(css(".who"))
      == ["Reyes family", "Silva family", "Novak family", "Adler family"]
    expect later.texts(css(".prospect")) == [
      "Can only come after the deadline",
      "No upcoming session ticked",
      "Can come on Mar 6",
      "Can come on Mar 6 or Mar 9",
    ]
    expect later.texts(css(".deadline"))[0] == "Due by Mar 2, 2027 · 1 day overdue"
    expect later.texts(css(".stats dd")) == ["4", "4", "1", "6"]
  })
}

test "the queue names each day once, and its way to a family's ticks is a button" with test_tabs {
  play(() => {
    admin = signed_in("admin")
    sixth = [add_session(admin, 6), add_session(admin, 6, room: "Chapel")]
    _ = add_owed(
      admin,
      "Novak",
      sixth[..] + [add_session(admin, 9), add_session(admin, 6, hour: 10)],
    )

    tab = invited("olu", :staff).0.open_tab("/queue")
    expect tab.texts(css(".chances")) == ["4 chances"]
    expect tab.texts(css(".prospect")) == ["Can come on Mar 6 or Mar 9"]
    expect tab.attribute("See their ticks", "class") == "button"
  })
}

test "the suggested place spares another family's last chance" with test_tabs {
  play(() => {
    admin = signed_in("admin")
    (sixth, ninth) = (add_session(admin, 6), add_session(admin, 9, places: 3))
    _ = add_owed(admin, "Novak", [sixth, ninth], due: 2)
    _ = add_owed(admin, "Reyes", [sixth])
    expect not invited("olu", :staff).0.open_tab("/queue").is_visible("Give Novak a place")

    tab = invited("lee", :liaison).0.open_tab("/queue")
    tab.click("Give Novak a place")
    expect tab.texts(css(".offers small")) == ["Hall · 1 place free", "Hall · 3 places free"]
    expect tab.texts(css(".caution"))
      == ["After their deadline", "Takes the last chance from Reyes", "After their deadline"]
    expect tab.is_checked("Tue, Mar 9 at 2:00 PM")
    tab.set_network(each(:ok, :lost_reply(1)))
    tab.click("Give this place")
    expect becomes_true(45s, () => tab.is_visible("The Novak family has a place."))
    expect tab.texts(css(".queue .who")) == ["Reyes family"]
    expect tab.texts(css(".booked a")) == ["Novak family", "Tue, Mar 9 at 2:00 PM"]
    expect tab.texts(css(".stats dd")) == ["2", "1", "0", "3"]
  })
}

test "the liaison who loses a race for the last place is told so" with test_tabs {
  play(() => {
    admin = signed_in("admin")
    sixth = add_session(admin, 6)
    _ = (add_owed(admin, "Novak", [sixth]), add_owed(admin, "Reyes", [sixth]))
    (slow, quick) = (admin.open_tab("/queue"), invited("lee", :liaison).0.open_tab("/queue"))
    slow.click("Give Novak a place")
    quick.click("Give Reyes a place")
    expect quick.is_visible("Goes ahead of Novak")
    quick.type("Why go out of turn?", "A funeral")

    slow.set_network(:late_request(2s))
    slow.click("Give this place")
    quick.click("Give this place")
    expect becomes_true(10s, () => slow.is_visible("That session's last place has been filled."))
    expect quick.texts(css(".booked .who")) == ["Reyes family"]
    expect quick.texts(css(".prospect")) == ["No room at the sessions they ticked"]
  })
}

test "booked visits are listed by their sessions, and can still be overdue" with test_tabs {
  play(() => {
    admin = signed_in("admin")
    (sixth, ninth) = (add_session(admin, 6), add_session(admin, 9))
    (novak, reyes) =
      (add_owed(admin, "Novak", [ninth], due: 1), add_owed(admin, "Reyes", [sixth], due: 6))
    expect not admin.send(Server.places.offers(reyes.visit))[0].is_late
    admin.send(Server.places.give(novak.visit, ninth, ""))
    admin.send(Server.places.give(reyes.visit, sixth, ""))
    wait(24h)

    tab = admin.open_tab("/queue")
    expect tab.texts(css(".booked .who")) == ["Reyes family", "Novak family"]
    expect tab.texts(css(".stats dd")) == ["2", "0", "1", "0"]
    tab.click(css(".booked .who", text: "Novak family"))
    expect tab.is_visible("This is after the deadline.")
    tab.visit("/visits/{reyes.visit}")
    expect not tab.is_visible("This is after the deadline.")
  })
}

test "of two replacements on one day, the morning's is listed first" {
  play(() => {
    admin = signed_in("admin")
    morning = NewSession {
      date: march(6),
      start: TimeOfDay { ..two_pm, hour: 10 },
      room: "Hall",
      places: 1,
    }

    _ = add_booked(admin, "Novak", add_session(admin, 6))
    _ = add_booked(admin, "Reyes", admin.send(Server.sessions.add(morning))[0])
    expect admin.send(Server.queue.get()).booked.map(it => Text(it.family.name))
      == ["Reyes", "Novak"]
  })
}

test "a place that would cost more than three families names two, and counts the rest"
    with test_tabs {
  play(() => {
    admin = signed_in("admin")
    fourth = add_session(admin, 4)
    for i, name in ["Adams", "Baker", "Cole", "Dunn", "Evans"] {
      _ = add_owed(admin, name, [fourth], canceled: 1 + i)
    }

    tab = admin.open_tab("/queue")
    tab.click("Give Evans a place")
    expect tab.texts(css(".offers .caution")) == [
      "Goes ahead of Adams, Baker, and 2 others",
      "Takes the last chance from Adams, Baker, and 2 others",
    ]
  })
}
