import test_tabs { css }
import server/scenarios { wait }
import ./fixtures { add_booked, add_owed, add_session, signed_in }
import ./main { play }
import ./outcomes

test "the record has every visit, and marks those that are late" with scenarios, test_tabs {
  play(() => {
    admin = signed_in("admin")
    expect admin.open_tab("/visits").has_text(css("main"), "No visits have been recorded.")
    _ = add_owed(admin, "Adler", [], canceled: 6, due: 1)
    novak = add_owed(admin, "Novak", [], canceled: 27, due: 1)
    admin.send(Server.outcomes.withdraw(novak.seen(admin), "Released"))
    _ = add_booked(admin, "Reyes", add_session(admin, 20))
    _ = add_booked(admin, "Silva", add_session(admin, 21))
    wait(24h)

    tab = admin.open_tab("/visits")
    expect tab.texts(css(".row-link")) == ["Novak", "Silva", "Reyes", "Adler"]
    expect tab.texts(css("tbody .badge"))
      == ["Withdrawn", "Booked", "Late", "Booked", "Waiting", "Late"]
    tab.visit("/visits?filter=stage:booked&sort=family")
    expect tab.texts(css(".row-link")) == ["Reyes", "Silva"]
    tab.visit("/visits?search=silva")
    expect tab.texts(css("tbody td"))[2..]
      == ["Feb 20, 2027", "Mar 20, 2027", "Mar 21, 2027", "Lockdown"]
  })
}

test "a visit can be due today, and the record sorts by deadline either way"
    with scenarios, test_tabs {
  play(() => {
    admin = signed_in("admin")
    _ = add_owed(admin, "Adams", [], due: 1)
    _ = add_owed(admin, "Baker", [], canceled: 10, due: 9)
    _ = add_owed(admin, "Cole", [], canceled: 25, due: 5)
    tab = admin.open_tab("/queue")
    expect tab.has_text(css(".queue li", showing: "Adams"), "Due by Mar 1, 2027 · Due today")

    tab.click("All visits")
    tab.click("Deadline")
    expect tab.texts(css(".row-link")) == ["Adams", "Cole", "Baker"]
    tab.click("Deadline")
    expect tab.texts(css(".row-link")) == ["Baker", "Cole", "Adams"]
  })
}
