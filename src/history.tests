import test_tabs { BrowserTab, css }
import server/scenarios { wait }
import ./fixtures { add_booked, add_owed, add_relative, add_session, signed_in }
import ./main { play }
import ./places

with scenarios

fn give_reason(tab: BrowserTab, button: Str, reason: Str, accept: Str) {
  tab.click(button)
  tab.type("Reason", reason)
  tab.click(accept)
}

test "each step that a liaison takes is shown in the visit's history" with test_tabs {
  play(() => {
    admin = signed_in("admin")
    reyes = add_booked(admin, "Reyes", add_session(admin, 1))
    tab = admin.open_tab("/visits/{reyes.visit}")
    give_reason(tab, "Take the place back", "Wrong family", "Take it back")
    give_reason(tab, "Withdraw this visit", "Released", "Withdraw it")
    give_reason(tab, "Reopen this visit", "Not released", "Reopen it")
    tab.click("Give Reyes a place")
    tab.click("Give this place")
    wait(5h + 5m)
    tab.click("Reyes had their visit")

    session = "Mon, Mar 1 at 2:00 PM"
    expect tab.texts(css(".timeline strong")) == [
      "Recorded as owed",
      "Given a place on {session}",
      "The prison took back the place on {session}",
      "Withdrawn",
      "Reopened, and owed again",
      "Given a place on {session}",
      "Made up on {session}",
    ]
    expect tab.texts(css("q")) == ["Wrong family", "Released", "Not released"]

    home = add_relative(admin, reyes.family, "ana").open_tab("/")
    expect home.is_visible("No visits are owed to you") and home.is_visible("Made up")
  })
}

test "a relative sees their own history, without staff's names or why they went out of turn" {
  play(() => {
    admin = signed_in("admin")
    sixth = add_session(admin, 6)
    (novak, reyes) = (add_owed(admin, "Novak", [sixth]), add_owed(admin, "Reyes", [sixth]))
    admin.send(Server.places.give(reyes.visit, sixth, "Novak is in hospital"))
    ana = add_relative(admin, reyes.family, "ana")

    asking = Server.history.of_visit(reyes.visit)
    (full, own) = (admin.send(asking).entries[1], ana.send(asking).entries[1])
    expect full.who == "Admin" and full.note == "Novak is in hospital"
    expect own == Entry { ..full, who: "", note: "" }
    expect ana.send(Server.history.of_visit(novak.visit)) fails e and e.kind is :not_found
  })
}
