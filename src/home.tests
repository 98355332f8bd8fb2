// The screen of a relative who is in several families.
import test_tabs { css }
import server/scenarios
import ./account { signed_in }
import ./fixtures { add_owed, add_relative, add_session }
import ./main { play }
import ./overview
import ./places
import ./relatives
import ./session_sheet { cancel_session }

with scenarios, test_tabs

test "a relative in two families sees both one's booking and the other's warning as they arrive" {
  play(() => {
    admin = signed_in("admin")
    (fourth, eleventh) = (add_session(admin, 4, places: 3), add_session(admin, 11, places: 3))
    (adams, cole) =
      (add_owed(admin, "Adams", [fourth, eleventh]), add_owed(admin, "Cole", [fourth, eleventh]))
    (ann, al) = (add_relative(admin, adams.family, "ann"), add_relative(admin, adams.family, "al"))
    admin.send(Server.relatives.invite(cole.family, "ann", "ann@example.com"))
    admin.send(Server.places.give(adams.visit, eleventh, ""))
    admin.send(Server.places.give(cole.visit, fourth, ""))
    cancel_session(admin, fourth)

    home = ann.open_tab("/")
    expect home.texts(css(".visit .alert"))
      == ["The replacement on Thu, Mar 4 at 2:00 PM is off: Flood"]
    expect home.texts(css("h1")) == ["You're owed 2 visits"]
    expect home.texts(css(".visit .whose")) == ["Visiting Sam Cole", "Visiting Sam Adams"]
    expect home.has_text(css(".visit", showing: "Sam Cole"), "Mar 4 at 2:00 PM is off")
    for shown in ["Booked", "Thu, Mar 11 at 2:00 PM, Hall"] {
      expect home.has_text(css(".visit", showing: "Sam Adams"), shown)
    }

    expect home.texts(css("[role=tabpanel] h3")) == ["The Adams family's ticks"]
    home.click("Sam Cole")
    expect home.texts(css("[role=tabpanel] h3")) == ["The Cole family's ticks"]
    home.click("Can travel on Thu, Mar 11 at 2:00 PM")
    expect ann.send(Server.overview.mine()).map(it => it.choices[0].is_ticked) == [true, false]

    alone = al.open_tab("/")
    expect alone.texts(css("h1, .facts")) == ["You're owed 1 visit", "Visiting Sam Adams (Adams1)"]
    expect alone.count(css(".whose, [role=tab]")) == 0
    for secret in ["Cole", cole.family, cole.visit] {
      expect not alone.received_text().contains(secret)
    }
  })
}
