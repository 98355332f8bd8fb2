// The screen of a relative who is in several families.
import test_tabs { css }
import server/scenarios { TestClient, becomes_true }
import ./families { Details }
import ./fixtures {
  Owed, add_family, add_owed, add_relative, add_session, add_visit, cancel_session, signed_in, tick,
}
import ./main { play }
import ./outcomes
import ./overview
import ./places
import ./relatives

with scenarios, test_tabs

test "a relative in two families sees both one's booking and the other's warning as they arrive" {
  play(() => {
    admin = signed_in("admin")
    (fourth, eleventh) = (add_session(admin, 4, places: 3), add_session(admin, 11, places: 3))
    (adams, cole) =
      (add_owed(admin, "Adams", [fourth, eleventh]), add_owed(admin, "Cole", [fourth, eleventh]))
    (ann, al) = (add_relative(admin, adams.family, "ann"), add_relative(admin, adams.family, "al"))
    admin.send(Server.relatives.invite(cole.family, "ann", "ann@example.com"))
    admin.send(Server.places.give(adams.visit, eleventh, ""))
    admin.send(Server.places.give(cole.visit, fourth, ""))
    cancel_session(admin, fourth)

    home = ann.open_tab("/")
    expect home.texts(css(".visit .alert"))
      == ["The replacement on Thu, Mar 4 at 2:00 PM is off: Flood"]
    expect home.texts(css("h1")) == ["You're owed 2 visits"]
    expect home.texts(css(".visit .whose")) == ["Visiting Sam Cole", "Visiting Sam Adams"]
    expect home.has_text(css(".visit", showing: "Sam Cole"), "Mar 4 at 2:00 PM is off")
    for shown in ["Booked", "Thu, Mar 11 at 2:00 PM, Hall"] {
      expect home.has_text(css(".visit", showing: "Sam Adams"), shown)
    }

    expect home.texts(css("[role=tabpanel] h3")) == ["The Adams family's ticks"]
    home.click("Sam Cole")
    expect home.texts(css("[role=tabpanel] h3")) == ["The Cole family's ticks"]
    home.click("Can travel on Thu, Mar 11 at 2:00 PM")
    expect ann.send(Server.overview.mine()).map(it => it.choices[0].is_ticked) == [true, false]

    alone = al.open_tab("/")
    expect alone.texts(css("h1, .facts")) == ["You're owed 1 visit", "Visiting Sam Adams (Adams1)"]
    expect alone.count(css(".whose, [role=tab]")) == 0
    for secret in ["Cole", cole.family, cole.visit] {
      expect not alone.received_text().contains(secret)
    }
  })
}

table Fate  | shown: Str {
  waiting   | "Waiting"
  booked    | "Booked"
  canceled  | "is off: Flood"
  taken     | "is off: A mistake"
  withdrawn | "Withdrawn"
}

type Whose = Int where 0 <= it <= 2

const names: List<Text> = ["Adams", "Baker", "Cole"]

// Records a visit for a day in February, and books any replacement for that day in March.
fn add_with_fate(admin: TestClient, family: Text, day: Int, fate: Fate) {
  owed = Owed { family, visit: add_visit(admin, family, canceled: day) }
  session = add_session(admin, day)
  tick(admin, family, [session])
  if fate is :booked | :canceled | :taken {
    admin.send(Server.places.give(owed.visit, session, "Urgent"))
  }

  match fate {
    :canceled => cancel_session(admin, session)
    :taken => admin.send(Server.outcomes.take_back(owed.seen(admin), "A mistake"))
    :withdrawn => admin.send(Server.outcomes.withdraw(owed.seen(admin), "Released"))
    :waiting | :booked => {}
  }
}

test "whatever a relative is mailed about is on their screen, with its prisoner, under any tab" (
  visits: [(Whose, Fate); 5],
) {
  set_time_limit(2m)
  play(() => {
    admin = signed_in("admin")
    families = names.map(name => add_family(admin, name))
    ann = add_relative(admin, families[0], "ann")
    for id in families[1..] {
      admin.send(Server.relatives.invite(id, "ann", "ann@example.com"))
    }

    for i, (whose, fate) in visits { add_with_fate(admin, families[whose], 2 + i, fate) }

    home = ann.open_tab("/")
    for name in names {
      expect home.count(css(".visit")) == visits.size
      for i, (whose, fate) in visits {
        card = css(".visit", showing: "For the visit of Feb {2 + i},")
        expect home.has_text(card, "Sam {names[whose]}") and home.has_text(card, fate.shown)
      }

      home.click("Sam {name}")
    }
  })
}

test "two households of one prisoner are told apart, and joining a third doesn't change the tab" {
  play(() => {
    admin = signed_in("admin")
    session = add_session(admin, 4)
    (early, adams) = (add_family(admin, "Early"), add_owed(admin, "Adams", []))
    cole = admin.send(Server.families.add(Details { ..adams.summary(admin).family, name: "Cole" }))

    _ = add_visit(admin, cole)
    ann = add_relative(admin, adams.family, "ann")
    admin.send(Server.relatives.invite(cole, "ann", "ann@example.com"))
    home = ann.open_tab("/")
    expect home.texts(css(".whose"))
      == ["Visiting Sam Adams (Adams family)", "Visiting Sam Adams (Cole family)"]

    home.click("Sam Adams (Cole family)")
    admin.send(Server.relatives.invite(early, "ann", "ann@example.com"))
    expect becomes_true(15s, () => home.count(css("[role=tab]")) == 3)
    home.click("Can travel on Thu, Mar 4 at 2:00 PM")
    ticked = ann.send(Server.overview.mine()).filter(it => it.choices[0].is_ticked)
    expect ticked.map(it => (it.id, it.choices[0].slot.id)) == [(cole, session)]
  })
}
