import test_tabs { BrowserTab, css }
import server/scenarios { TestClient, becomes_true, kill, start, wait }
import ./fixtures {
  add_booked, add_family, add_relative, add_session, add_visit, cancel_session, february, march,
  signed_in,
}
import ./main { play }
import ./overview
import ./queue

with scenarios

test "staff record a closure for two families, and each sees its own visit" with test_tabs {
  play(() => {
    admin = signed_in("admin")
    (reyes, _) = (add_family(admin, "Reyes"), add_family(admin, "Novak"))
    ana = add_relative(admin, reyes, "ana")
    expect ana.open_tab("/").is_visible("No visits are owed to you")

    office = admin.open_tab("/record?family={reyes}")
    office.type("Whose visits were canceled?", "nov")
    office.click("Novak (Sam Novak, Novak1)")
    office.type("Day of the canceled visits", "2027-02-20")
    office.click("4 weeks")
    office.type("Reason", "Flood")
    office.click("Record as owed")
    expect office.is_visible("Recorded 2 visits as owed.")

    home = ana.open_tab("/")
    expect home.texts(css("h1, h3")) == ["You're owed 1 visit", "For the visit of Feb 20, 2027"]
    expect home.texts(css(".visit footer > span"))
      == ["The prison's reason: Flood", "Due by Mar 20, 2027 · 19 days left"]
  })
}

test "a visit stays owed past its deadline, by the prison's calendar" with test_tabs {
  play(() => {
    kill()
    start(["TZ=EAT-3"])  // It's now just after 12:00 there.
    admin = signed_in("admin")
    reyes = add_family(admin, "Reyes")
    (ana, _) = (add_relative(admin, reyes, "ana"), add_visit(admin, reyes, due: 1))
    wait(11h)
    expect not ana.send(Server.overview.mine())[0].visits[0].is_overdue
    wait(1h)
    home = ana.open_tab("/")
    expect home.is_visible("You're owed 1 visit")
      and home.texts(css(".danger")) == ["1 day overdue"]
  })
}

test "a closure that repeats one family's visit is recorded for nobody" {
  play(() => {
    admin = signed_in("admin")
    (reyes, novak) = (add_family(admin, "Reyes"), add_family(admin, "Novak"))
    _ = add_visit(admin, reyes, canceled: 20)
    closure = Closure { original_date: february(20), deadline: march(9), reason: "Flood" }
    expect admin.send(Server.visits.record([novak, each(reyes, novak)], closure)) fails e
      and e.message.contains("is already on the record")
    expect admin.send(Server.overview.of_family(novak)).visits.is_empty()
    expect admin.send(Server.visits.record([], closure)) fails e
      and e.message == "Choose at least one family."
  })
}

test "dates that can't be right are refused" {
  fine = Closure { original_date: february(20), deadline: february(20), reason: "Flood" }
  check_dates(fine, march(1))
  (long_ago, far_off) =
    (Date { year: 27, month: 2, day: 20 }, Date { year: 2207, month: 3, day: 1 })
  expect check_dates(Closure { ..fine, original_date: long_ago }, march(1)) fails e
    and e.field == "original_date"
  expect check_dates(Closure { ..fine, deadline: each(february(19), far_off) }, march(1)) fails e
    and e.field == "deadline"
}

test "a family that isn't listed yet can be added without leaving the form" with test_tabs {
  play(() => {
    office = signed_in("admin").open_tab("/record")
    office.click("2 weeks")
    office.type("Reason", "Flood")
    office.click("Record as owed")
    expect office.is_visible("Choose at least one family.")

    office.click("Add a family that isn't listed")
    office.type("Family name", "Reyes")
    office.type("Person they visit", "Luis Reyes")
    office.type("Prison number", "A1")
    office.click("Add family")
    office.set_network(:lost_reply(1))
    office.click("Record as owed")
    wait(45s)
    expect office.texts(css(".who, .deadline"))
      == ["Reyes family", "Due by Mar 15, 2027 · 14 days left"]
  })
}

test "a visit's dates can be five years from the prison's today, and no more" {
  play(() => {
    kill()
    start(["TZ=HST10"])  // It's still February 28 there.
    admin = signed_in("admin")
    reyes = add_family(admin, "Reyes")
    (earliest, latest) = (Date { ..february(28), year: 2022 }, Date { ..february(28), year: 2032 })
    widest = Closure { original_date: earliest, deadline: latest, reason: "Flood" }
    too_early = Closure { ..widest, original_date: Date { ..earliest, day: 27 } }
    too_late = Closure { ..widest, deadline: Date { ..latest, day: 29 } }
    expect admin.send(Server.visits.record([reyes], each(too_early, too_late))) fails e
      and e.message == "Check the year."
    expect admin.send(Server.visits.record([reyes], widest)).size == 1
  })
}

test "a closure cancels no session, but lists that day's and then links to each" with test_tabs {
  play(() => {
    admin = signed_in("admin")
    (afternoon, morning) = (add_session(admin, 4), add_session(admin, 4, places: 3, hour: 10))
    cancel_session(admin, add_session(admin, 4, room: "Chapel"))
    _ = add_session(admin, 6)
    booked = [add_booked(admin, "Adams", morning), add_booked(admin, "Baker", morning)]
    cole = add_family(admin, "Cole")

    office = admin.open_tab("/record?family={cole}")
    office.type("Day of the canceled visits", "2027-03-05")
    expect office.count(css(".closure")) == 0
    office.type("Day of the canceled visits", "2027-03-04")
    listed: List<Text> = [
      "Thu, Mar 4 at 10:00 AM, Hall · 2 families booked",
      "Thu, Mar 4 at 2:00 PM, Hall · 0 families booked",
    ]
    expect office.texts(css(".closure li")) == listed

    office.click("2 weeks")
    office.type("Reason", "Flood")
    office.click("Record as owed")
    expect admin.send(Server.overview.of_family(cole)).visits.map(it => it.original_date)
      == [march(4)]
    for owed in booked { expect owed.summary(admin).stage is :booked }
    expect office.has_text(css(".closure"), "Cancel any that won't run.")
    expect office.texts(css(".closure li")) == listed

    office.click("Thu, Mar 4 at 2:00 PM, Hall")
    expect office.address() == "/sessions/{afternoon}"
    cancel_session(admin, afternoon)
    office.back()
    expect becomes_true(15s, () => office.texts(css(".closure li")) == listed[..1])
    office.click("Thu, Mar 4 at 10:00 AM, Hall")
    expect office.address() == "/sessions/{morning}"
  })
}

test "a closure's form leaves out a session that has started" with test_tabs {
  play(() => {
    admin = signed_in("admin")
    _ = (add_session(admin, 1, hour: 10), add_session(admin, 1))
    wait(1h)
    expect admin.open_tab("/record").texts(css(".closure li"))
      == ["Mon, Mar 1 at 2:00 PM, Hall · 0 families booked"]
  })
}

const picker = "Whose visits were canceled?"

// Adams is picked and the other fields are filled in, so the form is ready to be saved.
fn start_closure(admin: TestClient) -> BrowserTab {
  for name in ["Abbot", "Adams", "Baker"] { _ = add_family(admin, name) }
  office = admin.open_tab("/record")
  office.type(picker, "Adams")
  office.click("Adams (Sam Adams, Adams1)")
  office.type("Day of the canceled visits", "2027-02-20")
  office.type("Make them up by", "2027-03-20")
  office.type("Reason", "Flood")
  office
}

fn names_owed(staff: TestClient) -> List<Text> {
  staff.send(Server.queue.get()).waiting.map(it => Text(it.family.name))
}

test "Enter after a mistyped family says that none matches, and keeps the form" with test_tabs {
  play(() => {
    admin = signed_in("admin")
    office = start_closure(admin)
    office.type(picker, "Bakr")
    office.press("enter")
    expect names_owed(admin).is_empty()
    expect office.is_visible("No family matches “Bakr”.")
    fields = ["Day of the canceled visits", "Make them up by", "Reason", picker]
    expect fields.map(it => office.value(it)) == ["2027-02-20", "2027-03-20", "Flood", "Bakr"]

    office.type(picker, "")
    office.press("enter")
    expect names_owed(admin).is_empty()

    office.type(picker, "Baker")
    office.press("enter")
    office.click("Record as owed")
    expect office.is_visible("Recorded 2 visits as owed.")
    expect names_owed(admin) == ["Adams", "Baker"]
  })
}

table Stroke  | text: Str? | key: Str? {
  typo        | "Bakr"     | none
  picked_name | "Adams"    | none
  other_name  | "b"        | none
  nothing     | ""         | none
  space       | " "        | none
  down        | none       | "ArrowDown"
  escape      | none       | "escape"
  enter       | none       | "enter"
  shift_enter | none       | "shift+enter"
  ctrl_enter  | none       | "ctrl+enter"
}

test "nothing that's typed or pressed among the families saves a closure" (strokes: [Stroke; 12])
    with test_tabs {
  set_time_limit(2m)
  play(() => {
    admin = signed_in("admin")
    office = start_closure(admin)
    for stroke in strokes[..] + [:typo, :shift_enter, :escape, :enter] {
      if stroke.text is some(text) { office.type(picker, text) }
      if stroke.key is some(key) { office.press_in(picker, key) }
      expect names_owed(admin).is_empty() and office.value("Reason") == "Flood"
    }
  })
}

test "an emptied picker still lists the other families for a click or an arrow" with test_tabs {
  play(() => {
    office = start_closure(signed_in("admin"))
    office.type(picker, "Adams")
    expect office.is_visible("No other family matches.")
    office.type(picker, "")
    expect office.count(css("[role=option]")) == 0
    if each(true, false) { office.click(picker) } else { office.press("ArrowDown") }
    expect office.texts(css("[role=option]"))
      == ["Abbot (Sam Abbot, Abbot1)", "Baker (Sam Baker, Baker1)"]
    office.press("enter")
    expect office.is_visible("Remove: Abbot (Sam Abbot, Abbot1)")
  })
}
