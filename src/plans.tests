import tasks
import test_tabs { BrowserTab, css }
import server/scenarios { TestClient, becomes_true, checkpoint, wait }
import ./fixtures {
  Three, add_booked, add_family, add_owed, add_relative, add_session, add_three, add_visit,
  february, invited, look, mails_to, refusal, session_edit, signed_in, steps_taken, tick,
}
import ./main { play }
import ./outcomes
import ./queue
import ./ticks
import ./visits { Closure }

with scenarios

// Each line in a few words, with its day of March.
fn planned(staff: TestClient, extra_wait: ExtraWait = 14) -> List<Text> {
  staff.send(Server.plans.get(extra_wait)).lines.map(line => match line.outcome {
    :in_time(slot) => "{line.family} {slot.date.day} {slot.room}"
    :late(slot, days) => "{line.family} {slot.date.day} {slot.room}, {days} late"
    :nothing_ticked => "{line.family} nothing ticked"
    :no_room => "{line.family} no room"
  })
}

// Adams is overdue and can come to any of these sessions. Baker's only chance is the first.
fn add_overdue_and_pressed(staff: TestClient, sessions: [Text]) {
  adams = add_family(staff, "Adams")
  tick(staff, adams, sessions)
  closure = Closure { original_date: february(10), deadline: february(24), reason: "Lockdown" }
  _ = staff.send(Server.visits.record([adams], closure))
  _ = add_owed(staff, "Baker", sessions[..1], due: 5)
}

fn choose_wait(tab: BrowserTab, days: Str) {
  tab.type("Extra wait, in days", days)
  tab.click("Plan with this wait")
}

fn places_on(tab: BrowserTab) -> List<Text> { tab.texts(css(".outcome > span")) }

const fourth = "Thu, Mar 4 at 2:00 PM, Hall"
const eleventh = "Thu, Mar 11 at 2:00 PM, Hall"
const eighteenth = "Thu, Mar 18 at 2:00 PM, Hall"

test "a family with no chances waits for another's deadline, within the extra wait" with test_tabs {
  play(() => {
    admin = signed_in("admin")
    add_overdue_and_pressed(admin, [add_session(admin, 4), add_session(admin, 11)])
    tab = invited("olu", :staff).0.open_tab("/queue")
    tab.click("Plan the whole queue")
    expect tab.value("Extra wait, in days") == "14"
    expect tab.texts(css(".who")) == ["Adams family", "Baker family"]
    expect tab.is_visible("Sam Adams · Canceled Feb 10, 2027") and tab.is_visible("Feb 24, 2027")
    expect places_on(tab) == [eleventh, "15 days late", fourth]
    expect tab.texts(css(".stats dd")) == ["1", "1", "0", "15"]
    expect tab.texts(css(".giving")) == ["Only a family liaison can give a plan."]

    choose_wait(tab, "7")
    expect tab.texts(css("h2")) == ["With an extra wait of 7 days"]
    expect places_on(tab) == [eleventh, "15 days late", fourth]
    choose_wait(tab, "6")
    expect places_on(tab) == [fourth, "8 days late", "No place: no room"]
    expect tab.texts(css(".stats dd")) == ["0", "1", "1", "8"]
    expect tab.count(css(".out-of-date")) == 0

    choose_wait(tab, each("-1", "301"))
    expect tab.is_visible("Enter from 0 to 300 whole days.")
    expect places_on(tab) == [fourth, "8 days late", "No place: no room"]
    expect admin.send(Server.queue.get()).booked.is_empty()
  })
}

test "no extra wait leaves a family with no chances without a place" with test_tabs {
  play(() => {
    admin = signed_in("admin")
    add_overdue_and_pressed(admin, [add_session(admin, 4)])
    _ = add_owed(admin, "Cole", [], canceled: 22)
    tab = admin.open_tab("/queue/plan")
    choose_wait(tab, "300")
    expect tab.texts(css(".turn")) == ["1", "2", "3"]
    expect tab.texts(css(".who")) == ["Adams family", "Cole family", "Baker family"]
    expect places_on(tab)
      == [fourth, "8 days late", "No place: nothing ticked", "No place: no room"]
    expect tab.texts(css(".stats dd")) == ["0", "1", "2", "8"]
  })
}

test "the first in the queue takes a later session, so that everyone is in time" {
  play(() => {
    admin = signed_in("admin")
    _ = add_three(admin)
    expect planned(admin) == ["Adams 11 Hall", "Baker 4 Hall", "Cole 18 Hall"]
  })
}

test "a visit that's late anyway takes no chance from one behind it" {
  play(() => {
    admin = signed_in("admin")
    sessions = [4, 11, 25].map(day => add_session(admin, day))
    _ = add_owed(admin, "Adams", sessions[..1], canceled: 20, due: 5)
    _ = add_owed(admin, "Baker", sessions, canceled: 21, due: 5)
    _ = add_owed(admin, "Cole", sessions[..2], canceled: 22)
    expect planned(admin) == ["Adams 4 Hall", "Baker 25 Hall, 20 late", "Cole 11 Hall"]
  })
}

test "a prisoner has one place at a time, in the room that was listed first" {
  play(() => {
    admin = signed_in("admin")
    sessions = [(4, "Hall"), (4, "Chapel"), (11, "Hall")].map(
      ((day, room)) => add_session(admin, day, places: 2, room: room)
    )
    adams = add_owed(admin, "Adams", sessions, canceled: 20, number: "A1")
    _ = add_visit(admin, adams.family, canceled: 22)
    _ = add_owed(admin, "Baker", sessions, canceled: 21, number: "a1")
    expect planned(admin) == ["Adams 4 Hall", "Baker 11 Hall", "Adams no room"]
  })
}

test "a plan works round the bookings, and a place on the deadline is in time" {
  play(() => {
    admin = signed_in("admin")
    sessions = [add_session(admin, 4), add_session(admin, 5, places: 2), add_session(admin, 6)]
    _ = (add_booked(admin, "Eze", sessions[0]), add_booked(admin, "Fox", sessions[1]))
    for name in ["Adams", "Baker", "Cole"] { _ = add_owed(admin, name, sessions, due: 5) }
    expect planned(admin) == ["Adams 5 Hall", "Baker 6 Hall, 1 late", "Cole no room"]
  })
}

// This is the limit about households that README.md gives. All three would fit, with Cole in the
// Chapel.
test "a household can take another family's room, and leave one empty" with test_tabs {
  play(() => {
    admin = signed_in("admin")
    (early, hall, chapel) =
      (add_session(admin, 4), add_session(admin, 11), add_session(admin, 11, room: "Chapel"))
    _ = add_owed(admin, "Adams", [early, hall], canceled: 20)
    _ = add_owed(admin, "Cole", [hall, chapel], canceled: 21, number: "Adams1")
    _ = add_owed(admin, "Evans", [early, hall], canceled: 22)
    tab = admin.open_tab("/queue/plan")
    expect tab.texts(css(".who")) == ["Adams family", "Cole family", "Evans family"]
    expect places_on(tab) == [fourth, eleventh, "No place: no room"]
  })
}

test "a plan stays on screen until staff ask for the new one" with test_tabs {
  play(() => {
    admin = signed_in("admin")
    tab = admin.open_tab("/queue/plan")
    expect tab.is_visible("Nobody is waiting for a place.")
    expect tab.texts(css(".stats dd")) == ["0", "0", "0", "0"]
    expect tab.texts(css(".giving")) == ["This plan has no places to give."]

    _ = add_three(admin)
    wait(10m)
    expect tab.count(css(".out-of-date")) == 1 and places_on(tab).is_empty()
    tab.click("Show the new plan")
    expect tab.count(css(".out-of-date")) == 0 and places_on(tab) == [eleventh, fourth, eighteenth]
  })
}

// ## Giving it

const has_changed = "Nothing was given, since the plan has changed."

// Each booked family, with its day of March.
fn booked(staff: TestClient) -> List<Text> {
  staff.send(Server.queue.get()).booked
    .map(it => "{it.family.name} {it.replacement?.date.day else 0}")
}

const relatives: List<Text> = ["ann", "bea", "cy"]

fn Three.add_relatives(self, staff: TestClient) -> List<TestClient> {
  clients = List.filled_by(3, i => add_relative(staff, @owed[i].family, relatives[i]))
  wait(30s)
  clients
}

fn Three.history_sizes(self, staff: TestClient) -> List<Int> {
  @owed.map(it => steps_taken(staff, it))
}

test "of two liaisons who give a plan at once, one books it all, with one entry and mail each" {
  set_time_limit(2m)
  play(() => {
    admin = signed_in("admin")
    three = add_three(admin)
    (bea, (olu, _)) = (copy three.add_relatives(admin)[1], invited("olu", :staff))
    liaisons = ["lee", "mo"].map(name => invited(name, :liaison).0)
    expect look(bea) fails e and e.kind is :forbidden
    (seen, since) = (look(olu), checkpoint())
    for person in [bea, olu] {
      expect refusal(person, Server.plans.give(seen)) == "Only a family liaison can do that."
    }

    simulate(only: [], () => {
      expect tasks.map_index(2, i => refusal(liaisons[i], Server.plans.give(seen))).sorted()
        == ["", has_changed]
    })

    expect booked(admin) == ["Baker 4", "Adams 11", "Cole 18"]
    expect three.history_sizes(admin) == [2, 2, 2]
    for name in relatives { expect mails_to(name, since).size == 1 }

    asking = Server.history.of_visit(three.owed[1].visit)
    (full, own) = (olu.send(asking).entries[1], bea.send(asking).entries[1])
    expect full.step is :place_given and full.note == "" and full.extra_wait == 14
    expect own == history.Entry { ..full, who: "", extra_wait: none }

    expect planned(admin).is_empty()
    expect refusal(admin, Server.plans.give(look(admin))) == "This plan has no places to give."
  })
}

test "a plan is only given while the steps yield the places that were shown" {
  play(() => {
    admin = signed_in("admin")
    three = add_three(admin)
    cy = copy three.add_relatives(admin)[2]
    (seen, since) = (look(admin), checkpoint())

    [adams, baker, cole] = seen.value.places else panic("all three have a place")
    swapped: List<Place> = [
      adams,
      Place { ..baker, session_id: cole.session_id },
      Place { ..cole, session_id: baker.session_id },
    ]
    wrong: List<List<Place>> = [swapped, [adams, baker], [adams, baker, cole, cole], []]
    for asked in wrong {
      expect refusal(admin, Server.plans.give(Seen.of(Proposal { extra_wait: 14, places: asked })))
        == has_changed
    }

    cy.send(Server.ticks.set(three.sessions[2], three.owed[2].family, false))
    expect refusal(admin, Server.plans.give(seen)) == has_changed
    expect booked(admin).is_empty()
    for name in relatives { expect mails_to(name, since).is_empty() }

    expect planned(admin) == ["Cole 4 Hall", "Adams 11 Hall", "Baker 18 Hall"]
    fresh = look(admin)
    _ = add_session(admin, 25)
    expect refusal(admin, Server.plans.give(fresh)) == ""
    expect booked(admin) == ["Cole 4", "Adams 11", "Baker 18"]
  })
}

test "a change of order, or one more visit without a place, doesn't stop a plan" {
  play(() => {
    admin = signed_in("admin")
    three = add_three(admin)
    seen = look(admin)
    _ = add_owed(admin, "Dunn", [])
    tick(admin, three.owed[0].family, three.sessions[2..])
    expect planned(admin)
      == ["Dunn nothing ticked", "Baker 4 Hall", "Cole 18 Hall", "Adams 11 Hall"]
    expect refusal(admin, Server.plans.give(seen)) == ""
  })
}

test "a plan is stopped by a change of room, or by a session that has started" {
  play(() => {
    admin = signed_in("admin")
    today = add_session(admin, 1)
    _ = add_owed(admin, "Adams", [today])
    seen = look(admin)
    if each(true, false) {
      _ = admin.send(session_edit(admin, today, room: "Gym"))
    } else {
      wait(5h)
    }

    expect refusal(admin, Server.plans.give(seen)) == has_changed
  })
}

test "a plan is given whole or not at all, even if the server crashes or its disk fails" {
  set_time_limit(2m)
  play(() => {
    admin = signed_in("admin")
    three = add_three(admin)
    giving = Server.plans.give(look(admin))
    same_call = admin.with_header("idempotency-key", "first-plan")
    _ = simulate(() => same_call.post_call(giving))
    expect booked(admin).size is 0 | 3
    same_call.send(giving)
    expect booked(admin) == ["Baker 4", "Adams 11", "Cole 18"]
    expect three.history_sizes(admin) == [2, 2, 2]
  })
}

test "staff see that a place came from a plan, and it's then an ordinary booking" with test_tabs {
  play(() => {
    admin = signed_in("admin")
    three = add_three(admin)
    (baker, bea) = (three.owed[1], copy three.add_relatives(admin)[1])
    admin.send(Server.plans.give(look(admin, extra_wait: 3)))
    bea.send(Server.outcomes.give_back(baker.seen(admin)))
    expect booked(admin) == ["Adams 11", "Cole 18"]

    address = "/visits/{baker.visit}"
    expect admin.open_tab(address).texts(css(".from-plan"))
      == ["From a plan, with an extra wait of 3 days"]
    own = bea.open_tab(address)
    expect own.count(css(".timeline li")) == 3 and own.count(css(".from-plan")) == 0
  })
}

test "a liaison gives the plan that's on screen, once, even if the reply is lost" with test_tabs {
  play(() => {
    admin = signed_in("admin")
    three = add_three(admin)
    tab = invited("lee", :liaison).0.open_tab("/queue/plan")
    choose_wait(tab, "3")
    tab.type("Extra wait, in days", "9")  // They don't ask for this plan.
    _ = add_owed(admin, "Dunn", [])
    expect becomes_true(10s, () => tab.count(css(".out-of-date")) == 1)
    expect tab.has_text(css(".out-of-date"), "its places are the same")

    tab.click("Give this plan")
    expect tab.is_visible("Give 3 places, as planned with an extra wait of 3 days?")
    tab.set_network(each(:ok, :lost_reply(1)))
    tab.click("Give 3 places")
    expect becomes_true(45s, () => tab.is_visible("Gave 3 places."))
    expect tab.texts(css(".booked .who")) == ["Baker family", "Adams family", "Cole family"]
    expect three.history_sizes(admin) == [2, 2, 2]
    expect admin.send(Server.history.of_visit(three.owed[0].visit)).entries[1].extra_wait == 3
  })
}

test "a liaison whose plan has changed is told so, and offered the new one" with test_tabs {
  play(() => {
    admin = signed_in("admin")
    three = add_three(admin)
    tab = admin.open_tab("/queue/plan")
    tab.click("Give this plan")
    tab.set_network(:late_request(2s))
    tab.click("Give 3 places")
    admin.send(Server.ticks.set(three.sessions[2], three.owed[2].family, false))
    tab.set_network(:ok)
    expect becomes_true(10s, () => tab.is_visible(has_changed))
    expect becomes_true(10s, () => tab.is_visible("This plan is out of date, and can't be given."))
    expect tab.is_disabled("Give this plan") and booked(admin).is_empty()
    expect tab.texts(css(".who")) == ["Adams family", "Baker family", "Cole family"]
    expect places_on(tab) == [eleventh, fourth, eighteenth]

    tab.click("Show the new plan")
    expect tab.texts(css(".who")) == ["Cole family", "Adams family", "Baker family"]
    expect places_on(tab) == [fourth, eleventh, eighteenth]
    tab.click("Give this plan")
    tab.click("Give 3 places")
    expect booked(admin) == ["Cole 4", "Adams 11", "Baker 18"]
  })
}
