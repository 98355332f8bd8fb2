// Whom staff are told to phone when a family can't be emailed. news.tests has mail that's late.
import tasks
import test_tabs { css }
import server/scenarios { PeerResponse, TestClient, checkpoint, kill, set_peer, start, wait }
import ./fixtures { Owed, add_family, add_owed, add_relative, add_session, add_visit, cancel_session, id_of, invited, look, move_to, names_to_phone, signed_in, subjects, tick }
import ./main { play }
import ./outcomes
import ./people
import ./places
import ./plans
import ./relatives
import ./queue

with scenarios, test_tabs

data Office { admin: TestClient, fourth: Text, eleventh: Text }

fn open_office() -> Office {
  admin = signed_in("admin")
  (fourth, eleventh) = (add_session(admin, 4, places: 3), add_session(admin, 11, places: 3))
  Office { admin, fourth, eleventh }
}

fn Office.add(self, name: Str) -> Owed { add_owed(@admin, name, [@fourth, @eleventh]) }

fn Office.book(self, owed: Owed) {
  @admin.send(Server.places.give(owed.visit, @eleventh, "Urgent"))
}

fn Office.listed(self) -> List<Text> { names_to_phone(@admin) }

fn Office.mark_phoned(self, name: Str) {
  tab = @admin.open_tab("/queue")
  tab.click("Mark {name} as phoned")
  tab.click("They have")
  tab.close()
}

test "a family whose only relative hasn't accepted is listed at once, each time" {
  play(() => {
    office = open_office()
    family = add_family(office.admin, "Adams")
    office.admin.send(Server.relatives.invite(family, "Ann", "ann@example.com"))
    tick(office.admin, family, [office.fourth, office.eleventh])
    wait(30s)
    since = checkpoint()
    adams = Owed { family, visit: add_visit(office.admin, family) }
    expect office.listed().is_empty()

    office.book(adams)
    expect office.listed() == ["Adams"]
    expect office.admin.open_tab("/queue").texts(css(".to-phone small"))
      == ["They had no relative who could be emailed about a visit."]
    office.mark_phoned("Adams")
    expect office.listed().is_empty()

    move_to(office.admin, adams, office.fourth)
    expect office.listed() == ["Adams"]
    office.mark_phoned("Adams")
    expect office.listed().is_empty()

    cancel_session(office.admin, office.fourth)
    expect office.listed() == ["Adams"]
    kill()
    start([])
    wait(5h)
    expect office.listed() == ["Adams"]
    expect subjects("ann", since).is_empty()
  })
}

test "a plan lists the families that can't be emailed, and a place that's given back lists nobody" {
  play(() => {
    office = open_office()
    admin = office.admin
    (baker, cole, dunn) = (office.add("Baker"), office.add("Cole"), office.add("Dunn"))
    _ = (add_relative(admin, cole.family, "cy"), add_relative(admin, dunn.family, "di"))
    admin.send(Server.people.set_disabled(id_of(admin, "cy"), true))
    admin.send(Server.relatives.invite(dunn.family, "Don", "don@example.com"))

    admin.send(Server.plans.give(look(admin)))
    expect admin.send(Server.queue.get()).booked.size == 3
    expect office.listed() == ["Baker", "Cole"]
    wait(2h)
    expect office.listed() == ["Baker", "Cole"]

    office.mark_phoned("Baker")
    admin.send(Server.outcomes.give_back(baker.seen(admin)))
    wait(2h)
    expect office.listed() == ["Cole"]
  })
}

test "a family stays listed when its last relative goes with a booking's mail unsent" {
  play(() => {
    office = open_office()
    (admin, adams) = (office.admin, office.add("Adams"))
    _ = add_relative(admin, adams.family, "ann")
    wait(30s)

    set_peer("smtp", each(PeerResponse.status(550), :down))
    office.book(adams)
    wait(30m)
    expect office.listed().is_empty()
    wait(40m)
    expect office.listed() == ["Adams"]

    if each(true, false) {
      admin.send(Server.relatives.remove(adams.family, id_of(admin, "ann")))
    } else {
      admin.send(Server.people.set_disabled(id_of(admin, "ann"), true))
    }

    expect office.listed() == ["Adams"]
    wait(5h)
    expect office.listed() == ["Adams"]
    office.mark_phoned("Adams")
    expect office.listed().is_empty()
  })
}

test "once one relative has been mailed, another's going only lists the family if they're the last" {
  play(() => {
    office = open_office()
    (admin, adams, baker) = (office.admin, office.add("Adams"), add_family(office.admin, "Baker"))
    _ = (add_relative(admin, adams.family, "ann"), add_relative(admin, adams.family, "al"))
    admin.send(Server.relatives.invite(baker, "ann", "ann@example.com"))
    wait(30s)
    set_peer("smtp", :status(550))
    office.book(adams)
    wait(30s)

    // Ann's other family has news, so her refused mail is tried again, and Al's isn't.
    since = checkpoint()
    set_peer("smtp", :ok)
    _ = add_visit(admin, baker)
    wait(30s)
    expect subjects("ann", since).size == 2 and subjects("al", since).is_empty()

    is_last = each(false, true)
    if is_last {
      admin.send(Server.relatives.remove(adams.family, id_of(admin, "ann")))
    }

    admin.send(Server.relatives.remove(adams.family, id_of(admin, "al")))
    expect office.listed().has("Adams") == is_last
  })
}

test "disabling a relative lists just those of their families whose urgent mail is unsent" {
  play(() => {
    office = open_office()
    admin = office.admin
    (adams, baker, cole) = (office.add("Adams"), office.add("Baker"), office.add("Cole"))
    _ = add_relative(admin, adams.family, "ann")
    for owed in [baker, cole] {
      admin.send(Server.relatives.invite(owed.family, "ann", "ann@example.com"))
    }

    office.book(baker)
    wait(30s)
    set_peer("smtp", :down)
    for owed in [adams, cole] { office.book(owed) }
    admin.send(Server.outcomes.give_back(baker.seen(admin)))
    wait(30s)
    admin.send(Server.people.set_disabled(id_of(admin, "ann"), true))
    expect office.listed() == ["Adams", "Cole"]
  })
}

test "a family is listed when its last two relatives go at once, as its visit is booked" {
  set_time_limit(2m)
  play(() => {
    office = open_office()
    (admin, adams) = (office.admin, office.add("Adams"))
    for name in ["ann", "al"] { _ = add_relative(admin, adams.family, name) }
    (ann, al) = (id_of(admin, "ann"), id_of(admin, "al"))
    wait(30s)
    set_peer("smtp", :down, optional: true)
    simulate(only: [], () => {
      _ = tasks.map_index(3, i => match i {
        0 => admin.send(Server.relatives.remove(adams.family, ann))
        1 => admin.send(Server.people.set_disabled(al, true))
        else => office.book(adams)
      })
    })

    expect office.listed() == ["Adams"]
  })
}

test "a call doesn't cover news that comes while its question is open" {
  set_time_limit(2m)
  play(() => {
    office = open_office()
    (admin, adams) = (office.admin, office.add("Adams"))
    ((olu, _), has_relative) = (invited("olu", :staff), each(true, false))
    if has_relative { _ = add_relative(admin, adams.family, "ann") }
    office.book(adams)
    wait(30s)
    set_peer("smtp", :down, optional: true)
    move_to(admin, adams, office.fourth)

    wait(70m)  // It's 10:10.
    tab = olu.open_tab("/queue")
    tab.click("Mark Adams as phoned")
    question = tab.texts(css("dialog"))
    cancel_session(admin, office.fourth)
    wait(15s)
    expect tab.texts(css("dialog")) == question
    tab.click("They have")
    expect office.listed().is_empty() == has_relative
    wait(30m)
    expect office.listed().is_empty() == has_relative

    wait(35m)  // It's 11:15.
    expect office.listed() == ["Adams"]
    expect question[0].contains("“A replacement visit has been moved”, from Mar 1, 2027, 9:00 AM")
    tab.reload()
    tab.click("Mark Adams as phoned")
    expect tab.has_text(css("dialog"), "“A replacement visit is off”, from Mar 1, 2027, 10:10 AM")
    tab.click("They have")
    expect office.listed().is_empty()
  })
}
