// Whom staff are told to phone, and what marking a family as phoned covers.
import tasks
import test_tabs { css }
import server/scenarios { PeerResponse, TestClient, checkpoint, kill, set_peer, start, wait }
import ./fixtures {
  Owed, add_family, add_owed, add_relative, add_session, add_visit, add_visits, cancel_session,
  family_edit, id_of, invited, look, mark_as_phoned, move_to, names_to_phone, signed_in, subjects,
  tick,
}
import ./main { play }
import ./outcomes
import ./people
import ./places
import ./plans
import ./queue
import ./relatives

with scenarios, test_tabs

data Office { admin: TestClient, fourth: Text, eleventh: Text }

fn open_office() -> Office {
  admin = signed_in("admin")
  (fourth, eleventh) = (add_session(admin, 4, places: 3), add_session(admin, 11, places: 3))
  Office { admin, fourth, eleventh }
}

fn Office.add(self, name: Str) -> Owed { add_owed(@admin, name, [@fourth, @eleventh]) }

fn Office.book(self, owed: Owed) {
  @admin.send(Server.places.give(owed.visit, @eleventh, "Urgent"))
}

fn Office.listed(self) -> List<Text> { names_to_phone(@admin) }

fn Office.mark_phoned(self, name: Str) {
  tab = @admin.open_tab("/queue")
  tab.click("Mark {name} as phoned")
  tab.click("They have")
  tab.close()
}

// ## Mail that's late

test "staff are told to phone a family from an hour after its mail was due, until it's sent" {
  set_time_limit(2m)
  play(() => {
    admin = signed_in("admin")
    session = add_session(admin, 6)
    adams = add_owed(admin, "Adams", [session], number: "A1234BC")
    _ = admin.send(family_edit(admin, adams.family, phone: "555 0101"))
    _ = (add_relative(admin, adams.family, "ann"), add_relative(admin, adams.family, "al"))
    wait(10m)

    set_peer("smtp", :down)
    admin.send(Server.places.give(adams.visit, session, ""))
    wait(30m)
    office = admin.open_tab("/queue")
    expect office.count(css(".to-phone")) == 0
    wait(29m)
    expect names_to_phone(admin).is_empty()
    wait(1m)
    expect names_to_phone(admin) == ["Adams"]
    wait(5m)
    expect office.texts(css(".to-phone li > span")) == ["Adams family (A1234BC) · 555 0101"]

    kill()
    start([])
    expect admin.open_tab("/queue").texts(css(".to-phone li > span"))
      == ["Adams family (A1234BC) · 555 0101"]

    since = checkpoint()
    set_peer("smtp", :ok)
    wait(30m)
    expect subjects("ann", since) == ["A replacement visit has been booked"]
    expect admin.open_tab("/queue").count(css(".to-phone")) == 0
  })
}

test "a family whose mail was refused is to be phoned, unless that relative has gone since" {
  play(() => {
    admin = signed_in("admin")
    (adams, baker) = (add_family(admin, "Adams"), add_family(admin, "Baker"))
    _ = (add_relative(admin, adams, "ann"), add_relative(admin, baker, "bea"))
    wait(30s)

    set_peer("smtp", :status(550))
    _ = (add_visit(admin, baker), add_visit(admin, adams))
    wait(1m)
    set_peer("smtp", :ok, optional: true)
    wait(1h)
    expect admin.open_tab("/queue").texts(css(".to-phone li > span")) == [
      "Baker family (Baker1) · No phone number is listed",
      "Adams family (Adams1) · No phone number is listed",
    ]

    ann = admin.send(Server.relatives.list(adams))[0].id
    if each(true, false) {
      admin.send(Server.relatives.remove(adams, ann))
    } else {
      admin.send(Server.people.set_disabled(ann, true))
    }

    expect names_to_phone(admin) == ["Baker"]

    // Their next news has the refused mail tried again.
    _ = add_visit(admin, baker, canceled: 2)
    wait(1m)
    expect names_to_phone(admin).is_empty()
  })
}

test "nobody is to be phoned for a relative who hasn't accepted, since no mail is due to them" {
  play(() => {
    admin = signed_in("admin")
    (adams, baker) = (add_family(admin, "Adams"), add_family(admin, "Baker"))
    _ = add_relative(admin, adams, "ann")
    admin.send(Server.relatives.invite(baker, "Bo", "bo@example.com"))
    wait(30s)
    set_peer("smtp", :down)
    _ = (add_visit(admin, adams), add_visit(admin, baker))
    wait(2h)
    expect names_to_phone(admin) == ["Adams"]
  })
}

// ## Nobody to email

test "a family whose only relative hasn't accepted is listed at once, each time" {
  play(() => {
    office = open_office()
    family = add_family(office.admin, "Adams")
    office.admin.send(Server.relatives.invite(family, "Ann", "ann@example.com"))
    tick(office.admin, family, [office.fourth, office.eleventh])
    wait(30s)
    since = checkpoint()
    adams = Owed { family, visit: add_visit(office.admin, family) }
    expect office.listed().is_empty()

    office.book(adams)
    expect office.listed() == ["Adams"]
    expect office.admin.open_tab("/queue").texts(css(".to-phone small"))
      == ["They had no relative who could be emailed about a visit."]
    office.mark_phoned("Adams")
    expect office.listed().is_empty()

    move_to(office.admin, adams, office.fourth)
    expect office.listed() == ["Adams"]
    office.mark_phoned("Adams")
    expect office.listed().is_empty()

    cancel_session(office.admin, office.fourth)
    expect office.listed() == ["Adams"]
    kill()
    start([])
    wait(5h)
    expect office.listed() == ["Adams"]
    expect subjects("ann", since).is_empty()
  })
}

test "a plan lists the families that can't be emailed, and a place that's given back lists nobody" {
  play(() => {
    office = open_office()
    admin = office.admin
    (baker, cole, dunn) = (office.add("Baker"), office.add("Cole"), office.add("Dunn"))
    _ = (add_relative(admin, cole.family, "cy"), add_relative(admin, dunn.family, "di"))
    admin.send(Server.people.set_disabled(id_of(admin, "cy"), true))
    admin.send(Server.relatives.invite(dunn.family, "Don", "don@example.com"))

    admin.send(Server.plans.give(look(admin)))
    expect admin.send(Server.queue.get()).booked.size == 3
    expect office.listed() == ["Baker", "Cole"]
    wait(2h)
    expect office.listed() == ["Baker", "Cole"]

    office.mark_phoned("Baker")
    admin.send(Server.outcomes.give_back(baker.seen(admin)))
    wait(2h)
    expect office.listed() == ["Cole"]
  })
}

test "a family stays listed when its last relative goes with a booking's mail unsent" {
  play(() => {
    office = open_office()
    (admin, adams) = (office.admin, office.add("Adams"))
    _ = add_relative(admin, adams.family, "ann")
    wait(30s)

    set_peer("smtp", each(PeerResponse.status(550), :down))
    office.book(adams)
    wait(30m)
    expect office.listed().is_empty()
    wait(40m)
    expect office.listed() == ["Adams"]

    if each(true, false) {
      admin.send(Server.relatives.remove(adams.family, id_of(admin, "ann")))
    } else {
      admin.send(Server.people.set_disabled(id_of(admin, "ann"), true))
    }

    expect office.listed() == ["Adams"]
    wait(5h)
    expect office.listed() == ["Adams"]
    office.mark_phoned("Adams")
    expect office.listed().is_empty()
  })
}

test "once one relative has been mailed, another's going only lists the family if they're the last" {
  play(() => {
    office = open_office()
    (admin, adams, baker) = (office.admin, office.add("Adams"), add_family(office.admin, "Baker"))
    _ = (add_relative(admin, adams.family, "ann"), add_relative(admin, adams.family, "al"))
    admin.send(Server.relatives.invite(baker, "ann", "ann@example.com"))
    wait(30s)
    set_peer("smtp", :status(550))
    office.book(adams)
    wait(30s)

    // Ann's other family has news, so her refused mail is tried again, and Al's isn't.
    since = checkpoint()
    set_peer("smtp", :ok)
    _ = add_visit(admin, baker)
    wait(30s)
    expect subjects("ann", since).size == 2 and subjects("al", since).is_empty()

    is_last = each(false, true)
    if is_last {
      admin.send(Server.relatives.remove(adams.family, id_of(admin, "ann")))
    }

    admin.send(Server.relatives.remove(adams.family, id_of(admin, "al")))
    expect office.listed().has("Adams") == is_last
  })
}

test "disabling a relative lists just those of their families whose urgent mail is unsent" {
  play(() => {
    office = open_office()
    admin = office.admin
    (adams, baker, cole) = (office.add("Adams"), office.add("Baker"), office.add("Cole"))
    _ = add_relative(admin, adams.family, "ann")
    for owed in [baker, cole] {
      admin.send(Server.relatives.invite(owed.family, "ann", "ann@example.com"))
    }

    office.book(baker)
    wait(30s)
    set_peer("smtp", :down)
    for owed in [adams, cole] { office.book(owed) }
    admin.send(Server.outcomes.give_back(baker.seen(admin)))
    wait(30s)
    admin.send(Server.people.set_disabled(id_of(admin, "ann"), true))
    expect office.listed() == ["Adams", "Cole"]
  })
}

test "a family is listed when its last two relatives go at once, as its visit is booked" {
  set_time_limit(2m)
  play(() => {
    office = open_office()
    (admin, adams) = (office.admin, office.add("Adams"))
    for name in ["ann", "al"] { _ = add_relative(admin, adams.family, name) }
    (ann, al) = (id_of(admin, "ann"), id_of(admin, "al"))
    wait(30s)
    set_peer("smtp", :down, optional: true)
    simulate(only: [], () => {
      _ = tasks.map_index(3, i => match i {
        0 => admin.send(Server.relatives.remove(adams.family, ann))
        1 => admin.send(Server.people.set_disabled(al, true))
        else => office.book(adams)
      })
    })

    expect office.listed() == ["Adams"]
  })
}

// ## Marking a family as phoned

test "a family that's been phoned is off the list until a later mail is an hour late" {
  play(() => {
    (admin, (olu, _)) = (signed_in("admin"), invited("olu", :staff))
    (adams, baker) = (add_family(admin, "Adams"), add_family(admin, "Baker"))
    (ann, _) = (add_relative(admin, adams, "ann"), add_relative(admin, baker, "bea"))
    wait(10m)

    set_peer("smtp", :status(550))
    _ = (add_visit(admin, adams), add_visit(admin, baker))
    wait(65m)  // It's 10:15.
    expect ann.send(Server.news.latest(adams)) fails e and e.kind is :forbidden
    expect ann.send(Server.news.mark_phoned(adams, "")) fails e and e.kind is :forbidden
    office = olu.open_tab("/queue")
    office.click("Mark Adams as phoned")
    office.click("They have")
    expect office.texts(css(".to-phone a")) == ["Baker family"]
    office.close()

    kill()
    start([])
    expect names_to_phone(olu) == ["Baker"]

    wait(45m)
    since = checkpoint()
    set_peer("smtp", :down)
    _ = add_visit(admin, adams, canceled: 2)
    wait(30m)
    expect names_to_phone(olu) == ["Baker"]
    wait(35m)  // It's 12:05.
    expect names_to_phone(olu) == ["Baker", "Adams"]

    // Both mails are still sent.
    mark_as_phoned(olu, adams)
    set_peer("smtp", :ok)
    wait(30m)
    expect subjects("ann", since) == ["You're owed a visit", "You're owed a visit"]
  })
}

test "a call covers the mail from just before it, and not the mail from just after" {
  play(() => {
    admin = signed_in("admin")
    (adams, baker) = (add_family(admin, "Adams"), add_family(admin, "Baker"))
    _ = (add_relative(admin, adams, "ann"), add_relative(admin, baker, "bea"))
    wait(30s)
    set_peer("smtp", :down)
    _ = add_visits(admin, [adams, baker])
    for family in [adams, baker] { mark_as_phoned(admin, family) }
    _ = add_visit(admin, baker, canceled: 2)
    expect admin.send(Server.news.mark_phoned(baker, "z")) fails e and e.kind is :invalid
    wait(2h)
    expect names_to_phone(admin) == ["Baker"]
    expect admin.send(Server.news.mark_phoned("nobody", "")) fails e and e.kind is :not_found
  })
}

test "a call doesn't cover news that comes while its question is open" {
  set_time_limit(2m)
  play(() => {
    office = open_office()
    (admin, adams) = (office.admin, office.add("Adams"))
    ((olu, _), has_relative) = (invited("olu", :staff), each(true, false))
    if has_relative { _ = add_relative(admin, adams.family, "ann") }
    office.book(adams)
    wait(30s)
    set_peer("smtp", :down, optional: true)
    move_to(admin, adams, office.fourth)

    wait(70m)  // It's 10:10.
    tab = olu.open_tab("/queue")
    tab.click("Mark Adams as phoned")
    question = tab.texts(css("dialog"))
    cancel_session(admin, office.fourth)
    wait(15s)
    expect tab.texts(css("dialog")) == question
    tab.click("They have")
    expect office.listed().is_empty() == has_relative
    wait(30m)
    expect office.listed().is_empty() == has_relative

    wait(35m)  // It's 11:15.
    expect office.listed() == ["Adams"]
    expect question[0].contains("“A replacement visit has been moved”, from Mar 1, 2027, 9:00 AM")
    tab.reload()
    tab.click("Mark Adams as phoned")
    expect tab.has_text(css("dialog"), "“A replacement visit is off”, from Mar 1, 2027, 10:10 AM")
    tab.click("They have")
    expect office.listed().is_empty()
  })
}
