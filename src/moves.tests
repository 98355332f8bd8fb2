import tasks
import test_tabs { BrowserTab, css }
import server/scenarios { TestClient, checkpoint, kill, start, wait }
import ./fixtures {
  Owed, Scene, add_booked, add_owed, add_relative, add_session, add_visit, book_adams, booking_of,
  cancel_session, february, invited, look, mails_to, march, move_to, refusal, signed_in,
  steps_taken, subjects, tick,
}
import ./main { play }
import ./outcomes
import ./overview
import ./session_sheet
import ./sessions
import ./ticks

with scenarios

fn offered(liaison: TestClient, owed: Owed) -> List<Text> {
  liaison.send(Server.moves.offers(owed.visit)).map(it => it.slot.id)
}

// How many places are taken at each session, earliest first.
fn taken(staff: TestClient) -> List<Int> { staff.send(Server.sessions.list()).map(it => it.taken) }

fn ticked(relative: TestClient) -> List<Bool> {
  relative.send(Server.overview.mine())[0].choices.map(it => it.is_ticked)
}

const has_changed = "Nothing was moved, since this visit's booking has changed."

test "a move frees the old place, keeps the ticks, and makes one entry and one mail" {
  play(() => {
    Scene { lee, ann, adams, fourth, eleventh, twenty_fifth } = book_adams()
    expect lee.send(Server.moves.offers(adams.visit)).map(it => (it.slot.id, it.is_late))
      == [(fourth, false), (twenty_fifth, true)]

    since = checkpoint()
    move_to(lee, adams, fourth)
    expect mails_to("ann", since)
      == ["A replacement visit has been moved. Please check its day, time and room."]

    for _ in 0..2 {
      expect taken(lee) == [1, 0, 0] and ticked(ann) == [true, true, true]
      for person in [lee, ann] {
        story = person.send(Server.history.of_visit(adams.visit))
        expect story.entries.map(it => it.step) == [:recorded, :place_given, :moved]
        expect story.entries[2].moved_from?.id == eleventh and story.entries[2].slot?.id == fourth
        expect story.visit.replacement?.id == fourth and story.visit.called_off is none
      }

      kill()
      start([])
    }

    expect mails_to("ann", since).size == 1
  })
}

test "a moved visit is left alone when its old session is canceled, and waits if its new one is" {
  play(() => {
    Scene { lee, adams, eleventh, twenty_fifth, .. } = book_adams()
    move_to(lee, adams, twenty_fifth)
    wait(30s)

    since = checkpoint()
    cancel_session(lee, eleventh)
    expect steps_taken(lee, adams) == 3 and mails_to("ann", since).is_empty()
    expect lee.send(Server.session_sheet.get(eleventh)).turned_away.is_empty()

    cancel_session(lee, twenty_fifth)
    shown = adams.summary(lee)
    expect shown.stage is :waiting and (shown.outlook?.chances else []) == [march(4)]
    expect (shown.original_date, shown.deadline) == (february(20), march(20))
  })
}

test "only a liaison moves a visit, and only to another session that the family can use" {
  play(() => {
    Scene { lee, ann, adams, fourth, eleventh, twenty_fifth } = book_adams()
    (olu, _) = invited("olu", :staff)
    (seen, since) = (booking_of(lee, adams), checkpoint())
    for person in [olu, ann] {
      expect refusal(person, Server.moves.move(seen, fourth, ""))
        == "Only a family liaison can do that."
      expect offered(person, adams) fails e and e.kind is :forbidden
    }

    expect refusal(lee, Server.moves.move(seen, eleventh, ""))
      == "The visit is already booked for that session."
    for id in [fourth, twenty_fifth] { ann.send(Server.ticks.set(id, adams.family, false)) }
    expect offered(lee, adams).is_empty()
      and refusal(lee, Server.moves.move(seen, fourth, "")).contains("hasn't ticked")
    expect steps_taken(lee, adams) == 2 and mails_to("ann", since).is_empty()
  })
}

test "nothing moves to a session that has started or been canceled, or from one that has started" {
  play(() => {
    Scene { lee, adams, fourth, twenty_fifth, .. } = book_adams()
    (ten, eleven) = (add_session(lee, 1, hour: 10), add_session(lee, 1, hour: 11))
    tick(lee, adams.family, [ten, eleven])
    cancel_session(lee, twenty_fifth)
    wait(1h)
    expect offered(lee, adams) == [eleven, fourth]
    seen = booking_of(lee, adams)
    expect refusal(lee, Server.moves.move(seen, ten, "")) == "That session has already started."
    expect refusal(lee, Server.moves.move(seen, twenty_fifth, ""))
      == "That session has been canceled."

    move_to(lee, adams, eleven)
    wait(1h)
    expect offered(lee, adams).is_empty()
    expect refusal(lee, Server.moves.move(booking_of(lee, adams), fourth, ""))
      == "This visit's own session has already started."
  })
}

test "a booking that was moved and moved back has still changed" {
  play(() => {
    Scene { lee, adams, fourth, eleventh, twenty_fifth, .. } = book_adams()
    seen = booking_of(lee, adams)
    for session in [twenty_fifth, eleventh] { move_to(lee, adams, session) }
    expect refusal(lee, Server.moves.move(seen, fourth, "")) == has_changed
  })
}

test "the freed place goes to nobody by itself, but is a chance, and the plan proposes it" {
  play(() => {
    Scene { lee, adams, fourth, eleventh, .. } = book_adams()
    baker = add_owed(lee, "Baker", [eleventh])
    expect baker.summary(lee).outlook?.prospect == :no_room
    move_to(lee, adams, fourth)
    expect (baker.summary(lee).outlook?.chances else []) == [march(11)]
    expect look(lee).value.places.map(it => (it.visit_id, it.session_id))
      == [(baker.visit, eleventh)]
  })
}

test "a move needs a reason just when taking the place back and giving the new one would" {
  play(() => {
    Scene { lee, ann, adams, fourth, eleventh, .. } = book_adams()

    // With the eleventh free, Baker would have two chances as Adams does, so the older comes first.
    (ticks_both, canceled) = (each(true, false), each(10, 25))
    baker = add_owed(lee, "Baker", [fourth], canceled)
    if ticks_both { tick(lee, baker.family, [eleventh]) }
    is_in_turn = ticks_both and canceled == 25
    offer = lee.send(Server.moves.offers(adams.visit))[0]
    expect offer.passes_over.is_empty() == is_in_turn and offer.strands.is_empty() == ticks_both

    if not is_in_turn {
      expect refusal(lee, Server.moves.move(booking_of(lee, adams), fourth, " "))
        == "The Baker family comes first for this place. Give a reason to go ahead."
    }

    move_to(lee, adams, fourth, "Baker is in hospital")
    asking = Server.history.of_visit(adams.visit)
    expect lee.send(asking).entries[2].note == if is_in_turn { "" } else { "Baker is in hospital" }
    expect ann.send(asking).entries[2].note == ""
  })
}

test "a change of room takes nothing from another household, but a change of day can" {
  play(() => {
    Scene { lee, adams, fourth, .. } = book_adams()
    chapel = add_session(lee, 11, room: "Chapel")
    tick(lee, adams.family, [chapel])
    cole = add_owed(lee, "Cole", [chapel], canceled: 1, number: "Adams1")
    offer = lee.send(Server.moves.offers(adams.visit))[1]
    expect offer.slot.id == chapel and offer.passes_over.is_empty() and offer.strands.is_empty()
    move_to(lee, adams, chapel)

    tick(lee, cole.family, [add_session(lee, 4, room: "Chapel")])
    expect refusal(lee, Server.moves.move(booking_of(lee, adams), fourth, ""))
      .starts_with("The Cole family comes first")
  })
}

test "a move gives neither the family nor the prisoner two places for one time" {
  play(() => {
    Scene { lee, adams, fourth, twenty_fifth, .. } = book_adams()
    (early, late) = (add_session(lee, 4, room: "Chapel"), add_session(lee, 25, room: "Chapel"))
    cole = add_owed(lee, "Cole", [early], number: "Adams1")
    lee.send(Server.places.give(cole.visit, early, ""))
    tick(lee, adams.family, [late])
    lee.send(Server.places.give(add_visit(lee, adams.family, canceled: 2), late, ""))

    seen = booking_of(lee, adams)
    expect offered(lee, adams).is_empty()
    expect refusal(lee, Server.moves.move(seen, fourth, "Urgent"))
      == "The person they visit already has another visit at that time."
    expect refusal(lee, Server.moves.move(seen, twenty_fifth, "Urgent"))
      == "The family already has a place at that time."
  })
}

// ## Races and crashes

test "of two visits that are moved to a last place at once, the other keeps its own" {
  set_time_limit(2m)
  play(() => {
    Scene { lee, adams, fourth, twenty_fifth, .. } = book_adams()
    baker = add_booked(lee, "Baker", twenty_fifth)
    wait(30s)
    tick(add_relative(lee, baker.family, "bea"), baker.family, [fourth])
    liaisons = [copy lee, invited("mo", :liaison).0]
    (seen, since) = ([booking_of(lee, adams), booking_of(lee, baker)], checkpoint())
    answers = simulate(
      only: [],
      () => tasks.map_index(2, i => refusal(liaisons[i], Server.moves.move(seen[i], fourth, ""))),
    )
    expect answers.sorted() == ["", "That session's last place has been filled."]

    (for_adams, for_baker) = (Int(answers[0] == ""), Int(answers[1] == ""))
    expect taken(lee) == [1, 1 - for_adams, 1 - for_baker]
    expect (steps_taken(lee, adams), steps_taken(lee, baker)) == (2 + for_adams, 2 + for_baker)
    expect (mails_to("ann", since).size, mails_to("bea", since).size) == (for_adams, for_baker)
  })
}

test "of two liaisons who move one visit at once, the second is told that it has changed" {
  set_time_limit(2m)
  play(() => {
    Scene { lee, adams, fourth, twenty_fifth, .. } = book_adams()
    (liaisons, sessions) = ([copy lee, invited("mo", :liaison).0], [fourth, twenty_fifth])
    seen = booking_of(lee, adams)
    answers = simulate(
      only: [],
      () => tasks.map_index(2, i => refusal(liaisons[i], Server.moves.move(seen, sessions[i], ""))),
    )
    expect answers.sorted() == ["", has_changed]
    expect taken(lee) == if answers[0] == "" { [1, 0, 0] } else { [0, 0, 1] }
  })
}

test "a move is saved whole and once, or not at all, if the server crashes or its disk fails" {
  set_time_limit(2m)
  play(() => {
    Scene { lee, adams, fourth, .. } = book_adams()
    (moving, since) = (Server.moves.move(booking_of(lee, adams), fourth, ""), checkpoint())
    same_call = lee.with_header("idempotency-key", "first-move")
    _ = simulate(() => same_call.post_call(moving))
    wait(30s)  // A slow save can outlast its connection, and mustn't land between these two reads.
    expect (taken(lee), steps_taken(lee, adams)) is ([0, 1, 0], 2) | ([1, 0, 0], 3)

    same_call.send(moving)
    expect taken(lee) == [1, 0, 0] and steps_taken(lee, adams) == 3
    wait(30m)
    expect subjects("ann", since) == ["A replacement visit has been moved"]
  })
}

// ## The screen

const early_hall = "Thu, Mar 4 at 2:00 PM, Hall"

fn open_list(liaison: TestClient, owed: Owed) -> BrowserTab {
  tab = liaison.open_tab("/visits/{owed.visit}")
  tab.click("Move to another session")
  tab
}

test "a liaison or an admin picks a session and confirms, and the family sees it" with test_tabs {
  play(() => {
    Scene { lee, ann, adams, .. } = book_adams()
    for person in [invited("olu", :staff).0, copy ann] {
      expect not person.open_tab("/visits/{adams.visit}").is_visible("Move to another session")
    }

    tab = open_list(if each(true, false) { lee } else { signed_in("admin") }, adams)
    expect tab.texts(css(".offers .lines > *")) == [
      "Thu, Mar 4 at 2:00 PM",
      "Hall · 1 place free",
      "Thu, Mar 25 at 2:00 PM",
      "Hall · 1 place free",
      "After their deadline",
    ]
    expect tab.is_disabled("Move the visit")
    tab.click(early_hall)
    tab.click("Move the visit")
    expect tab.count(css("dialog")) == 0 and tab.texts(css(".headline")) == [early_hall]

    home = ann.open_tab("/")
    expect home.texts(css(".headline")) == [early_hall] and home.count(css(".visit .alert")) == 0
    for screen in [tab, ann.open_tab("/visits/{adams.visit}")] {
      expect screen.texts(css(".timeline strong"))[2..]
        == ["Moved from Thu, Mar 11 at 2:00 PM, Hall to {early_hall}"]
    }
  })
}

test "a visit moves to another room at the same time" with test_tabs {
  play(() => {
    Scene { lee, ann, adams, .. } = book_adams()
    tick(ann, adams.family, [add_session(lee, 11, room: "Chapel")])
    (tab, when) = (open_list(lee, adams), "Thu, Mar 11 at 2:00 PM")
    expect tab.texts(css(".offers strong"))
      == ["Thu, Mar 4 at 2:00 PM", when, "Thu, Mar 25 at 2:00 PM"]
    tab.click("{when}, Chapel")
    tab.click("Move the visit")

    own = ann.open_tab("/visits/{adams.visit}")
    expect own.texts(css(".headline")) == ["{when}, Chapel"] and taken(lee) == [0, 0, 1, 0]
    expect own.texts(css(".timeline strong"))[2..] == ["Moved from {when}, Hall to {when}, Chapel"]
  })
}

test "the screen says that there's no session to move to, until the family ticks one"
    with test_tabs {
  play(() => {
    Scene { lee, ann, adams, fourth, twenty_fifth, .. } = book_adams()
    for id in [fourth, twenty_fifth] { ann.send(Server.ticks.set(id, adams.family, false)) }
    tab = open_list(lee, adams)
    expect tab.has_text(css("dialog .alert"), "There's no session to move to.")

    tick(ann, adams.family, [fourth])
    wait(15s)
    expect tab.count(css("dialog .alert")) == 0 and tab.is_visible(early_hall)
  })
}

test "a list that was open while the visit was moved can't move it again" with test_tabs {
  play(() => {
    Scene { lee, ann, adams, fourth, twenty_fifth, .. } = book_adams()
    tab = open_list(lee, adams)
    tab.click(early_hall)
    move_to(invited("mo", :liaison).0, adams, twenty_fifth)
    wait(each(0s, 15s))  // The screen may or may not have caught up.
    tab.click("Move the visit")
    expect tab.has_text(css("dialog"), has_changed)
    expect adams.summary(lee).replacement?.id == twenty_fifth

    ann.send(Server.outcomes.give_back(adams.seen(lee)))
    expect ticked(ann) == [true, true, false]
    expect refusal(lee, Server.moves.move(booking_of(lee, adams), fourth, ""))
      == "That visit isn't booked."
    wait(15s)
    expect tab.has_text(css("dialog"), "booking has changed. Go back")
      and tab.is_disabled("Move the visit")
    tab.click("Go back")
    expect not tab.is_visible("Move to another session")
  })
}

test "the screen says so if the chosen place has gone, or the visit's session has started"
    with test_tabs {
  play(() => {
    Scene { lee, adams, fourth, .. } = book_adams()
    tab = open_list(lee, adams)
    tab.click(early_hall)
    _ = add_booked(lee, "Baker", fourth)
    wait(15s)
    expect tab.texts(css("dialog .alert"))
      == ["The session that you chose is no longer open to them."]
    expect tab.is_disabled("Move the visit")

    cole = add_booked(lee, "Cole", add_session(lee, 1, hour: 10))
    late = open_list(lee, cole)
    wait(65m)
    expect late.texts(css("dialog .alert")) == ["This visit's own session has already started."]
  })
}

test "the screen asks for a reason only for a session that's out of turn" with test_tabs {
  play(() => {
    Scene { lee, adams, fourth, .. } = book_adams()
    _ = add_owed(lee, "Baker", [fourth])
    tab = open_list(lee, adams)
    expect tab.texts(css(".offers .caution"))
      == ["Goes ahead of Baker", "Takes the last chance from Baker", "After their deadline"]
    tab.click("Thu, Mar 25 at 2:00 PM, Hall")
    expect not tab.is_visible("Why go out of turn?")
    tab.click(early_hall)
    tab.type("Why go out of turn?", "A funeral")
    tab.click("Move the visit")
    expect tab.texts(css(".headline")) == [early_hall] and tab.texts(css("q")) == ["A funeral"]
  })
}
