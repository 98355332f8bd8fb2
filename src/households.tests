// Two households that visit one prisoner, who can only be in one place at a time.
import calls { Edit }
import tasks
import test_tabs { css }
import server/scenarios { TestClient, move_clock }
import ./fixtures {
  Owed, add_booked, add_family, add_owed, add_relative, add_session, family_edit, invited, look,
  refusal, session_edit, signed_in,
}
import ./main { play }
import ./outcomes
import ./overview
import ./places
import ./plans
import ./queue

with scenarios

const prisoner_is_busy = "The person they visit already has another visit at that time."

// Both households have ticked both rooms, which have two places each on March 4 at 14:00.
fn two_households(staff: TestClient) -> (List<Text>, Owed, Owed) {
  rooms = [add_session(staff, 4, places: 2), add_session(staff, 4, places: 2, room: "Chapel")]
  adams = add_owed(staff, "Adams", rooms, canceled: 20, number: "A1234BC")
  baker = add_owed(staff, "Baker", rooms, canceled: 22, number: "a1234bc")
  (rooms, adams, baker)
}

// Each waiting family's name and number of chances, in turn.
fn turns(staff: TestClient) -> List<Text> {
  staff.send(Server.queue.get()).waiting
    .map(it => "{it.family.name} {it.outlook?.chances.size else -1}")
}

test "while one household has a place, the other has no chance at that time" with test_tabs {
  play(() => {
    admin = signed_in("admin")
    (rooms, adams, baker) = two_households(admin)
    bea = add_relative(admin, baker.family, "bea")
    admin.send(Server.places.give(adams.visit, rooms[0], ""))
    for room in rooms {
      expect refusal(admin, Server.places.give(baker.visit, room, "Urgent")) == prisoner_is_busy
    }

    expect turns(admin) == ["Baker 0"]
    expect admin.send(Server.places.offers(baker.visit)).is_empty()

    home = bea.open_tab("/")
    expect home.texts(css(".ticks .status")) == ["Full for now", "Full for now"]
    expect home.has_text(css(".advice"), "have no room for this visit")

    admin.send(Server.outcomes.give_back(adams.seen(admin)))
    expect turns(admin) == ["Adams 1", "Baker 2"]
  })
}

test "only staff are told that a session with room is closed by the prisoner's other visit"
    with test_tabs {
  play(() => {
    (admin, (olu, _)) = (signed_in("admin"), invited("olu", :staff))
    sessions = [4, 11, 25].map(day => add_session(admin, day))
    adams = add_owed(admin, "Adams", sessions)
    admin.send(Server.places.give(adams.visit, sessions[1], ""))
    cole = add_family(admin, "Cole", "Adams1")
    cy = add_relative(admin, cole, "cy")
    expect olu.open_tab("/families/{cole}").texts(css(".ticks .status")) == ["Full for now"]
    while_full = cy.send(Server.overview.mine())

    _ = admin.send(session_edit(admin, sessions[1], places: 2))
    office = olu.open_tab("/families/{cole}")
    expect office.texts(css(".ticks .status")) == ["Prisoner has another visit"]
    expect office.has_text(css(".ticks li", showing: "Mar 11"), "Prisoner has another visit")
    expect cy.open_tab("/").texts(css(".ticks .status")) == ["Full for now"]
    expect cy.send(Server.overview.mine()) == while_full
  })
}

test "the household that's ahead comes first for every room at that time" {
  play(() => {
    admin = signed_in("admin")
    (rooms, adams, baker) = two_households(admin)
    expect turns(admin) == ["Adams 2", "Baker 2"]
    for room in rooms {
      expect refusal(admin, Server.places.give(baker.visit, room, ""))
        .starts_with("The Adams family comes first")
    }

    offers = admin.send(Server.places.offers(adams.visit))
    expect offers.size == 2
    for offer in offers {
      expect offer.passes_over.is_empty() and offer.strands == ["Baker"]
    }
  })
}

test "two liaisons can't put one prisoner in two rooms" {
  set_time_limit(2m)
  play(() => {
    admin = signed_in("admin")
    (rooms, adams, baker) = two_households(admin)
    visits = [copy adams.visit, copy baker.visit]
    liaisons = ["lee", "mo"].map(name => invited(name, :liaison).0)
    simulate(only: [], () => {
      answers = tasks.map_index(
        2,
        i => refusal(liaisons[i], Server.places.give(visits[i], rooms[i], "Urgent")),
      )
      expect answers.sorted() == ["", prisoner_is_busy]
    })

    expect admin.send(Server.queue.get()).booked.size == 1
  })
}

fn renumber(staff: TestClient, owed: Owed, number: Text) {
  _ = staff.send(family_edit(staff, owed.family, number: number))
}

test "a prison number can't be changed so that its prisoner has two places at one time" {
  play(() => {
    admin = signed_in("admin")
    (hall, chapel) = (add_session(admin, 4, places: 2), add_session(admin, 4, room: "Chapel"))
    adams = add_owed(admin, "Adams", [hall], number: "A1234BC")
    admin.send(Server.places.give(adams.visit, hall, ""))
    cole = add_booked(admin, "Cole", each(hall, chapel))
    number = each("A1234BC", " a1234bc")
    expect renumber(admin, cole, number) fails e and e.field == "prison_number"

    admin.send(Server.outcomes.take_back(cole.seen(admin), "Wrong prisoner"))
    renumber(admin, cole, number)
    expect turns(admin) == ["Cole 0"]
  })
}

test "a double booking that's already saved doesn't hold up other changes, and can be undone" {
  play(() => {
    admin = signed_in("admin")
    hall = add_session(admin, 1, places: 2)
    (adams, cole) = (add_booked(admin, "Adams", hall), add_booked(admin, "Cole", hall))

    // A time that has passed doesn't count, so a clock that's then put back leaves them both
    // booked.
    move_clock(6h)
    renumber(admin, cole, "Adams1")
    move_clock(-6h)
    renumber(admin, cole, "ADAMS1")
    expect adams.summary(admin).stage is :booked and cole.summary(admin).stage is :booked

    admin.send(Server.outcomes.take_back(cole.seen(admin), "Booked twice"))
    expect turns(admin) == ["Cole 0"]
  })
}

test "a household is still warned that its place is off once the other has that time" {
  play(() => {
    admin = signed_in("admin")
    (rooms, adams, baker) = two_households(admin)
    admin.send(Server.places.give(adams.visit, rooms[0], ""))
    admin.send(Server.outcomes.take_back(adams.seen(admin), "A mistake"))
    admin.send(Server.places.give(baker.visit, rooms[0], "Urgent"))
    expect adams.summary(admin).called_off?.slot.id == rooms[0]
  })
}

test "the family's form says why a prison number is refused" with test_tabs {
  play(() => {
    admin = signed_in("admin")
    hall = add_session(admin, 4, places: 2)
    (_, cole) = (add_booked(admin, "Adams", hall), add_booked(admin, "Cole", hall))
    office = admin.open_tab("/families/{cole.family}")
    office.click("Edit details")
    office.type("Prison number", "Adams1")
    office.click("Save")
    expect office.has_text(css("dialog"), "Take one of the places back first.")
  })
}

test "a space inside a prison number doesn't make a second prisoner, though a hyphen does" {
  play(() => {
    admin = signed_in("admin")
    rooms = ["Hall", "Chapel"].map(room => add_session(admin, 11, places: 3, room: room))
    adams = add_owed(admin, "Adams", rooms, number: "A1234BC")
    cole = add_owed(admin, "Cole", rooms, canceled: 21, number: "a1234 BC")
    plan = admin.send(Server.plans.get(14))
    expect plan.proposal.places.map(it => (it.visit_id, it.room)) == [(adams.visit, "Hall")]
    expect plan.lines[1].outcome is :no_room

    admin.send(Server.plans.give(look(admin)))
    expect refusal(admin, Server.places.give(cole.visit, rooms[1], "Urgent")) == prisoner_is_busy
    expect cole.summary(admin).family.prison_number == "a1234 BC"
    expect add_family(admin, "Adams", number: "A 1234 BC") fails e
      and e.message == "That family is already listed for this prisoner."

    evans = add_owed(admin, "Evans", rooms[1..], number: "A1234-BC")
    expect refusal(admin, Server.places.give(evans.visit, rooms[1], "")) == ""
  })
}
