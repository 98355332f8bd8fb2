// Starts on a data folder that an earlier build (17c91f7) saved in a scene, on March 1 at 09:00.
// - Two families named Adams, under A1234BC and "A1234 BC", have ticked the Hall and the Chapel for
//   March 11 at 14:00, and are booked in one each.
// - Baker, Cole and Dunn are booked for March 4. Baker has no relatives. The mail to Cole's Cy and
//   Dunn's Di was refused, and Di was then disabled.
import test_tabs { css }
import server/scenarios { TestClient, move_clock, wait }
import ./fixtures { Owed, family_edit, id_of, names_to_phone, refusal, signed_in }
import ./main { play_on_disk }
import ./outcomes
import ./places
import ./queue
import ./relatives

with scenarios

const saved = embed "earlier_data/"

fn upgrade(scene: fn(TestClient, [Owed])) {
  paths = saved.map(file => "data/{file.0}")
  play_on_disk(List.filled_by(saved.size, i => (paths[i][..], saved[i].1[..])), () => {
    // That scene's client used the same idempotency keys, which are kept for a day.
    move_clock(25h)
    wait(1m)
    admin = signed_in("admin")
    booked = admin.send(Server.queue.get()).booked.sorted_by(it => it.id)
    expect booked.map(it => Text(it.family.name)) == ["Adams", "Adams", "Baker", "Cole", "Dunn"]
    scene(admin, booked.map(it => Owed { family: it.family_id, visit: it.id }))
  })
}

test "families that were saved as two prisoners keep their places, and can be edited and undone" {
  upgrade((admin, booked) => {
    for owed in booked[..2] {
      expect admin.send(family_edit(admin, owed.family, phone: "555 0101")).phone == "555 0101"
    }

    slots = booked[..2].filter_map(it => it.summary(admin).replacement)
    expect slots.map(it => it.room) == ["Hall", "Chapel"]
    admin.send(Server.outcomes.take_back(booked[1].seen(admin), "Booked twice"))
    expect refusal(admin, Server.places.give(booked[1].visit, slots[1].id, "Urgent"))
      == "The person they visit already has another visit at that time."
  })
}

test "older news only lists a family if its mail was still due" with test_tabs {
  upgrade((admin, booked) => {
    expect names_to_phone(admin) == ["Cole"]
    admin.send(Server.relatives.remove(booked[3].family, id_of(admin, "cy")))
    admin.send(Server.relatives.remove(booked[4].family, id_of(admin, "di")))
    expect names_to_phone(admin) == ["Cole"]

    office = admin.open_tab("/queue")
    office.click("Mark Cole as phoned")
    expect office.has_text(css("dialog"), "A replacement visit has been booked")
    office.click("They have")
    expect names_to_phone(admin).is_empty()
  })
}
