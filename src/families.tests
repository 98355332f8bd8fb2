import test_tabs { css }
import server/scenarios { wait }
import ./fixtures { add_family, add_relative, family_edit, invited, signed_in }
import ./main { play }

with scenarios

test "staff add a family, correct it, and find it in the list" with test_tabs {
  play(() => {
    tab = invited("olu", :staff).0.open_tab("/families")
    expect tab.has_text(css("main"), "No families yet.")
    tab.click("Add a family")
    tab.type("Family name", "Reyes")
    tab.type("Person they visit", "Luis Reyes")
    tab.type("Prison number", "A1")
    tab.click("Add family")
    expect tab.texts(css("h1")) == ["Reyes family"]

    tab.click("Edit details")
    tab.type("Phone", "555 0101")
    tab.click("Save")
    tab.click("Families")
    expect tab.texts(css("tbody td"))[..4] == ["Reyes", "Luis Reyes", "A1", "555 0101"]
  })
}

test "a family isn't listed twice, however its name is typed" {
  play(() => {
    admin = signed_in("admin")
    _ = add_family(admin, "Reyes", number: "A1234")
    expect add_family(admin, " REYES ", number: "A1234") fails e
      and e.message.contains("already listed")
  })
}

test "an edit from an old screen doesn't undo someone else's" {
  play(() => {
    admin = signed_in("admin")
    id = add_family(admin, "Reyes")
    late = family_edit(admin, id, phone: "2")
    _ = admin.send(family_edit(admin, id, phone: "1"))
    expect admin.send(late) fails e and e.code == "changed_elsewhere"
  })
}

test "staff see each change of prison number, newest first, and relatives don't" with test_tabs {
  set_time_limit(2m)
  play(() => {
    (admin, (lee, _)) = (signed_in("admin"), invited("lee", :liaison))
    (baker, cole) = (add_family(admin, "Baker", number: "B1"), add_family(admin, "Cole"))
    bea = add_relative(admin, baker, "bea")
    office = lee.open_tab("/families/{baker}")
    for (field, text) in [("Prison number", "B2"), ("Prison number", "B1"), ("Phone", "555 0101")] {
      wait(10m)
      office.click("Edit details")
      office.type(field, text)
      office.click("Save")
    }

    tab = invited("olu", :staff).0.open_tab("/families/{baker}")
    expect tab.is_visible("555 0101")
    expect tab.texts(css(".timeline strong")) == ["Changed from B2 to B1", "Changed from B1 to B2"]
    expect tab.texts(css(".timeline small"))
      == ["Mar 1, 2027, 9:20 AM · lee", "Mar 1, 2027, 9:10 AM · lee"]
    expect admin.open_tab("/families/{cole}").count(css(".timeline")) == 0
    expect bea.send(Server.families.number_changes(baker)) fails e and e.kind is :forbidden
  })
}

test "a family can't be renamed or renumbered into a repeat of another" {
  play(() => {
    admin = signed_in("admin")
    _ = add_family(admin, "Reyes", number: "A1234")
    id = if each(true, false) {
      add_family(admin, "Novak", number: "A 1234")
    } else {
      add_family(admin, "Reyes", number: "B1")
    }

    expect admin.send(family_edit(admin, id, name: "Reyes", number: "A 1234")) fails e
      and e.message.contains("already listed")
  })
}
