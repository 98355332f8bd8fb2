import test_tabs { css }
import server/scenarios { becomes_true, checkpoint }
import ./account
import ./fixtures { accept_invitation, add_family, add_relative, id_of, signed_in }
import ./main { play }
import ./overview
import ./people

with scenarios

test "a relative sees their family from being invited until they're removed" with test_tabs {
  play(() => {
    (admin, since) = (signed_in("admin"), checkpoint())
    _ = add_family(admin, "Novak")
    office = admin.open_tab("/families/{add_family(admin, "Reyes")}")
    office.click("Invite a relative")
    office.type("Their name", "Ana")
    office.type("Their email", "ana@example.com")
    office.click("Invite")
    expect office.is_visible("Invited")

    home = accept_invitation("ana", since).open_tab("/")
    expect home.texts(css(".facts")) == ["Visiting Sam Reyes (Reyes1)"]
    office.click("Remove Ana")
    office.click(css("dialog .danger"))
    expect becomes_true(15s, () => home.has_text(css("main"), "You aren't in a family yet."))
  })
}

test "one relative can be in two families" with test_tabs {
  play(() => {
    admin = signed_in("admin")
    ana = add_relative(admin, add_family(admin, "Reyes"), "ana")
    admin.send(Server.relatives.invite(add_family(admin, "Novak"), "Other", "ANA@example.com"))
    tab = ana.open_tab("/")
    tab.click("Sam Novak")
    expect tab.texts(css(".facts")) == ["Visiting Sam Novak (Novak1)"]
    expect ana.send(Server.account.me()).name == "ana"
  })
}

test "a relative can't add themselves to a family, and staff can't be added" {
  play(() => {
    admin = signed_in("admin")
    (ana, novak) =
      (add_relative(admin, add_family(admin, "Reyes"), "ana"), add_family(admin, "Novak"))
    expect ana.send(Server.relatives.invite(novak, "Ana", "ana@example.com")) fails e
      and e.kind is :forbidden
    expect admin.send(Server.relatives.invite(novak, "Me", "admin@example.com")) fails e
      and e.message == "That address belongs to a member of staff."
  })
}

test "a disabled relative can't be added to another family until they're enabled" {
  play(() => {
    admin = signed_in("admin")
    (adams, baker) = (add_family(admin, "Adams"), add_family(admin, "Baker"))
    _ = add_relative(admin, adams, "ann")
    admin.send(Server.people.set_disabled(id_of(admin, "ann"), true))
    inviting = Server.relatives.invite(baker, "ann", "ann@example.com")
    expect admin.send(inviting) fails e
      and e.message == "That account is disabled. Enable it under People first."

    admin.send(Server.people.set_disabled(id_of(admin, "ann"), false))
    admin.send(inviting)
    expect signed_in("ann").send(Server.overview.mine()).map(it => it.id) == [adams, baker]
  })
}
