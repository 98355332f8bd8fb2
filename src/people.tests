import random
import test_tabs { css, open_tab }
import server/scenarios { TestClient, anonymous, checkpoint }
import ./account
import ./fixtures {
  accept_invitation, add_family, add_relative, id_of, invited, joined, mailed_code, signed_in,
}
import ./main { play }
import ./relatives
import ./reset
import ./roles { Role }

test "an admin invites someone as staff, demotes them, and disables them"
    with scenarios, test_tabs {
  play(() => {
    (office, since) = (signed_in("admin").open_tab("/account"), checkpoint())
    office.click("People")
    office.click("Invite staff")
    office.type("Their name", "ann")
    office.type("Their email", "ann@example.com")
    office.type("Their role", "staff")
    office.click("Invite")
    anonymous().send(Server.reset.set_password(mailed_code("ann", since), "a-password"))

    ann = signed_in("ann")
    expect ann.send(Server.people.list()).size == 2
    office.click("Change ann@example.com")
    office.click("Make relative")
    office.click("Change role")
    expect ann.send(Server.people.list()) fails e and e.kind is :forbidden
    office.click("Change ann@example.com")
    office.click("Disable")
    expect ann.send(Server.people.list()) fails e and e.kind is :signed_out
  })
}

test "staff can't give a role, or change their equals or an admin" with scenarios {
  play(() => {
    ((ann, _), _) = (invited("ann", :staff), invited("bo", :staff))
    inviting = Server.people.invite("cy", "cy@example.com", :staff)
    expect ann.send(inviting) fails e and e.kind is :forbidden
    for person in ann.send(Server.people.list()) {
      expect ann.send(Server.people.set_disabled(person.id, true)) fails e and e.kind is :forbidden
    }
  })
}

test "staff are offered lower accounts to change, and an admin all but their own" with scenarios {
  play(() => {
    (admin, (olu, _)) = (signed_in("admin"), invited("olu", :staff))
    _ = (joined("ann"), invited("bo", :staff), invited("cy", :admin))
    offered = [olu, admin].map(
      person => person.send(Server.people.list())
        .filter(it => it.may_change)
        .map(it => it.name)
        .sorted()
    )
    expect offered == [["ann"], ["ann", "bo", "cy", "olu"]]
  })
}

test "an admin can disable another, even the first, but not themselves" with scenarios {
  play(() => {
    ((ann, ann_id), first) = (invited("ann", :admin), signed_in("admin"))
    ann.send(Server.people.set_disabled(id_of(ann, "admin"), true))
    expect first.send(Server.people.list()) fails e and e.kind is :signed_out
    expect ann.send(Server.people.set_disabled(ann_id, true)) fails e and e.kind is :forbidden
  })
}

const still_in_a_family =
  "They're in a family, so they can't be given that role. Remove them from it first."

test "a relative can't be given a staff role until they're removed from their family"
    with scenarios {
  play(() => {
    admin = signed_in("admin")
    adams = add_family(admin, "Adams")
    (ann, ann_id) = (add_relative(admin, adams, "ann"), id_of(admin, "ann"))
    for role in [Role.staff, :liaison, :admin] {
      expect admin.send(Server.people.set_role(ann_id, role)) fails e
        and e.message == still_in_a_family
    }

    expect admin.send(Server.people.invite("Ann", "ann@example.com", :liaison)) fails e
      and e.message == still_in_a_family
    expect not ann.send(Server.account.me()).is_staff
    admin.send(Server.relatives.remove(adams, ann_id))
    admin.send(Server.people.set_role(ann_id, :liaison))
    expect ann.send(Server.account.me()).is_liaison
  })
}

test "the list of people says why a relative can't be made a liaison" with scenarios, test_tabs {
  play(() => {
    admin = signed_in("admin")
    _ = add_relative(admin, add_family(admin, "Adams"), "ann")
    office = admin.open_tab("/people")
    office.click("Change ann@example.com")
    office.click("Make liaison")
    office.click("Change role")
    expect office.has_text(css("body"), still_in_a_family)
  })
}

test "someone who has been invited to a family can't be invited as staff" with scenarios {
  play(() => {
    (admin, since) = (signed_in("admin"), checkpoint())
    admin.send(Server.relatives.invite(add_family(admin, "Adams"), "Bo", "bo@example.com"))
    inviting = Server.people.invite("Robert", each("bo@example.com", "Bo@Example.com"), :liaison)
    expect admin.send(inviting) fails e and e.message == still_in_a_family

    // His first invitation still works.
    me = accept_invitation("bo", since).send(Server.account.me())
    expect me.name == "Bo" and not me.is_staff
  })
}

test "a liaison who is already in a family can stay or be demoted, but not promoted" {
  var db = State {}
  db.relatives.insert(("adams", "ann"), Moment.epoch())
  ann = members.Member { id: "ann", name: "ann@example.com", role: Role.liaison.rank() }
  check_can_have(db, ann, each(Role.relative, Role.staff, Role.liaison))
  expect check_can_have(db, ann, :admin) fails e and e.message == still_in_a_family
}

// Bo's account, if he has one, and how many of these families he's in.
fn standing_of_bo(admin: TestClient, families: [Text]) -> (Person?, Int) {
  bo = admin.send(Server.people.list()).first_where(it => it.name == "Bo").map(it => copy it)
  (bo, families.count(id => not admin.send(Server.relatives.list(id)).is_empty()))
}

test "whatever an admin does to an account, it never has both a staff role and a family" (seed: u32)
    with scenarios {
  set_time_limit(5m)
  play(() => {
    (admin, since) = (signed_in("admin"), checkpoint())
    families = [add_family(admin, "Adams"), add_family(admin, "Baker")]
    if seed % 2 == 0 {
      admin.send(Server.people.invite("Bo", "bo@example.com", :relative))
      _ = accept_invitation("bo", since)
    }

    var rng = random.new(u64(seed))
    for _ in 0..40 {
      (bo, family_count) = standing_of_bo(admin, families)
      (id, family) = (bo?.id else "nobody", families[rng.below(2)])
      role = if rng.below(2) == 0 { Role.relative } else { Role.all[rng.below(4)] }
      email = ["bo@example.com", "BO@example.com", " bo@example.com "][rng.below(3)]
      match rng.below(8) {
        0 | 1 => _ = admin.post_call(Server.relatives.invite(family, "Bo", email))
        2 => _ = admin.post_call(Server.relatives.remove(family, id))
        3 => _ = admin.post_call(Server.people.invite("Bo", email, role))
        4 => _ = admin.post_call(Server.people.withdraw(id))
        5 => _ = admin.post_call(Server.people.set_disabled(id, rng.below(3) == 0))
        else => {
          is_given = admin.post_call(Server.people.set_role(id, role)).status() < 300
          expect is_given == (bo is not none and (role is :relative or family_count == 0))
        }
      }

      (after, families_after) = standing_of_bo(admin, families)
      expect families_after == 0 or after?.role == some(:relative)
    }
  })
}

test "withdrawing an invitation ends its link, and frees its address" with scenarios, test_tabs {
  play(() => {
    (admin, since) = (signed_in("admin"), checkpoint())
    adams = add_family(admin, "Adams")
    admin.send(Server.relatives.invite(adams, "Ann", "ann@example.com"))
    code = mailed_code("ann", since)

    office = admin.open_tab("/people")
    office.click("Change ann@example.com")
    office.click("Withdraw the invitation")
    expect office.count(css("tbody tr")) == 1
    expect admin.send(Server.people.list()).map(it => it.email) == ["admin@example.com"]
    expect admin.send(Server.relatives.list(adams)).is_empty()
    expect anonymous().send(Server.reset.set_password(code, "a-password")) fails e
      and e.message == "This link has been used or has expired."

    expect invited("ann", :staff).0.send(Server.account.me()).is_staff
  })
}
