// What the scenes share. Each starts on Monday, March 1, 2027, just after 09:00.
import server/scenarios { Checkpoint, TestClient, anonymous, checkpoint }
import ./account { mailed_code, signed_in }
import ./families { Details }
import ./relatives
import ./reset

pub fn add_family(staff: TestClient, name: Str) -> Text {
  staff.send(Server.families.add(Details { name, prisoner: "Sam {name}", prison_number: "A1234" }))
}

pub fn add_relative(staff: TestClient, family_id: Str, name: Str) -> TestClient {
  since = checkpoint()
  staff.send(Server.relatives.invite(family_id, name, "{name}@example.com"))
  accept_invitation(name, since)
}

pub fn accept_invitation(name: Str, since: Checkpoint) -> TestClient {
  anonymous().send(Server.reset.set_password(mailed_code(name, since), "a-password"))
  signed_in(name)
}
