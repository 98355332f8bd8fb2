// What the scenes share. Each starts on Monday, March 1, 2027, just after 09:00.
import calls { Seen }
import time { Date, TimeOfDay }
import server/scenarios { Checkpoint, TestClient, anonymous, checkpoint }
import ./account { mailed_code, signed_in }
import ./families { Details }
import ./overview
import ./places
import ./records { Name }
import ./relatives
import ./reset
import ./sessions { NewSession }
import ./summaries { Standing, Summary }
import ./ticks
import ./visits { Closure }

pub const two_pm: TimeOfDay = TimeOfDay { hour: 14, minute: 0, second: 0, ms: 0 }

pub fn february(day: Int) -> Date { Date { year: 2027, month: 2, day } }
pub fn march(day: Int) -> Date { Date { year: 2027, month: 3, day } }

// Each family visits a prisoner of its own, unless it's given another's prison number.
pub fn add_family(staff: TestClient, name: Str, number: Text? = none) -> Text {
  prison_number = number else "{name}1"
  staff.send(Server.families.add(Details { name, prisoner: "Sam {name}", prison_number }))
}

pub fn add_relative(staff: TestClient, family_id: Str, name: Str) -> TestClient {
  since = checkpoint()
  staff.send(Server.relatives.invite(family_id, name, "{name}@example.com"))
  accept_invitation(name, since)
}

pub fn accept_invitation(name: Str, since: Checkpoint) -> TestClient {
  anonymous().send(Server.reset.set_password(mailed_code(name, since), "a-password"))
  signed_in(name)
}

// Lists a session on a day in March.
pub fn add_session(
  staff: TestClient,
  day: Int,
  places: Int = 1,
  room: Name = "Hall",
  hour: Int = 14,
) -> Text {
  new = NewSession { date: march(day), start: TimeOfDay { ..two_pm, hour }, room, places }
  staff.send(Server.sessions.add(new))[0]
}

// Records a visit that was canceled on a day in February, and is due by a day in March.
pub fn add_visit(staff: TestClient, family_id: Text, canceled: Int = 20, due: Int = 20) -> Text {
  add_visits(staff, [family_id], canceled, due)[0]
}

pub fn add_visits(
  staff: TestClient,
  family_ids: List<Text>,
  canceled: Int = 20,
  due: Int = 20,
) -> List<Text> {
  closure = Closure { original_date: february(canceled), deadline: march(due), reason: "Lockdown" }
  staff.send(Server.visits.record(family_ids, closure))
}

pub fn tick(person: TestClient, family_id: Str, session_ids: [Text]) {
  for id in session_ids { person.send(Server.ticks.set(id, family_id, true)) }
}

pub data Owed { family: Text, visit: Text }

// Adds a family that's owed one visit, and can travel to these sessions.
pub fn add_owed(
  staff: TestClient,
  name: Str,
  session_ids: [Text],
  canceled: Int = 20,
  due: Int = 20,
  number: Text? = none,
) -> Owed {
  family = add_family(staff, name, number)
  tick(staff, family, session_ids)
  Owed { family, visit: add_visit(staff, family, canceled, due) }
}

pub fn add_booked(liaison: TestClient, name: Str, session_id: Text) -> Owed {
  owed = add_owed(liaison, name, [session_id])
  liaison.send(Server.places.give(owed.visit, session_id, ""))
  owed
}

pub fn Owed.summary(self, staff: TestClient) -> Summary {
  listed = staff.send(Server.overview.of_family(@family)).visits
  listed.first_where(it => it.id == @visit) else panic("a visit is never deleted")
}

pub fn Owed.seen(self, staff: TestClient) -> Seen<Standing> { Seen.of(@summary(staff).standing) }
