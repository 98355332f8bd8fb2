// What the scenes share. Each starts on Monday, March 1, 2027, just after 09:00.
import server/scenarios { TestClient }
import ./families { Details }

pub fn add_family(staff: TestClient, name: Str) -> Text {
  staff.send(Server.families.add(Details { name, prisoner: "Sam {name}", prison_number: "A1234" }))
}
