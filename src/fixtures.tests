// What the scenes share. Each starts on Monday, March 1, 2027, just after 09:00.
//
// `Server.FILE.NAME(…)` makes the call that the page would. A client's `send` sends it and returns
// the result, or fails as it would on the page. `post_call` returns the whole reply.
import calls { Edit, ExportCall, Seen }
import test_tabs { BrowserTab }
import time { Date, TimeOfDay }
import server/scenarios {
  Checkpoint, TestClient, anonymous, as_user, becomes_true, checkpoint, last_as_reply, wait,
}
import ./account
import ./families { Details }
import ./history
import ./moves { Booking }
import ./news
import ./overview
import ./people
import ./places
import ./plans { Proposal }
import ./records { ExtraWait, Name, Phone, Places, PrisonNumber }
import ./relatives
import ./reset
import ./roles { Role }
import ./session_sheet
import ./sessions { NewSession, Setup }
import ./summaries { Standing, Summary }
import ./ticks
import ./visits { Closure }

pub const two_pm: TimeOfDay = TimeOfDay { hour: 14, minute: 0, second: 0, ms: 0 }

pub fn february(day: Int) -> Date { Date { year: 2027, month: 2, day } }
pub fn march(day: Int) -> Date { Date { year: 2027, month: 3, day } }

// ## Accounts

// The settings in `play` add an admin, who is `signed_in("admin")`.
pub fn signed_in(name: Str) -> TestClient {
  signing_in = Server.account.sign_in("{name}@example.com", "a-password")
  as_user(name).with_login(anonymous().post_call(signing_in))
}

// Returns someone whom the admin has invited, and their account's id.
pub fn invited(name: Str, role: Role = :relative) -> (TestClient, Text) {
  (admin, since) = (signed_in("admin"), checkpoint())
  admin.send(Server.people.invite(name, "{name}@example.com", role))
  (accept_invitation(name, since), id_of(admin, name))
}

// Someone who has accepted an invitation, and is in no family.
pub fn joined(name: Str) -> TestClient { invited(name).0 }

pub fn accept_invitation(name: Str, since: Checkpoint) -> TestClient {
  anonymous().send(Server.reset.set_password(mailed_code(name, since), "a-password"))
  signed_in(name)
}

// Returns the code in the newest mail to them, which starts with a link that ends in it.
pub fn mailed_code(name: Str, since: Checkpoint) -> Text {
  to_them: Text = "MAIL {name.lower_ascii()}@example.com"
  expect becomes_true(20s, () => not since.outgoing_calls(to_them).is_empty())
  line = copy last_as_reply(since.outgoing_calls(to_them)).body.lines()[0]
  Text(line.cut('#').1 else panic("it's a link"))
}

pub fn id_of(staff: TestClient, name: Str) -> Text {
  everyone = staff.send(Server.people.list())
  copy (everyone.first_where(it => it.email == "{name}@example.com") else panic("not listed")).id
}

pub fn sign_in_by_form(tab: BrowserTab, name: Str, password: Str) {
  tab.type("Email", "{name}@example.com")
  tab.type("Password", password)
  tab.click("Sign in")
}

// ## Families, sessions and visits

// Each family visits a prisoner of its own, unless it's given another's prison number.
pub fn add_family(staff: TestClient, name: Str, number: Text? = none) -> Text {
  prison_number = number else "{name}1"
  staff.send(Server.families.add(Details { name, prisoner: "Sam {name}", prison_number }))
}

pub fn add_relative(staff: TestClient, family_id: Str, name: Str) -> TestClient {
  since = checkpoint()
  staff.send(Server.relatives.invite(family_id, name, "{name}@example.com"))
  accept_invitation(name, since)
}

// Lists a session on a day in March.
pub fn add_session(
  staff: TestClient,
  day: Int,
  places: Int = 1,
  room: Name = "Hall",
  hour: Int = 14,
) -> Text {
  new = NewSession { date: march(day), start: TimeOfDay { ..two_pm, hour }, room, places }
  staff.send(Server.sessions.add(new))[0]
}

// Records a visit that was canceled on a day in February, and is due by a day in March.
pub fn add_visit(staff: TestClient, family_id: Text, canceled: Int = 20, due: Int = 20) -> Text {
  add_visits(staff, [family_id], canceled, due)[0]
}

pub fn add_visits(
  staff: TestClient,
  family_ids: List<Text>,
  canceled: Int = 20,
  due: Int = 20,
) -> List<Text> {
  closure = Closure { original_date: february(canceled), deadline: march(due), reason: "Lockdown" }
  staff.send(Server.visits.record(family_ids, closure))
}

pub fn tick(person: TestClient, family_id: Str, session_ids: [Text]) {
  for id in session_ids { person.send(Server.ticks.set(id, family_id, true)) }
}

pub data Owed { family: Text, visit: Text }

// Adds a family that's owed one visit, and can travel to these sessions.
pub fn add_owed(
  staff: TestClient,
  name: Str,
  session_ids: [Text],
  canceled: Int = 20,
  due: Int = 20,
  number: Text? = none,
) -> Owed {
  family = add_family(staff, name, number)
  tick(staff, family, session_ids)
  Owed { family, visit: add_visit(staff, family, canceled, due) }
}

pub fn add_booked(liaison: TestClient, name: Str, session_id: Text) -> Owed {
  owed = add_owed(liaison, name, [session_id])
  liaison.send(Server.places.give(owed.visit, session_id, ""))
  owed
}

pub fn Owed.summary(self, staff: TestClient) -> Summary {
  listed = staff.send(Server.overview.of_family(@family)).visits
  listed.first_where(it => it.id == @visit) else panic("a visit is never deleted")
}

pub fn Owed.seen(self, staff: TestClient) -> Seen<Standing> { Seen.of(@summary(staff).standing) }

// ## Steps

// Sends a call, and returns why it was refused, or "" if it wasn't.
pub fn refusal(person: TestClient, call: ExportCall<()>) -> Text {
  person.send(call) catch e { return e.message }
  ""
}

// The call that saves whichever of these details are given, over those that the family has now.
pub fn family_edit(
  staff: TestClient,
  id: Str,
  name: Name? = none,
  number: PrisonNumber? = none,
  phone: Phone? = none,
) -> ExportCall<Details> {
  was = staff.send(Server.overview.of_family(id)).family
  now = Details {
    ..was,
    name: name else was.name,
    prison_number: number else was.prison_number,
    phone: phone else was.phone,
  }

  Server.families.update(id, Edit.of(was, now))
}

// The same for a session.
pub fn session_edit(
  staff: TestClient,
  id: Str,
  room: Name? = none,
  places: Places? = none,
) -> ExportCall<Setup> {
  listing = staff.send(Server.session_sheet.get(id)).listing
  was = Setup { room: listing.slot.room, places: listing.places }
  now = Setup { room: room else was.room, places: places else was.places }
  Server.sessions.update(id, Edit.of(was, now))
}

pub fn cancel_session(staff: TestClient, id: Str) {
  staff.send(
    Server.session_sheet.cancel(Seen.of(staff.send(Server.session_sheet.get(id)).roll), "Flood")
  )
}

pub fn steps_taken(person: TestClient, owed: Owed) -> Int {
  person.send(Server.history.of_visit(owed.visit)).entries.size
}

pub fn booking_of(person: TestClient, owed: Owed) -> Seen<Booking> {
  Seen.of(Booking { visit_id: owed.visit, steps: steps_taken(person, owed) })
}

pub fn move_to(liaison: TestClient, owed: Owed, session: Str, reason: Str = "") {
  liaison.send(Server.moves.move(booking_of(liaison, owed), session, reason))
}

pub fn look(staff: TestClient, extra_wait: ExtraWait = 14) -> Seen<Proposal> {
  Seen.of(staff.send(Server.plans.get(extra_wait)).proposal)
}

// ## Mail and phone calls

// Gives their mail time to arrive, and returns the first line of each.
pub fn mails_to(name: Str, since: Checkpoint) -> List<Text> {
  wait(30s)
  since.outgoing_calls("MAIL {name}@example.com")
    .map(it => Text(last_as_reply([it]).body.lines()[0]))
}

// In the order that they arrived. A mail that's sent again at once, because the relay's answer was
// lost, counts as one.
pub fn subjects(name: Str, since: Checkpoint) -> List<Text> {
  var found = List<Text>(), latest_id: Text? = none
  for sent in since.outgoing_calls("MAIL {name}@example.com") {
    if latest_id != sent.header("message-id") { found.push(sent.header("subject")) }
    latest_id = sent.header("message-id")
  }

  found
}

pub fn names_to_phone(staff: TestClient) -> List<Text> {
  staff.send(Server.news.to_phone()).map(it => Text(it.family.name))
}

pub fn mark_as_phoned(staff: TestClient, family_id: Str) {
  named = staff.send(Server.news.latest(family_id)) else panic("they have news")
  staff.send(Server.news.mark_phoned(family_id, named.id))
}

// ## Scenes to start from

// Each session has one place, in the Hall at 14:00. Adams lost February 20, is due by March 20, has
// ticked all three, and is booked for the eleventh. Ann is their relative.
pub data Scene {
  lee: TestClient,
  ann: TestClient,
  adams: Owed,
  fourth: Text,
  eleventh: Text,
  twenty_fifth: Text,
}

pub fn book_adams() -> Scene {
  (lee, _) = invited("lee", :liaison)
  (twenty_fifth, eleventh, fourth) =
    (add_session(lee, 25), add_session(lee, 11), add_session(lee, 4))
  adams = add_owed(lee, "Adams", [fourth, eleventh, twenty_fifth])
  lee.send(Server.places.give(adams.visit, eleventh, ""))
  wait(30s)
  ann = add_relative(lee, adams.family, "ann")
  wait(30s)
  Scene { lee, ann, adams, fourth, eleventh, twenty_fifth }
}

// The sessions are on March 4, 11 and 18, and the families are Adams, Baker and Cole.
pub data Three { sessions: List<Text>, owed: List<Owed> }

pub fn add_three(staff: TestClient) -> Three {
  sessions = [4, 11, 18].map(day => add_session(staff, day))
  far: List<Text> = [sessions[0], sessions[2]]
  owed: List<Owed> = [
    add_owed(staff, "Adams", sessions[..2], canceled: 20),
    add_owed(staff, "Baker", far, canceled: 21),
    add_owed(staff, "Cole", far, canceled: 22),
  ]
  Three { sessions, owed }
}
