// Who may see and do what. Queries and mutations get their rows from these functions, and don't
// test the user themselves.
//
// An export that's only for staff takes a `User`, and calls `check_staff` or `check_liaison`. It
// takes `Staff` instead only if it manages accounts, since the members library asks for that.
// `Staff` refuses other callers in words of its own, so five older exports keep it for the sake of
// those words: sessions.add, sessions.upcoming_on, ticks.changes, relatives.list and news.to_phone.
import calls
import server/backend { User }
import server/members
import server/private_rows { Private }
import ./records { Event, Family, Visit }
import ./roles { Role }
import ./state { State }

pub fn is_staff(user: User) -> Bool { user.role >= Role.staff.rank() }
pub fn is_liaison(user: User) -> Bool { user.role >= Role.liaison.rank() }
pub fn is_admin(user: User) -> Bool { user.role >= Role.admin.rank() }

pub fn check_staff(user: User) {
  if not is_staff(user) { fail calls.forbidden("Only prison staff can do that.") }
}

pub fn check_liaison(user: User) {
  if not is_liaison(user) { fail calls.forbidden("Only a family liaison can do that.") }
}

pub fn check_admin(user: User) {
  if not is_admin(user) { fail calls.forbidden("You aren't allowed to do that.") }
}

// Whether the page offers to change this account. The members library has the last word.
pub fn may_change_account(user: User, member: members.Member) -> Bool {
  member.role < user.role or (member.role == user.role and is_admin(user) and member.id != user.id)
}

// The only way for a query or a mutation to look inside a family's row.
pub fn open<T>(db: State, user: User, stored: Private<T>) -> read T? {
  from stored

  // Relatives see only their own family's rows.
  claim (result is not none)
    == (user.role >= Role.staff.rank() or db.relatives.has((stored.owner, user.id)))

  if not is_staff(user) and not db.relatives.has((stored.owner, user.id)) { return none }
  stored.read(private_rows.read_as(stored.owner))
}

// Someone else's family gets the same answer as one that doesn't exist.
pub fn family(db: State, user: User, id: Str) -> Family {
  stored = db.families.get(id) else fail calls.not_found()
  if stored.owner != id { panic("a family is saved under its own id") }
  open(db, user, stored) else fail calls.not_found()
}

// The key of the prisoner that a family visits.
pub fn prisoner(db: State, user: User, family_id: Str) -> Text {
  claim if is_staff(user) and db.families.has(family_id) { succeeds }
  claim if succeeds { db.prisoner_of(family_id) == result }

  family(db, user, family_id).prisoner_key()
}

// Returns the id of the visit's family, and the visit.
pub fn visit(db: State, user: User, id: Str) -> (Text, Visit) {
  stored = db.visits.get(id) else fail calls.not_found()
  (stored.owner, open(db, user, stored) else fail calls.not_found())
}

// Relatives aren't told who took each step. Nor do they see why a place was given or moved out of
// turn, or that it came from a plan, since those may be about another family.
pub fn history(db: State, user: User, id: Str) -> List<Event> {
  // Staff and the family's relatives get every entry, and nobody else gets any.
  claim succeeds
    == (db.visits.row(id) is some(stored)
      and (user.role >= Role.staff.rank() or db.relatives.has((stored.owner, user.id))))

  claim if succeeds {
    db.saved_visit(id) is some(saved)
      and result.size == saved.history.size
      and every i, event in saved.history { is_shown_as(user, event, result[i]) }
  }

  (_, found) = visit(db, user, id)
  if is_staff(user) { return found.history }
  found.history.map(event => Event {
    ..event,
    user_id: "",
    note: if event.step is :place_given | :moved { "" } else { event.note },
    extra_wait: none,
  })
}

spec fn is_shown_as(user: User, saved: Event, shown: Event) -> Bool {
  if user.role >= Role.staff.rank() { return shown == saved }
  (shown.step, shown.at, shown.session_id) == (saved.step, saved.at, saved.session_id)
    and shown.moved_from == saved.moved_from
    and shown.user_id == ""
    and shown.extra_wait is none
    and if saved.step is :place_given | :moved {
      shown.note == ""
    } else {
      shown.note == saved.note
    }
}
