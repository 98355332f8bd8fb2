// What staff and admins do to other people's accounts. Each can change those of a lower rank, and
// admins can also demote or disable each other. Nobody can change their own, so an admin is always
// left.
//
// Nothing here sets a password or an address, since whoever can do that can sign in as anyone, and
// read what's private to them. People choose their own passwords, by a link that's mailed to them.
import calls
import fields
import server/backend { After, Staff, Tx, User }
import server/members
import server/password_reset
import ./access
import ./account { UserName }
import ./account_mail
import ./news
import ./roles { Role }
import ./state { database, State }

// If the role went to whoever joined first, a stranger could take over a new server. If no admin
// can sign in, a new ADMIN_EMAIL adds another, who can then disable the old ones.
pub fn add_first_admin() {
  members.add_admin_from_env_with(
    "ADMIN_EMAIL",
    "ADMIN_PASSWORD",
    database,
    Role.admin.rank(),
    (draft, admin) => { draft.state.names.insert(admin.id, "Admin") },
  )
}

pub data Person {
  key id: Text,
  name: Text,
  email: Text,
  role: Role,
  is_invited: Bool,
  is_disabled: Bool,
  may_change: Bool,
}

pub Person is fields.Fields

export query list(staff: Staff) -> List<Person> {
  database.members().list().items.map(member => Person {
    id: member.id,
    name: account.name_of(database.state(), member.id),
    email: member.name,
    role: roles.with_rank(member.role),
    is_invited: member.invited,
    is_disabled: member.disabled,
    may_change: access.may_change_account(User.of_staff(staff), member),
  })
}

// Adds a member, and mails them a link. Until they've used it, inviting them again sends a new one.
// Checking the mail settings needs a port, which a transaction can't use. So this returns `After`,
// and Invitation's `save` is the transaction.
export mutation invite(_: Staff, name: UserName, email: Text, role: Role) -> After<Invitation, ()> {
  account_mail.check_can_send()
  After(Invitation { name, email, role })
}

data Invitation { name: UserName, email: Text, role: Role }

Invitation is backend.Change {
  fn save(self, staff: Staff, edit db: State, edit tx: Tx) {
    if @role is not :relative { access.check_admin(User.of_staff(staff)) }

    // A relative who has accepted would otherwise just be refused because their address is taken.
    if tx.members.by_name(@email) is some(known) { check_can_have(db, known, @role) }
    member = password_reset.invite(edit tx, @email, members.as_staff(staff), database)
    give_role(staff, db, edit tx, member.id, @role)
    db.names.put(member.id, @name)
  }
}

// Removes someone who hasn't accepted, which ends their link and frees their address.
export mutation withdraw(staff: Staff, edit db: State, edit tx: Tx, id: Text) {
  members.withdraw_invitation(edit tx, id, members.as_staff(staff), database)
  db.names.remove(id)
  for family_id in db.families_of(id) { db.relatives.remove((family_id, id)) }
}

export mutation set_role(staff: Staff, edit db: State, edit tx: Tx, id: Text, role: Role) {
  access.check_admin(User.of_staff(staff))
  give_role(staff, db, edit tx, id, role)
}

// Nothing else may set a role (see main.stet).
fn give_role(staff: Staff, db: State, edit tx: Tx, id: Str, role: Role) {
  if tx.members.get(id) is some(member) { check_can_have(db, member, role) }
  members.set_role(edit tx, id, role.rank(), members.as_staff(staff), database)
}

// As staff, a relative could favor their own family. Someone who is already both can be demoted.
fn check_can_have(db: State, member: members.Member, role: Role) {
  if role.rank() > member.role and not db.families_of(member.id).is_empty() {
    fail calls.invalid(
      "They're in a family, so they can't be given that role. Remove them from it first."
    )
  }
}

// For someone who has left. They're signed out and can't sign in, and their rows stay.
export mutation set_disabled(
  staff: Staff,
  edit db: State,
  edit tx: Tx,
  id: Text,
  is_disabled: Bool,
) {
  if is_disabled {
    for family_id in db.families_of(id) { news.prepare_to_lose(edit db, tx, family_id, id) }
    members.disable(edit tx, id, members.as_staff(staff), database)
  } else {
    members.enable(edit tx, id, members.as_staff(staff), database)
  }
}
