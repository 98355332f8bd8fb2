// Which accounts belong to which family. That decides what a relative can see.
import calls
import server/backend { After, Staff, Tx, User }
import server/members
import server/password_reset
import ./access
import ./account
import ./account_mail
import ./news
import ./records { Name }
import ./roles { Role }
import ./state { database, State }

pub data Relative { key id: Text, name: Text, email: Text, is_invited: Bool, is_disabled: Bool }

export query list(_: Staff, family_id: Text) -> List<Relative> {
  database.state().relatives_of(family_id).filter_map(id => {
    member = try database.members().get(id)
    Relative {
      id,
      name: account.name_of(database.state(), id),
      email: member.name,
      is_invited: member.invited,
      is_disabled: member.disabled,
    }
  })
}

// Someone who already has an account, such as a mother with two sons inside, is just added.
export mutation invite(
  _: Staff,
  family_id: Text,
  name: Name,
  email: Text,
) -> After<Invitation, ()> {
  account_mail.check_can_send()
  After(Invitation { family_id, name, email })
}

data Invitation { family_id: Text, name: Name, email: Text }

Invitation is backend.Change {
  fn save(self, staff: Staff, edit db: State, edit tx: Tx) {
    _ = access.family(db, User.of_staff(staff), @family_id)
    if tx.members.by_name(@email) is some(known) {
      check_can_be_relative(known)
      if not known.invited { return db.relatives.put((@family_id, known.id), tx.now) }
    }

    member = password_reset.invite(edit tx, @email, members.as_staff(staff), database)
    db.names.put(member.id, @name)
    db.relatives.put((@family_id, member.id), tx.now)
  }
}

fn check_can_be_relative(member: members.Member) {
  if member.role != Role.relative.rank() {
    fail calls.invalid("That address belongs to a member of staff.", field: "email")
  }

  if member.disabled {
    fail calls.invalid("That account is disabled. Enable it under People first.", field: "email")
  }
}

export mutation remove(
  user: User,
  edit db: State,
  edit tx: Tx,
  family_id: Text,
  relative_id: Text,
) {
  access.check_staff(user)
  news.prepare_to_lose(edit db, tx, family_id, relative_id)
  db.relatives.remove((family_id, relative_id))
}
