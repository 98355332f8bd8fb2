// The families that staff keep records for.
import calls { Edit }
import fields
import unicode
import server/backend { Tx, User }
import server/private_rows { Private }
import ./access
import ./account
import ./records { Family, Name, Note, NumberChange, Phone, PrisonNumber }
import ./state { State }

// What the page may see and set of a family.
pub data Details {
  name: Name,
  prisoner: Name,
  prison_number: PrisonNumber,
  phone: Phone = "",
  travel_note: Note = "",
}

pub data ListedFamily { key id: Text, family: Details }

pub ListedFamily is fields.Fields

pub fn details(db: State, user: User, id: Str) -> Details {
  Family { name, prisoner, prison_number, phone, travel_note } = access.family(db, user, id)
  Details { name, prisoner, prison_number, phone, travel_note }
}

export query list(user: User, db: State) -> List<ListedFamily> {
  access.check_staff(user)
  db.families.all().keys().map(id => ListedFamily { id, family: details(db, user, id) })
}

export mutation add(user: User, edit db: State, edit tx: Tx, family: Details) -> Text {
  access.check_staff(user)
  id = tx.new_id()
  if db.families.has(id) { panic("the id is new") }
  save(edit db, user, id, family, tx.now)
  id
}

export mutation update(
  user: User,
  edit db: State,
  edit tx: Tx,
  id: Text,
  change: Edit<Details>,
) -> Details {
  access.check_staff(user)
  saved = details(db, user, id)
  family = change.over(saved)
  save(edit db, user, id, family, tx.now)

  // Staff could go round another household's turn by changing a number and then changing it back.
  (from, to) = (saved.prison_number, family.prison_number)
  if from != to {
    entry = NumberChange { from, to, at: tx.now, user_id: user.id }
    db.number_changes.insert((id, tx.new_id()), Private(id, entry))
  }

  family
}

pub data NumberEntry { key id: Text, from: Text, to: Text, at: Moment, who: Text }

// Gives the newest first.
export query number_changes(user: User, db: State, id: Text) -> List<NumberEntry> {
  access.check_staff(user)
  db.number_changes.all().under(id).reversed().to_list().map(((key, stored)) => {
    change = access.open(db, user, stored) else panic("staff may see every row")
    NumberEntry {
      id: key.1,
      from: change.from,
      to: change.to,
      at: change.at,
      who: account.name_of(db, change.user_id),
    }
  })
}

fn save(edit db: State, user: User, id: Str, entered: Details, now: Moment) {
  Details { name, prisoner, prison_number, phone, travel_note } = entered
  family = Family { name, prisoner, prison_number, phone, travel_note }

  // An older release may have saved a repeat, whose other details can still be changed.
  if not db.families.has(id) or not is_repeat(access.family(db, user, id), family) {
    for other_id in db.families.all().keys() {
      if is_repeat(access.family(db, user, other_id), family) {
        fail calls.invalid("That family is already listed for this prisoner.", field: "name")
      }
    }
  }

  prisoner_key = family.prisoner_key()
  is_new_prisoner = not db.families.has(id) or access.prisoner(db, user, id) != prisoner_key
  db.families.put(id, Private(id, family))
  if is_new_prisoner and db.is_double_booked(id, db.other_households(id, prisoner_key), now) {
    fail calls.invalid(
      "Another family visits that prisoner at a time when this one is booked. Take one of the places back first.",
      field: "prison_number",
    )
  }
}

// Two households may visit one prisoner separately, so the number alone doesn't make a repeat.
fn is_repeat(one: Family, other: Family) -> Bool {
  one.prisoner_key() == other.prisoner_key()
    and unicode.name_key(one.name) == unicode.name_key(other.name)
}
