// All that a family's relatives are shown. Staff see the same when they open the family.
import server/backend { Now, User }
import ./access
import ./families { Details }
import ./state { State }
import ./ticks { Choice }

pub data Overview { key id: Text, family: Details, choices: List<Choice> }

export query mine(user: User, db: State, now: Now) -> List<Overview> {
  db.families_of(user.id).map(id => overview(db, user, id, now))
}

export query of_family(user: User, db: State, now: Now, id: Text) -> Overview {
  access.check_staff(user)
  overview(db, user, id, now)
}

fn overview(db: State, user: User, id: Str, now: Moment) -> Overview {
  Overview { id, family: families.details(db, user, id), choices: ticks.choices(db, user, id, now) }
}
