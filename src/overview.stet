// All that a family's relatives are shown. Staff see the same when they open the family.
import server/backend { User }
import ./access
import ./families { Details }
import ./state { State }

pub data Overview { key id: Text, family: Details }

export query mine(user: User, db: State) -> List<Overview> {
  db.families_of(user.id).map(id => overview(db, user, id))
}

export query of_family(user: User, db: State, id: Text) -> Overview {
  access.check_staff(user)
  overview(db, user, id)
}

fn overview(db: State, user: User, id: Str) -> Overview {
  Overview { id, family: families.details(db, user, id) }
}
