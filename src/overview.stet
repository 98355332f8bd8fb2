// All that a family's relatives are shown. Staff see the same when they open the family.
import server/backend { Now, ServerZone, User }
import ./access
import ./families { Details }
import ./prison_time { PrisonTime }
import ./state { State }
import ./summaries { Summary }
import ./ticks { Choice }

pub data Overview { key id: Text, family: Details, visits: List<Summary>, choices: List<Choice> }

export query mine(user: User, db: State, now: Now, here: ServerZone) -> List<Overview> {
  db.families_of(user.id).map(id => overview(db, user, id, PrisonTime(now, here)))
}

export query of_family(user: User, db: State, now: Now, here: ServerZone, id: Text) -> Overview {
  access.check_staff(user)
  overview(db, user, id, PrisonTime(now, here))
}

fn overview(db: State, user: User, id: Str, clock: PrisonTime) -> Overview {
  Overview {
    id,
    family: families.details(db, user, id),
    visits: summaries.all_of(db, user, db.visits_of(id), clock),
    choices: ticks.choices(db, user, id, clock.now),
  }
}
