// All that a family's relatives are shown. Staff see the same when they open the family.
import server/backend { Now, ServerZone, User }
import ./access
import ./families { Details }
import ./prison_time { PrisonTime }
import ./roles { Role }
import ./slots
import ./state { State }
import ./summaries { Summary, shows_truly }
import ./ticks { Choice }

pub data Overview { key id: Text, family: Details, visits: List<Summary>, choices: List<Choice> }

export query mine(user: User, db: State, now: Now, here: ServerZone) -> List<Overview> {
  // A relative is sent each of their own families, and no other.
  claim every family_id: Text {
    if succeeds {
      db.relatives.has((family_id, user.id)) == any sent in result { sent.id == family_id }
    }
  }

  claim if succeeds {
    every sent in result {
      has_own_visits(db, PrisonTime(now, here), sent) and has_true_choices(db, sent)
    }
  }

  // Nor are they told that a session only looks full because of another household.
  claim if succeeds and user.role < Role.staff.rank() {
    every sent in result { hides_other_visits(sent) }
  }

  db.families_of(user.id).map(id => overview(db, user, id, PrisonTime(now, here)))
}

export query of_family(user: User, db: State, now: Now, here: ServerZone, id: Text) -> Overview {
  access.check_staff(user)
  overview(db, user, id, PrisonTime(now, here))
}

fn overview(db: State, user: User, id: Str, clock: PrisonTime) -> Overview {
  claim if succeeds {
    result.id == id and has_own_visits(db, clock, result) and has_true_choices(db, result)
  }

  claim if succeeds and user.role < Role.staff.rank() { hides_other_visits(result) }

  Overview {
    id,
    family: families.details(db, user, id),
    visits: summaries.all_of(db, user, db.visits_of(id), clock),
    choices: ticks.choices(db, user, id, clock.now),
  }
}

// Whether it has all of that family's visits, as they're saved, and nobody else's.
spec fn has_own_visits(db: State, clock: PrisonTime, sent: Overview) -> Bool {
  (every shown in sent.visits { shown.family_id == sent.id and shows_truly(db, clock, shown) })
    and every id: Text {
      if db.visits.row(id)?.owner == sent.id {
        any shown in sent.visits { shown.id == id }
      }
    }
}

spec fn has_true_choices(db: State, sent: Overview) -> Bool {
  every choice in sent.choices { slots.is_true(db, choice.slot) }
}

spec fn hides_other_visits(sent: Overview) -> Bool {
  every choice in sent.choices { not choice.has_other_visit }
}
