// Who comes first. These are pure functions, and chances.stet gives them their facts.
import time { Date }

// A session at which a family could be given a place now.
pub data Opening { session_id: Text, date: Date, starts_at: Moment, free_places: Int }

// A visit that has no place yet. Its openings are soonest first.
pub data Waiting {
  visit_id: Text,
  family_id: Text,
  prisoner: Text,  // The same for each household that visits one prisoner.
  original_date: Date,
  deadline: Date,
  openings: List<Opening>,
}

pub fn Waiting.chances(self) -> List<Opening> {
  // The number that people are shown is the one that they're ranked by.
  claim result.size == chances_left(self)

  @openings.filter(opening => opening.date <= @deadline)
}

pub fn Waiting.chance_count(self) -> Int { @openings.count(opening => opening.date <= @deadline) }

pub spec fn chances_left(visit: Waiting) -> Int {
  visit.openings.count(opening => opening.date <= visit.deadline)
}

// Visits that tie in every way stay in the order given.
pub fn rank(waiting: [Waiting]) -> List<Waiting> {
  // Nobody drops out of the queue, whatever their deadline, or is in it twice.
  claim is_permutation(result, waiting)

  // Those with the fewest chances come first, and ties go to the oldest cancellation.
  claim every later in 0..result.size {
    every earlier in 0..later { may_precede(result[earlier], result[later]) }
  }

  claim if waiting.strictly_sorted((a, b) => a.visit_id < b.visit_id) {
    every later in 0..result.size {
      every earlier in 0..later {
        if may_precede(result[later], result[earlier]) {
          result[earlier].visit_id < result[later].visit_id
        }
      }
    }
  }

  waiting.sorted_by(visit => (visit.chance_count(), visit.original_date.day_number()))
}

spec fn may_precede(first: Waiting, second: Waiting) -> Bool {
  if chances_left(first) == chances_left(second) {
    first.original_date.day_number() <= second.original_date.day_number()
  } else {
    chances_left(first) < chances_left(second)
  }
}

// ## What giving a place costs the others

// A visit only competes for a session after its deadline if it has no chance before it.
pub fn Waiting.needs(self, session_id: Str) -> Bool {
  claim result == has_need_of(self, session_id)

  has_no_chance = @chance_count() == 0
  @openings.any(it => it.session_id == session_id and (it.date <= @deadline or has_no_chance))
}

// Returns the families that `chosen` would go ahead of by taking this opening. `ahead` is the part
// of the queue that's before it.
pub fn passed_over(ahead: [Waiting], chosen: Waiting, opening: Opening) -> List<Text> {
  // It names those who are crowded out, and each other household that needs the prisoner then.
  claim every id: Text {
    result.has(id)
      == (crowded_out(ahead, chosen.family_id, opening).has(id) or any other in ahead {
        other.family_id == id and is_rival_household(other, chosen, opening.starts_at)
      })
  }

  claim result.is_empty()
    == (crowded_out(ahead, chosen.family_id, opening).is_empty()
      and not has_household_ahead(ahead, chosen, opening.starts_at))

  households = ahead.filter(
    other => other.prisoner == chosen.prisoner
      and other.family_id != chosen.family_id
      and other.openings.any(it => it.starts_at == opening.starts_at and other.needs(it.session_id))
  )

  once_each(crowded_out(ahead, chosen.family_id, opening) + households.map(it => it.family_id))
}

pub spec fn has_household_ahead(ahead: [Waiting], chosen: Waiting, starts_at: Moment) -> Bool {
  any other in ahead { is_rival_household(other, chosen, starts_at) }
}

spec fn is_rival_household(other: Waiting, chosen: Waiting, starts_at: Moment) -> Bool {
  other.family_id != chosen.family_id
    and other.prisoner == chosen.prisoner
    and any it in other.openings {
      it.starts_at == starts_at and has_need_of(other, it.session_id)
    }
}

// Keeps the first of each id, in the order given.
fn once_each(ids: [Text]) -> List<Text> {
  claim result.all_distinct(id => id)
  claim every id: Text { result.has(id) == ids.has(id) }

  Set.of(ids).keys()
}

// Returns the families who come first for an opening, if there wouldn't be a place left for each of
// them once `family_id` had one.
fn crowded_out(ahead: [Waiting], family_id: Str, opening: Opening) -> List<Text> {
  // It names all of them if there wouldn't be a place left for each, and otherwise none.
  spec first_in_line = rivals_for(ahead, family_id, opening.session_id)
  claim if first_in_line.size > opening.free_places - 1 {
    result == first_in_line
  } else {
    result.is_empty()
  }

  in_line = line_for(ahead, opening.session_id).map(it => it.family_id)
  rivals = in_line.filter(id => id != family_id)
  if rivals.size < opening.free_places { [] } else { rivals }
}

spec fn has_chance_at(visit: Waiting, session_id: Str) -> Bool {
  any opening in visit.openings {
    opening.session_id == session_id and opening.date <= visit.deadline
  }
}

spec fn has_need_of(visit: Waiting, session_id: Str) -> Bool {
  if chances_left(visit) > 0 { return has_chance_at(visit, session_id) }
  any opening in visit.openings { opening.session_id == session_id }
}

pub spec fn rivals_for(ahead: [Waiting], family_id: Str, session_id: Str) -> [Text] {
  families_needing(ahead, session_id).filter(id => id != family_id)
}

spec fn families_needing(queue: [Waiting], session_id: Str) -> [Text] {
  // A family counts once, however many of its visits need the session.
  claim result.all_distinct(id => id)
  claim every id in result {
    any visit in queue { visit.family_id == id and has_need_of(visit, session_id) }
  }

  claim every visit in queue {
    if has_need_of(visit, session_id) { result.has(visit.family_id) }
  }

  last = queue.last() else return []
  earlier = families_needing(queue[..queue.size - 1], session_id)
  if has_need_of(last, session_id) and not earlier.has(last.family_id) {
    earlier + [last.family_id]
  } else {
    earlier
  }
}

// The visits that need a session, in turn. A family can only use one place, so it's listed once.
pub fn line_for(queue: [Waiting], session_id: Str) -> List<Waiting> {
  claim result.size <= queue.size
  claim result.map(it => it.family_id) == families_needing(queue, session_id)
  claim every asking in queue {
    if asking.needs(session_id) {
      any listed in result { listed.family_id == asking.family_id }
    }
  }

  var line = List<Waiting>(), families = Set<Text>()
  for done, visit in queue {
    invariant line.size <= done
    invariant line.map(it => it.family_id) == families_needing(queue[..done], session_id)
    invariant every listed in line { families.has(listed.family_id) }
    invariant every id in families {
      any listed in line { listed.family_id == id }
    }

    invariant every asking in queue[..done] {
      if asking.needs(session_id) { families.has(asking.family_id) }
    }

    if not visit.needs(session_id) or families.has(visit.family_id) { continue }
    families.add(visit.family_id)
    line.push(visit)
  }

  line
}

// Returns the families of the other visits that would lose their last chance if `chosen` took this
// opening. Its prisoner can't have two places at that time, so they may include another household
// that visits them, or its own family.
pub fn stranded(queue: [Waiting], chosen: Waiting, opening: Opening) -> List<Text> {
  // No family loses its last chance without a warning, and there are no false warnings.
  claim every other in queue {
    if loses_last_chance(other, chosen, opening) { result.has(other.family_id) }
  }

  claim every named in result {
    any other in queue {
      other.family_id == named and loses_last_chance(other, chosen, opening)
    }
  }

  claim result.all_distinct(id => id)

  losers = queue.filter(other => {
    is_shut_out = if other.prisoner == chosen.prisoner {
      other.openings.all(it => it.date > other.deadline or it.starts_at == opening.starts_at)
    } else {
      opening.free_places == 1 and other.chance_count() == 1 and other.needs(opening.session_id)
    }

    is_shut_out and other.visit_id != chosen.visit_id and other.chance_count() > 0
  })

  once_each(losers.map(it => it.family_id))
}

spec fn loses_last_chance(other: Waiting, chosen: Waiting, opening: Opening) -> Bool {
  can_still_come = if other.prisoner == chosen.prisoner {
    any it in other.openings {
      it.date <= other.deadline and it.starts_at != opening.starts_at
    }
  } else {
    opening.free_places != 1
      or chances_left(other) > 1
      or not has_chance_at(other, opening.session_id)
  }

  other.visit_id != chosen.visit_id and chances_left(other) > 0 and not can_still_come
}
