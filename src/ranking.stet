// Who comes first. These are pure functions, and chances.stet gives them their facts.
import time { Date }

// A session at which a family could be given a place now.
pub data Opening { session_id: Text, date: Date, free_places: Int }

// A visit that has no place yet. Its openings are soonest first.
pub data Waiting {
  visit_id: Text,
  family_id: Text,
  original_date: Date,
  deadline: Date,
  openings: List<Opening>,
}

pub fn Waiting.chances(self) -> List<Opening> {
  // The number that people are shown is the one that they're ranked by.
  claim result.size == chances_left(self)

  @openings.filter(opening => opening.date <= @deadline)
}

fn Waiting.chance_count(self) -> Int { @openings.count(opening => opening.date <= @deadline) }

spec fn chances_left(visit: Waiting) -> Int {
  visit.openings.count(opening => opening.date <= visit.deadline)
}

// Visits that tie in every way stay in the order given.
pub fn rank(waiting: [Waiting]) -> List<Waiting> {
  // Nobody drops out of the queue, whatever their deadline, or is in it twice.
  claim is_permutation(result, waiting)

  // Those with the fewest chances come first, and ties go to the oldest cancellation.
  claim every later in 0..result.size {
    every earlier in 0..later { may_precede(result[earlier], result[later]) }
  }

  waiting.sorted_by(visit => (visit.chance_count(), visit.original_date.day_number()))
}

spec fn may_precede(first: Waiting, second: Waiting) -> Bool {
  if chances_left(first) == chances_left(second) {
    first.original_date.day_number() <= second.original_date.day_number()
  } else {
    chances_left(first) < chances_left(second)
  }
}
