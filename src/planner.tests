// Plans small, crowded prisons, and compares that with model.tests, which tries every arrangement.
import random
import time { TimeOfDay }
import ./fixtures { february, march, two_pm }
import ./model { Prison, Session, Visit, positions }

// What chances.stet would give for this prison. Each id is a position in the model.
fn queue_of(prison: Prison) -> List<Waiting> {
  prison.queue().map(position => {
    visit = prison.visits[position]
    Waiting {
      visit_id: "{position}",
      family_id: "{visit.family}",
      prisoner: "{prison.prisoners[visit.family]}",
      original_date: february(visit.canceled),
      deadline: march(visit.due),
      openings: prison.openings(position).map(session => {
        (day, hour) = (prison.sessions[session].day, prison.sessions[session].hour)
        Opening {
          session_id: "{session}",
          date: march(day),
          starts_at: march(day).at(TimeOfDay { ..two_pm, hour }),
          free_places: prison.free(session),
        }
      }),
    }
  })
}

// Each visit's session, in queue order.
fn planned(prison: Prison, extra_wait: ExtraWait = 14) -> List<Int?> {
  plan(queue_of(prison), extra_wait).map(place => place?.session_id.to_int())
}

// If `is_agreed`, a prisoner's households have the same rooms open at any time that they share, so
// that the limit doesn't apply.
fn draw_prison(edit rng: random.Rng, is_agreed: Bool) -> Prison {
  var prison = Prison { people: [], prisoners: List.filled_by(5, _ => rng.below(4)) }
  for _ in 0..2 + rng.below(6) {
    (day, hour) = (2 + rng.below(4), if rng.below(4) == 0 { 10 } else { 14 })
    prison.sessions.push(Session { day, hour, room: "Hall", places: 1 + rng.below(5) / 3 })
  }

  likes = List.filled_by(5, _ => prison.sessions.map(_ => rng.below(4) > 0))
  for family, prisoner in copy prison.prisoners {
    is_away = List.filled_by(6, _ => rng.below(4) == 0)
    for session, listed in copy prison.sessions {
      is_liked = likes[if is_agreed { prisoner } else { family }][session]
      if is_liked and not is_away[listed.day] { prison.ticks.push((family, session)) }
    }
  }

  for _ in 0..rng.below(9) {
    prison.visits.push(Visit {
      family: rng.below(5),
      canceled: 1 + rng.below(9),
      due: 1 + rng.below(5),
    })
  }

  prison
}

fn for_prisons(seed: u32, is_agreed: Bool, check: fn(Prison, ExtraWait)) {
  var rng = random.new(u64(seed))
  for _ in 0..20 {
    check(draw_prison(edit rng, is_agreed), [0, 1, 2, 300][rng.below(4)])
  }
}

test "a plan is the one that trying every arrangement finds" (seed: u32, is_agreed: Bool) {
  set_time_limit(2m)
  for_prisons(seed, is_agreed, (prison, extra_wait) => {
    expect planned(prison, extra_wait) == prison.plan(extra_wait)
  })
}

test "each of a plan's places is still open once the earlier ones are given" (seed: u32) {
  set_time_limit(2m)
  for_prisons(seed, false, (prison, extra_wait) => {
    var after = copy prison
    queue = prison.queue()
    for turn, place in planned(prison, extra_wait) {
      session = place else continue
      expect after.openings(queue[turn]).has(session)
      after.visits[queue[turn]].status = :booked(session)
    }
  })
}

test "no visit misses a deadline that it would keep with nobody behind it" (seed: u32) {
  set_time_limit(2m)
  for_prisons(seed, true, (prison, extra_wait) => {
    queue = queue_of(prison)
    for turn, place in plan(queue, extra_wait) {
      if plan(queue[..=turn], extra_wait)[turn] is some(alone)
          and alone.date <= queue[turn].deadline {
        expect place is some(given) and given.date <= queue[turn].deadline
      }
    }
  })
}

test "no visit is left out while a session is still open to it" (seed: u32) {
  set_time_limit(2m)
  for_prisons(seed, false, (prison, extra_wait) => {
    after = prison.with_places(planned(prison, extra_wait))
    for visit in after.queue() { expect after.openings(visit).is_empty() }
  })
}

// Families 0 and 1 visit one prisoner. Sessions 0 and 1 are on March 4, and 2 and 3 on March 11.
fn households(ticks: List<(Int, Int)>, dues: [Int] = [20, 20]) -> Prison {
  Prison {
    people: [],
    prisoners: [0, 0, 1],
    sessions: [(4, "Hall"), (4, "Chapel"), (11, "Hall"), (11, "Chapel")].map(
      ((day, room)) => Session { day, hour: 14, room, places: 1 }
    ),
    visits: positions(dues.size).map(it => Visit { family: it, canceled: 1 + it, due: dues[it] }),
    ticks,
  }
}

test "a household with other rooms than the first gets the times that are left over" {
  ticks: List<(Int, Int)> = [(0, 0), (0, 2), (1, 1), (1, 3)]
  expect planned(households(ticks)) == [some(0), some(3)]

  // This is the limit. A third family, which is behind it, gets that place first.
  expect planned(households(ticks + [(2, 0), (2, 3)], [20, 20, 20])) == [some(0), none, some(3)]
}

test "a time goes by the household that needs it, and not one ahead for which it's late" {
  prison = households([(0, 0), (0, 2), (1, 3), (2, 3), (2, 0)], [5, 20, 20])
  expect planned(prison) == [some(0), some(3), none]
}

test "a household that has all of the first one's rooms is planned with it" {
  prison =
    households([(0, 0), (1, 0), (1, 1), (0, 2), (1, 2), (2, 0), (2, 1), (2, 2)], [20, 20, 20])
  expect planned(prison) == [some(0), some(2), some(1)]
}
