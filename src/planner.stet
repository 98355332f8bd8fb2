// Proposes a place for each waiting visit, by the steps in NOTES.md. These are pure functions, and
// a visit is known by its turn, which is its position in the queue.
import time { Date }
import ./network { Network }
import ./ranking { Opening, Waiting }
import ./records { ExtraWait }

// Gives each visit's place, or none if it gets none.
pub fn plan(queue: [Waiting], extra_wait: ExtraWait) -> List<Opening?> {
  var draft = Draft(queue)

  // Step 1 finds its days on a copy, since they only set a limit.
  var trial = copy draft
  for turn, visit in queue {
    if visit.chances().is_empty() { trial.join(turn) }
  }

  for turn, place in trial.fix() {
    day = place?.date else continue
    draft.join(turn, last_day: day.plus_days(extra_wait) else panic("it's within a year or two"))
  }

  for turn, visit in queue {
    if not visit.chances().is_empty() { draft.join(turn, last_day: visit.deadline) }
  }

  for turn in 0..queue.size {
    if not draft.joined.has(turn) { draft.join(turn) }
  }

  with_leftovers(queue, draft.fix())
}

// The limit in `rooms_by_time` can keep a household from a time that nobody ends up using. So while
// a visit could have a place that's still open, and has none or a later one, the first such takes
// it. Where the limit doesn't apply, the steps leave no such visit.
fn with_leftovers(queue: [Waiting], take fixed: List<Opening?>) -> List<Opening?> {
  var places = fixed, taken = Taken {}, turn = 0
  for at, place in places {
    if place is some(opening) { taken.add(queue[at], opening) }
  }

  while turn < queue.size {
    (visit, held) = (queue[turn], copy places[turn])
    sooner = visit.openings.first_where(
      it => (held is none or held is some(own) and it.starts_at < own.starts_at)
        and taken.allows(visit, it)
    )

    if sooner is some(opening) {
      taken.add(visit, opening)
      places[turn] = opening
      if held is some(left) {
        taken.remove(visit, left)
        turn = 0  // Someone ahead may want the place that it has left.
        continue
      }
    }

    turn += 1
  }

  places
}

// How many of each session's places a plan has taken, and which of each prisoner's times.
data Taken { places: Map<Text, Int> = Map(), times: Set<(Text, Moment)> = Set() }

fn Taken.allows(self, visit: Waiting, opening: Opening) -> Bool {
  (@places.get(opening.session_id) else 0) < opening.free_places
    and not @times.has((visit.prisoner, opening.starts_at))
}

fn Taken.add(edit self, visit: Waiting, opening: Opening) {
  @places.get_or_insert(opening.session_id, 0) += 1
  @times.add((visit.prisoner, opening.starts_at))
}

fn Taken.remove(edit self, visit: Waiting, opening: Opening) {
  @places[opening.session_id] -= 1
  @times.swap_remove((visit.prisoner, opening.starts_at))
}

// ## Fitting visits together

// Each visit that joins is a unit in a network. It goes through one of its prisoner's start times,
// which has room for one, and then through a session, which has room for its free places. So the
// visits fit just when all their units get through.
data Draft {
  network: Network,
  end: Int,
  times: List<Time>,
  choices: List<List<Int>>,          // For each visit, the positions of its times, soonest first.
  joined: Map<Int, Joined> = Map(),  // by turn
}

// One prisoner's start time, with a link to each of its rooms.
data Time { date: Date, entrance: Int, rooms: List<Opening>, links: List<Int> }

// The times that a visit is allowed, with a link to each.
data Joined { times: List<Int>, links: List<Int> }

fn Draft.new(queue: [Waiting]) -> Draft {
  var network = Network(), sessions = Map<Text, Int>(), times = List<Time>()
  end = network.add_node()
  for visit in queue {
    for opening in visit.openings {
      if sessions.has(opening.session_id) { continue }
      node = network.add_node()
      network.add_link(node, end, opening.free_places)
      sessions[opening.session_id] = node
    }
  }

  var positions = Map<(Text, Moment), Int>()
  for key, rooms in rooms_by_time(queue) {
    (entrance, exit) = (network.add_node(), network.add_node())
    network.add_link(entrance, exit)
    links = rooms.map(room => network.add_link(exit, sessions[room.session_id]))
    positions[key] = times.size
    times.push(Time { date: rooms[0].date, entrance, rooms, links })
  }

  choices = queue.map(visit => {
    own = Set.of(visit.openings.map(it => positions[(visit.prisoner, it.starts_at)])).keys()
    own.filter(position => times[position].rooms.all(room => visit.openings.has(room)))
  })

  Draft { network, end, times, choices }
}

// A unit doesn't remember which household it came from, so all that go through one time have to be
// able to use the same rooms. They're those of the first visit that needs the time, or if none
// does, the first that has it open. This is the limit that README.md gives.
fn rooms_by_time(queue: [Waiting]) -> Map<(Text, Moment), List<Opening>> {
  var found = Map<(Text, Moment), List<Opening>>()
  for is_needed in [true, false] {
    for visit in queue {
      for opening in visit.openings {
        key = (visit.prisoner, opening.starts_at)
        if not found.has(key) and visit.needs(opening.session_id) == is_needed {
          found[key] = visit.openings.filter(it => it.starts_at == opening.starts_at)
        }
      }
    }
  }

  found
}

// Lets a visit in if it fits with all that have joined, at a session that's by `last_day`.
fn Draft.join(edit self, turn: Int, last_day: Date? = none) {
  times = @choices[turn].filter(it => @times[it].date <= (last_day else @times[it].date))
  node = @network.add_node()
  links = times.map(it => @network.add_link(node, @times[it].entrance))
  if @network.send(node, @end) { @joined[turn] = Joined { times, links } }
}

// Step 4, which settles each visit's time and then its room.
fn Draft.fix(edit self) -> List<Opening?> {
  List.filled_by(@choices.size, turn => {
    joined = try @joined.get(turn)
    chosen = @times[joined.times[@network.pin_first(joined.links)]]
    chosen.rooms[@network.pin_first(chosen.links)]
  })
}
