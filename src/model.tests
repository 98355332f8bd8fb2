// A slow, plain prison, written from NOTES.md, which long_runs.tests compares with the server. It
// shares no code with the server, and has to stay that way. Everything is named by its position in
// a list. Visits were canceled on days of February, and the other days are in March.
import ./records { Step }
import ./roles { Role }

pub data Person { name: Text, role: Role, families: List<Int> = [] }
pub data Session { day: Int, hour: Int, room: Text, places: Int, is_canceled: Bool = false }
pub type Status = waiting | booked(Int) | made_up(Int) | withdrawn

pub data Logged {
  step: Step,
  who: Text,
  hour: Int,
  session: Int?,
  moved_from: Int?,
  note: Text,
  extra_wait: Int?,
}

pub data TickLog { family: Int, session: Int, is_ticked: Bool, who: Text, hour: Int }
pub data PlacesLog { session: Int, from: Int, to: Int, who: Text, hour: Int }
pub data NumberLog { family: Int, from: Int, to: Int, who: Text, hour: Int }

pub data Visit {
  family: Int,
  canceled: Int,
  due: Int,
  status: Status = :waiting,
  log: List<Logged> = [],
}

pub data Prison {
  people: List<Person>,
  prisoners: List<Int>,  // whom each family visits
  hour: Int = 24 + 9,    // 24 for each day of the month, and then the time.
  sessions: List<Session> = [],
  visits: List<Visit> = [],
  ticks: List<(Int, Int)> = [],  // by family and session
  tick_log: List<TickLog> = [],
  places_log: List<PlacesLog> = [],
  number_log: List<NumberLog> = [],
}

pub type Action =
  | list(Session)
  | resize(session: Int, places: Int)
  | cancel(session: Int)
  | relate(person: Int, family: Int, is_related: Bool)
  | renumber(family: Int, prisoner: Int)
  | record(Visit)
  | tick(family: Int, session: Int, is_ticked: Bool)
  | give(visit: Int, session: Int, reason: Text)
  | move(visit: Int, session: Int, reason: Text)
  | give_plan(extra_wait: Int)
  | give_back(visit: Int)
  | take_back(visit: Int)
  | confirm(visit: Int, took_place: Bool)
  | withdraw(visit: Int)
  | reopen(visit: Int)

pub fn positions(size: Int) -> List<Int> { List.filled_by(size, i => i) }

pub fn Prison.has_started(self, session: Int) -> Bool { @start_of(session) <= @hour }

fn Prison.start_of(self, session: Int) -> Int {
  24 * @sessions[session].day + @sessions[session].hour
}

pub fn Prison.session_of(self, visit: Int) -> Int? {
  match @visits[visit].status {
    :booked(session) | :made_up(session) => session
    else => none
  }
}

pub fn Prison.placed(self, session: Int) -> List<Int> {
  positions(@visits.size).filter(visit => @session_of(visit) == session)
}

pub fn Prison.free(self, session: Int) -> Int { @sessions[session].places - @placed(session).size }

pub fn Prison.has_place(self, family: Int, session: Int) -> Bool {
  @placed(session).any(visit => @visits[visit].family == family)
}

// Whether a family has a place in any room at the time of this session.
pub fn Prison.is_busy(self, family: Int, session: Int) -> Bool {
  positions(@sessions.size)
    .any(it => @start_of(it) == @start_of(session) and @has_place(family, it))
}

// Whether a family other than this one has a place with this prisoner at the time of this session.
pub fn Prison.has_other_visit(self, prisoner: Int, family: Int, session: Int) -> Bool {
  positions(@prisoners.size)
    .any(it => it != family and @prisoners[it] == prisoner and @is_busy(it, session))
}

pub fn Prison.looks_full(self, family: Int, session: Int) -> Bool {
  @free(session) == 0 or @has_other_visit(@prisoners[family], family, session)
}

pub fn Prison.upcoming(self) -> List<Int> {
  positions(@sessions.size)
    .filter(it => not @has_started(it) and not @sessions[it].is_canceled)
    .sorted_by(it => @start_of(it))
}

// The replacement that a visit's family is warned not to travel to.
pub fn Prison.called_off(self, visit: Int) -> Int? {
  latest = try @visits[visit].log.last()
  session = try latest.session
  is_off = latest.step is :session_canceled | :place_taken_back
  if is_off and not @is_busy(@visits[visit].family, session) { session } else { none }
}

// ## The queue

pub fn Prison.openings(self, visit: Int) -> List<Int> {
  if @visits[visit].status is not :waiting { return [] }
  family = @visits[visit].family
  @upcoming().filter(
    it => @ticks.has((family, it)) and not @looks_full(family, it) and not @is_busy(family, it)
  )
}

pub fn Prison.chances(self, visit: Int) -> List<Int> {
  @openings(visit).filter(it => @sessions[it].day <= @visits[visit].due)
}

pub fn Prison.queue(self) -> List<Int> {
  waiting = positions(@visits.size).filter(it => @visits[it].status is :waiting)
  waiting.map(it => (@chances(it).size, @visits[it].canceled, it)).sorted().map(it => it.2)
}

pub fn Prison.booked(self) -> List<Int> {
  found = positions(@visits.size).filter_map(it => {
    :booked(session) = @visits[it].status else return none
    some((@start_of(session), @visits[it].canceled, it))
  })

  found.sorted().map(it => it.2)
}

// Those of these visits that need a session, with one for each family.
pub fn Prison.line(self, visits: [Int], session: Int) -> List<Int> {
  @one_per_family(visits.filter(it => @needs(it).has(session)))
}

fn Prison.needs(self, visit: Int) -> List<Int> {
  if @chances(visit).is_empty() { @openings(visit) } else { @chances(visit) }
}

fn Prison.one_per_family(self, visits: [Int]) -> List<Int> {
  var firsts = List<Int>()
  for visit in visits {
    if firsts.all(it => @visits[it].family != @visits[visit].family) { firsts.push(visit) }
  }

  firsts
}

// The server predicts what a place would cost the others. These two give it, and then look.
pub fn Prison.passed_over(self, visit: Int, session: Int) -> List<Int> {
  queue = @queue()
  (family, turn) = (@visits[visit].family, queue.find(visit) else panic("it's waiting"))
  ahead = queue[..turn].filter(it => @visits[it].family != family)
  rivals = @line(ahead, session)
  households = ahead.filter(
    it => @prisoners[@visits[it].family] == @prisoners[family]
      and @needs(it).any(needed => @start_of(needed) == @start_of(session))
  )

  has_room = @with_place(visit, session).free(session) >= rivals.size
  @one_per_family(if has_room { households } else { rivals + households })
}

pub fn Prison.stranded(self, visit: Int, session: Int) -> List<Int> {
  after = @with_place(visit, session)
  @one_per_family(
    @queue()
      .filter(it => it != visit and not @chances(it).is_empty() and after.chances(it).is_empty())
  )
}

fn Prison.with_place(self, visit: Int, session: Int) -> Prison {
  var after = copy self
  after.visits[visit].status = :booked(session)
  after
}

// ## Moves

// The sessions that a visit can be moved to.
pub fn Prison.moves(self, visit: Int) -> List<Int> {
  if not @is_booked(visit, has_started: false) { return [] }
  family = @visits[visit].family
  @upcoming().filter(
    session => session != @session_of(visit)
      and @ticks.has((family, session))
      and @free(session) > 0
      and positions(@visits.size).all(
        other => other == visit
          or @prisoner_of(other) != @prisoner_of(visit)
          or @session_of(other).map(it => @start_of(it)) != @start_of(session)
      )
  )
}

// The prison in which a move's turn is judged. If the time stays the same, the prisoner's other
// waiting visits don't count.
pub fn Prison.midway(self, visit: Int, session: Int) -> Prison {
  var midway = copy self
  if @session_of(visit).map(it => @start_of(it)) == @start_of(session) {
    for other in @queue().filter(it => @prisoner_of(it) == @prisoner_of(visit)) {
      midway.visits[other].status = :withdrawn
    }
  }

  midway.visits[visit].status = :waiting
  midway
}

// ## The plan

// A visit that has joined, and the sessions that it's allowed.
data Joined { visit: Int, allowed: List<Int> }

// Each visit's session, in queue order.
pub fn Prison.plan(self, extra_wait: Int) -> List<Int?> {
  queue = @queue()
  var joined = List<Joined>()
  for visit in queue.filter(it => @chances(it).is_empty()) {
    @join(edit joined, visit, @within_limit(visit))
  }

  days = @fixed(joined).map(it => @sessions[it.allowed[0]].day)
  for i, day in days {
    joined[i].allowed.retain(it => @sessions[it].day <= day + extra_wait)
  }

  for visit in queue.filter(it => not @chances(it).is_empty()) {
    @join(edit joined, visit, @within_limit(visit).filter(it => @chances(visit).has(it)))
  }

  for visit in queue {
    if joined.all(it => it.visit != visit) { @join(edit joined, visit, @within_limit(visit)) }
  }

  fixed = @fixed(joined.sorted_by(it => queue.find(it.visit) else panic("it's waiting")))
  places = queue.map(visit => fixed.first_where(it => it.visit == visit).map(it => it.allowed[0]))

  // Only the rule about households can leave anything over.
  if queue.all(it => @within_limit(it) == @openings(it)) { places } else { @with_leftovers(places) }
}

fn Prison.with_leftovers(self, places: [Int?]) -> List<Int?> {
  queue = @queue()
  for turn, visit in queue {
    var others: List<Int?> = places
    others[turn] = none
    soonest = @with_places(others).openings(visit).first() else continue
    if places[turn] is some(held) and @start_of(held) <= @start_of(soonest) { continue }
    others[turn] = soonest
    return @with_leftovers(others)
  }

  places
}

pub fn Prison.with_places(self, places: [Int?]) -> Prison {
  var after = copy self
  for turn, visit in @queue() {
    if places[turn] is some(session) { after.visits[visit].status = :booked(session) }
  }

  after
}

fn Prison.join(self, edit joined: List<Joined>, visit: Int, allowed: List<Int>) {
  joined.push(Joined { visit, allowed })
  if not @fit(joined, []) { _ = joined.pop() }
}

fn Prison.fixed(self, joined: [Joined]) -> List<Joined> {
  var fixed: List<Joined> = joined
  for i, joiner in joined {
    for session in joiner.allowed {
      fixed[i].allowed = [session]
      if @fit(fixed, []) { break }
    }
  }

  fixed
}

// Whether the rest fit, once the first few have these sessions.
fn Prison.fit(self, joined: [Joined], chosen: [Int]) -> Bool {
  next = joined.get(chosen.size) else return true
  next.allowed.any(
    session => chosen.count(it => it == session) < @free(session)
      and positions(chosen.size).all(
        i => @prisoner_of(joined[i].visit) != @prisoner_of(next.visit)
          or @start_of(chosen[i]) != @start_of(session)
      )
      and @fit(joined, chosen + [session])
  )
}

fn Prison.prisoner_of(self, visit: Int) -> Int { @prisoners[@visits[visit].family] }

// The sessions that the steps may give a visit, by the rule about households in README.md.
fn Prison.within_limit(self, visit: Int) -> List<Int> {
  visitors = @queue().filter(it => @prisoner_of(it) == @prisoner_of(visit))
  @openings(visit).filter(session => {
    first = visitors.first_where(it => not @at_time_of(session, @needs(it)).is_empty())
      else visitors.first_where(it => not @at_time_of(session, @openings(it)).is_empty())
      else panic("this visit has it open")
    rooms = @at_time_of(session, @openings(first))
    rooms.has(session) and rooms.all(it => @openings(visit).has(it))
  })
}

fn Prison.at_time_of(self, session: Int, sessions: [Int]) -> List<Int> {
  sessions.filter(it => @start_of(it) == @start_of(session))
}

// ## Changes

pub fn Prison.allows(self, who: Person, action: Action) -> Bool {
  (is_staff, is_liaison) = (who.role is not :relative, who.role is :liaison | :admin)
  match action {
    :list(new) => is_staff
      and 24 * new.day + new.hour > @hour
      and @sessions.all(
        it => it.is_canceled or (it.day, it.hour, it.room) != (new.day, new.hour, new.room)
      )
    :resize(session, places) =>
      is_staff and not @sessions[session].is_canceled and places >= @placed(session).size
    :cancel(session) => is_staff
      and not @sessions[session].is_canceled
      and @visits.all(it => it.status != :made_up(session))
    :relate(_, _, _) => is_staff
    :renumber(family, prisoner) => is_staff
      and @upcoming()
        .all(it => not (@has_place(family, it) and @has_other_visit(prisoner, family, it)))
    :record(new) => is_staff and not @is_on_record(new)
    :tick(family, session, is_ticked) => (is_staff or who.families.has(family))
      and @upcoming().has(session)
      and (is_ticked or not @has_place(family, session))
    :give(visit, session, reason) => is_liaison
      and @openings(visit).has(session)
      and (not reason.is_blank() or @passed_over(visit, session).is_empty())
    :move(visit, session, reason) => is_liaison
      and @moves(visit).has(session)
      and (not reason.is_blank() or @midway(visit, session).passed_over(visit, session).is_empty())
    :give_plan(extra_wait) => is_liaison and @plan(extra_wait).any(it => it is not none)
    :give_back(visit) => (is_staff or who.families.has(@visits[visit].family))
      and @is_booked(visit, has_started: false)
    :take_back(visit) => is_liaison and @is_booked(visit, has_started: false)
    :confirm(visit, _) => is_staff and @is_booked(visit, has_started: true)
    :withdraw(visit) => is_liaison and @visits[visit].status is :waiting
    :reopen(visit) => is_liaison and match @visits[visit].status {
      :made_up(_) => true
      :withdrawn => not @is_on_record(@visits[visit])
      else => false
    }
  }
}

fn Prison.is_on_record(self, visit: Visit) -> Bool {
  @visits.any(
    it => (it.family, it.canceled) == (visit.family, visit.canceled) and it.status is not :withdrawn
  )
}

fn Prison.is_booked(self, visit: Int, has_started: Bool) -> Bool {
  @visits[visit].status is :booked(session) and @has_started(session) == has_started
}

pub fn Prison.apply(edit self, who: Str, action: Action) {
  match action {
    :list(new) => @sessions.push(new)
    :resize(session, to) => {
      from = @sessions[session].places
      if from != to {
        @places_log.push(PlacesLog { session, from, to, who, hour: @hour })
      }

      @sessions[session].places = to
    }
    :cancel(session) => {
      for visit in @placed(session) { @take_step(who, visit, :session_canceled, :waiting, "Flood") }
      @sessions[session].is_canceled = true
    }
    :relate(person, family, is_related) => {
      @people[person].families.retain(it => it != family)
      if is_related { @people[person].families.push(family) }
    }
    :renumber(family, to) => {
      from = @prisoners[family]
      if from != to {
        @number_log.push(NumberLog { family, from, to, who, hour: @hour })
      }

      @prisoners[family] = to
    }
    :record(new) => {
      @visits.push(new)
      @take_step(who, @visits.size - 1, :recorded, :waiting)
    }
    :tick(family, session, is_ticked) => @set_tick(who, family, session, is_ticked)
    :give(visit, session, reason) => {
      note = if @passed_over(visit, session).is_empty() { "" } else { reason }
      @take_step(who, visit, :place_given, :booked(session), note)
    }
    :move(visit, session, reason) => {
      is_in_turn = @midway(visit, session).passed_over(visit, session).is_empty()
      @take_step(who, visit, :moved, :booked(session), if is_in_turn { "" } else { reason })
    }
    :give_plan(extra_wait) => {
      queue = @queue()
      for turn, place in @plan(extra_wait) {
        session = place else continue
        @take_step(who, queue[turn], :place_given, :booked(session), extra_wait: extra_wait)
      }
    }
    :give_back(visit) => {
      @set_tick(who, @visits[visit].family, @session_of(visit) else panic("it's booked"), false)
      @take_step(who, visit, :place_given_back, :waiting)
    }
    :take_back(visit) => @take_step(who, visit, :place_taken_back, :waiting, "A mistake")
    :confirm(visit, true) =>
      @take_step(who, visit, :made_up, :made_up(@session_of(visit) else panic("it's booked")))
    :confirm(visit, false) => @take_step(who, visit, :missed, :waiting)
    :withdraw(visit) => @take_step(who, visit, :withdrawn, :withdrawn, "Released")
    :reopen(visit) => @take_step(who, visit, :reopened, :waiting, "Recalled")
  }
}

fn Prison.set_tick(edit self, who: Str, family: Int, session: Int, is_ticked: Bool) {
  if @ticks.has((family, session)) == is_ticked { return }
  if is_ticked {
    @ticks.push((family, session))
  } else {
    @ticks.retain(it => it != (family, session))
  }

  if @people.any(it => it.name == who and it.role is not :relative) {
    @tick_log.push(TickLog { family, session, is_ticked, who, hour: @hour })
  }
}

fn Prison.take_step(
  edit self,
  who: Str,
  visit: Int,
  step: Step,
  status: Status,
  note: Str = "",
  extra_wait: Int? = none,
) {
  left = @session_of(visit)
  @visits[visit].status = status
  session = if left is none or step is :moved { @session_of(visit) } else { left }
  moved_from = if step is :moved { left } else { none }
  @visits[visit].log.push(Logged { step, who, hour: @hour, session, moved_from, note, extra_wait })
}
