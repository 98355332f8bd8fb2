// Takes long, random runs of steps on the server and on model.tests, which have to accept and
// refuse the same ones, and then show each person the same things.
import calls { Edit, Seen }
import random
import time { TimeOfDay }
import server/scenarios { TestClient, kill, move_clock, start }
import ./families
import ./fixtures { add_family, add_visit, family_edit, february, invited, look, march, two_pm }
import ./history
import ./main { play }
import ./model {
  Action, Logged, NumberLog, Person, PlacesLog, Prison, Session, TickLog, Visit, positions,
}
import ./moves { Booking }
import ./outcomes
import ./overview
import ./places
import ./plans { Outcome }
import ./queue
import ./records { Status, Step }
import ./relatives
import ./session_sheet { Roll }
import ./sessions { NewSession, Setup }
import ./slots { Slot }
import ./summaries { Standing, Summary }
import ./ticks

with scenarios

test "the server agrees with a plain model, through every kind of step" {
  set_time_limit(5m)
  play(() => {
    prison = run(seed: each(6, 20, 34), steps: 300)
    logged = prison.visits.flat_map(visit => copy visit.log)
    for step in Step.all { expect logged.any(it => it.step == step) }
    for note in ["", "A funeral"] {
      expect logged.any(it => it.step is :place_given and it.note == note and it.extra_wait is none)
      expect logged.any(it => it.step is :moved and it.note == note)
    }

    expect logged.any(it => it.extra_wait is not none)
  })
}

test "the server agrees with a plain model, on any run" (seed: u32) {
  set_time_limit(5m)
  play(() => { _ = run(seed, steps: 50) })
}

const family_names: List<Text> = ["Adler", "Novak", "Reyes", "Silva"]

const everyone: List<Person> = [
  Person { name: "ana", role: :relative },
  Person { name: "nia", role: :relative },
  Person { name: "olu", role: :staff },
  Person { name: "lee", role: :liaison },
]

const liaison = 3

// The server's client or id for each thing in the model.
data Real {
  clients: List<TestClient>,
  accounts: List<Text>,
  families: List<Text>,
  sessions: List<Text> = [],
  visits: List<Text> = [],
}

// Each family has its own way to type a prison number.
fn number_of(family: Int, prisoner: Int) -> Text {
  match family {
    0 => "A{prisoner}BC"
    1 => "a{prisoner} bc"
    2 => " A {prisoner}B C"
    else => "a{prisoner}\u{a0}BC "
  }
}

fn prisoner_of(family: Int, number: Str) -> Int {
  positions(3).first_where(it => number_of(family, it) == number) else -1
}

fn run(seed: Int, steps: Int) -> Prison {
  accounts = everyone.map(person => invited(person.name, person.role))
  var rng = random.new(u64(seed)), prison = Prison { people: everyone, prisoners: [0, 0, 1, 2] }
  var real = Real {
    clients: accounts.map(it => copy it.0),
    accounts: accounts.map(it => copy it.1),
    families: positions(4).map(
      it => add_family(accounts[liaison].0, family_names[it], number_of(it, prison.prisoners[it]))
    ),
  }

  for action in first_steps(edit rng, prison) { attempt(edit prison, edit real, liaison, action) }
  for step in 1..=steps {
    (who, action) = draw_step(edit rng, prison)
    attempt(edit prison, edit real, who, action)
    if step % 10 == 0 {
      hours = 1 + rng.below(24)
      move_clock(1h * hours)
      prison.hour += hours
    }

    if step == steps / 2 {
      kill()
      start([])
    }

    compare_queue(prison, real)
    if step % 10 == 0 { compare_screens(prison, real) }
  }

  compare_histories(prison, real)
  compare_changes(prison, real)
  prison
}

// ## Drawing steps

// So that even a short run has families who compete for places.
fn first_steps(edit rng: random.Rng, prison: Prison) -> List<Action> {
  var actions: List<Action> = [:relate(0, 0, true), :relate(1, 1, true), :relate(1, 2, true)]
  for (day, hour, room) in [(3, 14, "Hall"), (2, 14, "Hall"), (3, 10, "Hall"), (3, 14, "Chapel")] {
    actions.push(:list(Session { day, hour, room, places: 1 + rng.below(3) }))
  }

  for family in 0..4 {
    actions.push(:record(Visit { ..draw_visit(edit rng, prison), family }))
    for session in 0..4 { actions.push(:tick(family, session, rng.below(4) > 0)) }
  }

  actions
}

// Most steps that are drawn blindly would be refused, so this usually looks for one that isn't.
fn draw_step(edit rng: random.Rng, prison: Prison) -> (Int, Action) {
  (kind, tries) = (rng.below(37), if rng.below(4) == 0 { 1 } else { 300 })
  for _ in 1..tries {
    (who, action) = (rng.below(everyone.size), draw_action(edit rng, prison, kind))
    if prison.allows(prison.people[who], action) { return (who, action) }

    // Sometimes all that's wrong with a step is who takes it.
    if prison.allows(prison.people[liaison], action) and rng.below(8) == 0 { return (who, action) }
  }

  (liaison, draw_action(edit rng, prison, kind))
}

fn draw_action(edit rng: random.Rng, prison: Prison, kind: Int) -> Action {
  (visit, session) = (rng.below(prison.visits.size), rng.below(prison.sessions.size))
  (family, places, coin) = (rng.below(4), 1 + rng.below(3), rng.below(2) == 0)
  match kind {
    0..=2 => :list(Session {
      day: prison.hour / 24 + rng.below(5),
      hour: if coin { 10 } else { 14 },
      room: if rng.below(2) == 0 { "Hall" } else { "Chapel" },
      places,
    })
    3 => :resize(session, places)
    4 => :cancel(session)
    5 => :relate(rng.below(2), family, coin)
    6..=7 => :record(draw_visit(edit rng, prison))
    8..=16 => :tick(family, session, kind != 8)
    17..=23 => :give(visit, session, ["", " ", "A funeral"][rng.below(3)])
    24 => :give_back(visit)
    25 => :take_back(visit)
    26..=27 => :confirm(visit, coin)
    28 => :withdraw(visit)
    29 => :reopen(visit)
    30 => :give_plan(rng.below(3))
    31..=34 => :move(visit, session, ["", " ", "A funeral"][rng.below(3)])
    else => :renumber(family, rng.below(3))
  }
}

// With so few dates, ties are common. Some visits are overdue from the start.
fn draw_visit(edit rng: random.Rng, prison: Prison) -> Visit {
  due = max(1, prison.hour / 24 - 1 + rng.below(7))
  Visit { family: rng.below(4), canceled: 1 + rng.below(4), due }
}

// ## Taking them

fn attempt(edit prison: Prison, edit real: Real, who: Int, action: Action) {
  if prison.allows(prison.people[who], action) {
    send(prison, edit real, who, action)
    prison.apply(everyone[who].name, action)
  } else {
    expect send(prison, edit real, who, action) fails e
      and e.kind is :invalid | :forbidden | :not_found
  }
}

fn send(prison: Prison, edit real: Real, who: Int, action: Action) {
  client = copy real.clients[who]
  match action {
    :list(it) => {
      start_time = TimeOfDay { ..two_pm, hour: it.hour }
      new = NewSession { date: march(it.day), start: start_time, room: it.room, places: it.places }
      real.sessions.extend(client.send(Server.sessions.add(new)))
    }
    :resize(session, size) => {
      was = Setup { room: prison.sessions[session].room, places: prison.sessions[session].places }
      _ = client.send(Server.sessions.update(real.sessions[session], Edit.of(was, Setup {
        ..was,
        places: size,
      })))
    }
    :cancel(session) => {
      visit_ids = real.ids(prison.placed(session))
      roll = Roll { session_id: real.sessions[session], visit_ids }
      client.send(Server.session_sheet.cancel(Seen.of(roll), "Flood"))
    }
    :relate(person, family, true) => {
      name = everyone[person].name
      client.send(Server.relatives.invite(real.families[family], name, "{name}@example.com"))
    }
    :relate(person, family, false) =>
      client.send(Server.relatives.remove(real.families[family], real.accounts[person]))
    :renumber(family, prisoner) => {
      number = number_of(family, prisoner)
      _ = client.send(family_edit(real.clients[liaison], real.families[family], number: number))
    }
    :record(it) =>
      real.visits.push(add_visit(client, real.families[it.family], it.canceled, it.due))
    :tick(family, session, is_ticked) =>
      client.send(Server.ticks.set(real.sessions[session], real.families[family], is_ticked))
    :give(visit, session, reason) =>
      client.send(Server.places.give(real.visits[visit], real.sessions[session], reason))
    :move(visit, session, reason) => {
      booking = Booking { visit_id: real.visits[visit], steps: prison.visits[visit].log.size }
      client.send(Server.moves.move(Seen.of(booking), real.sessions[session], reason))
    }
    :give_plan(extra_wait) =>
      client.send(Server.plans.give(look(real.clients[liaison], extra_wait)))
    :give_back(it) => client.send(Server.outcomes.give_back(real.seen(prison, it)))
    :take_back(it) => client.send(Server.outcomes.take_back(real.seen(prison, it), "A mistake"))
    :confirm(it, took_place) =>
      client.send(Server.outcomes.confirm(real.seen(prison, it), took_place))
    :withdraw(it) => client.send(Server.outcomes.withdraw(real.seen(prison, it), "Released"))
    :reopen(it) => client.send(Server.outcomes.reopen(real.seen(prison, it), "Recalled"))
  }
}

fn Real.ids(self, visits: [Int]) -> List<Text> { visits.map(it => copy @visits[it]) }

fn Real.seen(self, prison: Prison, visit: Int) -> Seen<Standing> {
  status: Status = match prison.visits[visit].status {
    :waiting => :waiting
    :booked(session) => :booked(@sessions[session])
    :made_up(session) => :made_up(@sessions[session])
    :withdrawn => :withdrawn
  }

  Seen.of(Standing { id: @visits[visit], status })
}

// ## Comparing

fn Real.slot(self, prison: Prison, session: Int) -> Slot {
  listed = prison.sessions[session]
  Slot {
    id: @sessions[session],
    date: march(listed.day),
    start: TimeOfDay { ..two_pm, hour: listed.hour },
    room: listed.room,
    phase: if listed.is_canceled {
      :canceled
    } else if prison.has_started(session) {
      :started
    } else {
      :upcoming
    },
  }
}

fn compare_queue(prison: Prison, real: Real) {
  sent = real.clients[liaison].send(Server.queue.get())
  compare_visits(prison, real, sent.waiting, prison.queue())
  compare_visits(prison, real, sent.booked, prison.booked())
  expect sent.free_places == prison.upcoming().sum(it => prison.free(it))
}

fn compare_visits(prison: Prison, real: Real, sent: [Summary], expected: [Int]) {
  expect sent.map(it => real.visits.find(it.id) else -1) == expected
  for i, position in expected {
    (shown, visit) = (sent[i], prison.visits[position])
    expect shown.family.name == family_names[visit.family]
    expect (shown.original_date, shown.deadline) == (february(visit.canceled), march(visit.due))
    expect shown.standing == real.seen(prison, position).value
    expect shown.is_owed == (visit.status is :waiting | :booked(_))
    expect shown.is_overdue == (shown.is_owed and prison.hour / 24 > visit.due)
    expect shown.replacement == prison.session_of(position).map(it => real.slot(prison, it))
    expect shown.called_off?.slot == prison.called_off(position).map(it => real.slot(prison, it))
    expect (shown.outlook?.chances else [])
      == prison.chances(position).map(it => march(prison.sessions[it].day))
  }
}

fn compare_plan(prison: Prison, real: Real, extra_wait: Int) {
  (lines, queue) = (real.clients[liaison].send(Server.plans.get(extra_wait)).lines, prison.queue())
  expect lines.map(it => it.visit_id) == real.ids(queue)
  for turn, place in prison.plan(extra_wait) {
    visit = prison.visits[queue[turn]]
    expected: Outcome = match place {
      some(session) if prison.sessions[session].day > visit.due =>
        :late(real.slot(prison, session), prison.sessions[session].day - visit.due)
      some(session) => :in_time(real.slot(prison, session))
      none if prison.upcoming().any(it => prison.ticks.has((visit.family, it))) => :no_room
      none => :nothing_ticked
    }

    expect lines[turn].outcome == expected
  }
}

fn compare_screens(prison: Prison, real: Real) {
  for extra_wait in [0, 14] { compare_plan(prison, real, extra_wait) }
  for visit in 0..prison.visits.size {
    compare_offers(prison, real, visit)
    compare_moves(prison, real, visit)
  }

  for person in 0..everyone.size { compare_home(prison, real, person) }
  for family in 0..real.families.size { compare_other_visits(prison, real, family) }
  for session in prison.upcoming() {
    sheet = real.clients[liaison].send(Server.session_sheet.get(real.sessions[session]))
    compare_visits(prison, real, sheet.line, prison.line(prison.queue(), session))
    compare_visits(prison, real, sheet.placed, oldest_first(prison, prison.placed(session)))
  }
}

fn compare_offers(prison: Prison, real: Real, visit: Int) {
  (offers, open) =
    (real.clients[liaison].send(Server.places.offers(real.visits[visit])), prison.openings(visit))
  expect offers.map(it => it.slot) == open.map(it => real.slot(prison, it))
  for i, session in open {
    expect offers[i].free_places == prison.free(session)
    expect offers[i].is_late != prison.chances(visit).has(session)
    expect offers[i].passes_over == names(prison, prison.passed_over(visit, session))
    expect offers[i].strands == names(prison, prison.stranded(visit, session))
  }
}

fn compare_moves(prison: Prison, real: Real, visit: Int) {
  (offers, open) =
    (real.clients[liaison].send(Server.moves.offers(real.visits[visit])), prison.moves(visit))
  expect offers.map(it => it.slot) == open.map(it => real.slot(prison, it))
  for i, session in open {
    midway = prison.midway(visit, session)
    expect offers[i].free_places == prison.free(session)
    expect offers[i].is_late == (prison.sessions[session].day > prison.visits[visit].due)
    expect offers[i].passes_over == names(prison, midway.passed_over(visit, session))
    expect offers[i].strands == names(prison, midway.stranded(visit, session))
  }
}

fn compare_home(prison: Prison, real: Real, person: Int) {
  (sent, families) =
    (real.clients[person].send(Server.overview.mine()), prison.people[person].families.sorted())
  expect sent.map(it => it.id) == families.map(it => real.families[it])
  for i, family in families {
    own = positions(prison.visits.size).filter(it => prison.visits[it].family == family)
    compare_visits(prison, real, sent[i].visits, oldest_first(prison, own))
    expect sent[i].choices.map(it => it.slot) == prison.upcoming().map(it => real.slot(prison, it))
    for k, session in prison.upcoming() {
      choice = sent[i].choices[k]
      expect choice.is_ticked == prison.ticks.has((family, session))
      expect choice.has_place == prison.has_place(family, session)
      expect choice.is_full == prison.looks_full(family, session)
      expect not choice.has_other_visit
    }
  }
}

fn compare_other_visits(prison: Prison, real: Real, family: Int) {
  sent = real.clients[liaison].send(Server.overview.of_family(real.families[family]))
  expect sent.choices.map(it => it.has_other_visit) == prison.upcoming()
    .map(it => prison.free(it) > 0 and prison.has_other_visit(prison.prisoners[family], family, it))
}

fn compare_histories(prison: Prison, real: Real) {
  for who, person in prison.people {
    for position, visit in prison.visits {
      asking = Server.history.of_visit(real.visits[position])
      if person.role is :relative and not person.families.has(visit.family) {
        expect real.clients[who].send(asking) fails e and e.kind is :not_found
        continue
      }

      entries = real.clients[who].send(asking).entries
      expect entries.map(it => it.slot)
        == visit.log.map(logged => logged.session.map(it => real.slot(prison, it)))
      sent = entries.map(entry => Logged {
        step: entry.step,
        who: entry.who,
        hour: hour_of(entry.at),
        session: entry.slot.map(slot => real.sessions.find(slot.id) else -1),
        moved_from: entry.moved_from.map(slot => real.sessions.find(slot.id) else -1),
        note: entry.note,
        extra_wait: entry.extra_wait,
      })

      expect sent == visit.log.map(it => {
        if person.role is not :relative { return copy it }
        note = if it.step is :place_given | :moved { "" } else { it.note }
        Logged { ..it, who: "", note, extra_wait: none }
      })
    }
  }
}

fn compare_changes(prison: Prison, real: Real) {
  for family, id in real.families {
    sent = real.clients[liaison].send(Server.ticks.changes(id)).map(entry => TickLog {
      family,
      session: real.sessions.find(entry.slot.id) else -1,
      is_ticked: entry.is_ticked,
      who: entry.who,
      hour: hour_of(entry.at),
    })

    expect sent == prison.tick_log.filter(it => it.family == family).reversed()

    numbers = real.clients[liaison].send(Server.families.number_changes(id))
      .map(entry => NumberLog {
        family,
        from: prisoner_of(family, entry.from),
        to: prisoner_of(family, entry.to),
        who: entry.who,
        hour: hour_of(entry.at),
      })

    expect numbers == prison.number_log.filter(it => it.family == family).reversed()
  }

  for session, id in real.sessions {
    entries = real.clients[liaison].send(Server.session_sheet.get(id)).changes
    expect entries.map(it => PlacesLog {
      session,
      from: it.from,
      to: it.to,
      who: it.who,
      hour: hour_of(it.at),
    }) == prison.places_log.filter(it => it.session == session).reversed()
  }
}

fn hour_of(at: Moment) -> Int { (at - february(28).start_of_day()).ms() / 1h.ms() }

fn oldest_first(prison: Prison, visits: [Int]) -> List<Int> {
  visits.sorted_by(it => prison.visits[it].canceled)
}

fn names(prison: Prison, visits: [Int]) -> List<Text> {
  visits.map(it => copy family_names[prison.visits[it].family])
}
