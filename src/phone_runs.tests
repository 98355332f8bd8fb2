// Takes random steps on one family's visits, its relatives and the mail relay. Who is mailed, and
// when staff are told to phone, has to match a plain model that's written from NOTES.md.
import random
import test_tabs { BrowserTab, css }
import server/scenarios {
  TestClient, anonymous, checkpoint, kill, move_clock, set_peer, start, wait,
}
import ./fixtures {
  Owed, add_owed, add_session, add_visit, cancel_session, id_of, mailed_code, mark_as_phoned,
  move_to, names_to_phone, signed_in, subjects, tick,
}
import ./main { play }
import ./outcomes
import ./people
import ./places
import ./relatives
import ./reset

with scenarios, test_tabs

test "a family's news reaches a relative or staff are told to phone, in some long runs" {
  set_time_limit(5m)
  play(() => run(seed: each(0..8), steps: 80))
}

test "a family's news reaches a relative or staff are told to phone, on any run" (seed: u32) {
  set_time_limit(5m)
  play(() => run(seed, steps: 30))
}

// ## The model

// Each step takes this long, which is time for all the mail to be tried.
const step_minutes = 16

data Person {
  name: Text,
  has_accepted: Bool = false,
  is_in_family: Bool = true,
  is_disabled: Bool = false,
  unsent: List<Int> = [],  // positions in the family's news
  inbox: List<Text> = [],
}

fn Person.can_be_emailed(self) -> Bool { @has_accepted and @is_in_family and not @is_disabled }

data Item {
  subject: Text,
  is_about_travel: Bool,
  minutes_old: Int = 0,
  was_mailed: Bool = false,
  needs_call: Bool = false,
}

data Model {
  people: List<Person>,
  news: List<Item> = [],
  phoned: Int = 0,  // How many of the first items a call has covered.
  is_relay_up: Bool = true,
}

fn Model.announce(edit self, subject: Str, is_about_travel: Bool) {
  needs_call = is_about_travel and not @people.any(it => it.can_be_emailed())
  position = @news.size
  @news.push(Item { subject, is_about_travel, needs_call })
  for edit person in @people {
    if person.can_be_emailed() { person.unsent.push(position) }
  }
}

fn Model.is_on_its_way(self, position: Int) -> Bool { @people.any(it => it.unsent.has(position)) }

// Call this once they've been removed or disabled.
fn Model.lose(edit self, who: Int) {
  was_last = not @people.any(it => it.can_be_emailed())
  for position in replace(edit @people[who].unsent, []) {
    item = copy @news[position]
    reaches_nobody = not item.was_mailed and not @is_on_its_way(position)
    if item.is_about_travel and (was_last or reaches_nobody) { @news[position].needs_call = true }
  }
}

fn Model.pass_time(edit self) {
  for edit item in @news { item.minutes_old += step_minutes }
  if not @is_relay_up { return }
  for edit person in @people {
    for position in replace(edit person.unsent, []) {
      person.inbox.push(copy @news[position].subject)
      @news[position].was_mailed = true
    }
  }
}

fn Model.is_listed(self) -> Bool {
  for position in @phoned..@news.size {
    item = @news[position]
    if item.needs_call or (item.minutes_old >= 60 and @is_on_its_way(position)) { return true }
  }

  false
}

// Whether the family could travel for nothing, or miss a visit, unless staff are told to phone.
fn Model.is_in_the_dark(self) -> Bool {
  @news[@phoned..].any(it => it.is_about_travel and it.minutes_old >= 60 and not it.was_mailed)
}

// ## The run

data Real { admin: TestClient, visits: List<Owed>, codes: List<Text>, sessions: Int = 0 }

fn run(seed: Int, steps: Int) {
  var rng = random.new(u64(seed))
  var model = Model { people: ["ann", "bo", "cy"].map(name => Person { name }) }
  var real = set_up(model)
  var question: Question? = none
  since = checkpoint()
  for step in 0..steps {
    match rng.below(14) {
      0..=3 => step_visit(edit model, edit real, rng.below(2), rng.below(4))
      4..=8 => step_relative(edit model, real, rng.below(3), rng.below(2) == 0)
      9 => {
        model.is_relay_up = rng.below(3) == 0
        set_peer("smtp", if model.is_relay_up { :ok } else { :down }, optional: true)
      }
      10 => mark_phoned(edit model, real)
      else => if question.take() is some(open) {
        confirm(edit model, open)
      } else if model.is_listed() {
        question = ask(model, real)
      }
    }

    if step == steps / 2 {
      kill()
      start([])
    }

    move_clock(1m * step_minutes - 10s)
    wait(10s)
    model.pass_time()
    for person in model.people { expect subjects(person.name, since) == person.inbox }
    is_listed = names_to_phone(real.admin) == ["Adams"]
    expect is_listed or not model.is_in_the_dark()
    expect is_listed == model.is_listed()

    // A question goes when its family leaves the list.
    if not is_listed and question.take() is some(gone) { gone.tab.close() }
  }
}

// The family is owed two visits, and everyone has been invited.
fn set_up(model: Model) -> Real {
  admin = signed_in("admin")
  first = add_owed(admin, "Adams", [])
  second = Owed { ..first, visit: add_visit(admin, first.family, canceled: 2) }
  since = checkpoint()
  codes = model.people.map(person => {
    admin.send(Server.relatives.invite(first.family, person.name, "{person.name}@example.com"))
    mailed_code(person.name, since)
  })

  Real { admin, visits: [first, second], codes }
}

// Lists a session that the family has ticked, at a time of its own.
fn Real.new_session(edit self) -> Text {
  @sessions += 1
  session = add_session(@admin, 5 + @sessions / 10, hour: 8 + @sessions % 10)
  tick(@admin, @visits[0].family, [session])
  session
}

fn step_visit(edit model: Model, edit real: Real, which: Int, kind: Int) {
  (admin, owed) = (copy real.admin, copy real.visits[which])
  seen = owed.seen(admin)
  match (seen.value.status, kind) {
    (:waiting, 0) => {
      admin.send(Server.outcomes.withdraw(seen, "Released"))
      model.announce("A visit is no longer listed as owed", is_about_travel: false)
    }
    (:waiting, _) => {
      admin.send(Server.places.give(owed.visit, real.new_session(), "Urgent"))
      model.announce("A replacement visit has been booked", is_about_travel: true)
    }
    (:booked(_), 0) => {
      move_to(admin, owed, real.new_session(), "Urgent")
      model.announce("A replacement visit has been moved", is_about_travel: true)
    }
    (:booked(_), 1) => {
      admin.send(Server.outcomes.take_back(seen, "A mistake"))
      model.announce("A replacement visit is off", is_about_travel: true)
    }
    (:booked(session), 2) => {
      cancel_session(admin, session)
      model.announce("A replacement visit is off", is_about_travel: true)
    }
    (:booked(_), _) => {
      admin.send(Server.outcomes.give_back(seen))
      model.announce("A replacement visit is off", is_about_travel: false)
    }
    else => {
      admin.send(Server.outcomes.reopen(seen, "Recalled"))
      model.announce("You're owed a visit", is_about_travel: false)
    }
  }
}

fn step_relative(edit model: Model, real: Real, who: Int, coin: Bool) {
  (person, family) = (copy model.people[who], real.visits[0].family)
  id = id_of(real.admin, person.name)
  if not person.has_accepted {
    anonymous().send(Server.reset.set_password(real.codes[who], "a-password"))
    model.people[who].has_accepted = true
  } else if coin or person.is_disabled {
    real.admin.send(Server.people.set_disabled(id, not person.is_disabled))
    model.people[who].is_disabled = not person.is_disabled
  } else if person.is_in_family {
    real.admin.send(Server.relatives.remove(family, id))
    model.people[who].is_in_family = false
  } else {
    real.admin.send(Server.relatives.invite(family, person.name, "{person.name}@example.com"))
    model.people[who].is_in_family = true
  }

  if not model.people[who].can_be_emailed() { model.lose(who) }
}

// It stays open while other steps are taken. `news` is how much the family had as it opened.
data Question { tab: BrowserTab, news: Int }

fn ask(model: Model, real: Real) -> Question {
  tab = real.admin.open_tab("/queue")
  tab.click("Mark Adams as phoned")
  expect tab.has_text(css("dialog"), model.news.last()?.subject else panic("they're listed"))
  Question { tab, news: model.news.size }
}

fn confirm(edit model: Model, question: Question) {
  question.tab.click("They have")
  question.tab.close()
  model.phoned = max(model.phoned, question.news)
}

// Someone else does this, with no time for news between their question and their answer.
fn mark_phoned(edit model: Model, real: Real) {
  mark_as_phoned(real.admin, real.visits[0].family)
  model.phoned = model.news.size
}
