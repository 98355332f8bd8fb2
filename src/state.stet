// What the server saves. Rows are held in memory, and each change is synced to a log on disk before
// the reply is sent.
part lookups
part rules

import calls
import time { Date }
import server/members
import server/private_rows { Private }
import server/saved_state { Tx }
import server/store
import ./news { News, NewsId }
import ./records {
  Event, Family, Name, NumberChange, PlacesChange, PrisonNumber, Session, Status, Step, TickChange,
  Visit,
}
import ./roles { Role }

// The owner of each private row is the id of the family that it's about.
pub type State {
  pub names: store.Table<Text, Name> = store.Table(),  // by user id
  pub families: store.Table<Text, Private<Family>, store.InMemory, FamilyIndexes> = store.Table(),
  pub visits: store.Table<Text, Private<Visit>, store.InMemory, VisitIndexes> = store.Table(),
  pub sessions: store.Table<Text, Session, store.InMemory, SessionIndexes> = store.Table(),

  // Each change of a family's prison number, by family and id. It's only for staff to see.
  pub number_changes: store.Table<(Text, Text), Private<NumberChange>> = store.Table(),

  // Each change to a session's places, by session and id. It's only for staff to see.
  pub places_changes: store.Table<(Text, Text), PlacesChange> = store.Table(),

  // When each relative was added, by family and user.
  pub relatives: store.Table<(Text, Text), Moment, store.InMemory, RelativeIndexes> = store.Table(),

  // When each family said that it can travel to a session, by family and session.
  pub ticks: store.Table<(Text, Text), Moment> = store.Table(),

  // What staff have done to those ticks, by family, session and id. It's only for staff to see.
  pub tick_changes: store.Table<(Text, Text, Text), TickChange> = store.Table(),

  // Each relative's unsent copies of news, by relative and id, so that their oldest is first.
  pub outbox: store.Table<(Text, NewsId), News> = store.Table(),

  // Urgent news that couldn't be emailed, by family and id, until they've been phoned about it.
  pub calls_due: store.Table<(Text, NewsId), News> = store.Table(),

  // Each family's latest news and its id, by family, whether or not it has been sent.
  pub latest_news: store.Table<Text, (NewsId, News)> = store.Table(),

  // The id up to which each family has been phoned about its news, by family.
  pub phoned: store.Table<Text, NewsId> = store.Table(),
}

pub State is store.Tables

pub const database = saved_state.Database<State>.new()

// Users sign in with an email address that they've shown is theirs. Their session is in a cookie.
pub const store_options: saved_state.Options = saved_state.Options {
  members: members.Options {
    token_transport: :cookie,
    names: :confirmed_emails,
    // So that an admin who leaves can be removed by another. Any admin can then demote or disable
    // the rest.
    top_role: Role.admin.rank(),
  },
}

pub State is saved_state.Stored {
  keeps_members = true
  keeps_jobs = true
  staff_role = Role.staff.rank()  // The lowest rank for an export that takes `Staff`.

  // This runs after every change, whichever mutation or job made it. If a rule is broken, nothing
  // is saved. Each `proved require` also has `stet prove` show that no mutation breaks that rule.
  fn rules(before: State, after: State, edit tx: Tx) {
    // A new table won't compile until it's listed here. Give it a rule in rules.stet.
    State {
      names: _,
      families: _,
      visits: _,
      sessions: _,
      number_changes: _,
      places_changes: _,
      relatives: _,
      ticks: _,
      tick_changes: _,
      outbox: _,
      calls_due: _,
      latest_news: _,
      phoned: _,
    } = after

    tx.guard_rule("only staff can set someone else's name", names_are_own(before, after, tx))
    tx.guard_rule("a family's news is only for its relatives", news_is_own(before, after))
    tx.guard_rule("a call is due until it's been made", calls_stay_due(before, after))

    families = tx.keeps_rule("only staff change a family", staff_keep_families(before, after, tx))
    proved require families

    number_changes = tx.keeps_rule(
      "each change of prison number is on record",
      number_changes_are_true(before, after, tx),
    )
    proved require number_changes

    relatives =
      tx.keeps_rule("only staff choose relatives", staff_choose_relatives(before, after, tx))
    proved require relatives

    phoned =
      tx.keeps_rule("only staff mark a family as phoned", staff_mark_calls(before, after, tx))
    proved require phoned

    sessions = tx.keeps_rule(
      "only staff change a session, and never its time",
      sessions_keep_their_time(before, after, tx),
    )
    proved require sessions

    canceled = tx.keeps_rule("a canceled session never changes", cancellations_stand(before, after))
    proved require canceled

    places_changes = tx.keeps_rule(
      "each change of places is on record",
      places_changes_are_true(before, after, tx),
    )
    proved require places_changes

    ticks =
      tx.keeps_rule("only a family or staff change its ticks", ticks_are_own(before, after, tx))
    proved require ticks

    tick_changes = tx.keeps_rule(
      "each tick that staff change is on record",
      tick_changes_are_true(before, after, tx),
    )
    proved require tick_changes

    dates = tx.keeps_rule("a visit keeps its family and dates", visits_keep_dates(before, after))
    proved require dates

    steps = tx.keeps_rule("a visit takes only allowed steps", steps_are_allowed(before, after, tx))
    proved require steps

    history =
      tx.keeps_rule("the history says just what happened", history_is_true(before, after, tx))
    proved require history

    // These aren't invariants, since that would stop a server whose older rows break them.
    rooms =
      tx.keeps_rule("a family is in one room at a time", families_keep_to_one_room(before, after))
    proved require rooms

    prisoners = tx.keeps_rule(
      "a prisoner is given one place at a time",
      prisoners_get_one_place(before, after),
    )
    proved require prisoners

    numbers =
      tx.keeps_rule("a new prison number double-books nobody", new_numbers_fit(before, after, tx))
    proved require numbers
  }

  // These are proved too, and a release tests them on the rows that it starts with.
  fn invariants(before: State, after: State, edit checks: saved_state.Checks) {
    places = checks.keeps_rule("no session is overfilled", places_suffice(before, after))
    proved require places

    one_each = checks.keeps_rule(
      "a family has one place at a session",
      families_take_one_place(before, after),
    )
    proved require one_each

    days = checks.keeps_rule("a family is owed one visit for a day", days_count_once(before, after))
    proved require days
  }
}
