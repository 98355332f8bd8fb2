// The tables' indexes, and the questions that they answer. None of these looks inside a private row
// for its caller.
part of state

pub data FamilyIndexes { prisoner: store.Index<Text> }

pub FamilyIndexes is store.Indexes<Text, Private<Family>> {
  fn add_keys(edit self, _id: Text, stored: Private<Family>) {
    @prisoner.add(stored.read_for_index(@prisoner).prisoner_key())
  }
}

pub data RelativeIndexes { user: store.Index<Text> }

pub RelativeIndexes is store.Indexes<(Text, Text), Moment> {
  fn add_keys(edit self, key: (Text, Text), _added: Moment) { @user.add(key.1) }
}

pub data SessionIndexes { starts_at: store.Index<Moment> }

pub SessionIndexes is store.Indexes<Text, Session> {
  fn add_keys(edit self, _id: Text, session: Session) { @starts_at.add(session.starts_at) }
}

pub data VisitIndexes {
  family: store.Index<Text>,
  owed: store.Index<Bool>,  // One key, since a proof then knows that a walk finds each visit once.
  session: store.Index<Text>,
  place: store.Index<(Text, Text)>,  // by family and session
  day: store.Index<(Text, Date)>,    // by family and original date, unless it's withdrawn
}

pub VisitIndexes is store.Indexes<Text, Private<Visit>> {
  fn add_keys(edit self, _id: Text, stored: Private<Visit>) {
    visit = stored.read_for_index(@session)
    @family.add(stored.owner)
    if visit.is_owed() { @owed.add(true) }
    if visit.status is not :withdrawn { @day.add((stored.owner, visit.original_date)) }
    if visit.session_id() is some(session_id) {
      @session.add(session_id)
      @place.add_unique((stored.owner, session_id))
    }
  }
}

// The code and the rules both count by these indexes, so this proves that each one finds just the
// visits that it should. Nothing calls it.
pub fn indexes_are_right(
  db: State,
  id: Text,
  family_id: Text,
  session_id: Text,
  day: Date,
) -> ProofOnly<Bool> {
  claim result

  by_family = db.visits.all_with_key(it => it.family, family_id).keys().has(id)
  by_session = db.visits.all_with_key(it => it.session, session_id).keys().has(id)
  by_place = db.visits.all_with_key(it => it.place, (family_id, session_id)).keys().has(id)
  by_day = db.visits.all_with_key(it => it.day, (family_id, day)).keys().has(id)

  spec status = db.saved_visit(id)?.status else :withdrawn
  spec is_theirs = db.visits.row(id)?.owner == family_id
  spec is_there = status == :booked(session_id) or status == :made_up(session_id)
  spec is_for_day = status is not :withdrawn and db.saved_visit(id)?.original_date == day
  proof_only(
    by_family == is_theirs
      and by_session == is_there
      and by_place == (is_theirs and is_there)
      and by_day == (is_theirs and is_for_day)
  )
}

pub fn State.visits_of(self, family_id: Str) -> List<Text> {
  claim every id: Text { result.has(id) == (@visits.row(id)?.owner == family_id) }

  @visits.all_with_key(it => it.family, family_id).keys()
}

pub fn State.visits_at(self, session_id: Str) -> List<Text> {
  @visits.all_with_key(it => it.session, session_id).keys()
}

// In the order that they were recorded.
pub fn State.owed_visits(self) -> List<Text> {
  claim every id: Text {
    result.has(id) == (@saved_visit(id)?.status is some(:waiting | :booked(_)))
  }

  claim result.strictly_sorted((earlier, later) => earlier < later)

  @visits.all_with_key(it => it.owed, true).keys()
}

pub fn State.free_places(self, session_id: Str) -> Int {
  claim succeeds == (@sessions.row(session_id) is not none)
  claim if succeeds { result == @places_left(session_id) }

  @session(session_id).places - @places_taken(session_id)
}

// The store stops counting at 2^50.
pub spec fn State.places_left(self, session_id: Str) -> Int {
  listed = @sessions.row(session_id) else return 0
  listed.places - min(@visits.rows_with(it => it.session, session_id).size(), 1 << 50)
}

pub fn State.places_taken(self, session_id: Str) -> Int {
  @visits.count_by(it => it.session, session_id)
}

pub fn State.has_place(self, family_id: Str, session_id: Str) -> Bool {
  @visits.count_by(it => it.place, (family_id, session_id)) > 0
}

// Whether a family has a place at a session that starts at this moment, in any room.
pub fn State.is_busy(self, family_id: Str, starts_at: Moment) -> Bool {
  claim result != @is_free_at(family_id, starts_at)

  @sessions.all_with_key(it => it.starts_at, starts_at).keys().any(id => @has_place(family_id, id))
}

pub spec fn State.is_free_at(self, family_id: Str, starts_at: Moment) -> Bool {
  opaque  // Proofs about a list of sessions get lost if they look inside this for each one.

  every id: Text {
    if @sessions.row(id)?.starts_at == starts_at {
      @visits.rows_with(it => it.place, (family_id, id)).size() == 0
    }
  }
}

// The families that visit the prisoner who has this key, apart from this one.
pub fn State.other_households(self, family_id: Str, prisoner: Str) -> List<Text> {
  proved require @prisoner_of(family_id) == prisoner
  claim @are_other_households(family_id, result)

  households = @families.all_with_key(it => it.prisoner, prisoner).keys()
  prove every id: Text { households.has(id) == (@prisoner_of(id) == prisoner) }
  households.filter(id => id != family_id)
}

pub spec fn State.are_other_households(self, family_id: Str, others: [Text]) -> Bool {
  opaque

  @prisoner_of(family_id) is some(prisoner) and every id: Text {
    others.has(id) == (id != family_id and @prisoner_of(id) == prisoner)
  }
}

// Whether one of the `others`, who visit this family's prisoner too, has a place at this moment.
pub fn State.is_prisoner_busy(self, family_id: Str, others: [Text], starts_at: Moment) -> Bool {
  proved require @are_other_households(family_id, others)
  claim result != @has_prisoner_free(family_id, starts_at)

  others.any(id => @is_busy(id, starts_at))
}

// Whether the family has a place that's still to come, at a time when one of those others has too.
pub fn State.is_double_booked(self, family_id: Str, others: [Text], now: Moment) -> Bool {
  proved require @are_other_households(family_id, others)

  @upcoming_sessions(now).any(
    id => @has_place(family_id, id)
      and @sessions.get(id) is some(session)
      and @is_prisoner_busy(family_id, others, session.starts_at)
  )
}

// Whether no other family that visits this one's prisoner has a place at this moment.
pub spec fn State.has_prisoner_free(self, family_id: Str, starts_at: Moment) -> Bool {
  opaque

  prisoner = @prisoner_of(family_id) else return true
  every id: Text {
    if id != family_id and @prisoner_of(id) == prisoner { @is_free_at(id, starts_at) }
  }
}

// How many of a family's visits were canceled on this day, leaving out any that were withdrawn.
pub fn State.times_recorded(self, family_id: Str, day: Date) -> Int {
  @visits.count_by(it => it.day, (family_id, day))
}

pub fn State.session(self, id: Str) -> Session { @sessions.get(id) else fail calls.not_found() }

// The sessions that haven't started or been canceled, soonest first.
pub fn State.upcoming_sessions(self, now: Moment) -> List<Text> {
  claim every id: Text {
    result.has(id)
      == (@sessions.row(id) is some(listed)
        and listed.why_canceled is none
        and now < listed.starts_at)
  }

  ids = @sessions.all_by(it => it.starts_at).after(now).keys()
  ids.filter(id => @sessions.get(id) is some(session) and not session.is_canceled())
}

// Those of them that a family has ticked.
pub fn State.upcoming_ticks(self, family_id: Str, now: Moment) -> List<Text> {
  claim every id: Text {
    result.has(id)
      == (@ticks.row((family_id, id)) is not none
        and @sessions.row(id) is some(listed)
        and listed.why_canceled is none
        and now < listed.starts_at)
  }

  claim result.all_distinct(id => id)

  ticked = @ticks.all().under(family_id).keys().map(key => key.1)
  prove ticked.all_distinct(id => id)
  prove every id: Text { ticked.has(id) == (@ticks.row((family_id, id)) is not none) }
  upcoming = ticked.filter(
    id => @sessions.get(id) is some(session)
      and not session.is_canceled()
      and not session.has_started(now)
  )
  prove upcoming.all_distinct(id => id)
  upcoming.sorted_by(id => @sessions.get(id)?.starts_at else now)
}

pub fn State.families_of(self, user_id: Str) -> List<Text> {
  claim every id: Text {
    result.has(id) == (@relatives.row((id, user_id)) is not none)
  }

  @relatives.all_with_key(it => it.user, user_id).keys().map(key => key.0)
}

pub fn State.relatives_of(self, family_id: Str) -> List<Text> {
  @relatives.all().under(family_id).keys().map(key => key.1)
}
