// The tables' indexes, and the questions that they answer. None of these looks inside a private row
// for its caller.
part of state

pub data RelativeIndexes { user: store.Index<Text> }

pub RelativeIndexes is store.Indexes<(Text, Text), Moment> {
  fn add_keys(edit self, key: (Text, Text), _added: Moment) { @user.add(key.1) }
}

pub data SessionIndexes { starts_at: store.Index<Moment> }

pub SessionIndexes is store.Indexes<Text, Session> {
  fn add_keys(edit self, _id: Text, session: Session) { @starts_at.add(session.starts_at) }
}

pub data VisitIndexes {
  family: store.Index<Text>,
  owed: store.Index<Text>,  // The ids of the visits that are still owed.
  session: store.Index<Text>,
  place: store.Index<(Text, Text)>,  // by family and session
  day: store.Index<(Text, Date)>,    // by family and original date, unless it's withdrawn
}

pub VisitIndexes is store.Indexes<Text, Private<Visit>> {
  fn add_keys(edit self, id: Text, stored: Private<Visit>) {
    visit = stored.read_for_index(@session)
    @family.add(stored.owner)
    if visit.is_owed() { @owed.add(id) }
    if visit.status is not :withdrawn { @day.add((stored.owner, visit.original_date)) }
    if visit.session_id() is some(session_id) {
      @session.add(session_id)
      @place.add_unique((stored.owner, session_id))
    }
  }
}

pub fn State.visits_of(self, family_id: Str) -> List<Text> {
  @visits.all_with_key(it => it.family, family_id).keys()
}

pub fn State.visits_at(self, session_id: Str) -> List<Text> {
  @visits.all_with_key(it => it.session, session_id).keys()
}

// In the order that they were recorded.
pub fn State.owed_visits(self) -> List<Text> { @visits.all_by(it => it.owed).keys() }

pub fn State.free_places(self, session_id: Str) -> Int {
  @session(session_id).places - @places_taken(session_id)
}

pub fn State.places_taken(self, session_id: Str) -> Int {
  @visits.count_by(it => it.session, session_id)
}

pub fn State.has_place(self, family_id: Str, session_id: Str) -> Bool {
  @visits.count_by(it => it.place, (family_id, session_id)) > 0
}

// How many of a family's visits were canceled on this day, leaving out any that were withdrawn.
pub fn State.times_recorded(self, family_id: Str, day: Date) -> Int {
  @visits.count_by(it => it.day, (family_id, day))
}

pub fn State.session(self, id: Str) -> Session { @sessions.get(id) else fail calls.not_found() }

// The sessions that haven't started or been canceled, soonest first.
pub fn State.upcoming_sessions(self, now: Moment) -> List<Text> {
  ids = @sessions.all_by(it => it.starts_at).after(now).keys()
  ids.filter(id => @sessions.get(id) is some(session) and not session.is_canceled())
}

// Those of them that a family has ticked.
pub fn State.upcoming_ticks(self, family_id: Str, now: Moment) -> List<Text> {
  @upcoming_sessions(now).filter(id => @ticks.has((family_id, id)))
}

pub fn State.families_of(self, user_id: Str) -> List<Text> {
  @relatives.all_with_key(it => it.user, user_id).keys().map(key => key.0)
}

pub fn State.relatives_of(self, family_id: Str) -> List<Text> {
  @relatives.all().under(family_id).keys().map(key => key.1)
}
