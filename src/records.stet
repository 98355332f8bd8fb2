// The rows that the server saves. A form shows the message that follows each `where`.
import time { Date, TimeOfDay }
import unicode

pub type Name = Text
  where not it.is_blank() and it.char_count() <= 100, "Enter a name of up to 100 characters."

pub type PrisonNumber = Text
  where not it.is_blank() and it.char_count() <= 30, "Enter a number of up to 30 characters."

pub type Phone = Text where it.char_count() <= 40, "Keep the number to 40 characters."
pub type Note = Text where it.char_count() <= 300, "Keep this to 300 characters."

// The people who visit one prisoner together.
pub data Family {
  name: Name,
  prisoner: Name,
  prison_number: PrisonNumber,
  phone: Phone = "",
  travel_note: Note = "",
}

// Two families visit the same prisoner if this is the same for both. It ignores case and spaces.
pub fn Family.prisoner_key(self) -> Text {
  unicode.name_key(unicode.words(@prison_number).join(""))
}

pub data NumberChange { from: PrisonNumber, to: PrisonNumber, at: Moment, user_id: Text }

pub type Places = Int where 1 <= it <= 500, "Enter from 1 to 500 places."

// A spare session. Its date and start are as the prison's clock shows them.
pub data Session {
  date: Date,
  start: TimeOfDay,
  starts_at: Moment,
  room: Name,
  places: Places,
  why_canceled: Text? = none,
}

pub fn Session.is_canceled(self) -> Bool { @why_canceled is not none }
pub fn Session.has_started(self, now: Moment) -> Bool { @starts_at <= now }

pub data PlacesChange { from: Places, to: Places, at: Moment, user_id: Text }

// A tick that staff set or removed for a family.
pub data TickChange { is_ticked: Bool, at: Moment, user_id: Text }

pub type Reason = Text
  where not it.is_blank() and it.char_count() <= 300, "Give a reason, in up to 300 characters."

// A visit is owed while it's waiting or booked. Nothing here depends on the date, so a deadline
// that passes can't settle one.
pub type Status = waiting | booked(session_id: Text) | made_up(session_id: Text) | withdrawn

pub type Step =
  | recorded
  | place_given
  | place_taken_back
  | place_given_back
  | session_canceled
  | missed
  | made_up
  | withdrawn
  | reopened
  | moved

// How many days longer a plan may make a visit with no chances wait, to keep others' deadlines.
pub type ExtraWait = Int where 0 <= it <= 300, "Enter from 0 to 300 whole days."

pub data Event {
  step: Step,
  at: Moment,
  user_id: Text,
  session_id: Text?,
  note: Text,
  extra_wait: ExtraWait? = none,  // Only a place that came from a plan has one.
  moved_from: Text? = none,       // The session that a move left.
}

// A visit that the prison canceled. `original_date` is the day on which it should have happened.
pub data Visit {
  original_date: Date,
  deadline: Date,
  reason: Reason,
  status: Status = :waiting,
  history: List<Event>,
}

pub fn Visit.is_owed(self) -> Bool { @status is :waiting | :booked(_) }

// The session in which this visit takes up a place.
pub fn Visit.session_id(self) -> Text? {
  match @status {
    :booked(id) | :made_up(id) => id
    :waiting | :withdrawn => none
  }
}
