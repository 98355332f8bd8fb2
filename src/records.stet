// The rows that the server saves. A form shows the message that follows each `where`.

pub type Name = Text
  where not it.is_blank() and it.char_count() <= 100, "Enter a name of up to 100 characters."

pub type PrisonNumber = Text
  where not it.is_blank() and it.char_count() <= 30, "Enter a number of up to 30 characters."

pub type Phone = Text where it.char_count() <= 40, "Keep the number to 40 characters."
pub type Note = Text where it.char_count() <= 300, "Keep this to 300 characters."

// The people who visit one prisoner together.
pub data Family {
  name: Name,
  prisoner: Name,
  prison_number: PrisonNumber,
  phone: Phone = "",
  travel_note: Note = "",
}
