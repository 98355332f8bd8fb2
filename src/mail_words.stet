// What a relative's mail says. A mailbox may be shared, so it has no names or dates, and they sign
// in to see those.
import ./news { Topic }

pub table subject(topic: Topic) -> Str {
  :owed                      => "You're owed a visit"
  :booked                    => "A replacement visit has been booked"
  :moved                     => "A replacement visit has been moved"
  :called_off or :given_back => "A replacement visit is off"
  :withdrawn                 => "A visit is no longer listed as owed"
}

table advice(topic: Topic) -> Str {
  :owed                      => "Please tick the sessions that you can travel to."
  :booked                    => "Please check its day and time."
  :moved                     => "Please check its day, time and room."
  :called_off or :given_back => "It's still owed to you. Please check before you travel."
  :withdrawn                 => "You can read why when you sign in."
}

pub fn text(topic: Topic, site_url: Href) -> Text {
  "{subject(topic)}. {advice(topic)}\n\n{site_url}\n"
}
