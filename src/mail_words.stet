// What a relative's mail says. A mailbox may be shared, so it has no names or dates, and they sign
// in to see those.
import ./news { News }

pub table subject(news: News) -> Str {
  :owed                      => "You're owed a visit"
  :booked                    => "A replacement visit has been booked"
  :moved                     => "A replacement visit has been moved"
  :called_off or :given_back => "A replacement visit is off"
  :withdrawn                 => "A visit is no longer listed as owed"
}

table advice(news: News) -> Str {
  :owed                      => "Please tick the sessions that you can travel to."
  :booked                    => "Please check its day and time."
  :moved                     => "Please check its day, time and room."
  :called_off or :given_back => "It's still owed to you. Please check before you travel."
  :withdrawn                 => "You can read why when you sign in."
}

pub fn text(news: News, site_url: Href) -> Text { "{subject(news)}. {advice(news)}\n\n{site_url}\n" }
